// Who holds each slot. Every change goes through this module, whose claims are the slate's rules.
import ./travel
import ./weekend { Fixture, MatchChange, Name, Official, Weekend, is_changed, name_key }

// A place in a crew. Both are positions: in the weekend's matches, and in that match's grades.
pub data Slot { fixture: Size, role: Size }

// What a slot holds. An official is a position in the roster.
pub type Seat = vacant | offered(official: Size) | accepted(official: Size)

pub fn Seat.holder(self) -> Size? {
  match self {
    :vacant => none
    :offered(official) | :accepted(official) => official
  }
}

// The key of their name is kept, since each sign-up is compared with everyone's.
pub data Member { official: Official, key: Text, has_left: Bool = false }

fn Member.new(take official: Official) -> Member {
  key = name_key(official.name)
  Member { official, key }
}

// Why an official can't work a slot, whatever else they hold.
pub type Bar = grade | hours | conflict | declined | has_left

pub type Slate {
  pub readonly weekend: Weekend,
  pub readonly roster: List<Member>,
  pub readonly declines: Set<(Size, Size)>,  // Each is an official and a match.
  pub readonly crews: List<List<Seat>>,
  pub readonly released: Map<Slot, Size>,  // The last official whose acceptance a move released.
}
  claim @crews.size == @weekend.fixtures.size
  claim every f in 0..@crews.size { @crews[f].size == @weekend.fixtures[f].grades.size }
  claim every member in @roster { member.key == name_key(member.official.name) }
  // Whoever holds a slot is on the roster, and is fit for it.
  claim every f in 0..@crews.size {
    every r in 0..@crews[f].size {
      if @crews[f][r].holder() is some(o) {
        o < @roster.size
          and not @roster[o].has_left
          and not @declines.has((o, f))
          and not @weekend.fixtures[f].is_called_off
          and is_impartial(@roster[o].official, @weekend.fixtures[f])
          and is_available(@roster[o].official, @weekend.fixtures[f])
          and @roster[o].official.grade >= @weekend.fixtures[f].grades[r]
      }
    }
  }
  // Two slots with the same holder are in different matches, which are far enough apart.
  claim every f in 0..@crews.size {
    every r in 0..@crews[f].size {
      every g in 0..@crews.size {
        every s in 0..@crews[g].size {
          if (f != g or r != s)
              and @crews[f][r] is not :vacant
              and @crews[f][r].holder() == @crews[g][s].holder() {
            f != g and are_apart(@weekend, @weekend.fixtures[f], @weekend.fixtures[g])
          }
        }
      }
    }
  }
  // The rules above can't be met by changing the matches, or by forgetting a decline.
  claim every method except [change_match] {
    identical(@weekend, old @weekend) and @declines.has_all(old @declines)
  }
  // Nor by changing anyone's details. Only a sign-up brings new ones.
  claim every method except [sign_up] { same_details(old @roster, @roster) }
  // An accepted slot stays fixed for as long as its official is taking part.
  claim every method except [change_match] { keeps_acceptances(old self, self) }

pub spec fn keeps_acceptances(before: Slate, after: Slate) -> Bool {
  after.crews.size == before.crews.size and every f in 0..before.crews.size {
    after.crews[f].size == before.crews[f].size and every r in 0..before.crews[f].size {
      if before.crews[f][r] is :accepted(o) {
        after.crews[f][r] == :accepted(o) or (o < after.roster.size and after.roster[o].has_left)
      }
    }
  }
}

// Returns true if these are the same people with the same details, and nobody has come back.
pub spec fn same_details(before: [Member], after: [Member]) -> Bool {
  after.size == before.size and every o in 0..before.size {
    identical(after[o].official, before[o].official)
      and (after[o].has_left or not before[o].has_left)
  }
}

pub spec fn is_impartial(official: Official, fixture: Fixture) -> Bool {
  not official.conflicts.has(fixture.home.name)
    and not official.conflicts.has(fixture.home.club)
    and not official.conflicts.has(fixture.away.name)
    and not official.conflicts.has(fixture.away.club)
}

spec fn is_available(official: Official, fixture: Fixture) -> Bool {
  any hours in official.available {
    hours.from.minute <= fixture.start.minute and fixture.end.minute <= hours.to.minute
  }
}

spec fn are_apart(weekend: Weekend, a: Fixture, b: Fixture) -> Bool {
  can_follow(weekend, a, b) or can_follow(weekend, b, a)
}

spec fn can_follow(weekend: Weekend, first: Fixture, second: Fixture) -> Bool {
  trip = Int(travel.minutes(first.venue.location, second.venue.location, weekend.travel_kmh))
  first.end.minute + trip + weekend.rest_minutes <= second.start.minute
}

// The harm that the type's claims are meant to rule out, in the spec's own terms: nobody is still
// playing, driving or resting when their next match kicks off.
pub proof fn nobody_is_rushed(slate: Slate, first: Slot, second: Slot) {
  require slate.has(first), slate.has(second), first != second
  require slate.seat(first) is not :vacant,
    slate.seat(first).holder() == slate.seat(second).holder()

  spec a = slate.weekend.fixtures[first.fixture]
  spec b = slate.weekend.fixtures[second.fixture]

  require a.start.minute <= b.start.minute < b.end.minute

  claim b.start.minute - a.end.minute >= slate.weekend.rest_minutes
  claim b.start.minute - a.end.minute
    >= Int(travel.minutes(a.venue.location, b.venue.location, slate.weekend.travel_kmh))
}

pub fn Slate.new(take weekend: Weekend) -> Slate {
  claim identical(result.weekend, weekend) and result.declines.is_empty()
  claim result.roster.size == weekend.officials.size and every o, member in result.roster {
    identical(member.official, weekend.officials[o]) and not member.has_left
  }

  claim every crew in result.crews {
    every seat in crew { seat is :vacant }
  }

  roster = weekend.officials.map(official => Member.new(official))
  crews = weekend.fixtures.map(fixture => List.filled(fixture.grades.size, Seat.vacant))
  Slate { weekend, roster, declines: Set(), crews, released: Map() }
}

pub fn Slate.has(self, slot: Slot) -> Bool {
  slot.fixture < @crews.size and slot.role < @crews[slot.fixture].size
}

pub fn Slate.seat(self, slot: Slot) -> Seat { @crews[slot.fixture][slot.role] }

pub fn Slate.slots_by_official(self) -> List<List<Slot>> {
  var held = List.filled(@roster.size, List<Slot>())
  for fixture, crew in @crews {
    for role, seat in crew {
      if seat.holder() is some(official) { held[official].push(Slot { fixture, role }) }
    }
  }

  held
}

pub fn Slate.offered_slots(self) -> List<Slot> {
  @slots_by_official().flatten().filter(slot => @seat(slot) is :offered(_))
}

pub fn Slate.find_official(self, name: Str) -> Size? {
  @roster.find_where(member => member.official.name == name)
}

// Returns someone whose name is this one, or is like it, even if they have left.
pub fn Slate.find_alike(self, name: Str) -> Size? {
  claim (result is none)
    == every member in @roster { name_key(member.official.name) != name_key(name) }

  key = name_key(name)
  @roster.find_where(member => member.key == key)
}

// Returns the first reason that applies.
pub fn Slate.bar(self, official: Size, slot: Slot) -> Bar? {
  member = @roster[official]
  fixture = @weekend.fixtures[slot.fixture]
  if member.official.grade < fixture.grades[slot.role] { return :grade }
  if not has_hours_for(member.official, fixture) { return :hours }
  if has_conflict(member.official, fixture) { return :conflict }
  if @declines.has((official, slot.fixture)) { return :declined }
  if member.has_left { return :has_left }
  none
}

fn has_hours_for(official: Official, fixture: Fixture) -> Bool {
  claim result == is_available(official, fixture)

  official.available.any(hours => {
    hours.from.minute <= fixture.start.minute and fixture.end.minute <= hours.to.minute
  })
}

fn has_conflict(official: Official, fixture: Fixture) -> Bool {
  claim result == not is_impartial(official, fixture)

  official.conflicts.any(name => {
    name == fixture.home.name
      or name == fixture.home.club
      or name == fixture.away.name
      or name == fixture.away.club
  })
}

// Returns the names of all who have a conflict with this match.
pub fn Slate.conflicted(self, fixture: Fixture) -> List<Name> {
  claim names_the_conflicted(result, @roster, fixture)

  @roster.filter_map(it => if has_conflict(it.official, fixture) { it.official.name } else { none })
}

pub spec fn names_the_conflicted(names: [Name], roster: [Member], fixture: Fixture) -> Bool {
  (every member in roster {
    is_impartial(member.official, fixture) or names.has(member.official.name)
  })
    and every name in names {
      any member in roster {
        member.official.name == name and not is_impartial(member.official, fixture)
      }
    }
}

// Returns true if one person can't work both of these matches.
pub fn clash(weekend: Weekend, a: Size, b: Size) -> Bool {
  claim result == (a == b or not are_apart(weekend, weekend.fixtures[a], weekend.fixtures[b]))

  a == b
    or not (leaves_time(weekend, weekend.fixtures[a], weekend.fixtures[b])
      or leaves_time(weekend, weekend.fixtures[b], weekend.fixtures[a]))
}

fn leaves_time(weekend: Weekend, first: Fixture, second: Fixture) -> Bool {
  claim result == can_follow(weekend, first, second)

  gap = second.start.minute - first.end.minute
  gap >= weekend.rest_minutes
    and gap - weekend.rest_minutes
      >= Int(travel.minutes(first.venue.location, second.venue.location, weekend.travel_kmh))
}

// Returns true if the official holds a slot that rules out this match.
pub fn Slate.is_busy(self, official: Size, fixture: Size) -> Bool {
  claim result == any g in 0..@crews.size {
    (any seat in @crews[g] { seat.holder() == official })
      and (g == fixture
        or not are_apart(@weekend, @weekend.fixtures[fixture], @weekend.fixtures[g]))
  }

  for other, crew in @crews {
    if crew.any(seat => seat.holder() == official) and clash(@weekend, fixture, other) {
      return true
    }
  }

  false
}

// Pencils an official into a vacant slot. Returns false, and changes nothing, if a rule forbids it.
pub fn Slate.place(edit self, slot: Slot, official: Size) -> Bool {
  claim identical(self, Slate { ..old self, crews: @crews })
  claim if result {
    (old self).seat(slot) is :vacant and @seat(slot) == :offered(official)
  }

  claim if result { only_changes(old @crews, @crews, slot) } else { @crews == old @crews }

  if @seat(slot) is not :vacant or @bar(official, slot) is not none { return false }
  if @weekend.fixtures[slot.fixture].is_called_off { return false }
  if @is_busy(official, slot.fixture) { return false }
  @crews[slot.fixture][slot.role] = :offered(official)
  true
}

pub spec fn only_changes(before: [List<Seat>], after: [List<Seat>], slot: Slot) -> Bool {
  after.size == before.size and every f in 0..before.size {
    after[f].size == before[f].size and every r in 0..before[f].size {
      (f == slot.fixture and r == slot.role) or after[f][r] == before[f][r]
    }
  }
}

// Fixes a slot with the official who was offered it.
pub fn Slate.accept(edit self, slot: Slot) {
  claim identical(self, Slate { ..old self, crews: @crews })
  claim only_changes(old @crews, @crews, slot)
  claim @seat(slot) is :accepted(_) and @seat(slot).holder() == (old self).seat(slot).holder()

  :offered(official) = @seat(slot) else panic("only a slot that's on offer can be accepted")
  @crews[slot.fixture][slot.role] = :accepted(official)
}

// Reopens a slot that's on offer, and rules that official out of the match until it moves.
pub fn Slate.decline(edit self, slot: Slot) {
  claim identical(@roster, old @roster)
  claim only_changes(old @crews, @crews, slot)
  claim @seat(slot) is :vacant
  claim (old self).seat(slot) is :offered(official) and @declines.has((official, slot.fixture))
  claim every pair in @declines {
    (old @declines).has(pair)
      or ((old self).seat(slot).holder() == pair.0 and pair.1 == slot.fixture)
  }

  :offered(official) = @seat(slot) else panic("only a slot that's on offer can be declined")
  @crews[slot.fixture][slot.role] = :vacant
  @declines.add((official, slot.fixture))
}

// Notes a decline from an earlier sitting. Returns false if the official is in that match's crew.
pub fn Slate.recall_decline(edit self, official: Size, fixture: Size) -> Bool {
  claim @crews == old @crews and identical(@roster, old @roster)
  claim if result { @declines.has((official, fixture)) }

  if @crews[fixture].any(seat => seat.holder() == official) { return false }
  @declines.add((official, fixture))
  true
}

// Notes that a move in an earlier sitting released this official's acceptance.
pub fn Slate.recall_release(edit self, slot: Slot, official: Size) {
  claim identical(self, Slate { ..old self, released: @released })

  @released[slot] = official
}

// Adds an official, or brings one who had left back with new details. Returns false if someone of
// that name is already taking part.
pub fn Slate.sign_up(edit self, take official: Official) -> Bool {
  claim identical(self, Slate { ..old self, roster: @roster })
  claim if result { is_enrolled(old @roster, @roster, official) } else { identical(self, old self) }
  claim result or any member in @roster {
    member.official.name == official.name and not member.has_left
  }

  if @find_official(official.name) is some(at) {
    if not @roster[at].has_left { return false }
    @roster[at] = Member.new(official)
  } else {
    @roster.push(Member.new(official))
  }

  true
}

// Returns true if the official is taking part with just these details, in a new place on the roster
// or in the one that they had left, and nobody else's entry has changed.
pub spec fn is_enrolled(before: [Member], after: [Member], official: Official) -> Bool {
  at = before.find_where(member => member.official.name == official.name) else before.size
  after.size == max(before.size, at + 1)
    and (at == before.size or before[at].has_left)
    and identical(after[at], Member.new(official))
    and every o in 0..before.size { o == at or identical(after[o], before[o]) }
}

// Takes an official out of the weekend, which reopens all of their slots, even the accepted ones.
pub fn Slate.remove_official(edit self, official: Size) {
  claim @roster[official].has_left and identical(@declines, old @declines)
  claim every o in 0..@roster.size { o == official or identical(@roster[o], (old @roster)[o]) }
  claim every f in 0..@crews.size {
    every r in 0..@crews[f].size {
      @crews[f][r]
        == if (old @crews)[f][r].holder() == official { :vacant } else { (old @crews)[f][r] }
    }
  }

  @crews =
    @crews.map(crew => crew.map(seat => if seat.holder() == official { Seat.vacant } else { seat }))
  @roster[official].has_left = true
}

// Returns the position of the match that was changed. New teams take off only those who have a
// conflict with them. After any other change no answer counts, so all of the match's slots are
// vacant, and its declines are forgotten.
pub fn Slate.change_match(edit self, change: MatchChange) -> Size {
  claim if fails { identical(self, old self) }
  claim identical(@roster, old @roster)
  claim if succeeds {
    is_changed(old @weekend, @weekend, change, result)
      and every f, crew in old @crews { f == result or @crews[f] == crew }
  }

  claim if succeeds and change is not :teams(_) {
    (every seat in @crews[result] { seat is :vacant }) and every pair: (Size, Size) {
      @declines.has(pair) == ((old @declines).has(pair) and pair.1 != result)
    }
  }

  claim if succeeds and change is :teams(_) {
    identical(self, Slate { ..old self, weekend: @weekend, crews: @crews })
      and keeps_impartial((old @crews)[result], @crews[result], @roster, @weekend.fixtures[result])
  }

  fixture = @weekend.change_match(change)
  if change is :teams(_) {
    @crews[fixture] = without_conflicts(@crews[fixture], @roster, @weekend.fixtures[fixture])
    return fixture
  }

  if change is :move(_) {
    for role, seat in @crews[fixture] {
      if seat is :accepted(official) { @released[Slot { fixture, role }] = official }
    }
  }

  vacant = List.filled(@weekend.fixtures[fixture].grades.size, Seat.vacant)
  if change is :add(_) { @crews.push(vacant) } else { @crews[fixture] = vacant }
  @declines.retain(pair => pair.1 != fixture)
  fixture
}

// Returns true if a crew has lost just those who have a conflict with the match.
spec fn keeps_impartial(before: [Seat], after: [Seat], roster: [Member], fixture: Fixture) -> Bool {
  after.size == before.size and every r, seat in before {
    if seat.holder() is some(o) and is_impartial(roster[o].official, fixture) {
      after[r] == seat
    } else {
      after[r] is :vacant
    }
  }
}

fn without_conflicts(crew: [Seat], roster: [Member], fixture: Fixture) -> List<Seat> {
  claim keeps_impartial(crew, result, roster, fixture)

  crew.map(seat => {
    is_barred = seat.holder() is some(o) and has_conflict(roster[o].official, fixture)
    if is_barred { Seat.vacant } else { seat }
  })
}

// Gives a slot to an official, or leaves it vacant if there's none.
pub data Move { slot: Slot, official: Size? }

// A chain of reassignments that covers one more match. Its moves happen together.
pub data AugmentingPath { moves: List<Move> }

pub fn Slate.is_covered(self, fixture: Size) -> Bool { is_full(@crews[fixture]) }

fn is_full(crew: [Seat]) -> Bool {
  claim result == not crew.has(:vacant)

  crew.all(seat => seat is not :vacant)
}

pub fn Slate.covered_count(self) -> Size { @crews.count(crew => is_full(crew)) }

// Applies a path. Returns false, and changes nothing, if it would break a rule or it isn't an
// augmenting path. So the search that proposes paths doesn't have to be trusted.
pub fn Slate.augment(edit self, path: AugmentingPath) -> Bool {
  claim identical(self, Slate { ..old self, crews: @crews })
  claim if result {
    @covered_count() == (old self).covered_count() + 1
  } else {
    @crews == old @crews
  }

  claim same_accepted(old @crews, @crews)

  // No match loses its crew to make room.
  claim every f in 0..@crews.size {
    if (old self).is_covered(f) { @is_covered(f) }
  }

  before = copy @crews
  covered_before = @covered_count()
  is_augmenting = @make_moves(path.moves)
    and @covered_count() == covered_before + 1
    and keeps_covered(before, @crews)
  if not is_augmenting { @crews = before }
  is_augmenting
}

fn keeps_covered(before: [List<Seat>], after: [List<Seat>]) -> Bool {
  every f in 0..before.size { is_full(after[f]) or not is_full(before[f]) }
}

// Returns false, with the moves partly made, if one of them isn't allowed.
fn Slate.make_moves(edit self, moves: [Move]) -> Bool {
  claim identical(self, Slate { ..old self, crews: @crews })
  claim same_accepted(old @crews, @crews)

  for move in moves {
    if @seat(move.slot) is :accepted(_) { return false }
    @crews[move.slot.fixture][move.slot.role] = :vacant
  }

  for move in moves {
    if move.official is some(official) and not @place(move.slot, official) { return false }
  }

  true
}

// Returns true if nothing differs but who is on offer for the slots that aren't accepted.
pub spec fn only_rematched(before: Slate, after: Slate) -> Bool {
  identical(after.weekend, before.weekend)
    and identical(after.roster, before.roster)
    and identical(after.declines, before.declines)
    and same_accepted(before.crews, after.crews)
}

pub spec fn same_accepted(before: [List<Seat>], after: [List<Seat>]) -> Bool {
  after.size == before.size and every f in 0..before.size {
    after[f].size == before[f].size and every r in 0..before[f].size {
      if before[f][r] is :accepted(_) or after[f][r] is :accepted(_) { after[f][r] == before[f][r] }
    }
  }
}

// Returns true if only vacant slots have changed.
pub spec fn keeps_holders(before: [List<Seat>], after: [List<Seat>]) -> Bool {
  after.size == before.size and every f in 0..before.size {
    after[f].size == before[f].size
      and every r in 0..before[f].size { before[f][r] is :vacant or after[f][r] == before[f][r] }
  }
}
