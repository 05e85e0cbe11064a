import random { Rng }
import ./audit
import ./samples {
  Sketch, clubs, crowded, entry_for, fixture, hour, official, useful_official, weekend_of,
}
import ./weekend { Fixture, MatchChange, MoveEntry, Official, TeamsEntry }

fn drafted(weekend: Weekend) -> Slate {
  var slate = Slate.new(weekend)
  Matcher.new(weekend).rematch(edit slate)
  slate
}

// Returns each crew's names, with a dash for a vacant slot.
fn names(slate: Slate) -> List<Text> {
  slate.crews.map(
    crew => crew
      .map(seat => {
        if seat.holder() is some(at) { "{slate.roster[at].official.name}" } else { "-" }
      })
      .join(" ")
  )
}

fn draft_of(fixtures: [Fixture], officials: [Official]) -> List<Text> {
  names(drafted(weekend_of(fixtures, officials)))
}

test "the nearest official is asked, and can work several matches" {
  fixtures = [fixture("A", hour(9), at: 2), fixture("B", hour(11), at: 2)]
  expect draft_of(fixtures, [official("Ann"), official("Bo", home: 2)]) == ["Bo", "Bo"]
}

test "a chain moves everyone along by one" {
  fixtures = [fixture("A", hour(9), [1]), fixture("B", hour(9), [2]), fixture("C", hour(9), [3])]
  officials = [official("Ann", 3), official("Bo", 2), official("Cy", 1)]
  expect draft_of(fixtures, officials) == ["Cy", "Bo", "Ann"]
}

test "a chain can swap roles within a crew" {
  officials = [official("Ann", 3), official("Bo", 1)]
  expect draft_of([fixture("A", hour(9), [1, 3])], officials) == ["Bo Ann"]
}

test "nobody is tied up in a match that can't get a whole crew" {
  fixtures = [fixture("A", hour(9), [1, 1]), fixture("B", hour(9, 30))]
  expect draft_of(fixtures, [official("Ann")]) == ["- -", "Ann"]
}

test "what's left of a broken crew can go to another match, unless it has accepted" {
  has_accepted = each(false, true)
  weekend = weekend_of(
    [fixture("A", hour(9), [1, 1]), fixture("B", hour(9, 30))],
    [official("Ann"), official("Bo")],
  )
  var slate = drafted(weekend)
  expect names(slate) == ["Ann Bo", "-"]
  if has_accepted { slate.accept(Slot { fixture: 0, role: 0 }) }
  slate.remove_official(1)
  Matcher.new(weekend).rematch(edit slate)
  expect names(slate) == if has_accepted { ["Ann -", "-"] } else { ["- -", "Ann"] }
}

// Offers slots, each as a match, a role and an official, and returns the crews after a rematch.
fn rematched(
  fixtures: [Fixture],
  officials: [Official],
  offers: [(Size, Size, Size)],
) -> List<Text> {
  var slate = Slate.new(weekend_of(fixtures, officials))
  for (at, role, who) in offers { expect slate.place(Slot { fixture: at, role }, who) }
  Matcher.new(slate.weekend).rematch(edit slate)
  names(slate)
}

test "a crew that can be refilled keeps its officials, even from a match that has just moved" {
  fixtures = [fixture("A", hour(9), [2, 1]), fixture("B", hour(15), [2])]
  var slate = Slate.new(weekend_of(fixtures, [official("Ann", 2), official("Di")]))
  expect slate.place(Slot { fixture: 0, role: 0 }, 0)
  expect after_move(edit slate, "B", 9) == ["Ann Di", "-"]
}

test "a later crew goes first only if it would otherwise be broken up" {
  var fixtures: List<Fixture> = [fixture("A", hour(9), [1, 1]), fixture("B", hour(9, 30), [2, 1])]
  officials = [official("Ed"), official("Ann", 2), official("Di")]
  offers: List<(Size, Size, Size)> = [(0, 0, 0), (1, 0, 1)]
  expect rematched(fixtures, officials, offers) == ["Ed Di", "Ann -"]

  fixtures.push(fixture("C", hour(10), [2]))
  expect rematched(fixtures, officials, offers) == ["Ed -", "Ann Di", "-"]
}

test "a crew is refilled from one that can't be, before anyone is taken from it" {
  fixtures = [
    fixture("A", hour(9), [1, 2], home: "Town"),
    fixture("B", hour(9, 30), [2, 1]),
    fixture("C", hour(9, 30), [1, 3]),
  ]
  officials = [
    official("Ed", conflict: "Rovers"),
    official("Ann", 2),
    official("Di", conflict: "Town"),
  ]
  expect rematched(fixtures, officials, [(0, 0, 0), (1, 0, 1), (2, 0, 2)])
    == ["Ed -", "Ann Di", "- -"]
}

test "if two crews can only be refilled from each other, the earlier one is" {
  fixtures = [fixture("A", hour(9, 30), [1, 1]), fixture("B", hour(9), [1, 1])]
  officials = [official("Ann"), official("Bo")]
  expect rematched(fixtures, officials, [(0, 0, 0), (1, 0, 1)]) == ["- -", "Bo Ann"]
}

test "filling in covers a match that someone is free for, and not one that needs a chain" {
  fixtures = [fixture("A", hour(9)), fixture("B", hour(9), [2]), fixture("C", hour(15))]
  var slate = Slate.new(weekend_of(fixtures, [official("Ann", 2), official("Bo")]))
  expect slate.place(Slot { fixture: 0, role: 0 }, 0)
  Matcher.new(slate.weekend).fill_in(edit slate)
  expect names(slate) == ["Ann", "-", "Ann"]
}

test "filling in an empty slate is a rematch" (sketch: Sketch) {
  var slate = Slate.new(sketch.weekend())
  Matcher.new(slate.weekend).fill_in(edit slate)
  expect slate.crews == drafted(slate.weekend).crews
}

// Moves a match to this hour, and returns the crews after the rematch.
fn after_move(edit slate: Slate, name: Str, to: Int) -> List<Text> {
  moved = slate.change_match(:move(MoveEntry { name, start: hour(to) }))
  Matcher.new(slate.weekend).rematch(edit slate, moved)
  names(slate)
}

fn book(edit slate: Slate, fixture: Size, role: Size, official: Size) {
  expect slate.place(Slot { fixture, role }, official)
  slate.accept(Slot { fixture, role })
}

test "a moved match is tried before an earlier one, and before one with part of a crew" {
  fixtures = [fixture("A", hour(9), [1, 1]), fixture("B", hour(9), minutes: 30)]
  var slate = Slate.new(weekend_of(fixtures, [official("Ann"), official("Bo")]))
  book(edit slate, 0, 0, 0)
  book(edit slate, 1, 0, 1)
  expect after_move(edit slate, "B", 10) == ["Ann -", "Bo"]
}

test "whoever a move released is asked ahead of anyone nearer, whenever they're free" {
  officials = [official("Ann"), official("Bo", to: 14, home: 2)]
  var slate = Slate.new(weekend_of([fixture("A", hour(9))], officials))
  book(edit slate, 0, 0, 1)
  expect after_move(edit slate, "A", 10) == ["Bo"]
  expect after_move(edit slate, "A", 15) == ["Ann"]
  expect after_move(edit slate, "A", 11) == ["Bo"]

  // Once Ann has accepted, she's the last to be released.
  expect after_move(edit slate, "A", 15) == ["Ann"]
  slate.accept(Slot { fixture: 0, role: 0 })
  expect after_move(edit slate, "A", 11) == ["Ann"]
}

test "a released assistant keeps that slot, unless nobody else can referee" {
  bo_grade = each(1, 2)
  officials = [official("Ann", 2), official("Bo", bo_grade, home: 2)]
  var slate = Slate.new(weekend_of([fixture("A", hour(9), [2, 1])], officials))
  book(edit slate, 0, 1, 0)
  expect after_move(edit slate, "A", 10) == if bo_grade == 2 { ["Bo Ann"] } else { ["Ann Bo"] }
}

test "someone who holds an offer that clashes isn't free for their old slot" {
  fixtures = [fixture("A", hour(9)), fixture("B", hour(15))]
  var slate = Slate.new(weekend_of(fixtures, [official("Ann"), official("Bo", home: 2)]))
  book(edit slate, 0, 0, 1)
  expect slate.place(Slot { fixture: 1, role: 0 }, 1)
  expect after_move(edit slate, "A", 15) == ["Ann", "Bo"]
}

test "a chain that reopens a slot asks whoever a move released from it" {
  fixtures = [fixture("A", hour(9)), fixture("B", hour(15), [2])]
  officials = [official("Ann", 2), official("Bo"), official("Cy", home: 2)]
  var slate = Slate.new(weekend_of(fixtures, officials))
  book(edit slate, 0, 0, 2)
  _ = slate.change_match(:move(MoveEntry { name: "A", start: hour(15) }))
  expect slate.place(Slot { fixture: 0, role: 0 }, 0)
  Matcher.new(slate.weekend).rematch(edit slate)
  expect names(slate) == ["Cy", "Ann"]
}

test "a change of teams doesn't forget whom a move released" {
  var slate =
    Slate.new(weekend_of([fixture("A", hour(9))], [official("Ann"), official("Bo", home: 2)]))
  book(edit slate, 0, 0, 1)
  _ = slate.change_match(:move(MoveEntry { name: "A", start: hour(15) }))
  _ = slate.change_match(:teams(TeamsEntry { name: "A", home: "Town U12" }))
  Matcher.new(slate.weekend).rematch(edit slate)
  expect names(slate) == ["Bo"]
}

test "a matcher that's told of each change is the same as a new one" (sketch: Sketch) {
  var weekend = weekend_of([], [])
  var matcher = Matcher.new(weekend)
  for it in sketch.weekend().fixtures {
    move = MoveEntry { name: "M0", start: it.start, venue: it.venue.name }
    for change in [MatchChange.add(entry_for(it)), :move(move)] {
      changed = weekend.change_match(change) catch _ { continue }
      matcher.update(weekend, changed)
      expect matcher == Matcher.new(weekend)
    }
  }
}

// Tries every way to give each of the slots its own official.
fn can_staff(slate: Slate, slots: [Slot], taken: [Size]) -> Bool {
  slot = slots.first() else return true
  for official in 0..slate.roster.size {
    if not taken.has(official)
        and slate.bar(official, slot) is none
        and can_staff(slate, slots[1..], taken + [official]) {
      return true
    }
  }

  false
}

fn slots_of(slate: Slate, fixture: Size) -> List<Slot> {
  List.filled_by(slate.crews[fixture].size, role => Slot { fixture, role })
}

// With one slot in each match, it follows that no slate covers more.
test "when all matches are at once, no rearrangement could add one" (sketch: Sketch) {
  var weekend = Sketch {
    fixtures: copy sketch.fixtures.first_items(6),
    officials: copy sketch.officials.first_items(6),
  }.weekend()

  for edit it in weekend.fixtures { (it.start, it.end) = (hour(9), hour(10)) }

  slate = drafted(weekend)
  var covered = List<Slot>()
  for at in 0..slate.crews.size {
    if slate.is_covered(at) { covered.extend(slots_of(slate, at)) }
  }

  for at in uncovered(slate) {
    expect not can_staff(slate, slots_of(slate, at) + covered, [])
  }
}

test "no match is left uncovered while a whole crew is free for it" (sketch: Sketch) {
  slate = drafted(sketch.weekend())
  for at in uncovered(slate) {
    busy = List.filled_by(slate.roster.size, it => Size(it)).filter(it => slate.is_busy(it, at))
    expect not can_staff(slate, slots_of(slate, at), busy)
  }
}

// A slow model of the search, for matches at any times. It tries every chain, and takes its rules
// from the audit and not from the slate.
type Model { slate: read Slate, target: Size, crews: List<List<Seat>>, moved: List<Size> = [] }

// Returns true if these slots can be filled by moving at most `limit` officials, each of them once.
fn Model.can_fill(self, open: [Slot], limit: Int) -> Bool {
  slot = open.last() else return true
  if @moved.size == limit { return false }
  for official in 0..@slate.roster.size {
    if @moved.has(official) or not @may_work(official, slot) { continue }
    left = @clashing_slots(official, slot)
    reopened = left.filter(it => it.fixture == @target or not @slate.crews[it.fixture].has(:vacant))
    if reopened.size > 1 or left.any(it => @crews[it.fixture][it.role] is :accepted(_)) { continue }

    var next = Model { ..self, moved: @moved + [official] }
    for it in left { next.crews[it.fixture][it.role] = :vacant }
    next.crews[slot.fixture][slot.role] = :offered(official)
    if next.can_fill(open[..open.size - 1] + reopened, limit) { return true }
  }

  false
}

fn Model.may_work(self, official: Size, slot: Slot) -> Bool {
  member = @slate.roster[official]
  not member.has_left
    and not @slate.declines.has((official, slot.fixture))
    and audit.unfitness(member.official, @slate.weekend.fixtures[slot.fixture], slot.role) is none
}

fn Model.clashing_slots(self, official: Size, slot: Slot) -> List<Slot> {
  fixtures = @slate.weekend.fixtures
  var slots = List<Slot>()
  for at, crew in @crews {
    for role, seat in crew {
      if seat.holder() == official
          and audit.tightness(@slate.weekend, fixtures[at], fixtures[slot.fixture]) is not none {
        slots.push(Slot { fixture: at, role })
      }
    }
  }

  slots
}

fn can_cover(slate: Slate, target: Size, limit: Int) -> Bool {
  vacant = slots_of(slate, target).filter(it => slate.seat(it) is :vacant)
  Model { slate, target, crews: slate.crews }.can_fill(vacant, limit)
}

// Drafts a slate, and rematches it after each of some replies. It's checked each time.
fn play(sketch: Sketch, edit rng: Rng, check: fn(Slate)) {
  var slate = drafted(sketch.weekend())
  matcher = Matcher.new(slate.weekend)
  for _ in 0..12 {
    check(slate)
    slots = slate.slots_by_official().flat_map(held => copy held)
    slot = rng.choice(slots.filter(it => slate.seat(it) is :offered(_))) else return
    if rng.below(6) == 0 { slate.accept(slot) } else { slate.decline(slot) }
    matcher.rematch(edit slate)
  }
}

fn expect_no_short_chain(slate: Slate) {
  for at in uncovered(slate) {
    if slate.crews[at].count(seat => seat is :vacant) == 1 { expect not can_cover(slate, at, 3) }
  }
}

test "at any times, no match is left one short if moving three officials would cover it" (
  sketch: Sketch,
  seed: u64,
) {
  var rng = random.new(seed)
  play(sketch, edit rng, expect_no_short_chain)
  play(crowded(edit rng, 10, 7), edit rng, expect_no_short_chain)
}

// Nobody may be taken from a match that could have been refilled instead. The one excuse is that
// those who could have refilled it went to mend another crew.
fn expect_no_crew_wasted(before: Slate, after: Slate) {
  broken = List.filled_by(before.crews.size, at => Size(at)).filter(at => {
    before.crews[at].has(:vacant) and before.crews[at].any(seat => seat is :offered(_))
  })

  has_mended_one = broken.any(at => after.is_covered(at))
  for at in broken {
    if after.is_covered(at) or after.crews[at] == before.crews[at] { continue }
    vacant = slots_of(before, at).filter(it => before.seat(it) is :vacant)
    busy = List.filled_by(before.roster.size, it => Size(it)).filter(it => {
      before.is_busy(it, at) or (has_mended_one and after.is_busy(it, at))
    })

    expect not can_staff(before, vacant, busy)
    expect has_mended_one or vacant.size > 1 or not can_cover(before, at, 2)
  }
}

// Changes the slate as a line would, for a slot that's on offer. Returns a match that has moved.
fn upset(edit slate: Slate, slot: Slot, edit rng: Rng) -> Size? {
  name = copy slate.weekend.fixtures[slot.fixture].name
  match rng.below(8) {
    0..=2 => slate.decline(slot)
    3 => slate.remove_official(slate.seat(slot).holder() else panic("it's on offer"))
    4 => {
      teams = TeamsEntry { name, away: "{clubs[rng.below(3)]} U12" }
      _ = slate.change_match(:teams(teams)) catch _ { return none }
    }
    5 => {
      move = MoveEntry { name, start: hour(9, 30 * rng.below(10)) }
      return slate.change_match(:move(move)) catch _ { return none }
    }
    6 => {
      details = useful_official(edit rng).named(slate.roster.size)
      _ = slate.sign_up(slate.weekend.admit(details) catch _ { panic("a sketch is valid") })
    }
    else => slate.accept(slot)
  }

  none
}

test "however a match loses an official, nobody is taken from it if it could be refilled" (
  seed: u64,
) {
  var rng = random.new(seed)
  for _ in 0..10 {
    var sketch = crowded(edit rng, 8, 10)
    for edit it in sketch.fixtures { it.assistants = 1 + rng.below(2) }
    var slate = drafted(sketch.weekend())
    for _ in 0..12 {
      slot = rng.choice(slate.offered_slots()) else break
      just_moved = upset(edit slate, slot, edit rng)
      before = copy slate
      Matcher.new(slate.weekend).rematch(edit slate, just_moved)
      expect_no_crew_wasted(before, slate)
    }
  }
}

test "the search finds chains of any length, for whole crews, on all but one of 300 weekends" {
  var missed = Set<Int>()
  for seed in 0..300 {
    var rng = random.new(seed)
    play(crowded(edit rng, 10, 7), edit rng, slate => {
      if uncovered(slate).any(at => can_cover(slate, at, slate.roster.size)) { missed.add(seed) }
    })
  }

  // A crew's slots are filled one at a time. Here the referee's chain gives someone a second match,
  // and the assistant's would have to take them off both (README.md).
  expect missed.keys() == [219]
}

// This shows the other limit that README.md describes, and that the model can see more than the
// search. Cy and Bo could work A, if Ann took B as well as C. But the shortest way to free Cy puts
// Ann in A.
test "the search can miss a chain if a shorter way to one of its slots uses the same official" {
  fixtures = [
    fixture("A", hour(9), [2, 1], minutes: 180),
    fixture("B", hour(9), [2]),
    fixture("C", hour(11), home: "Town"),
  ]
  officials = [official("Ann", 2), official("Bo"), official("Cy", 2, "Town")]
  var slate = Slate.new(weekend_of(fixtures, officials))
  expect slate.place(Slot { fixture: 1, role: 0 }, 2)
    and slate.place(Slot { fixture: 2, role: 0 }, 0)
  Matcher.new(slate.weekend).rematch(edit slate)
  expect can_cover(slate, 0, 3) and names(slate) == ["- -", "Cy", "Ann"]
}

// Ann could work A, if Bo took both of her matches. The model has this limit too (README.md).
test "the search doesn't take someone off two covered matches to cover one" {
  fixtures = [
    fixture("A", hour(9), [2], minutes: 180),
    fixture("B", hour(9)),
    fixture("C", hour(11)),
  ]
  var slate = Slate.new(weekend_of(fixtures, [official("Ann", 2), official("Bo")]))
  for at in [1, 2] { expect slate.place(Slot { fixture: at, role: 0 }, 0) }
  Matcher.new(slate.weekend).rematch(edit slate)
  expect names(slate) == ["-", "Ann", "Ann"]

  moves = [(0, 0), (1, 1), (2, 1)].map(((at, who)) => Move {
    slot: Slot { fixture: at, role: 0 },
    official: who,
  })

  expect slate.augment(AugmentingPath { moves })
}

test "a long chain is found when each match overlaps only its neighbors" {
  // Each official can work two matches in a row, and starts out with the earlier one.
  fixtures = List.filled_by(12, at => fixture("M{at}", hour(at)))
  officials = List.filled_by(12, at => official("O{at}", from: max(at - 1, 0), to: at + 1))
  var slate = Slate.new(weekend_of(fixtures, officials))
  for at in 0..11 { expect slate.place(Slot { fixture: at, role: 0 }, at + 1) }
  Matcher.new(slate.weekend).rematch(edit slate)
  expect names(slate) == officials.map(it => Text(it.name))
}
