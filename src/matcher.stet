// The search for augmenting paths. It only proposes them, and the slate decides.
//
// An official can work several matches, so this isn't plain bipartite matching, and the best slate
// is NP-hard to find. The search follows chains in which each official gives up at most one slot
// that has to be refilled, and takes the shortest, so that few offers are withdrawn.
import ./slate { AugmentingPath, Move, Seat, Slate, Slot, clash, keeps_holders, only_rematched }
import ./travel
import ./weekend { Weekend }

pub type Matcher {
  clashes: List<List<Bool>>,  // Whether one person can't work both of two matches.
}

pub fn Matcher.new(weekend: Weekend) -> Matcher {
  count = weekend.fixtures.size
  Matcher { clashes: List.filled_by(count, a => List.filled_by(count, b => clash(weekend, a, b))) }
}

// Call this when a match has been added or changed.
pub fn Matcher.update(edit self, weekend: Weekend, changed: Size) {
  count = weekend.fixtures.size
  @clashes.grow_to(count, List.filled(count, false))
  for other in 0..count {
    @clashes[other].grow_to(count, false)
    @clashes[other][changed] = clash(weekend, other, changed)
  }

  @clashes[changed] = List.filled_by(count, other => clash(weekend, changed, other))
}

// Applies augmenting paths until it finds none for any match that's still uncovered.
pub fn Matcher.rematch(self, edit slate: Slate, just_moved: Size? = none) {
  claim only_covers_more(old slate, slate)

  if uncovered(slate).is_empty() { return }
  candidates = Candidates.new(slate)

  // One match may use up the officials who could refill a crew, and another then break that crew
  // up. If the usual order would end so, the crew is refilled first, and the rest are tried again.
  loop {
    var trial = copy slate
    @cover_in_order(edit trial, candidates, just_moved)
    changed = uncovered(slate, just_moved).filter(at => trial.crews[at] != slate.crews[at])
    broken_up = changed.filter(at => not trial.is_covered(at))
    mended = changed.filter(at => trial.is_covered(at))
    path = @next_path(slate, candidates, broken_up, spared: mended) else {
      slate = trial
      return
    }

    if not slate.augment(path) { panic("the search proposed a path that the slate refused") }
  }
}

fn Matcher.cover_in_order(self, edit slate: Slate, candidates: Candidates, just_moved: Size?) {
  claim only_covers_more(old slate, slate)

  var waiting = uncovered(slate, just_moved), failures_in_a_row = 0

  // A path rearranges the slate, so a match that failed before it gets another try.
  while failures_in_a_row < waiting.size {
    if @next_path(slate, candidates, waiting[..1], []) is some(path) {
      if not slate.augment(path) { panic("the search proposed a path that the slate refused") }
      waiting.retain(at => not slate.is_covered(at))
      failures_in_a_row = 0
    } else {
      failed = waiting.remove(0)
      waiting.push(failed)
      failures_in_a_row += 1
    }
  }
}

// Only offers change, and no covered match loses its crew, however many paths there are.
spec fn only_covers_more(before: Slate, after: Slate) -> Bool {
  only_rematched(before, after)
    and every f, crew in before.crews { crew.has(:vacant) or not after.crews[f].has(:vacant) }
}

// Returns a path for the first of these matches that has one, and that moves nobody in the spared
// matches. But if it would take someone from a crew that can be refilled, that crew's comes first.
fn Matcher.next_path(
  self,
  slate: Slate,
  candidates: Candidates,
  fixtures: [Size],
  spared: [Size],
) -> AugmentingPath? {
  var found: AugmentingPath? = none, to_try = copy fixtures, waiting = copy spared
  while not to_try.is_empty() {
    fixture = to_try.remove(0)
    path = @find_path(slate, candidates, fixture, spared: waiting) else continue
    waiting.push(fixture)
    to_try = short_crews_in(path, slate).filter(at => at != fixture)
    found = path
  }

  found
}

// Returns the uncovered matches that a path changes, by kickoff.
fn short_crews_in(path: AugmentingPath, slate: Slate) -> List<Size> {
  changed = Set.of(path.moves.map(it => it.slot.fixture)).keys()
  changed
    .filter(at => not slate.is_covered(at))
    .sorted_by(at => slate.weekend.fixtures[at].start.minute)
}

// Covers what it can without moving anyone who holds a slot. After a rematch that's nothing, so a
// sitting that's taken over carries on just as it would have.
pub fn Matcher.fill_in(self, edit slate: Slate) {
  claim only_rematched(old slate, slate) and keeps_holders(old slate.crews, slate.crews)

  var trial = copy slate
  for slot in slate.offered_slots() { trial.accept(slot) }
  @rematch(edit trial)
  for slot in trial.offered_slots() {
    :offered(official) = trial.seat(slot) else panic("the slot is on offer")
    if not slate.place(slot, official) { panic("the trial differs only in who has accepted") }
  }
}

// A match that has just moved comes first, and then those that have part of a crew, before another
// match can take that crew.
fn uncovered(slate: Slate, just_moved: Size? = none) -> List<Size> {
  var fixtures = List.filled_by(slate.crews.size, at => Size(at))
  fixtures.retain(at => not slate.is_covered(at) and not slate.weekend.fixtures[at].is_called_off)
  fixtures.sort_by(at => {
    has_nobody = slate.crews[at].all(seat => seat is :vacant)
    (just_moved != at, has_nobody, slate.weekend.fixtures[at].start.minute)
  })

  fixtures
}

// The officials who may work each slot that can still change. Someone whom a move released from it
// comes first, and then those with the nearest homes.
type Candidates { by_slot: List<List<List<Size>>> }

fn Candidates.new(slate: Slate) -> Candidates {
  var by_venue = Map<Text, List<Size>>(), by_slot = List<List<List<Size>>>()
  for fixture, details in slate.weekend.fixtures {
    edit nearest = by_venue.get_or_insert_by(details.venue.name, () => {
      nearest_first(slate, details.venue.location)
    })

    by_slot.push(List.filled_by(details.grades.size, role => {
      slot = Slot { fixture, role }
      if slate.seat(slot) is :accepted(_) { return List<Size>() }
      var fit = nearest.filter(official => slate.bar(official, slot) is none)
      if slate.released.get(slot) is some(former) { fit.sort_by(official => official != former) }
      fit
    }))
  }

  Candidates { by_slot }
}

fn nearest_first(slate: Slate, venue: travel.Location) -> List<Size> {
  distances = slate.roster.map(member => travel.distance_km(member.official.home, venue))
  List.filled_by(distances.size, at => Size(at)).sorted_by(at => distances[at])
}

// A crew takes one chain for each of its vacant slots, and the path is all of them together.
fn Matcher.find_path(
  self,
  slate: Slate,
  candidates: Candidates,
  fixture: Size,
  spared: [Size],
) -> AugmentingPath? {
  var draft = Draft.new(slate, fixture, spared)
  draft.bring_back_crew(self, slate, fixture)
  for role in 0..slate.crews[fixture].size {
    if draft.crews[fixture][role] is :vacant {
      draft.follow(self, try draft.find_chain(self, candidates, Slot { fixture, role }))
    }
  }

  draft.path_from(slate)
}

// A working copy of the slate, on which one match's chains are tried.
type Draft {
  crews: List<List<Seat>>,
  held: List<List<Slot>>,  // Each official's slots.
  needs_crew: List<Bool>,  // True for the covered matches, and for the one that's being covered.
}

fn Draft.new(slate: Slate, target: Size, spared: [Size]) -> Draft {
  needs_crew = List.filled_by(slate.crews.size, at => at == target or slate.is_covered(at))
  var crews = copy slate.crews

  // No chain moves someone who has accepted, so that's how those in the spared matches count here.
  for at in spared {
    for edit seat in crews[at] {
      if seat is :offered(official) { seat = :accepted(official) }
    }
  }

  Draft { crews, held: slate.slots_by_official(), needs_crew }
}

// Gives vacant slots back to those whom a move released, if they're free. That comes before the
// match's chains, or one of them could be taken for an earlier slot, just for living nearest.
fn Draft.bring_back_crew(edit self, matcher: Matcher, slate: Slate, fixture: Size) {
  for role, seat in slate.crews[fixture] {
    slot = Slot { fixture, role }
    official = slate.released.get(slot) else continue
    step = Step { slot, official }
    if seat is :vacant
        and slate.bar(official, slot) is none
        and @price(matcher, [], step) is :nothing {
      @follow(matcher, [step])
    }
  }
}

// One step of a chain: the official takes the slot.
data Step { slot: Slot, official: Size }

// A slot that the search has to fill. All but the first were opened by a step, which filled the
// slot of an earlier Opening, at the position `parent`.
data Opening { slot: Slot, opened_by: Opener? }
data Opener { parent: Size, official: Size }

// What it takes for an official to work a slot.
type Price =
  | nothing
  | leaves_uncovered  // They only leave matches that are short of a crew.
  | refill(Slot)
  | too_high

// Searches breadth first for steps that fill a vacant slot, and every slot that they open.
fn Draft.find_chain(self, matcher: Matcher, candidates: Candidates, vacant: Slot) -> List<Step>? {
  var openings: List<Opening> = [Opening { slot: vacant, opened_by: none }]
  var is_opened = @crews.map(crew => List.filled(crew.size, false))
  var at = 0
  while at < openings.size {
    slot = openings[at].slot
    chain = steps_to(openings, at)
    var last_resort: Size? = none
    for official in candidates.by_slot[slot.fixture][slot.role] {
      match @price(matcher, chain, Step { slot, official }) {
        :nothing => return chain + [Step { slot, official }]
        :leaves_uncovered => if last_resort is none { last_resort = official }
        :refill(opened) => if not replace(edit is_opened[opened.fixture][opened.role], true) {
          openings.push(Opening { slot: opened, opened_by: Opener { parent: at, official } })
        }
        :too_high => {}
      }
    }

    if last_resort is some(official) { return chain + [Step { slot, official }] }
    at += 1
  }

  none
}

fn steps_to(openings: [Opening], last: Size) -> List<Step> {
  var steps = List<Step>(), at = last
  while openings[at].opened_by is some(opener) {
    steps.push(Step { slot: openings[opener.parent].slot, official: opener.official })
    at = opener.parent
  }

  steps
}

// Returns the price of a step, if it comes after the chain's.
fn Draft.price(self, matcher: Matcher, chain: [Step], step: Step) -> Price {
  clashes = matcher.clashes[step.slot.fixture]
  if chain.any(earlier => earlier.official == step.official and clashes[earlier.slot.fixture]) {
    return :too_high
  }

  var price = Price.nothing
  for slot in @held[step.official] {
    if not clashes[slot.fixture] or chain.any(earlier => earlier.slot == slot) { continue }
    if @crews[slot.fixture][slot.role] is :accepted(_) { return :too_high }
    if @needs_crew[slot.fixture] {
      if price is :refill(_) { return :too_high }
      price = :refill(slot)
    } else if price is :nothing {
      price = :leaves_uncovered
    }
  }

  price
}

fn Draft.follow(edit self, matcher: Matcher, chain: [Step]) {
  for step in chain { @vacate(step.slot) }
  for step in chain {
    clashes = matcher.clashes[step.slot.fixture]
    for slot in @held[step.official].filter(it => clashes[it.fixture]) { @vacate(slot) }
    @crews[step.slot.fixture][step.slot.role] = :offered(step.official)
    @held[step.official].push(step.slot)
  }
}

fn Draft.vacate(edit self, slot: Slot) {
  seat = replace(edit @crews[slot.fixture][slot.role], :vacant)
  if seat.holder() is some(official) { @held[official].retain(it => it != slot) }
}

fn Draft.path_from(self, slate: Slate) -> AugmentingPath {
  var moves = List<Move>()
  for fixture, crew in @crews {
    for role, seat in crew {
      slot = Slot { fixture, role }
      if seat.holder() != slate.seat(slot).holder() {
        moves.push(Move { slot, official: seat.holder() })
      }
    }
  }

  AugmentingPath { moves }
}
