// The search for augmenting paths. It only proposes them, and the slate decides.
//
// An official can work several matches, so this isn't plain bipartite matching, and the best slate
// is NP-hard to find. The search follows chains in which each official gives up at most one slot
// that has to be refilled, and takes the shortest, so that few offers are withdrawn.
//
// Matches are tried in the order of `uncovered`, and refill.stet has the rule that outranks it.
part refill

import ./slate { AugmentingPath, Move, Seat, Slate, Slot, clash, keeps_holders, only_rematched }
import ./travel
import ./weekend { Weekend }

pub type Matcher {
  clashes: List<List<Bool>>,  // Whether one person can't work both of two matches.
}

pub fn Matcher.new(weekend: Weekend) -> Matcher {
  count = weekend.fixtures.size
  Matcher { clashes: List.filled_by(count, a => List.filled_by(count, b => clash(weekend, a, b))) }
}

// Call this when a match has been added or changed.
pub fn Matcher.update(edit self, weekend: Weekend, changed: Size) {
  count = weekend.fixtures.size
  @clashes.grow_to(count, List.filled(count, false))
  for other in 0..count {
    @clashes[other].grow_to(count, false)
    @clashes[other][changed] = clash(weekend, other, changed)
  }

  @clashes[changed] = List.filled_by(count, other => clash(weekend, changed, other))
}

// Applies augmenting paths until it finds none for any match that's still uncovered.
pub fn Matcher.rematch(self, edit slate: Slate, just_moved: Size? = none) {
  claim only_covers_more(old slate, slate)

  if uncovered(slate).is_empty() { return }
  search = Search.new(self, slate, Pins.of(slate, seat => seat is :accepted(_)))
  search.cover(edit slate, just_moved)
}

// Only offers change, and no covered match loses its crew, however many paths there are.
spec fn only_covers_more(before: Slate, after: Slate) -> Bool {
  only_rematched(before, after)
    and every f, crew in before.crews { crew.has(:vacant) or not after.crews[f].has(:vacant) }
}

// Covers what it can without moving anyone who holds a slot. After a rematch that's nothing, so a
// sitting that's taken over carries on just as it would have.
pub fn Matcher.fill_in(self, edit slate: Slate) {
  claim only_rematched(old slate, slate) and keeps_holders(old slate.crews, slate.crews)

  if uncovered(slate).is_empty() { return }
  search = Search.new(self, slate, Pins.of(slate, seat => seat is not :vacant))
  var trial = copy slate
  search.cover(edit trial, none)

  // The slate knows nothing of pins, so it's given only new offers, which can move nobody.
  for slot in trial.offered_slots() {
    :offered(official) = trial.seat(slot) else panic("the slot is on offer")
    if slate.seat(slot) != :offered(official) and not slate.place(slot, official) {
      panic("the search moved someone who was pinned")
    }
  }
}

// The slots whose holders no chain may move.
type Pins { by_slot: List<List<Bool>> }

fn Pins.of(slate: Slate, is_pinned: fn(Seat) -> Bool) -> Pins {
  Pins { by_slot: slate.crews.map(crew => crew.map(is_pinned)) }
}

fn Pins.pin_crew(edit self, slate: Slate, fixture: Size) {
  @by_slot[fixture] = slate.crews[fixture].map(seat => seat is not :vacant)
}

// What stays the same from the first path of a rematch to the last.
type Search { matcher: read Matcher, candidates: Candidates, pins: Pins }

fn Search.new(matcher: Matcher, slate: Slate, take pins: Pins) -> Search {
  from matcher

  Search { matcher, candidates: Candidates.new(slate, pins), pins }
}

// Each round is tried on a copy, and is started again if a crew has to be refilled first.
fn Search.cover(self, edit slate: Slate, just_moved: Size?) {
  claim only_covers_more(old slate, slate)

  loop {
    var trial = copy slate
    @cover_in_order(edit trial, just_moved)
    refill = @refill_before_round(slate, trial, just_moved) else {
      slate = trial
      return
    }

    apply(edit slate, refill)
  }
}

// One round, which ends when no match has a path.
fn Search.cover_in_order(self, edit slate: Slate, just_moved: Size?) {
  claim only_covers_more(old slate, slate)

  var queue = uncovered(slate, just_moved), failures_in_a_row = 0

  // A path rearranges the slate, so a match that failed before it gets another try.
  while failures_in_a_row < queue.size {
    if @find_path(slate, queue[0], @pins) is some(path) {
      apply(edit slate, @refill_before_path(slate, queue[0], path) else path)
      queue.retain(at => not slate.is_covered(at))
      failures_in_a_row = 0
    } else {
      failed = queue.remove(0)
      queue.push(failed)
      failures_in_a_row += 1
    }
  }
}

fn apply(edit slate: Slate, path: AugmentingPath) {
  if not slate.augment(path) { panic("the search proposed a path that the slate refused") }
}

// A match that has just moved comes first, and then those that have part of a crew, before another
// match can take that crew.
fn uncovered(slate: Slate, just_moved: Size? = none) -> List<Size> {
  var fixtures = List.filled_by(slate.crews.size, at => Size(at))
  fixtures.retain(at => not slate.is_covered(at) and not slate.weekend.fixtures[at].is_called_off)
  fixtures.sort_by(at => {
    has_nobody = slate.crews[at].all(seat => seat is :vacant)
    (just_moved != at, has_nobody, slate.weekend.fixtures[at].start.minute)
  })

  fixtures
}

// The officials who may work each slot that isn't pinned. Someone whom a move released from it
// comes first, and then those with the nearest homes.
type Candidates { by_slot: List<List<List<Size>>> }

fn Candidates.new(slate: Slate, pins: Pins) -> Candidates {
  var by_venue = Map<Text, List<Size>>(), by_slot = List<List<List<Size>>>()
  for fixture, details in slate.weekend.fixtures {
    edit nearest = by_venue.get_or_insert_by(details.venue.name, () => {
      nearest_first(slate, details.venue.location)
    })

    by_slot.push(List.filled_by(details.grades.size, role => {
      slot = Slot { fixture, role }
      if pins.by_slot[fixture][role] { return List<Size>() }
      var fit = nearest.filter(official => slate.bar(official, slot) is none)
      if slate.released.get(slot) is some(former) { fit.sort_by(official => official != former) }
      fit
    }))
  }

  Candidates { by_slot }
}

fn nearest_first(slate: Slate, venue: travel.Location) -> List<Size> {
  distances = slate.roster.map(member => travel.distance_km(member.official.home, venue))
  List.filled_by(distances.size, at => Size(at)).sorted_by(at => distances[at])
}

// A crew takes one chain for each of its vacant slots, and the path is all of them together.
fn Search.find_path(self, slate: Slate, fixture: Size, pins: Pins) -> AugmentingPath? {
  var draft = Draft.new(slate, fixture, pins)
  draft.bring_back_crew(@matcher, slate, fixture)
  for role in 0..slate.crews[fixture].size {
    if draft.crews[fixture][role] is :vacant {
      draft.follow(@matcher, try draft.find_chain(@matcher, @candidates, Slot { fixture, role }))
    }
  }

  draft.path_from(slate)
}

// A working copy of the slate, on which one match's chains are tried.
type Draft {
  crews: List<List<Seat>>,
  held: List<List<Slot>>,   // Each official's slots.
  needs_crew: List<Bool>,   // True for the covered matches, and for the one that's being covered.
  is_pinned: [List<Bool>],  // The pins' own table, which the innermost loop reads.
}

fn Draft.new(slate: Slate, target: Size, pins: Pins) -> Draft {
  needs_crew = List.filled_by(slate.crews.size, at => at == target or slate.is_covered(at))
  Draft { crews: slate.crews, held: slate.slots_by_official(), needs_crew, is_pinned: pins.by_slot }
}

// Gives vacant slots back to those whom a move released, if they're free. That comes before the
// match's chains, or one of them could be taken for an earlier slot, just for living nearest.
fn Draft.bring_back_crew(edit self, matcher: Matcher, slate: Slate, fixture: Size) {
  for role, seat in slate.crews[fixture] {
    slot = Slot { fixture, role }
    official = slate.released.get(slot) else continue
    step = Step { slot, official }
    if seat is :vacant
        and slate.bar(official, slot) is none
        and @price(matcher.clashes[fixture], [], step) is :nothing {
      @follow(matcher, [step])
    }
  }
}

// One step of a chain: the official takes the slot.
data Step { slot: Slot, official: Size }

// A slot that the search has to fill. All but the first were opened by a step, which filled the
// slot of an earlier Opening, at the position `parent`.
data Opening { slot: Slot, opened_by: Opener? }
data Opener { parent: Size, official: Size }

// What it takes for an official to work a slot.
type Price =
  | nothing
  | leaves_uncovered  // They only leave matches that are short of a crew.
  | refill(Slot)
  | too_high

// Searches breadth first for steps that fill a vacant slot, and every slot that they open.
fn Draft.find_chain(self, matcher: Matcher, candidates: Candidates, vacant: Slot) -> List<Step>? {
  var openings: List<Opening> = [Opening { slot: vacant, opened_by: none }]
  var is_opened = @crews.map(crew => List.filled(crew.size, false))
  var at = 0
  while at < openings.size {
    slot = openings[at].slot
    chain = steps_to(openings, at)
    clashes = matcher.clashes[slot.fixture]
    var last_resort: Size? = none
    for official in candidates.by_slot[slot.fixture][slot.role] {
      match @price(clashes, chain, Step { slot, official }) {
        :nothing => return chain + [Step { slot, official }]
        :leaves_uncovered => if last_resort is none { last_resort = official }
        :refill(opened) => if not replace(edit is_opened[opened.fixture][opened.role], true) {
          openings.push(Opening { slot: opened, opened_by: Opener { parent: at, official } })
        }
        :too_high => {}
      }
    }

    if last_resort is some(official) { return chain + [Step { slot, official }] }
    at += 1
  }

  none
}

fn steps_to(openings: [Opening], last: Size) -> List<Step> {
  var steps = List<Step>(), at = last
  while openings[at].opened_by is some(opener) {
    steps.push(Step { slot: openings[opener.parent].slot, official: opener.official })
    at = opener.parent
  }

  steps
}

// Returns the price of a step, if it comes after the chain's. `clashes` is the row for its match.
fn Draft.price(self, clashes: [Bool], chain: [Step], step: Step) -> Price {
  if chain.any(earlier => earlier.official == step.official and clashes[earlier.slot.fixture]) {
    return :too_high
  }

  var price = Price.nothing
  for slot in @held[step.official] {
    if not clashes[slot.fixture] or chain.any(earlier => earlier.slot == slot) { continue }
    if @is_pinned[slot.fixture][slot.role] { return :too_high }
    if @needs_crew[slot.fixture] {
      if price is :refill(_) { return :too_high }
      price = :refill(slot)
    } else if price is :nothing {
      price = :leaves_uncovered
    }
  }

  price
}

fn Draft.follow(edit self, matcher: Matcher, chain: [Step]) {
  for step in chain { @vacate(step.slot) }
  for step in chain {
    clashes = matcher.clashes[step.slot.fixture]
    for slot in @held[step.official].filter(it => clashes[it.fixture]) { @vacate(slot) }
    @crews[step.slot.fixture][step.slot.role] = :offered(step.official)
    @held[step.official].push(step.slot)
  }
}

fn Draft.vacate(edit self, slot: Slot) {
  seat = replace(edit @crews[slot.fixture][slot.role], :vacant)
  if seat.holder() is some(official) { @held[official].retain(it => it != slot) }
}

fn Draft.path_from(self, slate: Slate) -> AugmentingPath {
  var moves = List<Move>()
  for fixture, crew in @crews {
    for role, seat in crew {
      slot = Slot { fixture, role }
      if seat.holder() != slate.seat(slot).holder() {
        moves.push(Move { slot, official: seat.holder() })
      }
    }
  }

  AugmentingPath { moves }
}
