// The one rule that outranks the order of the matches: a crew that's short of an official is
// refilled before anyone is taken from it, if the search finds a way.
//
// A crew can be broken up by one path, or by several together, so the rule is asked before each
// path and before each whole round. It answers with a path to apply first, or with none.
part of matcher

// The path that covers this match may take someone from another crew that's short.
fn Search.refill_before_path(
  self,
  slate: Slate,
  fixture: Size,
  path: AugmentingPath,
) -> AugmentingPath? {
  @refill(slate, other_short_crews(slate, fixture, path), spared: [fixture])
}

// In a round, one match may use up the officials who could refill a crew, and another then break
// that crew up. `after` is the slate as the round would leave it.
fn Search.refill_before_round(
  self,
  slate: Slate,
  after: Slate,
  just_moved: Size?,
) -> AugmentingPath? {
  changed = uncovered(slate, just_moved).filter(at => after.crews[at] != slate.crews[at])
  broken_up = changed.filter(at => not after.is_covered(at))
  mended = changed.filter(at => after.is_covered(at))
  @refill(slate, broken_up, spared: mended)
}

// Returns a path for the first of these crews that can be refilled without moving anyone in the
// spared matches. That path is under the same rule, so it gives way to any crew that it takes from.
fn Search.refill(self, slate: Slate, crews: [Size], spared: [Size]) -> AugmentingPath? {
  if crews.is_empty() { return none }
  var pins = copy @pins
  for fixture in spared { pins.pin_crew(slate, fixture) }

  var found = try @first_with_path(slate, crews, pins)
  loop {
    pins.pin_crew(slate, found.fixture)
    robbed = other_short_crews(slate, found.fixture, found.path)
    found = @first_with_path(slate, robbed, pins) else return found.path
  }
}

data Found { fixture: Size, path: AugmentingPath }

fn Search.first_with_path(self, slate: Slate, fixtures: [Size], pins: Pins) -> Found? {
  for fixture in fixtures {
    if take @find_path(slate, fixture, pins) is some(path) { return Found { fixture, path } }
  }

  none
}

// Returns the other uncovered matches that this match's path changes, by kickoff.
fn other_short_crews(slate: Slate, fixture: Size, path: AugmentingPath) -> List<Size> {
  changed = Set.of(path.moves.map(it => it.slot.fixture)).keys()
  changed
    .filter(at => at != fixture and not slate.is_covered(at))
    .sorted_by(at => slate.weekend.fixtures[at].start.minute)
}
