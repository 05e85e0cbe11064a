import ./samples { Sketch, fixture, hour, official, weekend_of }
import ./weekend { Fixture, Official }

fn drafted(weekend: Weekend) -> Slate {
  var slate = Slate.new(weekend)
  Matcher.new(weekend).rematch(edit slate)
  slate
}

// Returns each crew's names, with a dash for a vacant slot.
fn names(slate: Slate) -> List<Text> {
  slate.crews.map(
    crew => crew
      .map(seat => {
        if seat.holder() is some(at) { "{slate.roster[at].official.name}" } else { "-" }
      })
      .join(" ")
  )
}

fn draft_of(fixtures: [Fixture], officials: [Official]) -> List<Text> {
  names(drafted(weekend_of(fixtures, officials)))
}

test "the nearest official is asked, and can work several matches" {
  fixtures = [fixture("A", hour(9), at: 2), fixture("B", hour(11), at: 2)]
  expect draft_of(fixtures, [official("Ann"), official("Bo", home: 2)]) == ["Bo", "Bo"]
}

test "a chain moves everyone along by one" {
  fixtures = [fixture("A", hour(9), [1]), fixture("B", hour(9), [2]), fixture("C", hour(9), [3])]
  officials = [official("Ann", 3), official("Bo", 2), official("Cy", 1)]
  expect draft_of(fixtures, officials) == ["Cy", "Bo", "Ann"]
}

test "a chain can swap roles within a crew" {
  officials = [official("Ann", 3), official("Bo", 1)]
  expect draft_of([fixture("A", hour(9), [1, 3])], officials) == ["Bo Ann"]
}

test "nobody is tied up in a match that can't get a whole crew" {
  fixtures = [fixture("A", hour(9), [1, 1]), fixture("B", hour(9, 30))]
  expect draft_of(fixtures, [official("Ann")]) == ["- -", "Ann"]
}

test "what's left of a broken crew can go to another match, unless it has accepted" {
  has_accepted = each(false, true)
  weekend = weekend_of(
    [fixture("A", hour(9), [1, 1]), fixture("B", hour(9, 30))],
    [official("Ann"), official("Bo")],
  )
  var slate = drafted(weekend)
  expect names(slate) == ["Ann Bo", "-"]
  if has_accepted { slate.accept(Slot { fixture: 0, role: 0 }) }
  slate.remove_official(1)
  Matcher.new(weekend).rematch(edit slate)
  expect names(slate) == if has_accepted { ["Ann -", "-"] } else { ["- -", "Ann"] }
}

// Tries every way to give each of the slots its own official.
fn can_staff(slate: Slate, slots: [Slot], taken: [Size]) -> Bool {
  slot = slots.first() else return true
  for official in 0..slate.roster.size {
    if not taken.has(official)
        and slate.bar(official, slot) is none
        and can_staff(slate, slots[1..], taken + [official]) {
      return true
    }
  }

  false
}

fn slots_of(slate: Slate, fixture: Size) -> List<Slot> {
  List.filled_by(slate.crews[fixture].size, role => Slot { fixture, role })
}

// With one slot in each match, it follows that no slate covers more.
test "when all matches are at once, no rearrangement could add one" (sketch: Sketch) {
  var weekend = Sketch {
    fixtures: copy sketch.fixtures.first_items(6),
    officials: copy sketch.officials.first_items(6),
  }.weekend()

  for edit it in weekend.fixtures { (it.start, it.end) = (hour(9), hour(10)) }

  slate = drafted(weekend)
  var covered = List<Slot>()
  for at in 0..slate.crews.size {
    if slate.is_covered(at) { covered.extend(slots_of(slate, at)) }
  }

  for at in uncovered(slate) {
    expect not can_staff(slate, slots_of(slate, at) + covered, [])
  }
}

test "no match is left uncovered while a whole crew is free for it" (sketch: Sketch) {
  slate = drafted(sketch.weekend())
  for at in uncovered(slate) {
    busy = List.filled_by(slate.roster.size, it => Size(it)).filter(it => slate.is_busy(it, at))
    expect not can_staff(slate, slots_of(slate, at), busy)
  }
}
