import ./samples { fixture, hour, official, weekend_of }
import ./weekend { Hours }

fn referee(fixture: Size) -> Slot { Slot { fixture, role: 0 } }

// Returns why an official can't referee Rovers against Albion, from 9 to 10, at grade 2.
fn bar_for(person: Official) -> Bar? {
  Slate.new(weekend_of([fixture("M", hour(9), [2])], [person])).bar(0, referee(0))
}

test "a conflict with either team, or either club, bars an official" {
  conflict = each("Rovers", "Albion", "Rovers U12", "Albion U12")
  expect bar_for(official("Ann", 2, conflict)) == :conflict
  expect bar_for(official("Ann", 2, "Town")) is none
  expect bar_for(official("Ann", 2, "Rovers U14")) is none
}

test "an official needs the grade, and hours that cover the whole match" {
  expect bar_for(official("Ann", 1)) == :grade
  expect bar_for(official("Ann", 3, from: 9, to: 10)) is none
  expect bar_for(official("Ann", 3, from: 10)) == :hours
  expect bar_for(official("Ann", 3, to: 9)) == :hours
}

test "a match has to fit in one stretch of hours, and can't span a break" {
  early = Hours { from: hour(7), to: hour(9, 30) }
  ann = official("Ann", 2)
  expect bar_for(Official { ..ann, available: [early, Hours { from: hour(9, 31), to: hour(12) }] })
    == :hours
  expect bar_for(Official { ..ann, available: [early, Hours { from: hour(9), to: hour(10) }] })
    is none
  expect bar_for(Official { ..ann, available: [] }) == :hours
}

// Returns whether one official can work a match from 9 to 10 and this one too.
fn can_add(other: Fixture) -> Bool {
  var slate = Slate.new(weekend_of([fixture("M", hour(9)), other], [official("Ann")]))
  expect slate.place(referee(0), 0)
  slate.place(referee(1), 0)
}

test "the gap between matches has to hold the rest and the trip, to the minute" {
  expect not can_add(fixture("Same", hour(9)))
  expect not can_add(fixture("After", hour(10, 29))) and can_add(fixture("After", hour(10, 30)))
  expect not can_add(fixture("Before", hour(7, 31))) and can_add(fixture("Before", hour(7, 30)))
  expect not can_add(fixture("Far", hour(11, 29), at: 1))
  expect can_add(fixture("Far", hour(11, 30), at: 1))
  expect not can_add(fixture("Far", hour(6, 31), at: 1))
  expect can_add(fixture("Far", hour(6, 30), at: 1))
}

test "a long match counts until its own end, and rules out one that it surrounds" {
  expect not can_add(fixture("Around", hour(7), minutes: 300))
  expect not can_add(fixture("Within", hour(9, 15), minutes: 20))
  expect not can_add(fixture("Long", hour(6), minutes: 151))
  expect can_add(fixture("Long", hour(6), minutes: 150))
}

fn crew_of_two() -> Slate {
  var slate =
    Slate.new(weekend_of([fixture("M", hour(9), [1, 1])], [official("Ann"), official("Bo")]))
  expect slate.place(referee(0), 0)
  slate
}

const assistant = Slot { fixture: 0, role: 1 }

test "a slot has one official, and an official has one role in a match" {
  var slate = crew_of_two()
  expect not slate.place(referee(0), 1) and not slate.place(assistant, 0)
  expect slate.place(assistant, 1)
}

test "someone who declines a match gets no role in it" {
  var slate = crew_of_two()
  slate.decline(referee(0))
  expect slate.bar(0, assistant) == :declined
  expect slate.place(referee(0), 1)
}

test "someone who leaves gives up an accepted slot, and may sign up again" {
  var slate = crew_of_two()
  slate.accept(referee(0))
  expect not slate.sign_up(official("Ann", 0))
  slate.remove_official(0)
  expect slate.seat(referee(0)) is :vacant and slate.bar(0, referee(0)) == :has_left
  expect slate.sign_up(official("Ann", 5)) and slate.place(referee(0), 0)
  expect slate.roster.map(member => member.official.grade) == [5, 1]
}

// Ann holds the first of three matches at 9. Bo has a conflict with the second.
fn three_at_nine() -> Slate {
  fixtures = [fixture("A", hour(9)), fixture("B", hour(9), home: "Town"), fixture("C", hour(9))]
  var slate = Slate.new(weekend_of(fixtures, [
    official("Ann"),
    official("Bo", conflict: "Town"),
    official("Cy"),
  ]))
  expect slate.place(referee(0), 0)
  slate
}

fn path_of(moves: [(Size, Size?)]) -> AugmentingPath {
  AugmentingPath { moves: moves.map(((at, who)) => Move { slot: referee(at), official: who }) }
}

test "a path moves a tentative official to cover one more match" {
  var slate = three_at_nine()
  expect slate.augment(path_of([(1, 0), (0, 1)]))
  expect slate.crews == [[:offered(1)], [:offered(0)], [:vacant]]
}

test "a path can't move an accepted slot" {
  var slate = three_at_nine()
  slate.accept(referee(0))
  expect not slate.augment(path_of([(1, 0), (0, 1)]))
}

test "a path is refused unless it's legal, covers one more match and uncovers none" {
  var slate = three_at_nine()
  expect not slate.augment(path_of([]))
  expect not slate.augment(path_of([(1, 1)]))
  expect not slate.augment(path_of([(1, 0)]))
  expect not slate.augment(path_of([(1, 2), (2, 1)]))
  expect not slate.augment(path_of([(0, none), (1, 0), (2, 1)]))
  expect slate.crews == three_at_nine().crews
}
