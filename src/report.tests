import ./ledger { Ending, Outcome }
import ./samples { fixture, hour, official, weekend_of }

fn slot(fixture: Size, role: Size = 0) -> Slot { Slot { fixture, role } }

fn status(slate: Slate, at: Slot) -> Text { slot_status(slate, slate.slots_by_official(), at) }

test "a vacant slot accounts for every official" {
  officials = [
    official("Crew", 2),
    official("Busy", 2),
    official("Gone", 2),
    official("No", 2),
    official("Parent", 2, "Rovers U12"),
    official("Late", 2, from: 12),
    official("New", 1),
    official("Newer", 0),
  ]
  var slate =
    Slate.new(weekend_of([fixture("A", hour(9), [2, 1]), fixture("B", hour(10))], officials))
  expect slate.place(slot(0, 1), 0) and slate.place(slot(1), 1) and slate.place(slot(0), 3)
  slate.decline(slot(0))
  slate.remove_official(2)
  expect status(slate, slot(0))
    == "open, as nobody is free (1 in this crew, "
      + "1 wanted for a clashing match, 1 withdrew, 1 declined, 1 with a conflict, "
      + "1 not available, 2 below the grade)"
}

test "a slot says so when the trouble is the rest of the crew, or an empty roster" {
  fixtures = [fixture("A", hour(9), [1, 1])]
  expect status(Slate.new(weekend_of(fixtures, [official("Ann")])), slot(0))
    == "open, as a whole crew couldn't be found (1 free for this slot)"
  expect status(Slate.new(weekend_of(fixtures, [])), slot(0)) == "open, as nobody has signed up"
}

fn record(number: Int, name: Str, fixture_name: Str, role: Size, outcome: Outcome) -> Record {
  Record {
    number,
    official: name,
    region: "north",
    fixture: fixture_name,
    role,
    offered_at: Moment.epoch(),
    ending: Ending { outcome, at: Moment.epoch() + 61.5s },
  }
}

test "a match is on the slate only if its whole crew has accepted" {
  fixtures = [fixture("A", hour(9), [1, 1]), fixture("B", hour(12))]
  var slate = Slate.new(weekend_of(fixtures, [official("Ann"), official("Bo")]))
  expect slate.place(slot(0), 0) and slate.place(slot(0, 1), 1) and slate.place(slot(1), 0)
  slate.accept(slot(0))
  slate.accept(slot(1))
  offers = [
    Record { ..record(1, "Cy", "A", 0, :accepted), is_given_up: true },
    record(2, "Bo", "A", 1, :withdrawn(:no_reply)),
  ]
  expect write(slate, offers) == """
    SLATE (1 of 2 matches)
    B, Rovers U12 v Albion U12, Thu 1970-01-01 12:00 to 13:00, Field 0
      referee: Ann

    UNFILLED (1)
    A, Rovers U12 v Albion U12, Thu 1970-01-01 09:00 to 10:00, Field 0
      referee: Ann
      assistant 1: open, as Bo didn't reply

    OFFERS (2)
    #  official  match  role         offered               ended                 outcome
    1  Cy        A      referee      1970-01-01T00:00:00Z  1970-01-01T00:01:01Z  accepted, but the official then withdrew
    2  Bo        A      assistant 1  1970-01-01T00:00:00Z  1970-01-01T00:01:01Z  withdrawn: no reply came before the slate closed

    """
}
