import ./ledger { Ending, Outcome, RosterChange }
import ./samples { fixture, hour, official, weekend_of }

fn offer(name: Str, fixture_name: Str, outcome: Outcome? = none, role: Size = 0) -> Record {
  Record {
    number: 0,
    official: name,
    region: "north",
    fixture: fixture_name,
    role,
    offered_at: Moment.epoch(),
    ending: outcome.map(it => Ending { outcome: it, at: Moment.epoch() }),
  }
}

// Returns what's wrong with a log for Ann and Bo, and two matches at once.
fn complaint(
  offers: [Record],
  changes: [RosterChange] = [],
  match_changes: [MatchChange] = [],
) -> Text {
  weekend =
    weekend_of([fixture("A", hour(9)), fixture("B", hour(9))], [official("Ann"), official("Bo")])
  numbered = List.filled_by(offers.size, at => Record { ..offers[at], number: at + 1 })
  history = History {
    offers: numbered,
    roster_changes: copy changes,
    match_changes: copy match_changes,
    message_count: offers.size,
  }

  _ = restore(weekend, history) catch e {
    return e.message.trim_prefix("the log of offers is damaged: ")
  }

  "none"
}

test "a log whose offers break a rule is refused" {
  misfit = "offer 2 doesn't fit this weekend"
  expect complaint([offer("Ann", "A", :accepted), offer("Bo", "B")]) == "none"
  expect complaint([offer("Ann", "A", :accepted), offer("Ann", "B")]) == misfit
  expect complaint([offer("Ann", "A"), offer("Bo", "A", :accepted)]) == misfit
  expect complaint([offer("Ann", "A", :declined), offer("Ann", "A")]) == misfit
  expect complaint([offer("Ann", "A"), offer("Ann", "A", :declined)]) == misfit
  expect complaint([offer("Ann", "A"), offer("Bo", "B", :accepted)], [:withdrew("Bo")]) == misfit
}

test "a log that names what the weekend doesn't have is refused" {
  for stray in [offer("Cy", "A"), offer("Ann", "C"), offer("Ann", "A", role: 1)] {
    expect complaint([stray]) == "offer 1 doesn't fit this weekend"
  }

  expect complaint([], [:withdrew("Cy")]) == "Cy never signed up"
  expect complaint([], [:signed_up(official("Ann"))]) == "Ann signed up twice"
}

test "someone who came back is held to their new details" {
  changes: List<RosterChange> = [:withdrew("Ann"), :signed_up(official("Ann", conflict: "Albion"))]
  given_up = Record { ..offer("Ann", "A", :accepted), is_given_up: true }
  expect complaint([given_up], changes) == "none"
  expect complaint([given_up, offer("Ann", "A")], changes) == "offer 2 doesn't fit this weekend"
}

test "a log that doesn't fit its changes to the matches is refused" {
  misfit = "offer 1 doesn't fit this weekend"
  expect complaint([], [], [:cancel("C")]) == "there's no match named C"
  expect complaint([], [], [:cancel("A"), :cancel("A")]) == "A was already called off"
  expect complaint([offer("Ann", "A", each(none, :accepted))], [], [:cancel("A")]) == misfit
  expect complaint([Record { ..offer("Ann", "A"), voided_by: :called_off }]) == misfit
}
