import json
import ./event
import ./ledger { Ledger }
import ./samples { Spelling, entry_for, fixture, hour, official, weekend_of }

with Book = Ledger.new()

// Two matches at once. Ann is offered A, and Bo is offered B. Cy can't work B.
fn open_desk() -> Desk {
  fixtures = [fixture("A", hour(9)), fixture("B", hour(9), home: "Town")]
  officials = [official("Ann"), official("Bo"), official("Cy", conflict: "Town")]
  Desk.open(Slate.new(weekend_of(fixtures, officials)))
}

// Returns the complaint about the line, if there's one.
fn Desk.hear(edit self, line: Str) -> Text {
  @apply(event.parse(line)) catch e {
    return match e {
      Stale(it) => "stale: {it.message}"
      Invalid(it) => "invalid: {it.message}"
    }
  }

  ""
}

fn log() -> List<Text> {
  Book.copy_history().offers.map(it => {
    "{it.official} {it.fixture} {if it.ending is some(end) { "{end.outcome}" } else { "open" }}"
  })
}

// Returns the log after these lines, each of which has to be applied, and before the desk closes.
fn log_after(lines: [Str]) -> List<Text> {
  var desk = open_desk()
  for line in lines { expect desk.hear(line) == "" }
  before_closing = log()
  _ = desk.close()
  before_closing
}

test "closing withdraws the offers that have no answer" {
  expect log_after(["accept 1 Ann"]) == ["Ann A accepted", "Bo B open"]
  expect log() == ["Ann A accepted", "Bo B withdrawn(no_reply)"]
}

test "a decline reopens the match, and may move a tentative offer" {
  expect log_after(["decline 2 Bo"])
    == ["Ann A withdrawn(reassigned)", "Bo B declined", "Bo A open", "Ann B open"]
}

test "a decline doesn't move an accepted slot" {
  expect log_after(["accept 1 Ann", "decline 2 Bo"]) == ["Ann A accepted", "Bo B declined"]
}

test "an official who withdraws is replaced, whether or not they had accepted" {
  expect log_after(["accept 1 Ann", "withdraw Ann", "withdraw Bo"])
    == ["Ann A accepted", "Bo B withdrawn(official_left)", "Cy A open"]
}

test "a new official is offered a match that had nobody" {
  di = json.encode(official("Di"))
  expect log_after(["accept 1 Ann", "decline 2 Bo", "signup {di}"])
    == ["Ann A accepted", "Bo B declined", "Di B open"]
}

test "an added match is staffed like any other, and may move a tentative offer" {
  add = "add {json.encode(entry_for(fixture("C", hour(9), away: "Town")))}"
  expect log_after(["accept 2 Bo", add])
    == ["Ann A withdrawn(reassigned)", "Bo B accepted", "Cy A open", "Ann C open"]
}

test "calling a match off frees its official for another" {
  expect log_after(["decline 2 Bo", "withdraw Cy", "withdraw Bo", "accept 4 Ann", "cancel B"])[3..]
    == ["Ann B accepted", "Ann A open"]
  expect Book.find(4)?.released_by() == :called_off
}

test "a match that's called off loses its open offer, and is never offered again" {
  expect log_after(["cancel B", "signup {json.encode(official("Di"))}"])
    == ["Ann A open", "Bo B withdrawn(match_called_off)"]
}

const move_b = `move {"name": "B", "start": "1970-01-01 15:00"}`

test "a move withdraws an open offer, and says where to, before anyone is asked again" {
  expect log_after([move_b]) == ["Ann A open", "Bo B withdrawn(match_moved)", "Ann B open"]
  expect Book.copy_history().unsent[2..4].map(it => "{it.kind} {it.to}: {it.text}") == [
    "withdrawal Bo: Offer 2, for B, is withdrawn: the match moved to "
      + "Thu 1970-01-01 15:00 to 16:00, Field 0.",
    "offer Ann: Can you be referee for B, Town U12 v Albion U12, "
      + "Thu 1970-01-01 15:00 to 16:00, Field 0? Reply 'accept 3 Ann' or 'decline 3 Ann'.",
  ]
}

test "a decline no longer counts once the match has moved, even if it moves back" {
  back = move_b.replace("15:00", "09:00")
  expect log_after(["accept 1 Ann", "decline 2 Bo", move_b, back])
    == ["Ann A accepted", "Bo B declined", "Ann B withdrawn(match_moved)", "Bo B open"]
}

test "a moved match gets its official back before an earlier match can ask them" {
  later = move_b.replace("15:00", "09:30")
  expect log_after(["withdraw Cy", "withdraw Ann", "accept 2 Bo", later])[1..]
    == ["Bo B accepted", "Bo B open"]
}

const town_in_a = `teams {"name": "A", "away": "Town U12"}`

test "an offer from before a change of teams can still be accepted" {
  expect log_after([town_in_a, "accept 1 Ann"]) == ["Ann A accepted", "Bo B open"]
  expect Book.copy_history().unsent.map(it => it.kind) == [:offer, :offer, :withdrawal]
}

test "a new conflict withdraws an open offer, and the next offer gives the new teams" {
  expect log_after(["withdraw Ann", "signup {json.encode(official("Di"))}", town_in_a])[2..]
    == ["Cy A withdrawn(new_conflict)", "Di A open"]
  expect Book.copy_history().unsent[4..6].map(it => "{it.kind} {it.to}: {it.text}") == [
    "withdrawal Cy: Offer 3, for A, is withdrawn: the official has a conflict with the new teams, "
      + "Rovers U12 v Town U12.",
    "offer Di: Can you be referee for A, Rovers U12 v Town U12, "
      + "Thu 1970-01-01 09:00 to 10:00, Field 0? Reply 'accept 4 Di' or 'decline 4 Di'.",
  ]
}

test "a match is offered to someone whose conflict has dropped out" {
  expect log_after(["accept 1 Ann", "decline 2 Bo", `teams {"name": "B", "home": "Rovers U12"}`])
    == ["Ann A accepted", "Bo B declined", "Cy B open"]
}

test "an event that can't be applied changes nothing" {
  var desk = open_desk()
  for line in ["decline 2 Bo", "accept 3 Bo", "withdraw Cy"] { expect desk.hear(line) == "" }
  before = Book.copy_history()

  expect desk.hear("accept 1 Ann") == "stale: offer 1 was already withdrawn"
  expect desk.hear("accept 3 Bo") == "stale: offer 3 was already accepted"
  expect desk.hear("withdraw Cy") == "stale: Cy has already withdrawn"
  expect desk.hear("decline 3 Bo") == "invalid: offer 3 was already accepted"
  expect desk.hear("accept 2 Bo") == "invalid: offer 2 was already declined"
  expect desk.hear("accept 4 Bo") == "invalid: offer 4 wasn't made to Bo"
  expect desk.hear("accept 5 Bo") == "invalid: there's no offer 5"
  expect desk.hear("withdraw Di") == "invalid: there's no official named Di"
  expect desk.hear("signup {json.encode(official("Ann"))}") == "invalid: Ann has already signed up"
  expect desk.hear("signup {json.encode(official("Di", conflict: "City"))}")
    == "invalid: Di: there's no club or team named City"

  expect Book.copy_history() == before
  _ = desk.close()
}

type Step = sign_up(Spelling) | withdraw(Spelling) | next_sitting

test "nobody gets on the roster twice, and a refused sign-up changes nothing" (steps: List<Step>) {
  // Each newcomer has a match to be offered.
  fixtures = List.filled_by(4, at => fixture("M{at}", hour(9)))
  weekend = weekend_of(fixtures, [official(Spelling.bo.typed)])
  var desk = Desk.open(Slate.new(weekend))
  var known = Map.of_pairs([(Spelling.bo.person, Spelling.bo)]), present = Set.of([Spelling.bo])
  for step in steps {
    match step {
      :sign_up(spelling) => {
        (slate, history) = (copy desk.slate, Book.copy_history())
        complaint = desk.hear("signup {json.encode(official(spelling.typed))}")
        first = known.get(spelling.person) else spelling
        known[spelling.person] = first
        if spelling == first and present.add(spelling) {
          expect complaint == ""
        } else {
          expect complaint.starts_with("invalid: ") and complaint.contains(first.typed)
          expect Book.copy_history() == history
          expect desk.slate.roster == slate.roster and desk.slate.crews == slate.crews
        }
      }
      :withdraw(spelling) =>
        expect (desk.hear("withdraw {spelling.typed}") == "") == present.swap_remove(spelling)
      :next_sitting => {
        _ = desk.close()
        desk = Desk.open(resume.restore(weekend, Book.copy_history()))
      }
    }

    expect desk.slate.roster.map(it => Text(it.official.name))
      == known.values().map(it => Text(it.typed))
  }

  _ = desk.close()
}
