// Checks a log of offers against the spec's words. It shares no logic with the slate, and works out
// a trip from where the samples put their venues.
import ./ledger { History, Record }
import ./samples { field, fixture, hour, official, team_of, weekend_of }
import ./weekend { Fixture, MatchChange, Official, Weekend }

// Returns true if the official may be expecting to turn up.
pub fn stands(record: Record) -> Bool {
  record.ending is none
    or (record.ending?.outcome == :accepted and not record.is_given_up and record.voided_by is none)
}

// Returns the match as a change leaves it, or none if the change doesn't count.
pub fn changed_match(fixtures: [Fixture], change: MatchChange) -> Fixture? {
  match change {
    :add(entry) => {
      if fixtures.any(it => it.name == entry.name) or entry.home == entry.away { return none }
      fixture(
        entry.name,
        entry.start,
        [entry.referee_grade] + entry.assistant_grades,
        field_number(entry.venue),
        entry.home.trim_suffix(" U12"),
        entry.away.trim_suffix(" U12"),
        entry.end.minute - entry.start.minute,
      )
    }
    :move(entry) => {
      was = try fixtures.first_where(it => it.name == entry.name and not it.is_called_off)
      start = entry.start else was.start
      end = hour(0, was.end.minute + (start.minute - was.start.minute))
      now = Fixture {
        ..was,
        start,
        end,
        venue: field(field_number(entry.venue else was.venue.name)),
      }

      if now == was { none } else { now }
    }
    :cancel(name) => {
      was = try fixtures.first_where(it => it.name == name and not it.is_called_off)
      Fixture { ..was, is_called_off: true }
    }
    :teams(entry) => {
      was = try fixtures.first_where(it => it.name == entry.name and not it.is_called_off)
      now = Fixture {
        ..was,
        home: team_of((entry.home else was.home.name).trim_suffix(" U12")),
        away: team_of((entry.away else was.away.name).trim_suffix(" U12")),
      }

      if now == was or now.home == now.away { none } else { now }
    }
  }
}

// Returns the weekend after these changes, each of which has to count.
pub fn after(filed: Weekend, changes: [MatchChange]) -> Weekend {
  var weekend = copy filed
  for change in changes {
    now = changed_match(weekend.fixtures, change) else panic("that change doesn't count")
    if edit weekend.fixtures.first_where(it => it.name == now.name) is some(was) {
      was = now
    } else {
      weekend.fixtures.push(now)
    }
  }

  weekend
}

// Returns the first rule that the standing offers break.
pub fn broken_rule(filed: Weekend, history: History) -> Text? {
  weekend = after(filed, history.match_changes)
  var roster = Map.of(weekend.officials, it => (Text(it.name), it))
  for change in history.roster_changes {
    match change {
      :signed_up(official) => roster[official.name] = official
      :withdrew(name) => _ = roster.swap_remove(name)
    }
  }

  standing = history.offers.filter(stands)
  for record in standing {
    official = roster.get(record.official) else return "offer {record.number}: they withdrew"
    if unfitness(official, fixture_of(weekend, record), record.role) is some(rule) {
      return "offer {record.number}: {rule}"
    }

    if history.offers.any(it => is_decline_of(it, record)) {
      return "offer {record.number}: they declined that match"
    }

    for other in standing {
      if other.number < record.number and collision(weekend, record, other) is some(rule) {
        return "offers {other.number} and {record.number}: {rule}"
      }
    }
  }

  none
}

fn is_decline_of(other: Record, record: Record) -> Bool {
  other.official == record.official
    and other.fixture == record.fixture
    and other.ending?.outcome == :declined
    and other.voided_by is none
}

fn fixture_of(weekend: Weekend, record: Record) -> Fixture {
  weekend.fixtures.first_where(it => it.name == record.fixture) else panic("no such match")
}

pub fn unfitness(official: Official, fixture: Fixture, role: Size) -> Text? {
  if fixture.is_called_off { return "called off" }
  for team in [fixture.home, fixture.away] {
    if official.conflicts.has(team.name) or official.conflicts.has(team.club) { return "conflict" }
  }

  for minute in fixture.start.minute..fixture.end.minute {
    if not official.available.any(it => it.from.minute <= minute < it.to.minute) { return "hours" }
  }

  if official.grade < fixture.grades[role] { "grade" } else { none }
}

fn collision(weekend: Weekend, one: Record, other: Record) -> Text? {
  if one.fixture == other.fixture and one.role == other.role { return "one slot, two officials" }
  if one.official != other.official { return none }
  tightness(weekend, fixture_of(weekend, one), fixture_of(weekend, other))
}

// Returns the rule that someone would break by working both matches.
pub fn tightness(weekend: Weekend, a: Fixture, b: Fixture) -> Text? {
  gap = max(a.start.minute, b.start.minute) - min(a.end.minute, b.end.minute)
  trip = 60 * (field_number(a.venue.name) - field_number(b.venue.name)).abs()
  if gap < trip { "overlap" } else if gap - trip < weekend.rest_minutes { "rest" } else { none }
}

fn field_number(venue: Str) -> Int {
  venue.trim_prefix("Field ").to_int() else panic("not a sample venue")
}

// Returns the audit's verdict on a log in which Ann has an open offer for each match.
fn verdict(ann: Official, fixtures: [Fixture]) -> Text? {
  offers = List.filled_by(fixtures.size, at => Record {
    number: at + 1,
    official: ann.name,
    region: ann.region,
    fixture: fixtures[at].name,
    role: 0,
    offered_at: Moment.epoch(),
  })

  broken_rule(weekend_of(fixtures, [ann]), History { offers })
}

test "the audit itself notices a broken rule" {
  ann = official("Ann")
  first = fixture("A", hour(9))
  expect verdict(official("Ann", conflict: "Albion"), [first]) == "offer 1: conflict"
  expect verdict(official("Ann", from: 10), [first]) == "offer 1: hours"
  expect verdict(ann, [Fixture { ..first, is_called_off: true }]) == "offer 1: called off"
  expect verdict(official("Ann", 0), [first]) == "offer 1: grade"
  expect verdict(ann, [first, fixture("B", hour(10, 59), at: 1)]) == "offers 1 and 2: overlap"
  expect verdict(ann, [first, fixture("B", hour(11, 29), at: 1)]) == "offers 1 and 2: rest"
  expect verdict(ann, [first, fixture("B", hour(11, 30), at: 1)]) is none
}
