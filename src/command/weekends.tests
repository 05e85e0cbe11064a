// Builds the weekend files, lines and logs that the command is given. These types aren't the
// program's own, so a change to its formats fails the tests, and they can hold what it must refuse.
import codec
import json { Json }
import sha256
import server/scenarios { read_file, write_file }
import ./harness { example }
import ../main { with_weekend_file }

pub data WeekendFile is Json {
  rest_minutes: Int = 20,
  travel_kmh: Int = 40,
  regions: List<Text> = ["north"],
  venues: List<Venue> = [
    Venue { name: "Mill Park", location: mill_park },
    Venue { name: "Canal Road", location: Place { lat: 53.7, lon: -1.5 } },
  ],
  clubs: List<Club> = usual_clubs(),
  matches: List<Match>,
  officials: List<Person>,
}

pub data Place is Json { lat: F64, lon: F64 }
pub data Venue is Json { name: Text, location: Place }
pub data Club is Json { name: Text, teams: List<Text> }
pub data Hours is Json { from: Text, to: Text }

pub data Match is Json {
  name: Text,
  start: Text,
  end: Text,
  venue: Text,
  home: Text,
  away: Text,
  referee_grade: Int,
  assistant_grades: List<Int>? = none,
}

pub data Person is Json {
  name: Text,
  region: Text,
  home: Place,
  grade: Int,
  available: List<Hours>,
  conflicts: List<Text>,
}

pub const mill_park = Place { lat: 53.85, lon: -1.55 }

// The clubs A to F each have one team, for tests that need many conflicts.
fn usual_clubs() -> List<Club> {
  ["A", "B", "C", "D", "E", "F"].map(it => Club { name: it, teams: ["{it}1"] }) + [
    Club { name: "Town", teams: ["Town A", "Town B"] },
    Club { name: "Rovers", teams: ["Rovers A", "Rovers B"] },
    Club { name: "Albion", teams: ["Albion A"] },
  ]
}

pub fn example_file() -> WeekendFile {
  json.decode_strict<WeekendFile>(example) catch e { panic("{e}") }
}

pub fn saturday(time: Str) -> Text { "2027-01-09 {time}" }
pub fn sunday(time: Str) -> Text { "2027-01-10 {time}" }

// Returns a match on Saturday. The grades are the referee's, and then each assistant's.
pub fn fixture(
  name: Str,
  start: Str,
  end: Str,
  home: Str = "Town A",
  away: Str = "Town B",
  grades: [Int] = [1],
  venue: Str = "Mill Park",
) -> Match {
  Match {
    name,
    start: saturday(start),
    end: saturday(end),
    venue,
    home,
    away,
    referee_grade: grades[0],
    assistant_grades: if grades.size > 1 { copy grades[1..] } else { none },
  }
}

// A match between two teams of Rovers, whose referee needs grade 3.
pub fn derby() -> Match { fixture("Y1", "09:00", "10:00", "Rovers A", "Rovers B", [3]) }

// Those who share a home are asked in the order that they're listed.
pub fn person(
  name: Str,
  grade: Int = 1,
  conflicts: [Str] = [],
  from: Str = saturday("08:00"),
  to: Str = saturday("18:00"),
  home: Place = Place { lat: 53.8, lon: -1.5 },
) -> Person {
  Person {
    name,
    region: "north",
    home,
    grade,
    available: [Hours { from, to }],
    conflicts: conflicts.map(it => Text(it)),
  }
}

pub fn add(details: Match) -> Text { "add {json.encode(details)}" }
pub fn sign_up(details: Person) -> Text { "signup {json.encode(details)}" }

pub fn with_weekend(file: WeekendFile, scene: fn()) { with_weekend_file(json.encode(file), scene) }

pub fn write_weekend(path: Str, file: WeekendFile) { write_file(path, json.encode(file)) }

// The log as the first version wrote it, before matches could change.
data Log is Json { weekend_sha256: Text, history: History }

data History is Json {
  offers: List<Offer>,
  roster_changes: List<RosterChange>,
  message_count: Int,
  unsent: List<Text> = [],
}

pub data Offer {
  number: Int,
  official: Text,
  region: Text = "north",
  match_name: Text,
  role: Int,
  offered_at: Text = "2027-01-04T18:00:00Z",
  ending: Ending,
  is_given_up: Bool = false,
}

pub Offer is Json { match_name as "match" }

pub data Ending is Json { outcome: Outcome, at: Text }
pub type Outcome = accepted | declined | withdrawn(Text)
pub type RosterChange = signed_up(Person) | withdrew(Text)

pub fn offer(
  number: Int,
  official: Str,
  match_name: Str,
  outcome: Outcome,
  role: Int = 0,
  ended: Str = "19:00",
) -> Offer {
  ending = Ending { outcome, at: "2027-01-04T{ended}:00Z" }
  Offer { number, official, match_name, role, ending }
}

// Gives weekend.json a folder, w, with this log and no message waiting.
pub fn write_log(offers: [Offer], roster_changes: [RosterChange] = []) {
  source = read_file("weekend.json") else panic("the scene has a weekend")
  history = History {
    offers: copy offers,
    roster_changes: copy roster_changes,
    message_count: offers.size + offers.count(it => it.ending.outcome is :withdrawn(_)),
  }

  weekend_sha256 = codec.hex(sha256.sha256(source))
  write_file("w/offers.json", json.encode(Log { weekend_sha256, history }))
}

// Bo has accepted Y1 and then a second match, both at Mill Park.
pub fn with_bo_booked(conflicts: [Str] = ["Rovers"], second: Str = "Y2", scene: fn()) {
  matches: List<Match> = [fixture("Y1", "09:00", "10:00"), fixture(second, "10:30", "11:30")]
  with_weekend(WeekendFile { matches, officials: [person("Bo", 1, conflicts)] }, () => {
    write_log([offer(1, "Bo", "Y1", :accepted), offer(2, "Bo", second, :accepted, ended: "19:01")])
    scene()
  })
}
