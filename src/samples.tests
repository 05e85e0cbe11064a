// Small weekends for tests. Times are hours into one day, and places lie along the equator.
import random { Rng }
import ./travel { Location }
import ./wall_time { WallTime }
import ./weekend { Fixture, Grade, Hours, MatchEntry, Official, Team, Venue, Weekend }

// At the samples' speed, each step is just under an hour's drive, so n steps take 60 n minutes.
pub fn spot(steps: Int) -> Location { Location { lat: 0.0, lon: F64(steps) * 0.5395 } }

pub fn hour(hours: Int, minutes: Int = 0) -> WallTime { WallTime { minute: hours * 60 + minutes } }

pub fn field(at: Int) -> Venue { Venue { name: "Field {at}", location: spot(at) } }

pub fn team_of(club: Str) -> Team { Team { name: "{club} U12", club } }

pub fn fixture(
  name: Str,
  start: WallTime,
  grades: [Grade] = [1],
  at: Int = 0,
  home: Str = "Rovers",
  away: Str = "Albion",
  minutes: Int = 60,
) -> Fixture {
  Fixture {
    name,
    start,
    end: WallTime { minute: start.minute + minutes },
    venue: field(at),
    home: team_of(home),
    away: team_of(away),
    grades: copy grades,
  }
}

// Returns the match as the assignor would write it.
pub fn entry_for(it: Fixture) -> MatchEntry {
  MatchEntry {
    name: it.name,
    start: it.start,
    end: it.end,
    venue: it.venue.name,
    home: it.home.name,
    away: it.away.name,
    referee_grade: it.grades[0],
    assistant_grades: copy it.grades[1..],
  }
}

pub fn official(
  name: Str,
  grade: Grade = 1,
  conflict: Str? = none,
  from: Int = 0,
  to: Int = 24,
  home: Int = 0,
  region: Str = "north",
) -> Official {
  Official {
    name,
    region,
    home: spot(home),
    grade,
    available: [Hours { from: hour(from), to: hour(to) }],
    conflicts: if conflict is some(team) { [team] } else { [] },
  }
}

// Names as they might be typed. Those with the same number are one person's.
pub table Spelling  | typed: Str         | person: Int {
  bo                | "Bo"               | 1
  bo_lower          | "bo"               | 1
  bo_upper          | "BO"               | 1
  robert            | "Robert"           | 2
  bo_and_hard_space | "Bo\u{a0}"         | 3
  zoe               | "Zoe"              | 4
  zoe_accent        | "Zo\u{eb}"         | 5
  zoe_accent_apart  | "Zoe\u{308}"       | 5
  zoe_accent_upper  | "ZO\u{cb}"         | 5
  zoe_other_accent  | "Zo\u{e9}"         | 6
  le                | "L\u{1ec7}"        | 7
  le_accents_apart  | "le\u{302}\u{323}" | 7
  strauss           | "Strau\u{df}"      | 8
  strauss_upper     | "STRAUSS"          | 8
  nikos             | "Νίκος"            | 9
  nikos_upper       | "ΝΊΚΟΣ"            | 9
}

pub const clubs = ["Rovers", "Albion", "Town"]

pub fn weekend_of(fixtures: [Fixture], officials: [Official]) -> Weekend {
  Weekend {
    rest_minutes: 30,
    travel_kmh: 60,
    regions: ["north", "south"],
    venues: List.filled_by(3, at => field(at)),
    teams: Map.of(clubs, club => ("{club} U12", team_of(club))),
    clubs_and_teams: Set.of(clubs.flat_map(club => ["{club}", "{club} U12"])),
    fixtures: copy fixtures,
    officials: copy officials,
  }
}

// A generated weekend. It has few times, places and clubs, so that they often collide.
pub type Few = Int where 0 <= it <= 2
pub type HalfHours = Int where 0 <= it <= 12

pub table Length | minutes: Int {
  youth          | 60
  mini           | 25
  adult          | 105
  tournament     | 180
}

pub data FixtureSketch {
  start: HalfHours,
  length: Length,
  at: Few,
  home: Few,
  away: Few,
  assistants: Few,
  grade: Few,
  assistant_grade: Few,
}

pub data ConflictSketch { club: Few, is_one_team: Bool }
pub data HoursSketch { start: HalfHours, extra: HalfHours }
pub type ConflictSketches = List<ConflictSketch> where it.size <= 2

pub data OfficialSketch {
  grade: Few,
  conflicts: ConflictSketches = [],
  hours: List<HoursSketch>? = none,  // They may touch, overlap or be out of order. None is all day.
  home: Few = 0,
  is_southern: Bool = false,
}

pub data Sketch { fixtures: List<FixtureSketch>, officials: List<OfficialSketch>, rest: Few = 0 }

pub fn OfficialSketch.named(self, number: Int) -> Official {
  var details =
    official("O{number}", @grade, home: @home, region: if @is_southern { "south" } else { "north" })
  for it in @conflicts {
    details.conflicts.push(if it.is_one_team { "{clubs[it.club]} U12" } else { "{clubs[it.club]}" })
  }

  if @hours is some(stretches) {
    details.available = stretches.map(it => Hours {
      from: hour(9, 30 * it.start),
      to: hour(9, 30 * (it.start + it.extra + 1)),
    })
  }

  details
}

pub fn FixtureSketch.named(self, number: Int) -> Fixture {
  var grades: List<Grade> = [@grade]
  grades.grow_by(@assistants, @assistant_grade)
  start = hour(9, 30 * @start)
  fixture("M{number}", start, grades, @at, clubs[@home], clubs[@away], @length.minutes)
}

pub fn Sketch.weekend(self) -> Weekend {
  var weekend = weekend_of(List.filled_by(@fixtures.size, at => @fixtures[at].named(at)), [])
  weekend.rest_minutes = [30, 0, 65][@rest]
  for number, it in @officials {
    admitted = weekend.admit(it.named(number)) catch _ { panic("a sketch names only what exists") }
    weekend.officials.push(admitted)
  }

  weekend
}

// Generated lists are mostly short, and their officials can seldom work a match. This returns a
// weekend in which most can, so that they compete for slots.
pub fn crowded(edit rng: Rng, fixture_count: Size, official_count: Size) -> Sketch {
  Sketch {
    fixtures: List.filled_by(fixture_count, _ => FixtureSketch {
      start: rng.below(10),
      length: Length.all[rng.below(4)],
      at: rng.below(2),
      home: rng.below(3),
      away: rng.below(3),
      assistants: [0, 0, 0, 1, 2][rng.below(5)],
      grade: rng.below(3),
      assistant_grade: rng.below(2),
    }),
    officials: List.filled_by(official_count, _ => useful_official(edit rng)),
    rest: rng.below(3),
  }
}

pub fn useful_official(edit rng: Rng) -> OfficialSketch {
  var sketch = OfficialSketch {
    grade: [0, 1, 2, 2][rng.below(4)],
    home: rng.below(3),
    is_southern: rng.below(2) == 0,
  }

  sketch.conflicts = List.filled_by([0, 0, 0, 1, 1, 2][rng.below(6)], _ => {
    ConflictSketch { club: rng.below(3), is_one_team: rng.below(2) == 0 }
  })

  if rng.below(2) == 0 {
    sketch.hours = List.filled_by(3, _ => HoursSketch { start: rng.below(11), extra: rng.below(6) })
  }

  sketch
}
