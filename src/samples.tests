// Small weekends for tests. Times are hours into one day, and places lie along the equator.
import ./travel { Location }
import ./wall_time { WallTime }
import ./weekend { Fixture, Grade, Hours, Official, Team, Venue, Weekend }

// At the samples' speed, each step is just under an hour's drive, so n steps take 60 n minutes.
pub fn spot(steps: Int) -> Location { Location { lat: 0.0, lon: F64(steps) * 0.5395 } }

pub fn hour(hours: Int, minutes: Int = 0) -> WallTime { WallTime { minute: hours * 60 + minutes } }

// Returns a match of one hour.
pub fn fixture(
  name: Str,
  start: WallTime,
  grades: [Grade] = [1],
  at: Int = 0,
  home: Str = "Rovers",
  away: Str = "Albion",
) -> Fixture {
  Fixture {
    name,
    start,
    end: WallTime { minute: start.minute + 60 },
    venue: Venue { name: "Field {at}", location: spot(at) },
    home: Team { name: "{home} U12", club: home },
    away: Team { name: "{away} U12", club: away },
    grades: copy grades,
  }
}

pub fn official(
  name: Str,
  grade: Grade = 1,
  conflict: Str? = none,
  from: Int = 0,
  to: Int = 24,
  home: Int = 0,
  region: Str = "north",
) -> Official {
  Official {
    name,
    region,
    home: spot(home),
    grade,
    available: [Hours { from: hour(from), to: hour(to) }],
    conflicts: if conflict is some(team) { [team] } else { [] },
  }
}

pub const clubs = ["Rovers", "Albion", "Town"]

pub fn weekend_of(fixtures: [Fixture], officials: [Official]) -> Weekend {
  Weekend {
    rest_minutes: 30,
    travel_kmh: 60,
    regions: ["north", "south"],
    clubs_and_teams: Set.of(clubs.flat_map(club => ["{club}", "{club} U12"])),
    fixtures: copy fixtures,
    officials: copy officials,
  }
}

// A generated weekend. It has few times, places and clubs, so that they often collide.
pub type Few = Int where 0 <= it <= 2
pub type HalfHours = Int where 0 <= it <= 12
pub data FixtureSketch { start: HalfHours, at: Few, home: Few, assistants: Few, grade: Few }
pub data OfficialSketch { grade: Few, conflict: Few?, is_morning_only: Bool, home: Few }
pub data Sketch { fixtures: List<FixtureSketch>, officials: List<OfficialSketch> }

pub fn OfficialSketch.named(self, number: Int) -> Official {
  official(
    "O{number}",
    @grade,
    // Every match has an Albion team, so a conflict with that club would leave nothing to test.
    @conflict.map(at => ["Rovers", "Town U12", "Town"][at]),
    to: if @is_morning_only { 12 } else { 24 },
    home: @home,
    region: if number % 2 == 0 { "north" } else { "south" },
  )
}

pub fn Sketch.weekend(self) -> Weekend {
  var fixtures = List<Fixture>(), officials = List<Official>()
  for number, it in @fixtures {
    var grades: List<Grade> = [it.grade]
    grades.grow_by(it.assistants, 0)
    fixtures.push(fixture("M{number}", hour(9, 30 * it.start), grades, it.at, clubs[it.home]))
  }

  for number, it in @officials { officials.push(it.named(number)) }
  weekend_of(fixtures, officials)
}
