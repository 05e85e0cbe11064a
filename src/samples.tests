// Small weekends for tests. Times are hours into one day, and places lie along the equator.
import ./travel { Location }
import ./wall_time { WallTime }
import ./weekend { Fixture, Grade, Hours, Official, Team, Venue, Weekend }

// At the samples' speed, each step is just under an hour's drive, so n steps take 60 n minutes.
pub fn spot(steps: Int) -> Location { Location { lat: 0.0, lon: F64(steps) * 0.5395 } }

pub fn hour(hours: Int, minutes: Int = 0) -> WallTime { WallTime { minute: hours * 60 + minutes } }

// Returns a match of one hour.
pub fn fixture(
  name: Str,
  start: WallTime,
  grades: [Grade] = [1],
  at: Int = 0,
  home: Str = "Rovers",
  away: Str = "Albion",
) -> Fixture {
  Fixture {
    name,
    start,
    end: WallTime { minute: start.minute + 60 },
    venue: Venue { name: "Field {at}", location: spot(at) },
    home: Team { name: "{home} U12", club: home },
    away: Team { name: "{away} U12", club: away },
    grades: copy grades,
  }
}

pub fn official(
  name: Str,
  grade: Grade = 1,
  conflict: Str? = none,
  from: Int = 0,
  to: Int = 24,
  home: Int = 0,
  region: Str = "north",
) -> Official {
  Official {
    name,
    region,
    home: spot(home),
    grade,
    available: [Hours { from: hour(from), to: hour(to) }],
    conflicts: if conflict is some(team) { [team] } else { [] },
  }
}

pub const clubs = ["Rovers", "Albion", "Town"]

pub fn weekend_of(fixtures: [Fixture], officials: [Official]) -> Weekend {
  Weekend {
    rest_minutes: 30,
    travel_kmh: 60,
    regions: ["north", "south"],
    clubs_and_teams: Set.of(clubs.flat_map(club => ["{club}", "{club} U12"])),
    fixtures: copy fixtures,
    officials: copy officials,
  }
}
