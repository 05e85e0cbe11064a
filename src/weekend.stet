// The weekend file: the matches to staff, and the officials who have signed up so far.
import json { Json }
import unicode
import ./travel { Location, Speed }
import ./trouble { Invalid, Stale }
import ./wall_time { WallTime }

pub type Name = Text where is_name(it), "must be one line, with no space at either end"

// A region's name is also the name of its folder in the outbox.
pub type Region = Text where is_region(it), "must be only letters, digits, - and _"

// A folder's name can't be longer. A region's is ASCII, so its bytes are its characters.
const max_region_size = 255

// A higher grade is more senior.
pub type Grade = Size

fn is_name(text: Str) -> Bool {
  not text.is_empty() and text == text.trim() and not text.chars.any(c => c.is_unsafe_to_print())
}

// Two names have the same key if they differ only in case, or in how an accented letter is typed.
// `unicode.name_key` goes further, and ignores a no-break space at either end.
pub fn name_key(name: Str) -> Text { unicode.nfd(unicode.fold_full(unicode.nfd(name))) }

fn is_region(text: Str) -> Bool {
  not text.is_empty() and text.bytes.all(b => b.is_letter() or b.is_digit() or b is '-' | '_')
}

pub data Hours is Json { from: WallTime, to: WallTime }
  where from.minute < to.minute, "must end after it starts"

pub data Official is Json {
  name: Name,
  region: Region,
  home: Location,
  grade: Grade,
  available: List<Hours>,
  conflicts: List<Name>,  // These are names of teams and clubs.
}

pub data Venue is Json { name: Name, location: Location }
pub data Team { name: Name, club: Name }

// A match. That word is reserved in Stet.
pub data Fixture {
  name: Name,
  start: WallTime,
  end: WallTime,
  venue: Venue,
  home: Team,
  away: Team,
  grades: List<Grade>,  // The lowest grade for each role: the referee, and then each assistant.
  is_called_off: Bool = false,
}

pub fn Fixture.description(self) -> Text { "{@name}, {@sides()}, {@when_and_where()}" }

pub fn Fixture.sides(self) -> Text { "{@home.name} v {@away.name}" }

pub fn Fixture.when_and_where(self) -> Text {
  until = if @end.is_same_day(@start) { @end.time_of_day() } else { "{@end.weekday()} {@end}" }
  "{@start.weekday()} {@start} to {until}, {@venue.name}"
}

pub fn role_name(role: Size) -> Text {
  if role == 0 { "referee" } else { "assistant {role}" }
}

pub data Weekend {
  rest_minutes: Size,
  travel_kmh: Speed,
  regions: List<Region>,
  venues: List<Venue>,
  teams: Map<Text, Team>,
  clubs_and_teams: Set<Text>,
  fixtures: List<Fixture>,  // The file's, and then those that were added.
  officials: List<Official>,
}

// The file as it's written, where a match refers to its venue and teams by name.
data WeekendFile is Json {
  rest_minutes: Size,
  travel_kmh: Speed,
  regions: List<Region>,
  venues: List<Venue>,
  clubs: List<Club>,
  matches: List<MatchEntry>,
  officials: List<Official>,
}

data Club is Json { name: Name, teams: List<Name> }

pub data MatchEntry is Json {
  name: Name,
  start: WallTime,
  end: WallTime,
  venue: Name,
  home: Name,
  away: Name,
  referee_grade: Grade,
  assistant_grades: List<Grade> = [],
} where start.minute < end.minute, "must end after it starts"

pub data MoveEntry { name: Name, start: WallTime? = none, venue: Name? = none }
  where start is not none or venue is not none, "must have a start or a venue"

pub MoveEntry is Json { null_is_none = false }

pub data TeamsEntry { name: Name, home: Name? = none, away: Name? = none }
  where home is not none or away is not none, "must have a home or an away team"

pub TeamsEntry is Json { null_is_none = false }

// What the assignor has done to the matches, since the file itself stays as it is.
pub type MatchChange = add(MatchEntry) | move(MoveEntry) | cancel(name: Text) | teams(TeamsEntry)

pub spec fn MatchChange.match_name(self) -> Str {
  match self {
    :add(entry) => entry.name
    :move(entry) => entry.name
    :cancel(name) => name
    :teams(entry) => entry.name
  }
}

pub fn parse(source: [u8]) -> Weekend {
  claim if succeeds {
    json.decode_strict<WeekendFile>(source) returns file and is_as_filed(file, result)
  }

  claim if succeeds { are_different_people(result.officials) }

  // Every match is between two teams.
  claim if succeeds {
    every fixture in result.fixtures { fixture.home.name != fixture.away.name }
  }

  // Every region's name fits a folder.
  claim if succeeds {
    every region in result.regions { region.size <= 255 }
  }

  file = json.decode_strict<WeekendFile>(source) catch e { fail Invalid { message: "{e}" } }
  if file.regions.first_where(it => it.size > max_region_size) is some(region) {
    fail Invalid {
      message: "the region {region} has more than {max_region_size} characters in its name",
    }
  }

  check_distinct("regions", file.regions.map(region => Text(region)))
  check_distinct("venues", file.venues.map(venue => Text(venue.name)))
  check_distinct("clubs", file.clubs.map(club => Text(club.name)))
  check_distinct("teams", file.clubs.flat_map(club => club.teams.map(team => Text(team))))
  check_distinct("matches", file.matches.map(entry => Text(entry.name)))
  check_distinct("officials", file.officials.map(official => Text(official.name)))
  check_spellings(file.officials)

  var clubs_and_teams = Set<Text>()
  for club in file.clubs {
    clubs_and_teams.add(club.name)
    for name in club.teams { clubs_and_teams.add(name) }
  }

  var weekend = Weekend {
    rest_minutes: file.rest_minutes,
    travel_kmh: file.travel_kmh,
    regions: file.regions,
    venues: file.venues,
    teams: teams_by_name(file.clubs),
    clubs_and_teams,
    fixtures: file.fixtures(),
    officials: [],
  }

  weekend.officials = file.officials.map(official => weekend.admit(official))
  weekend
}

// Returns true if all that the slate's rules depend on is as the file says.
spec fn is_as_filed(file: WeekendFile, weekend: Weekend) -> Bool {
  weekend.rest_minutes == file.rest_minutes
    and weekend.travel_kmh == file.travel_kmh
    and identical(weekend.venues, file.venues)
    and (every name, team in weekend.teams { team.name == name and is_listed(file.clubs, team) })
    and weekend.officials.size == file.officials.size
    and (every o, given in file.officials { is_as_given(given, weekend.officials[o]) })
    and weekend.fixtures.size == file.matches.size
    and every f, entry in file.matches { is_as_entered(file, entry, weekend.fixtures[f]) }
}

spec fn are_different_people(officials: [Official]) -> Bool {
  every o in 0..officials.size {
    every p in 0..o { name_key(officials[p].name) != name_key(officials[o].name) }
  }
}

spec fn is_as_entered(file: WeekendFile, entry: MatchEntry, fixture: Fixture) -> Bool {
  fixture.name == entry.name
    and fixture.start == entry.start
    and fixture.end == entry.end
    and fixture.grades == [entry.referee_grade] + entry.assistant_grades
    and fixture.venue.name == entry.venue
    and (any venue in file.venues { identical(venue, fixture.venue) })
    and fixture.home.name == entry.home
    and fixture.away.name == entry.away
    and not fixture.is_called_off
    and entry.home != entry.away
    and is_listed(file.clubs, fixture.home)
    and is_listed(file.clubs, fixture.away)
}

spec fn is_listed(clubs: [Club], team: Team) -> Bool {
  any club in clubs { club.name == team.club and club.teams.has(team.name) }
}

fn check_distinct(what: Str, names: [Text]) {
  var seen = Set<Text>()
  for name in names {
    if not seen.add(name) { fail Invalid { message: "two {what} are named {name}" } }
  }
}

fn check_spellings(officials: [Official]) {
  claim if succeeds { are_different_people(officials) }

  var names = Map<Text, Text>()
  for at, official in officials {
    invariant every p in 0..at { names.has(name_key(officials[p].name)) }

    key = name_key(official.name)
    if names.get(key) is some(known) { fail second_spelling(official.name, known) }
    names[key] = official.name
  }
}

pub fn second_spelling(name: Str, known: Str) -> Invalid {
  Invalid { message: "{name} is another spelling of {known}" }
}

fn unknown(owner: Str, what: Str, name: Str) -> Invalid {
  Invalid { message: "{owner}: there's no {what} named {name}" }
}

fn plays_itself(match_name: Str, team: Str) -> Invalid {
  Invalid { message: "{match_name}: {team} can't play itself" }
}

fn WeekendFile.fixtures(self) -> List<Fixture> {
  claim if succeeds {
    result.size == @matches.size
      and every f, entry in @matches { is_as_entered(self, entry, result[f]) }
  }

  teams = teams_by_name(@clubs)
  var fixtures = List<Fixture>()
  for at, entry in @matches {
    invariant fixtures.size == at
      and every f in 0..at { is_as_entered(self, @matches[f], fixtures[f]) }

    fixtures.push(entry.resolve(@venues, teams))
  }

  fixtures
}

fn teams_by_name(clubs: [Club]) -> Map<Text, Team> {
  claim every name, team in result { team.name == name and is_listed(clubs, team) }

  var teams = Map<Text, Team>()
  for club in clubs {
    for name in club.teams { teams[name] = Team { name, club: club.name } }
  }

  teams
}

fn MatchEntry.resolve(self, venues: [Venue], teams: Map<Text, Team>) -> Fixture {
  venue = venues.first_where(it => it.name == @venue) else fail unknown(@name, "venue", @venue)
  home = teams.get(@home) else fail unknown(@name, "team", @home)
  away = teams.get(@away) else fail unknown(@name, "team", @away)
  if @home == @away { fail plays_itself(@name, @home) }

  var grades: List<Grade> = [@referee_grade]
  grades.extend(@assistant_grades)
  Fixture { name: @name, start: @start, end: @end, venue, home, away, grades }
}

// Returns the position of the match that was changed.
pub fn Weekend.change_match(edit self, change: MatchChange) -> Size {
  claim if succeeds {
    is_changed(old self, self, change, result)
  } else {
    identical(self, old self)
  }

  match change {
    :add(entry) => {
      if @find_match(entry.name) is not none {
        fail Invalid { message: "there's already a match named {entry.name}" }
      }

      @fixtures.push(entry.resolve(@venues, @teams))
      @fixtures.size - 1
    }
    :move(entry) => {
      at = @known_match(entry.name)
      @fixtures[at] = entry.applied_to(@fixtures[at], @venues)
      at
    }
    :cancel(name) => {
      at = @known_match(name)
      if @fixtures[at].is_called_off { fail Stale { message: "{name} was already called off" } }
      @fixtures[at].is_called_off = true
      at
    }
    :teams(entry) => {
      at = @known_match(entry.name)
      @fixtures[at] = entry.applied_to(@fixtures[at], @teams)
      at
    }
  }
}

// Returns true if the match at this position has changed as the assignor said, and nothing else
// has.
pub spec fn is_changed(before: Weekend, after: Weekend, change: MatchChange, at: Size) -> Bool {
  identical(after, Weekend { ..before, fixtures: after.fixtures })
    and after.fixtures.size == before.fixtures.size + (if change is :add(_) { 1 } else { 0 })
    and (every f, was in before.fixtures { f == at or identical(after.fixtures[f], was) })
    and at < after.fixtures.size
    and after.fixtures[at].name == change.match_name()
    and match change {
      :add(entry) => at == before.fixtures.size and is_added(before, entry, after.fixtures[at])
      :move(entry) => is_moved(before.fixtures[at], after.fixtures[at], entry, before.venues)
      :cancel(_) => not before.fixtures[at].is_called_off
        and identical(after.fixtures[at], Fixture { ..before.fixtures[at], is_called_off: true })
      :teams(entry) => has_new_teams(before.fixtures[at], after.fixtures[at], entry, before.teams)
    }
}

spec fn is_added(before: Weekend, entry: MatchEntry, fixture: Fixture) -> Bool {
  (every other in before.fixtures { other.name != entry.name })
    and fixture.start == entry.start
    and fixture.end == entry.end
    and fixture.grades == [entry.referee_grade] + entry.assistant_grades
    and fixture.venue.name == entry.venue
    and (any venue in before.venues { identical(venue, fixture.venue) })
    and before.teams.get(entry.home) == fixture.home
    and before.teams.get(entry.away) == fixture.away
    and entry.home != entry.away
    and not fixture.is_called_off
}

spec fn is_moved(was: Fixture, now: Fixture, entry: MoveEntry, venues: [Venue]) -> Bool {
  identical(now, Fixture { ..was, start: now.start, end: now.end, venue: now.venue })
    and not was.is_called_off
    and (now.start != was.start or now.venue.name != was.venue.name)
    and now.start == (entry.start else was.start)
    and now.end.minute - now.start.minute == was.end.minute - was.start.minute
    and match entry.venue {
      some(name) => now.venue.name == name and any venue in venues { identical(venue, now.venue) }
      none => identical(now.venue, was.venue)
    }
}

fn MoveEntry.applied_to(self, fixture: Fixture, venues: [Venue]) -> Fixture {
  claim if succeeds { is_moved(fixture, result, self, venues) }

  if fixture.is_called_off {
    fail Invalid { message: "{@name} was called off, so it can't move" }
  }

  var moved = copy fixture
  if @venue is some(name) {
    moved.venue = venues.first_where(it => it.name == name) else fail unknown(@name, "venue", name)
  }

  if @start is some(start) {
    moved.start = start
    moved.end = start.plus_minutes(fixture.end.minute - fixture.start.minute)
      else fail Invalid { message: "{@name}: it would end after the year 9999" }
  }

  if moved.start == fixture.start and moved.venue.name == fixture.venue.name {
    fail Stale { message: "{@name} already has that time and venue" }
  }

  moved
}

spec fn has_new_teams(
  was: Fixture,
  now: Fixture,
  entry: TeamsEntry,
  teams: Map<Text, Team>,
) -> Bool {
  identical(now, Fixture { ..was, home: now.home, away: now.away })
    and not was.is_called_off
    and (now.home.name != was.home.name or now.away.name != was.away.name)
    and now.home.name != now.away.name
    and (if entry.home is some(name) { teams.get(name) == now.home } else { now.home == was.home })
    and (if entry.away is some(name) { teams.get(name) == now.away } else { now.away == was.away })
}

fn TeamsEntry.applied_to(self, fixture: Fixture, teams: Map<Text, Team>) -> Fixture {
  claim if succeeds { has_new_teams(fixture, result, self, teams) }

  if fixture.is_called_off {
    fail Invalid { message: "{@name} was called off, so its teams can't change" }
  }

  var changed = copy fixture
  if @home is some(name) {
    changed.home = teams.get(name) else fail unknown(@name, "team", name)
  }

  if @away is some(name) {
    changed.away = teams.get(name) else fail unknown(@name, "team", name)
  }

  if changed.home.name == changed.away.name { fail plays_itself(@name, changed.home.name) }
  if changed.home.name == fixture.home.name and changed.away.name == fixture.away.name {
    fail Stale { message: "{@name} already has those teams" }
  }

  changed
}

fn Weekend.known_match(self, name: Str) -> Size {
  @find_match(name) else fail Invalid { message: "there's no match named {name}" }
}

pub fn Weekend.find_match(self, name: Str) -> Size? { @fixtures.find_where(it => it.name == name) }

// Checks an official's details against the weekend, and returns them ready for use. A conflict has
// to name a known club or team, since one that's misspelled would protect nobody.
pub fn Weekend.admit(self, official: Official) -> Official {
  claim succeeds
    == (@regions.has(official.region)
      and official.conflicts.all(name => @clubs_and_teams.has(name)))
  claim if succeeds { is_as_given(official, result) }

  if not @regions.has(official.region) { fail unknown(official.name, "region", official.region) }
  for name in official.conflicts {
    if not @clubs_and_teams.has(name) { fail unknown(official.name, "club or team", name) }
  }

  Official { ..official, available: joined(official.available) }
}

// Returns true if these are the details that the official gave. Their hours may be split up
// differently, but come to the same minutes.
pub spec fn is_as_given(given: Official, kept: Official) -> Bool {
  identical(kept, Official { ..given, available: kept.available }) and every minute: Int {
    has_minute(kept.available, minute) == has_minute(given.available, minute)
  }
}

spec fn has_minute(available: [Hours], minute: Int) -> Bool {
  any hours in available { hours.from.minute <= minute < hours.to.minute }
}

// Joins hours that touch or overlap, so that a match may run from one into the next.
fn joined(available: [Hours]) -> List<Hours> {
  claim every minute: Int { has_minute(result, minute) == has_minute(available, minute) }

  var spans = List<Hours>()
  in_order = available.sorted_by(it => it.from.minute)
  for at, hours in in_order {
    invariant every minute: Int {
      has_minute(spans, minute) == has_minute(in_order[..at], minute)
    }

    invariant every span in spans {
      every later in in_order[at..] { span.from.minute <= later.from.minute }
    }

    if edit spans.last() is some(last) and hours.from.minute <= last.to.minute {
      if hours.to.minute > last.to.minute { last = Hours { from: last.from, to: hours.to } }
    } else {
      spans.push(hours)
    }
  }

  spans
}
