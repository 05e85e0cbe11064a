import ./samples { Spelling }

const example: [u8] = embed "../example/weekend.json"

// Returns the complaint about the example file, after one change to its text.
fn complaint(before: Str, after: Str) -> Text {
  expect example.contains(before)
  _ = parse(example.replace(before, after)) catch e { return e.message }
  "none"
}

test "a match knows its venue, its clubs and its crew's grades" {
  fixture = parse(example).fixtures[2]
  expect fixture.venue.location == Location { lat: 53.70, lon: -1.50 }
  expect fixture.home == Team { name: "Albion Women", club: "Albion" }
  expect fixture.away == Team { name: "Town Women", club: "Town" }
  expect fixture.end.minute - fixture.start.minute == 105
  expect fixture.grades == [3, 1, 1]
}

test "a name that isn't declared is refused" {
  expect complaint(`["Rovers"]`, `["rovers"]`) == "Bo: there's no club or team named rovers"
  expect complaint(`"home": "Town U12"`, `"home": "Town"`) == "Y1: there's no team named Town"
  expect complaint(`"name": "Mill Park"`, `"name": "Mill"`)
    == "Y1: there's no venue named Mill Park"
  expect complaint(`"region": "north"`, `"region": "west"`) == "Ann: there's no region named west"
}

test "a name can't be used twice" {
  expect complaint(`"Cy"`, `"Ann"`) == "two officials are named Ann"
  expect complaint(`"Y2"`, `"Y1"`) == "two matches are named Y1"
  expect complaint(`["Celtic U12"]`, `["Town U12"]`) == "two teams are named Town U12"
  expect complaint(`"name": "Celtic"`, `"name": "Town"`) == "two clubs are named Town"
  expect complaint(`"name": "Canal Road"`, `"name": "Mill Park"`)
    == "two venues are named Mill Park"
  expect complaint(`"south"]`, `"north"]`) == "two regions are named north"
}

test "two officials are refused just if their names are one person's" {
  (first, second) = (each(Spelling.all), each(Spelling.all))
  source = example
    .replace(`"Bo"`, `"Di"`)
    .replace(`"Ann"`, "\"{first.typed}\"")
    .replace(`"Cy"`, "\"{second.typed}\"")

  if first.person == second.person {
    expect parse(source) fails Invalid { message }
      and message.contains(first.typed)
      and message.contains(second.typed)
  } else {
    expect parse(source).officials.map(it => Text(it.name)) == [first.typed, "Di", second.typed]
  }
}

test "a value that's out of range or misspelled is refused" {
  expect complaint("2027-01-09 10:00", "2027-01-09 09:00").contains("must end after it starts")
  expect complaint("2027-01-09 10:00", "Saturday").contains("such as 2027-01-09 14:30")
  expect complaint("53.85", "93.85").contains("must be from -90 to 90")
  expect complaint(`"north", `, `"../north", `).contains("only letters, digits")
  expect complaint(`"Cy"`, `"Cy\n"`).contains("must be one line")
  expect complaint(`"travel_kmh": 40`, `"travel_kmh": 0`).contains("travel_kmh")
  expect complaint(`"rest_minutes": 20`, `"rest_minutes": -1`).contains("rest_minutes")
  expect complaint("assistant_grades", "assistants").contains("line 21: the name at column 72")
}

type Minute = Int where 0 <= it <= 12

test "joining hours keeps each minute, and leaves no seam" (spans: List<(Minute, Minute)>) {
  available = spans.map(((from, extra)) => Hours {
    from: WallTime { minute: from },
    to: WallTime { minute: from + extra + 1 },
  })

  result = joined(available)
  for minute in 0..30 {
    expect result.any(it => it.from.minute <= minute < it.to.minute)
      == available.any(it => it.from.minute <= minute < it.to.minute)
  }

  for at in 1..result.size { expect result[at - 1].to.minute < result[at].from.minute }
}

test "a match that ends on another day says so" {
  fixture = parse(example.replace("2027-01-09 10:00", "2027-01-10 10:00")).fixtures[0]
  expect fixture.description()
    == "Y1, Town U12 v Celtic U12, Sat 2027-01-09 09:00 to Sun 2027-01-10 10:00, Mill Park"
}

type Length = Int where 1 <= it <= 10 * 24 * 60

test "whoever reads about a match learns when it starts and ends" (delay: Length, length: Length) {
  sample = parse(example).fixtures[0]
  kickoff = WallTime { minute: sample.start.minute + delay }
  fixture = Fixture { ..sample, start: kickoff, end: WallTime { minute: kickoff.minute + length } }

  // A reader takes a time with no date to be on the day of the kickoff.
  when = fixture.description().split(',').get(2) else ""
  (start, end) = match when.words().list() {
    [_, day, from, "to", to] => ("{day} {from}", "{day} {to}")
    [_, day, from, "to", _, last_day, to] => ("{day} {from}", "{last_day} {to}")
    else => panic("it can't be understood")
  }

  expect WallTime.read(start) == fixture.start and WallTime.read(end) == fixture.end
}
