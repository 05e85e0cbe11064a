// Weekend files that are refused, and those that come close.
import server/scenarios { read_file, run_command, write_file }
import ./expected { unfilled }
import ../desk { Desk }
import ../ledger { Book, Ledger }
import ../report
import ../slate { Slate }
import ../trouble { Invalid }
import ../weekend
import ./harness { damaged, example, example_replies, mail, outbox, refusal, with_example }
import ./weekends { WeekendFile, derby, example_file, fixture, person, write_weekend }

// The file has to be refused in a new folder, and in one that's in use, and change neither.
fn expect_refused(file: WeekendFile, message: Str) {
  write_weekend("slip.json", file)
  expect run_command("slip.json new") == refusal(message)
  expect read_file("new/offers.json") is none

  expect run_command("weekend.json w", input: example_replies).exit_code == 0
  before = (read_file("w/offers.json"), read_file("w/report.txt"), mail("north"), mail("south"))
  expect run_command("slip.json w") == refusal(message)
  expect (read_file("w/offers.json"), read_file("w/report.txt"), mail("north"), mail("south"))
    == before
}

test "it doesn't start without a usable weekend file" with scenarios {
  with_example(() => {
    expect run_command("x w") == refusal(`"x": no such file or folder`)
    var typo = example_file()
    typo.officials[1].conflicts = ["Rover"]
    write_weekend("typo.json", typo)
    expect run_command("typo.json w") == refusal("Bo: there's no club or team named Rover")
    write_file("w/report.txt", example)
    expect run_command("w/report.txt w") == refusal("the report would replace the weekend file")
    expect run_command("weekend.json").exit_code == 2
  })
}

test "a weekend file with two spellings of a name is refused" with scenarios {
  with_example(() => {
    officials = ["Ann Lee", "Bo", "ann lee"].map(name => person(name))
    file = WeekendFile { matches: [derby()], officials }
    expect_refused(file, "ann lee is another spelling of Ann Lee")
  })
}

test "a conflict that names no club or team is refused" with scenarios {
  file = WeekendFile {
    matches: [fixture("Y1", "09:00", "10:00")],
    officials: [person("Bo", 1, ["Rover"])],
  }

  with_example(() => expect_refused(file, "Bo: there's no club or team named Rover"))
}

test "a slip that lists a team against itself can't hide a conflict" with scenarios {
  with_example(() => {
    var file = example_file()
    file.matches[1].home = "Albion U12"
    expect_refused(file, "Y2: Albion U12 can't play itself")
  })
}

test "two teams of one club may play each other, but neither may play itself" with scenarios {
  with_example(() => {
    var file = WeekendFile { matches: [derby()], officials: [person("Bo")] }
    write_weekend("derby.json", file)
    expect run_command("derby.json derby") == unfilled("1 below the grade")
    file.matches[0].away = "Rovers A"
    expect_refused(file, "Y1: Rovers A can't play itself")
  })
}

// Returns the example, with this name for the north. Ann lives there.
fn example_with_north_as(region: Str) -> WeekendFile {
  var file = example_file()
  file.regions[0] = region
  file.officials[0].region = region
  file
}

fn too_long(region: Str) -> Text {
  "the region {region} has more than 255 characters in its name"
}

test "a region whose name is too long for a folder is refused" with scenarios {
  with_example(() => {
    region = "n".repeat(300)
    expect_refused(example_with_north_as(region), too_long(region))
  })
}

test "a region's name may have 255 characters and no more, even if nobody lives there"
    with scenarios {
  with_example(() => {
    (longest, over) = ("n".repeat(255), "n".repeat(256))
    var file = WeekendFile { matches: [derby()], officials: [person("Bo")] }
    file.regions = ["north", longest]
    write_weekend("longest.json", file)
    expect run_command("longest.json longest") == unfilled("1 below the grade")
    file.regions = ["north", over]
    expect_refused(file, too_long(over))
  })
}

type NameLength = Int where 0 <= it <= 300

test "whatever a region is called, it's refused at the start or its offers go out" (
  start: Text,
  length: NameLength,
) with scenarios {
  with_example(() => {
    region = start.pad_end(length, 'n')
    write_weekend("renamed.json", example_with_north_as(region))
    result = run_command("renamed.json w")
    is_usable = 1 <= region.size <= 255
      and region != "south"
      and region.chars.all(c => c is 'a'..='z' | 'A'..='Z' | '0'..='9' | '-' | '_')

    expect result.exit_code == if is_usable { 0 } else { 2 }
    if is_usable {
      expect outbox(region)
        == ["offer 2 Ann", "offer 5 Ann", "withdrawal 2 Ann", "withdrawal 5 Ann"]
    }
  })
}

test "a damaged weekend file is refused or staffed" (position: u16, new_byte: u8?) {
  plan = weekend.parse(damaged(example, position, new_byte)) catch Invalid(_) { return }
  with Book = Ledger.new() {
    final_slate = Desk.open(Slate.new(plan)).close()
    expect report.write(final_slate, Book.copy_history().offers).starts_with("SLATE (0 of")
  }
}
