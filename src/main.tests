// These tests run the real main on a simulated machine.
import server/scenarios { read_file, run_command, start_command, wait, write_file }
import ./command/expected { both_staffed }
import ./command/harness {
  Line, Pause, Script, collect_mail, damaged, example, example_replies, input_of, kill, outbox,
  refusal, remembered, saved_history, slate_in, start_sitting, type_out, with_example,
}
import ./command/weekends {
  WeekendFile, add, example_file, fixture, person, saturday, with_bo_booked, with_weekend,
  write_weekend,
}
import ./ledger { History, Message }

// Runs the scene on a simulated machine that has the real main, and this as its weekend.json.
pub fn with_weekend_file(source: [u8], scene: fn()) {
  scenarios.run(main, autostart: false, files: [("weekend.json", source)], scene)
}

test "the example weekend" with scenarios {
  with_example(() => {
    result = run_command("weekend.json w", input: example_replies)
    expect result.exit_code == 0 and result.stderr == ""
    expect result.stdout.cut_text("OFFERS (6)").0 == """
      SLATE (3 of 4 matches)
      Y1, Town U12 v Celtic U12, Sat 2027-01-09 09:00 to 10:00, Mill Park
        referee: Bo
      Y2, Rovers U12 v Albion U12, Sat 2027-01-09 09:30 to 10:30, Canal Road
        referee: Ann
      A1, Albion Women v Town Women, Sat 2027-01-09 14:00 to 15:45, Canal Road
        referee: Bo
        assistant 1: Di
        assistant 2: Ann

      UNFILLED (1)
      A2, Rovers Men v Albion Men, Sun 2027-01-10 11:00 to 12:45, Mill Park
        referee: open, as nobody is free (1 with a conflict, 3 below the grade)
        assistant 1: open, as a whole crew couldn't be found (1 free for this slot)


      """
    expect read_file("w/report.txt") == result.stdout
    expect outbox("north") == ["offer 2 Ann", "offer 5 Ann", "offer 6 Di"]
    expect outbox("south") == ["offer 1 Bo", "offer 3 Bo", "offer 4 Cy"]
  })
}

test "two runs can't share a folder" with scenarios {
  with_example(() => {
    first = start_sitting()
    expect run_command("weekend.json w") == refusal("another run is using that folder")
    first.close_input()
    expect first.wait_for_exit(1m) == 0
  })
}

test "a second sitting keeps acceptances, declines and sign-ups, and asks again for the rest"
    with scenarios {
  with_example(() => {
    first = example_replies.cut_bytes("accept 6").0
    expect run_command("weekend.json w", input: first).stdout.starts_with("SLATE (2 of 4 matches)")
    second = run_command("weekend.json w", input: "accept 7 Di\naccept 8 Ann\n")
    expect second.stderr == "" and second.stdout.starts_with("SLATE (3 of 4 matches)")
    expect outbox("south") == ["offer 1 Bo", "offer 3 Bo", "offer 4 Cy"]
  })
}

test "offers that a killed run left open can still be answered, or are withdrawn" with scenarios {
  with_example(() => {
    process = start_sitting()
    kill(process)
    result = run_command("weekend.json w", input: "accept 2 Ann\n")
    expect result.exit_code == 0 and result.stdout.starts_with("SLATE (1 of 4 matches)")
    expect outbox("north") == ["offer 2 Ann", "offer 5 Ann", "withdrawal 5 Ann"]
  })
}

test "whatever fails, after one more run every offer has ended and its official knows"
    with scenarios {
  with_example(() => {
    _ = simulate(() => run_command("weekend.json w", input: "accept 1 Bo\nwithdraw Cy\n"))
    expect run_command("weekend.json w").exit_code == 0

    history = saved_history()
    var expected = Set<Text>()
    for record in history.offers {
      ending = record.ending else panic("offer {record.number} is dangling")
      expected.add("offer {record.number} {record.official}")
      if ending.outcome is :withdrawn(_) {
        expected.add("withdrawal {record.number} {record.official}")
      }
    }

    expect Set.of(outbox("north") + outbox("south")) == expected
  })
}

test "whatever fails, a mailer that skips repeats never gives anyone two offers that clash"
    with scenarios {
  // Ann is offered A, and then moved to B, at the same time, when Bo declines that.
  file = WeekendFile {
    rest_minutes: 0,
    matches: ["A", "B"].map(name => fixture(name, "09:00", "10:00")),
    officials: ["Ann", "Bo"].map(
      name => person(name, from: saturday("09:00"), to: saturday("10:00"))
    ),
  }

  with_weekend(file, () => {
    simulate(() => {
      process = start_command("weekend.json w")
      wait(5s)
      process.type_text("decline 2 Bo\n")
      wait(5s)
      process.close_input()
      _ = process.wait_for_exit(2m)
    })

    early = collect_mail("north")
    expect run_command("weekend.json w").exit_code == 0

    var sent = List<Message>(), held = Map<Text, Int>()
    for message in early + collect_mail("north") {
      if message.id <= sent.size {
        expect message == sent[message.id - 1]
        continue
      }

      expect message.id == sent.size + 1
      sent.push(message)
      match message.kind {
        :offer => {
          // A decline ends Bo's first offer, and needs no message.
          expect not held.has(message.to) or held.get(message.to) == 2
          held[message.to] = message.offer
        }
        :withdrawal => expect held.swap_remove(message.to) == message.offer
      }
    }

    expect sent.size >= 4 and held.is_empty()
  })
}

test "a log that's damaged, or is for another weekend, is refused and left alone" with scenarios {
  with_example(() => {
    _ = run_command("weekend.json w", input: example_replies)
    var moved = example_file()
    moved.matches[1].start = saturday("09:45")
    write_weekend("moved.json", moved)
    expect run_command("moved.json w")
      == refusal("that folder's offers were made from a different weekend file")

    log = read_file("w/offers.json") else ""
    conflicted = log.replace(`"match":"Y1"`, `"match":"Y2"`)
    write_file("w/offers.json", conflicted)
    expect run_command("weekend.json w")
      == refusal("the log of offers is damaged: offer 1 doesn't fit this weekend")
    expect read_file("w/offers.json") == conflicted

    write_file("w/offers.json", log.first_bytes(200))
    expect run_command("weekend.json w").stderr.starts_with("slate: the log of offers is damaged")
  })
}

test "a log whose count of messages is too low is refused, so no id is used twice" with scenarios {
  with_example(() => {
    _ = run_command("weekend.json w", input: "accept 1 Bo\n")
    log = read_file("w/offers.json") else ""
    write_file("w/offers.json", log.replace(`"message_count":9`, `"message_count":1`))
    expect run_command("weekend.json w")
      == refusal("the log of offers is damaged: its messages don't fit its offers")
  })
}

test "messages that can't be sent give exit code 3, and the next run sends them" with scenarios {
  with_example(() => {
    write_file("w/outbox/north", "a file where the folder should be")
    blocked = run_command("weekend.json w", input: example_replies)
    expect blocked.exit_code == 3 and blocked.stderr.starts_with("slate: can't send to north")
    expect outbox("south") == ["offer 1 Bo", "offer 3 Bo", "offer 4 Cy"]

    scenarios.remove_file("w/outbox/north")
    expect run_command("weekend.json w").exit_code == 0
    expect outbox("north") == ["offer 2 Ann", "offer 5 Ann", "offer 6 Di"]
  })
}

test "if the log can't be saved, it says which lines have to be given again" with scenarios {
  with_example(() => {
    process = start_sitting()
    process.type_text("accept 1 Bo\n")
    wait(5s)
    scenarios.main_host().edit_disk(disk => disk.denied = ["w/offers.json"])
    process.type_text("\naccept 2 Ann\n")
    process.close_input()
    expect process.wait_for_exit(2m) == 3
    expect process.stderr().ends_with(
      "slate: the saved log may lack line 3 and any after it, so give those to the next run\n"
    )

    scenarios.main_host().edit_disk(disk => disk.denied = [])
    again = run_command("weekend.json w", input: "accept 2 Ann\n")
    expect again.exit_code == 0 and again.stdout.starts_with("SLATE (2 of 4 matches)")
  })
}

test "whenever the disk fills, doing what the command asks loses nothing that anyone said" (
  before: Script,
  after: Script,
) with scenarios {
  with_example(() => {
    lines = before + after
    _ = run_command("weekend.json other", input: input_of(lines))

    process = start_sitting()
    type_out(process, before)
    scenarios.main_host().set_disk_fault(:full)
    type_out(process, after)
    process.close_input()
    expect process.wait_for_exit(2m) == 3

    // It's given the lines that it asks for, and no others.
    asked = process.stderr().cut_text("may lack line ").1?.cut(' ')
    first = if asked is some((number, _)) {
      number.to_int() else panic("no number")
    } else {
      lines.size + 1
    }

    scenarios.main_host().set_disk_fault(:ok)
    _ = run_command("weekend.json w", input: input_of(lines[first - 1..]))
    expect remembered("w") == remembered("other")
  })
}

test "the report is saved even if it can't be printed" with scenarios {
  with_example(() => {
    process = start_sitting()
    process.close_output()
    process.close_input()
    expect process.wait_for_exit(1m) == 3
    expect read_file("w/report.txt")?.starts_with("SLATE") == true
  })
}

test "a damaged weekend file is refused or staffed" (position: u16, new_byte: u8?) {
  plan = weekend.parse(damaged(example, position, new_byte)) catch Invalid(_) { return }
  with Book = Ledger.new() {
    final_slate = Desk.open(Slate.new(plan)).close()
    expect report.write(final_slate, Book.copy_history().offers).starts_with("SLATE (0 of")
  }
}

// Returns a log as a kill leaves it, with offers in every state, and messages that haven't gone
// out.
fn interrupted_log() -> Text {
  write_file("w/outbox/north", "a file where the folder should be")
  process = start_sitting()
  for line in [Line.bo_accepts, :cy_declines, :di_signs_up, :bo_withdraws] {
    process.type_text("{line.words}\n")
  }

  wait(10s)
  kill(process)
  scenarios.remove_file("w/outbox/north")
  _ = collect_mail("south")
  read_file("w/offers.json") else ""
}

// Some damage can't be seen, such as to a time. But a run that starts has to be able to finish, and
// only the messages that were waiting may have old ids.
fn expect_refused_or_finished(original: History, log: [u8]) {
  write_file("w/offers.json", log)
  result = run_command("weekend.json w")
  if result.exit_code == 2 {
    expect scenarios.read_file_bytes("w/offers.json") == copy log
    return
  }

  expect result.exit_code == 0
  ids = (collect_mail("north") + collect_mail("south")).map(it => it.id)
  expect Set.of(ids).size == ids.size
  expect ids.count(id => id <= original.message_count) == original.unsent.size
}

test "a log with any byte damaged is refused or finished" (position: u16, new_byte: u8?)
    with scenarios {
  with_example(() => {
    log = interrupted_log()
    expect_refused_or_finished(saved_history(), damaged(log, position, new_byte))
  })
}

// Random damage mostly breaks the JSON, and this doesn't.
test "a log with any number or region changed is refused or finished" with scenarios {
  with_example(() => {
    log = interrupted_log()
    original = saved_history()
    for at, byte in log.bytes {
      is_number = byte.is_digit() and at > 0 and log[at - 1] == ':'
      is_region = log.bytes[..at].ends_with(`"region":"`)
      if not (is_number or is_region) { continue }
      for new_byte in [byte - 1, byte + 1] {
        expect_refused_or_finished(original, damaged(log, u16(at), new_byte))
      }
    }
  })
}

test "the next run keeps the offers that a failed or killed run's lines accept" with scenarios {
  file = WeekendFile {
    matches: [
      fixture("S1", "09:30", "11:30", "C1", "B1"),
      fixture("S2", "09:30", "11:30", "D1", "B1"),
      fixture("L", "11:00", "12:00", "E1", "B1"),
    ],
    officials: [person("Ann", 1, ["D", "E"]), person("Bo", 1, ["C"]), person("Cy", 1, ["F"])],
  }

  with_weekend(file, () => {
    first = start_command("weekend.json w")
    first.type_text("{add(fixture("T", "09:00", "10:00", "F1", "B1"))}\naccept 1 Ann\n")
    wait(5s)

    lines = "accept 2 Bo\naccept 3 Cy\n"
    scenarios.main_host().set_disk_fault(:full)
    first.type_text(lines)
    wait(1s)
    if each(false, true) {
      kill(first)
    } else {
      first.close_input()
      expect first.wait_for_exit(2m) == 3 and first.stderr().contains("may lack line 3 and")
    }

    scenarios.main_host().set_disk_fault(:ok)
    next = start_command("weekend.json w")
    wait(1h)
    next.type_text(lines)
    next.close_input()
    expect next.wait_for_exit(1m) == 0 and next.stderr() == ""
    expect next.stdout().starts_with("SLATE (3 of 4 matches)")
    expect outbox("north") == ["offer 1 Ann", "offer 2 Bo", "offer 3 Cy"]
  })
}

fn rename(from: Path, to: Path) {
  scenarios.main_host().run_function(() => io.rename(from, to) catch e { panic("{e}") })
}

// Returns the files at or below a path, with their contents.
fn files_in(path: Str) -> Map<Text, List<u8>> {
  var files = scenarios.main_host().edit_disk(disk => copy disk.files)
  files.retain((name, _) => name == path or name.starts_with("{path}/"))
  files
}

test "a run whose folder is set aside leaves the new one alone" with scenarios {
  with_example(() => {
    first = start_sitting()
    rename("w", "w.old")
    expect run_command("weekend.json w", input: "accept 1 Bo\n").exit_code == 0
    fresh = files_in("w")
    expect fresh.has("w/offers.json")

    first.close_input()
    code = first.wait_for_exit(1m)
    expect files_in("w") == fresh
    expect code == 3 and first.stdout().starts_with("SLATE (0 of 4 matches)")
    expect first.stderr().starts_with(
      "slate: can't save the log, and will keep trying: the folder was moved, removed or replaced"
    )

    expect run_command("weekend.json w").stdout.starts_with("SLATE (1 of 4 matches)")
  })
}

// What may happen to a folder, or in it, while its run is listening.
type Upset = line(Line) | set_aside | remove | start_afresh | put_a_file | put_back | clear_outbox

type Upsets = List<(Upset, Pause)> where it.size <= 8
type Whereabouts = in_place | aside | removed

fn remove_tree(path: Path) {
  scenarios.main_host().run_function(() => io.remove_tree(path) catch e { panic("{e}") })
}

test "whatever becomes of its folder, a run writes nothing in its place, and finishes if it's back" (
  upsets: Upsets,
  comes_back_late: Bool,
) with scenarios {
  with_example(() => {
    process = start_sitting()
    var ours = Whereabouts.in_place, theirs = Map<Text, List<u8>>(), input = ""
    for (upset, pause) in upsets {
      match (upset, ours) {
        (:line(line), _) => {
          input.add("{line.words}\n")
          process.type_text("{line.words}\n")
        }
        (:clear_outbox, :in_place) => {
          wait(1s)
          remove_tree("w/outbox/north")
        }
        (:set_aside, :in_place) => {
          rename("w", "aside")
          ours = :aside
        }
        (:remove, :in_place | :aside) => {
          wait(1s)  // Removing a tree fails if a file is being saved in it.
          remove_tree(if ours is :aside { "aside" } else { "w" })
          ours = :removed
        }
        (:start_afresh, :aside | :removed) => {
          remove_tree("w")
          expect run_command("weekend.json w", input: "accept 1 Bo\n").exit_code == 0
          theirs = files_in("w")
        }
        (:put_a_file, :aside | :removed) => {
          remove_tree("w")
          write_file("w", "not a folder")
          theirs = files_in("w")
        }
        (:put_back, :aside) => {
          remove_tree("w")
          rename("aside", "w")
          (ours, theirs) = (:in_place, Map())
        }
        else => {}
      }

      if pause is not :no_time { wait(pause.length) }
      expect ours is :in_place or files_in("w") == theirs
    }

    process.close_input()
    wait(25s)
    expect ours is :in_place or files_in("w") == theirs
    if ours is :aside and comes_back_late {
      remove_tree("w")
      rename("aside", "w")
      ours = :in_place
    }

    code = process.wait_for_exit(7s)
    expected = run_command("weekend.json other", input: input)
    expect slate_in(process.stdout()) == slate_in(expected.stdout)
    if ours is :in_place {
      expect code == Int(expected.exit_code) and remembered("w") == remembered("other")
      expect read_file("w/report.txt") == process.stdout()
    } else {
      expect code == 3 and files_in("w") == theirs
      expect process.stderr().contains("the folder was moved, removed or replaced")
    }
  })
}

test "with only the report left to save, it still waits for its folder" with scenarios {
  with_bo_booked(() => {
    process = start_command("weekend.json w")
    wait(5s)
    rename("w", "aside")
    process.close_input()
    wait(25s)
    comes_back = each(true, false)
    if comes_back { rename("aside", "w") }

    expect process.wait_for_exit(7s) == if comes_back { 0 } else { 3 }
    expect process.stdout() == both_staffed("Town A v Town B")
    expect process.stderr().starts_with("slate: can't save the report, and will keep trying: ")
    expect read_file("w/report.txt") == if comes_back { process.stdout() } else { none }
  })
}

test "a crew that loses someone is refilled before an earlier match can take the rest"
    with scenarios {
  var file = WeekendFile {
    matches: [
      fixture("B", "09:00", "12:00", "C1", "B1", [3, 1]),
      fixture("A1", "09:30", "10:00", "A1", "B1", [3, 1]),
    ],
    officials: [
      person("Ann", 3),
      person("Bo", 3, ["A"]),
      person("Cy", 1, ["C", "E"]),
      person("Ed", 1, ["A"]),
      person("Di", 1, ["C"]),
    ],
  }

  by_withdrawal = each(true, false)
  if by_withdrawal {
    file.matches.push(fixture("A2", "11:00", "11:30", "A1", "B1", [3, 1]))
  }

  with_weekend(file, () => {
    process = start_command("weekend.json w")
    process.type_text("accept 2 Ed\ndecline 1 Bo\n")
    wait(5s)
    _ = collect_mail("north")

    process.type_text(
      if by_withdrawal { "withdraw Cy" } else { `teams {"name": "A1", "away": "E1"}` }
    )
    process.type_text("\n")
    wait(5s)
    expected: List<Text> = if by_withdrawal {
      ["withdrawal 4 Cy", "withdrawal 6 Cy", "offer 7 Di", "offer 8 Di"]
    } else {
      ["withdrawal 4 Cy", "offer 5 Di"]
    }

    expect outbox("north") == expected
    process.close_input()
    expect process.wait_for_exit(1m) == 0 and process.stderr() == ""
  })
}

test "a save that the folder's removal interrupts gives that as its reason" with scenarios {
  with_example(() => {
    process = start_sitting()
    scenarios.main_host().set_disk_fault(:slow(1s))
    process.type_text("accept 1 Bo\n")
    wait(500ms)
    scenarios.main_host().set_disk_fault(:ok)
    remove_tree("w")
    process.close_input()
    expect process.wait_for_exit(1m) == 3
    expect process.stderr().starts_with(
      "slate: can't save the log, and will keep trying: the folder was moved, removed or replaced"
    )
  })
}
