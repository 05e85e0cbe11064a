// Carrying on in a later sitting, even after a kill, or a save or a send that failed.
import server/scenarios { CommandResult, run_command, start_command, wait, write_file }
import ../ledger { Message }
import ./harness {
  Script, collect_mail, example_replies, input_of, kill, outbox, remembered, saved_history, sitting,
  start_sitting, type_out, with_example,
}
import ./weekends {
  WeekendFile, add, fixture, offer, person, saturday, sign_up, with_weekend, write_log,
}

test "a second sitting keeps acceptances, declines and sign-ups, and asks again for the rest"
    with scenarios {
  with_example(() => {
    first = example_replies.cut_bytes("accept 6").0
    expect run_command("weekend.json w", input: first).stdout.starts_with("SLATE (2 of 4 matches)")
    second = run_command("weekend.json w", input: "accept 7 Di\naccept 8 Ann\n")
    expect second.stderr == "" and second.stdout.starts_with("SLATE (3 of 4 matches)")
    expect outbox("south") == ["offer 1 Bo", "offer 3 Bo", "offer 4 Cy"]
  })
}

test "offers that a killed run left open can still be answered, or are withdrawn" with scenarios {
  with_example(() => {
    process = start_sitting()
    kill(process)
    result = run_command("weekend.json w", input: "accept 2 Ann\n")
    expect result.exit_code == 0 and result.stdout.starts_with("SLATE (1 of 4 matches)")
    expect outbox("north") == ["offer 2 Ann", "offer 5 Ann", "withdrawal 5 Ann"]
  })
}

test "whatever fails, after one more run every offer has ended and its official knows"
    with scenarios {
  with_example(() => {
    _ = simulate(() => run_command("weekend.json w", input: "accept 1 Bo\nwithdraw Cy\n"))
    expect run_command("weekend.json w").exit_code == 0

    history = saved_history()
    var expected = Set<Text>()
    for record in history.offers {
      ending = record.ending else panic("offer {record.number} is dangling")
      expected.add("offer {record.number} {record.official}")
      if ending.outcome is :withdrawn(_) {
        expected.add("withdrawal {record.number} {record.official}")
      }
    }

    expect Set.of(outbox("north") + outbox("south")) == expected
  })
}

test "whatever fails, a mailer that skips repeats never gives anyone two offers that clash"
    with scenarios {
  // Ann is offered A, and then moved to B, at the same time, when Bo declines that.
  file = WeekendFile {
    rest_minutes: 0,
    matches: ["A", "B"].map(name => fixture(name, "09:00", "10:00")),
    officials: ["Ann", "Bo"].map(
      name => person(name, from: saturday("09:00"), to: saturday("10:00"))
    ),
  }

  with_weekend(file, () => {
    simulate(() => {
      process = start_command("weekend.json w")
      wait(5s)
      process.type_text("decline 2 Bo\n")
      wait(5s)
      process.close_input()
      _ = process.wait_for_exit(2m)
    })

    early = collect_mail("north")
    expect run_command("weekend.json w").exit_code == 0

    var sent = List<Message>(), held = Map<Text, Int>()
    for message in early + collect_mail("north") {
      if message.id <= sent.size {
        expect message == sent[message.id - 1]
        continue
      }

      expect message.id == sent.size + 1
      sent.push(message)
      match message.kind {
        :offer => {
          // A decline ends Bo's first offer, and needs no message.
          expect not held.has(message.to) or held.get(message.to) == 2
          held[message.to] = message.offer
        }
        :withdrawal => expect held.swap_remove(message.to) == message.offer
      }
    }

    expect sent.size >= 4 and held.is_empty()
  })
}

test "messages that can't be sent give exit code 3, and the next run sends them" with scenarios {
  with_example(() => {
    write_file("w/outbox/north", "a file where the folder should be")
    blocked = run_command("weekend.json w", input: example_replies)
    expect blocked.exit_code == 3 and blocked.stderr.starts_with("slate: can't send to north")
    expect outbox("south") == ["offer 1 Bo", "offer 3 Bo", "offer 4 Cy"]

    scenarios.remove_file("w/outbox/north")
    expect run_command("weekend.json w").exit_code == 0
    expect outbox("north") == ["offer 2 Ann", "offer 5 Ann", "offer 6 Di"]
  })
}

test "if the log can't be saved, it says which lines have to be given again" with scenarios {
  with_example(() => {
    process = start_sitting()
    process.type_text("accept 1 Bo\n")
    wait(5s)
    scenarios.main_host().edit_disk(disk => disk.denied = ["w/offers.json"])
    process.type_text("\naccept 2 Ann\n")
    process.close_input()
    expect process.wait_for_exit(2m) == 3
    expect process.stderr().ends_with(
      "slate: the saved log may lack line 3 and any after it, so give those to the next run\n"
    )

    scenarios.main_host().edit_disk(disk => disk.denied = [])
    again = run_command("weekend.json w", input: "accept 2 Ann\n")
    expect again.exit_code == 0 and again.stdout.starts_with("SLATE (2 of 4 matches)")
  })
}

test "whenever the disk fills, doing what the command asks loses nothing that anyone said" (
  before: Script,
  after: Script,
) with scenarios {
  with_example(() => {
    lines = before + after
    _ = run_command("weekend.json other", input: input_of(lines))

    process = start_sitting()
    type_out(process, before)
    scenarios.main_host().set_disk_fault(:full)
    type_out(process, after)
    process.close_input()
    expect process.wait_for_exit(2m) == 3

    // It's given the lines that it asks for, and no others.
    asked = process.stderr().cut_text("may lack line ").1?.cut(' ')
    first = if asked is some((number, _)) {
      number.to_int() else panic("no number")
    } else {
      lines.size + 1
    }

    scenarios.main_host().set_disk_fault(:ok)
    _ = run_command("weekend.json w", input: input_of(lines[first - 1..]))
    expect remembered("w") == remembered("other")
  })
}

test "the next run keeps the offers that a failed or killed run's lines accept" with scenarios {
  file = WeekendFile {
    matches: [
      fixture("S1", "09:30", "11:30", "C1", "B1"),
      fixture("S2", "09:30", "11:30", "D1", "B1"),
      fixture("L", "11:00", "12:00", "E1", "B1"),
    ],
    officials: [person("Ann", 1, ["D", "E"]), person("Bo", 1, ["C"]), person("Cy", 1, ["F"])],
  }

  with_weekend(file, () => {
    first = start_command("weekend.json w")
    first.type_text("{add(fixture("T", "09:00", "10:00", "F1", "B1"))}\naccept 1 Ann\n")
    wait(5s)

    lines = "accept 2 Bo\naccept 3 Cy\n"
    scenarios.main_host().set_disk_fault(:full)
    first.type_text(lines)
    wait(1s)
    if each(false, true) {
      kill(first)
    } else {
      first.close_input()
      expect first.wait_for_exit(2m) == 3 and first.stderr().contains("may lack line 3 and")
    }

    scenarios.main_host().set_disk_fault(:ok)
    next = start_command("weekend.json w")
    wait(1h)
    next.type_text(lines)
    next.close_input()
    expect next.wait_for_exit(1m) == 0 and next.stderr() == ""
    expect next.stdout().starts_with("SLATE (3 of 4 matches)")
    expect outbox("north") == ["offer 1 Ann", "offer 2 Bo", "offer 3 Cy"]
  })
}

test "an earlier sitting's decline still counts after a withdrawal and a new sign-up"
    with scenarios {
  with_weekend(
    WeekendFile { matches: [fixture("Y1", "09:00", "10:00")], officials: [person("Bo")] },
    () => {
      write_log([offer(1, "Bo", "Y1", :declined)])
      expect sitting(["withdraw Bo", "withdraw Bo", sign_up(person("Bo", 3))]) == CommandResult {
        stderr: "slate: line 2: ignored, as Bo has already withdrawn\n",
        stdout: """
          SLATE (0 of 1 match)

          UNFILLED (1)
          Y1, Town A v Town B, Sat 2027-01-09 09:00 to 10:00, Mill Park
            referee: open, as nobody is free (1 declined)

          OFFERS (1)
          #  official  match  role     offered               ended                 outcome
          1  Bo        Y1     referee  2027-01-04T18:00:00Z  2027-01-04T19:00:00Z  declined

          """,
      }
    },
  )
}
