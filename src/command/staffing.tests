// The main job: who is offered what, and the report at the end.
import server/scenarios { read_file, run_command, start_command, wait }
import ./harness { collect_mail, example_replies, outbox, start_sitting, with_example }
import ./weekends { WeekendFile, fixture, person, with_weekend }

test "the example weekend" with scenarios {
  with_example(() => {
    result = run_command("weekend.json w", input: example_replies)
    expect result.exit_code == 0 and result.stderr == ""
    expect result.stdout.cut_text("OFFERS (6)").0 == """
      SLATE (3 of 4 matches)
      Y1, Town U12 v Celtic U12, Sat 2027-01-09 09:00 to 10:00, Mill Park
        referee: Bo
      Y2, Rovers U12 v Albion U12, Sat 2027-01-09 09:30 to 10:30, Canal Road
        referee: Ann
      A1, Albion Women v Town Women, Sat 2027-01-09 14:00 to 15:45, Canal Road
        referee: Bo
        assistant 1: Di
        assistant 2: Ann

      UNFILLED (1)
      A2, Rovers Men v Albion Men, Sun 2027-01-10 11:00 to 12:45, Mill Park
        referee: open, as nobody is free (1 with a conflict, 3 below the grade)
        assistant 1: open, as a whole crew couldn't be found (1 free for this slot)


      """
    expect read_file("w/report.txt") == result.stdout
    expect outbox("north") == ["offer 2 Ann", "offer 5 Ann", "offer 6 Di"]
    expect outbox("south") == ["offer 1 Bo", "offer 3 Bo", "offer 4 Cy"]
  })
}

test "a crew that loses someone is refilled before an earlier match can take the rest"
    with scenarios {
  var file = WeekendFile {
    matches: [
      fixture("B", "09:00", "12:00", "C1", "B1", [3, 1]),
      fixture("A1", "09:30", "10:00", "A1", "B1", [3, 1]),
    ],
    officials: [
      person("Ann", 3),
      person("Bo", 3, ["A"]),
      person("Cy", 1, ["C", "E"]),
      person("Ed", 1, ["A"]),
      person("Di", 1, ["C"]),
    ],
  }

  by_withdrawal = each(true, false)
  if by_withdrawal {
    file.matches.push(fixture("A2", "11:00", "11:30", "A1", "B1", [3, 1]))
  }

  with_weekend(file, () => {
    process = start_command("weekend.json w")
    process.type_text("accept 2 Ed\ndecline 1 Bo\n")
    wait(5s)
    _ = collect_mail("north")

    process.type_text(
      if by_withdrawal { "withdraw Cy" } else { `teams {"name": "A1", "away": "E1"}` }
    )
    process.type_text("\n")
    wait(5s)
    expected: List<Text> = if by_withdrawal {
      ["withdrawal 4 Cy", "withdrawal 6 Cy", "offer 7 Di", "offer 8 Di"]
    } else {
      ["withdrawal 4 Cy", "offer 5 Di"]
    }

    expect outbox("north") == expected
    process.close_input()
    expect process.wait_for_exit(1m) == 0 and process.stderr() == ""
  })
}

test "the report is saved even if it can't be printed" with scenarios {
  with_example(() => {
    process = start_sitting()
    process.close_output()
    process.close_input()
    expect process.wait_for_exit(1m) == 3
    expect read_file("w/report.txt")?.starts_with("SLATE") == true
  })
}
