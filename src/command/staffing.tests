// The main job: who is offered what, and the report at the end.
import server/scenarios { CommandResult, read_file, run_command, start_command, wait }
import ./harness { collect_mail, example_replies, outbox, sitting, start_sitting, with_example }
import ./weekends {
  Match, WeekendFile, fixture, offer, person, saturday, sunday, with_weekend, write_log,
}

test "the example weekend" with scenarios {
  with_example(() => {
    result = run_command("weekend.json w", input: example_replies)
    expect result.exit_code == 0 and result.stderr == ""
    expect result.stdout.cut_text("OFFERS (6)").0 == """
      SLATE (3 of 4 matches)
      Y1, Town U12 v Celtic U12, Sat 2027-01-09 09:00 to 10:00, Mill Park
        referee: Bo
      Y2, Rovers U12 v Albion U12, Sat 2027-01-09 09:30 to 10:30, Canal Road
        referee: Ann
      A1, Albion Women v Town Women, Sat 2027-01-09 14:00 to 15:45, Canal Road
        referee: Bo
        assistant 1: Di
        assistant 2: Ann

      UNFILLED (1)
      A2, Rovers Men v Albion Men, Sun 2027-01-10 11:00 to 12:45, Mill Park
        referee: open, as nobody is free (1 with a conflict, 3 below the grade)
        assistant 1: open, as a whole crew couldn't be found (1 free for this slot)


      """
    expect read_file("w/report.txt") == result.stdout
    expect outbox("north") == ["offer 2 Ann", "offer 5 Ann", "offer 6 Di"]
    expect outbox("south") == ["offer 1 Bo", "offer 3 Bo", "offer 4 Cy"]
  })
}

test "a crew that loses someone is refilled before an earlier match can take the rest"
    with scenarios {
  var file = WeekendFile {
    matches: [
      fixture("B", "09:00", "12:00", "C1", "B1", [3, 1]),
      fixture("A1", "09:30", "10:00", "A1", "B1", [3, 1]),
    ],
    officials: [
      person("Ann", 3),
      person("Bo", 3, ["A"]),
      person("Cy", 1, ["C", "E"]),
      person("Ed", 1, ["A"]),
      person("Di", 1, ["C"]),
    ],
  }

  by_withdrawal = each(true, false)
  if by_withdrawal {
    file.matches.push(fixture("A2", "11:00", "11:30", "A1", "B1", [3, 1]))
  }

  with_weekend(file, () => {
    process = start_command("weekend.json w")
    process.type_text("accept 2 Ed\ndecline 1 Bo\n")
    wait(5s)
    _ = collect_mail("north")

    process.type_text(
      if by_withdrawal { "withdraw Cy" } else { `teams {"name": "A1", "away": "E1"}` }
    )
    process.type_text("\n")
    wait(5s)
    expected: List<Text> = if by_withdrawal {
      ["withdrawal 4 Cy", "withdrawal 6 Cy", "offer 7 Di", "offer 8 Di"]
    } else {
      ["withdrawal 4 Cy", "offer 5 Di"]
    }

    expect outbox("north") == expected
    process.close_input()
    expect process.wait_for_exit(1m) == 0 and process.stderr() == ""
  })
}

test "the report is saved even if it can't be printed" with scenarios {
  with_example(() => {
    process = start_sitting()
    process.close_output()
    process.close_input()
    expect process.wait_for_exit(1m) == 3
    expect read_file("w/report.txt")?.starts_with("SLATE") == true
  })
}

test "the report gives every reason for an open slot, and how each offer ended" with scenarios {
  file = WeekendFile {
    matches: [
      fixture("A1", "09:00", "10:00", "Rovers A", grades: [2, 1]),
      fixture("Y1", "10:19", "11:19"),
    ],
    officials: ["Ann", "Bo", "Cy", "Di"].map(name => person(name, 2))
      + [person("Ed", 2, ["Rovers A"]), person("Flo", 2, from: saturday("09:01")), person("Gus")],
  }

  offers = [
    offer(1, "Bo", "A1", :withdrawn("reassigned")),
    offer(2, "Cy", "A1", :withdrawn("official_left")),
    offer(3, "Di", "A1", :declined),
    offer(4, "Gus", "A1", :withdrawn("no_reply"), role: 1),
    offer(5, "Ann", "A1", :accepted, role: 1),
    offer(6, "Bo", "Y1", :accepted),
  ]

  with_weekend(file, () => {
    write_log(offers, [:withdrew("Cy")])
    expect sitting([]) == CommandResult {
      stdout: """
        SLATE (1 of 2 matches)
        Y1, Town A v Town B, Sat 2027-01-09 10:19 to 11:19, Mill Park
          referee: Bo

        UNFILLED (1)
        A1, Rovers A v Town B, Sat 2027-01-09 09:00 to 10:00, Mill Park
          referee: open, as nobody is free (1 in this crew, 1 wanted for a clashing match, 1 withdrew, 1 declined, 1 with a conflict, 1 not available, 1 below the grade)
          assistant 1: Ann

        OFFERS (6)
        #  official  match  role         offered               ended                 outcome
        1  Bo        A1     referee      2027-01-04T18:00:00Z  2027-01-04T19:00:00Z  withdrawn: the slate was rearranged
        2  Cy        A1     referee      2027-01-04T18:00:00Z  2027-01-04T19:00:00Z  withdrawn: the official withdrew
        3  Di        A1     referee      2027-01-04T18:00:00Z  2027-01-04T19:00:00Z  declined
        4  Gus       A1     assistant 1  2027-01-04T18:00:00Z  2027-01-04T19:00:00Z  withdrawn: no reply came before the slate closed
        5  Ann       A1     assistant 1  2027-01-04T18:00:00Z  2027-01-04T19:00:00Z  accepted
        6  Bo        Y1     referee      2027-01-04T18:00:00Z  2027-01-04T19:00:00Z  accepted

        """,
    }
  })
}

test "a weekend may have no officials, and a match may run past midnight" with scenarios {
  late = Match { ..fixture("N1", "23:30", "23:59"), end: sunday("00:30") }
  with_weekend(WeekendFile { matches: [late], officials: [] }, () => {
    expect sitting([]) == CommandResult {
      stdout: """
        SLATE (0 of 1 match)

        UNFILLED (1)
        N1, Town A v Town B, Sat 2027-01-09 23:30 to Sun 2027-01-10 00:30, Mill Park
          referee: open, as nobody has signed up

        OFFERS (0)
        #  official  match  role  offered  ended  outcome

        """,
    }
  })
}
