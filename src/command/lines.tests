// Lines that are wrong, stale, damaged or cut short.
import server/scenarios { CommandResult, read_file, run_command, write_file }
import ./harness { damaged, example_replies, remembered, sitting, slate_in, with_example }
import ./weekends {
  WeekendFile, fixture, offer, person, sign_up, with_bo_booked, with_weekend, write_log,
}

test "a bad line is reported and skipped, and a stale one isn't an error" with scenarios {
  with_example(() => {
    bad = run_command("weekend.json a", input: "accept one Bo\n\naccept 1 Bo\n")
    expect bad.exit_code == 1 and bad.stderr == "slate: line 1: expected accept OFFER NAME\n"
    expect bad.stdout.starts_with("SLATE (1 of 4 matches)")

    stale = run_command("weekend.json b", input: "withdraw Cy\naccept 4 Cy\n")
    expect stale.exit_code == 0
    expect stale.stderr == "slate: line 2: ignored, as offer 4 was already withdrawn\n"
  })
}

test "a damaged line is skipped or applied, and the next run can read the log" (
  position: u16,
  new_byte: u8?,
) with scenarios {
  with_example(() => {
    result = run_command("weekend.json w", input: damaged(example_replies, position, new_byte))
    complaints = result.stderr.lines().filter(it => not it.contains(": ignored, as "))
    expect result.exit_code == if complaints.is_empty() { 0 } else { 1 }
    expect run_command("weekend.json w").exit_code == 0
  })
}

test "a last cancel or withdraw with no line ending is skipped, even if it looks whole"
    with scenarios {
  with_bo_booked(conflicts: ["Albion"], second: "Y12", () => {
    report = sitting([]).stdout
    expect run_command("weekend.json w", input: each("cancel Y1", "withdraw Bo")) == CommandResult {
      exit_code: 1,
      stdout: report,
      stderr: "slate: line 1: skipped, as it was cut short\n",
    }

    result = run_command("weekend.json w", input: "cancel Y12\ncancel Y1")
    expect result.exit_code == 1 and result.stdout.starts_with("SLATE (1 of 1 match)\nY1, ")
    expect result.stderr == "slate: line 2: skipped, as it was cut short\n"
  })
}

test "any other last line needs no ending, and CR LF is one" with scenarios {
  with_bo_booked(conflicts: ["Albion"], second: "Y12", () => {
    teams = run_command("weekend.json w", input: `teams {"name": "Y1", "away": "Rovers A"}`)
    expect teams.exit_code == 0
    expect teams.stdout.starts_with("SLATE (2 of 2 matches)\nY1, Town A v Rovers A, ")
    expect run_command("weekend.json w", input: "accept 1 Bo") == CommandResult {
      exit_code: 0,
      stdout: teams.stdout,
      stderr: "slate: line 1: ignored, as offer 1 was already accepted\n",
    }

    cancel = run_command("weekend.json w", input: "cancel Y1\r\n")
    expect cancel.exit_code == 0 and cancel.stdout.starts_with("SLATE (1 of 1 match)\nY12, ")
  })
}

test "wherever the input is cut, only whole lines call off a match or withdraw an official"
    with scenarios {
  with_bo_booked(conflicts: ["Albion"], second: "Y12", () => {
    expect sitting([sign_up(person("Bo\u{eb}")), sign_up(person("Bob"))]).exit_code == 0
    log = read_file("w/offers.json") else ""
    input = "\u{feff}cancel Y12\r\n  withdraw Bo\u{eb} \nwithdraw  Bob\n".bytes
    for size in 0..=input.size {
      given = input[..size]
      whole_size = given.find_last('\n').map(at => at + 1) else 0
      write_file("w/offers.json", log)
      expected = run_command("weekend.json w", input: given[..whole_size])
      write_file("w/offers.json", log)
      result = run_command("weekend.json w", input: given)
      expect slate_in(result.stdout) == slate_in(expected.stdout)
      expect remembered("w").1.count(it => it is :withdrew(_))
        == max(given.count(it => it == '\n') - 1, 0)

      rest = given[whole_size..]
      if rest.contains("cancel") or rest.contains("withdraw") {
        number = given.count(it => it == '\n') + 1
        expect result.exit_code == 1
        expect result.stderr == "slate: line {number}: skipped, as it was cut short\n"
      }
    }
  })
}

test "wrong replies leave an acceptance alone, and blank lines count in their numbers"
    with scenarios {
  with_weekend(
    WeekendFile { matches: [fixture("Y1", "09:00", "10:00")], officials: [person("Bo")] },
    () => {
      write_log([offer(1, "Bo", "Y1", :accepted)])
      expect sitting(["", "accept 1 Cy", "", "decline 1 Bo", "accept 9 Bo"]) == CommandResult {
        exit_code: 1,
        stderr: """
          slate: line 2: offer 1 wasn't made to Cy
          slate: line 4: offer 1 was already accepted
          slate: line 5: there's no offer 9

          """,
        stdout: """
          SLATE (1 of 1 match)
          Y1, Town A v Town B, Sat 2027-01-09 09:00 to 10:00, Mill Park
            referee: Bo

          UNFILLED (0)

          OFFERS (1)
          #  official  match  role     offered               ended                 outcome
          1  Bo        Y1     referee  2027-01-04T18:00:00Z  2027-01-04T19:00:00Z  accepted

          """,
      }
    },
  )
}
