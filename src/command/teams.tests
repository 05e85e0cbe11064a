// Changing a match's teams.
import server/scenarios { CommandResult, read_file, run_command, start_command, wait }
import ./expected { bo_offers, both_staffed, expect_skipped, expect_skipped_or_kept }
import ./harness { damaged, kill, mail, outbox, sitting, slate_in }
import ./weekends {
  Offer, WeekendFile, add, fixture, person, sign_up, with_bo_booked, with_weekend,
}

const rovers_in_y1 = `teams {"name": "Y1", "away": "Rovers A"}`

test "new teams keep their crew, need no message, and last to a later sitting" with scenarios {
  with_bo_booked(conflicts: [], () => {
    expect sitting([rovers_in_y1])
      == CommandResult { exit_code: 0, stdout: both_staffed("Town A v Rovers A") }

    report = both_staffed("Town A v Rovers A", "Town B v Town A")
    expect sitting([`teams {"name": "Y2", "home": "Town B", "away": "Town A"}`])
      == CommandResult { exit_code: 0, stdout: report }

    log = read_file("w/offers.json")
    expect sitting([rovers_in_y1]) == CommandResult {
      exit_code: 0,
      stdout: report,
      stderr: "slate: line 1: ignored, as Y1 already has those teams\n",
    }

    expect read_file("w/offers.json") == log and outbox("north").is_empty()
  })
}

test "a wrong change of teams is skipped, and no part of it is made" with scenarios {
  with_bo_booked(() => {
    expect_skipped(`teams {"name": "Y1", "away": "Town A"}`, "Y1: Town A can't play itself")
    expect_skipped(
      `teams {"name": "Y1", "away": "Rovers A", "home": "Rovers A"}`,
      "Y1: Rovers A can't play itself",
    )
    unknown_match = `teams {"name": "Y9", "away": "Rovers A"}`
    expect_skipped(unknown_match, "there's no match named Y9")
    expect_skipped(
      `teams {"name": "Y1", "home": "Rovers A", "away": "Celtic A"}`,
      "Y1: there's no team named Celtic A",
    )
    expect_skipped(`teams {"name": "Y1", "away": "Rovers"}`, "Y1: there's no team named Rovers")
    expect_skipped(`teams {"name": "Y1"}`, "must have a home or an away team")
    expect_skipped(`teams {"name": "Y1", "away": "Rovers A", "home": null}`, "home")
    expect_skipped(
      `teams {"name": "Y1", "away": "Rovers A", "venue": "Canal Road"}`,
      "the name at column",
    )

    result = sitting([unknown_match, `teams {"name": "Y2", "home": "Albion A"}`])
    expect result.exit_code == 1
    expect result.stdout == both_staffed("Town A v Town B", "Albion A v Town B")
  })
}

test "a decline still counts after a change of teams, even one to a conflict and back"
    with scenarios {
  file = WeekendFile {
    matches: [fixture("Y1", "09:00", "10:00")],
    officials: [person("Bo", 1, ["Albion"])],
  }

  with_weekend(file, () => {
    expect sitting(["decline 1 Bo", `teams {"name": "Y1", "home": "Albion A"}`]).exit_code == 0

    result = sitting([`teams {"name": "Y1", "home": "Rovers A"}`])
    expect result.exit_code == 0 and slate_in(result.stdout) == """
      SLATE (0 of 1 match)

      UNFILLED (1)
      Y1, Rovers A v Town B, Sat 2027-01-09 09:00 to 10:00, Mill Park
        referee: open, as nobody is free (1 declined)

      """
    expect sitting([]).stdout == result.stdout and outbox("north") == ["offer 1 Bo"]
  })
}

test "an added or a moved match can change its teams, until it's called off" with scenarios {
  with_bo_booked(conflicts: [], () => {
    result = sitting([
      add(fixture("E1", "19:00", "20:00")),
      `teams {"name": "E1", "home": "Albion A"}`,
      `move {"name": "E1", "venue": "Canal Road"}`,
      `teams {"name": "E1", "away": "Rovers A"}`,
      "cancel E1",
      `teams {"name": "E1", "away": "Town A"}`,
    ])

    called_off =
      "CALLED OFF (1)\nE1, Albion A v Rovers A, Sat 2027-01-09 19:00 to 20:00, Canal Road"
    expect result == CommandResult {
      exit_code: 1,
      stdout: both_staffed("Town A v Town B").replace("OFFERS", "{called_off}\n\nOFFERS"),
      stderr: "slate: line 6: E1 was called off, so its teams can't change\n",
    }

    expect_skipped(`teams {"name": "E1", "away": "Rovers A"}`, "E1 was called off")
  })
}

test "someone who has a conflict with a new team loses just that match, and is told"
    with scenarios {
  with_bo_booked(() => {
    report = """
      SLATE (1 of 2 matches)
      Y2, Town A v Town B, Sat 2027-01-09 10:30 to 11:30, Mill Park
        referee: Bo

      UNFILLED (1)
      Y1, Town A v Rovers A, Sat 2027-01-09 09:00 to 10:00, Mill Park
        referee: open, as nobody is free (1 with a conflict)

      {bo_offers(first: "accepted, but the match then changed teams, which made a conflict")}
      """
    expect sitting([rovers_in_y1]) == CommandResult { exit_code: 0, stdout: report }
    expect sitting(["accept 1 Bo"]) == CommandResult {
      exit_code: 0,
      stdout: report,
      stderr: "slate: line 1: ignored, as offer 1 is from before Y1 changed teams\n",
    }

    expect mail("north").map(it => "{it.kind} {it.offer} {it.to}: {it.text}") == [
      "withdrawal 1 Bo: Offer 1, for Y1, is withdrawn: the official has a conflict with the new "
        + "teams, Town A v Rovers A.",
    ]

    // With the old teams back, he has to accept again.
    back = sitting([`teams {"name": "Y1", "away": "Town B"}`, "accept 3 Bo"])
    expect back.stderr == "" and slate_in(back.stdout) == slate_in(both_staffed("Town A v Town B"))
    expect outbox("north") == ["withdrawal 1 Bo", "offer 3 Bo"]
  })
}

fn new_teams_in_both() -> Text {
  rovers_in_y1 + "\n" + `teams {"name": "Y2", "home": "Albion A"}` + "\n"
}

test "after a kill, new teams are kept, and so is the crew that has no conflict" with scenarios {
  with_bo_booked(() => {
    process = start_command("weekend.json w")
    process.type_text("{sign_up(person("Di"))}\n{new_teams_in_both()}")
    wait(5s)
    kill(process)

    result = sitting(["accept 3 Di"])
    expect result.stderr == "" and slate_in(result.stdout) == """
      SLATE (2 of 2 matches)
      Y1, Town A v Rovers A, Sat 2027-01-09 09:00 to 10:00, Mill Park
        referee: Di
      Y2, Albion A v Town B, Sat 2027-01-09 10:30 to 11:30, Mill Park
        referee: Bo

      UNFILLED (0)

      """
    expect outbox("north") == ["withdrawal 1 Bo", "offer 3 Di"]
  })
}

test "whatever fails, after one more run Bo is off a match and told, just if it has his conflict"
    with scenarios {
  with_bo_booked(() => {
    _ = simulate(() => run_command("weekend.json w", input: new_teams_in_both()))
    result = sitting([])
    expect result.exit_code == 0

    staffed = result.stdout.cut_text("UNFILLED").0
    has_changed = result.stdout.contains("Y1, Town A v Rovers A")
    expect staffed.contains("Y2") and staffed.contains("Y1") == not has_changed
    expect outbox("north").has("withdrawal 1 Bo") == has_changed
    expect outbox("north").all(it => it == "withdrawal 1 Bo")
  })
}

test "a damaged change of teams is skipped or applied, and the next run has the same slate" (
  position: u16,
  new_byte: u8?,
) with scenarios {
  with_bo_booked(() => expect_skipped_or_kept(damaged(new_teams_in_both(), position, new_byte)))
}
