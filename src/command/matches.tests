// Adding, moving and calling off a match.
import server/scenarios { CommandResult, start_command, wait }
import ./expected { bo_offers, expect_skipped, expect_skipped_or_kept }
import ./harness { damaged, kill, mail, outbox, sitting, slate_in }
import ./weekends {
  Match, Offer, WeekendFile, add, fixture, mill_park, offer, person, saturday, sign_up, sunday,
  with_bo_booked, with_weekend, write_log,
}

test "an added match is offered, and is kept for a later sitting" with scenarios {
  with_bo_booked(() => {
    first = sitting([add(fixture("Y3", "14:00", "15:00"))])
    expect first.exit_code == 0 and first.stdout.starts_with("SLATE (2 of 3 matches)")
    expect sitting(["accept 4 Bo"]).stdout.starts_with("SLATE (3 of 3 matches)")
    expect outbox("north") == ["offer 3 Bo", "withdrawal 3 Bo", "offer 4 Bo"]
    expect sitting([add(fixture("Y3", "16:00", "17:00"))]).stderr
      == "slate: line 1: there's already a match named Y3\n"
  })
}

test "a match that the file couldn't have isn't added" with scenarios {
  with_bo_booked(() => {
    y3 = fixture("Y3", "14:00", "15:00")
    expect_skipped(add(Match { ..y3, name: "Y1" }), "there's already a match named Y1")
    expect_skipped(add(Match { ..y3, name: " Y3" }), "no space at either end")
    expect_skipped(add(Match { ..y3, away: "Town A" }), "Y3: Town A can't play itself")
    expect_skipped(add(Match { ..y3, away: "Town" }), "Y3: there's no team named Town")
    expect_skipped(add(Match { ..y3, venue: "Moor Lane" }), "Y3: there's no venue named Moor Lane")
    expect_skipped(add(Match { ..y3, end: saturday("13:00") }), "must end after it starts")
    expect_skipped(
      `add {"name": "Y3", "start": "2027-01-09 14:00", "end": "2027-01-09 15:00", `
        + `"venue": "Mill Park", "home": "Town A", "away": "Town B", "referee_grade": 1, "pitch": 2}`,
      "the name at column",
    )
    expect sitting([]).stdout == """
      SLATE (2 of 2 matches)
      Y1, Town A v Town B, Sat 2027-01-09 09:00 to 10:00, Mill Park
        referee: Bo
      Y2, Town A v Town B, Sat 2027-01-09 10:30 to 11:30, Mill Park
        referee: Bo

      UNFILLED (0)

      {bo_offers()}
      """
  })
}

test "a match that's called off leaves the slate, and its official is told once" with scenarios {
  with_bo_booked(() => {
    report = """
      SLATE (1 of 1 match)
      Y1, Town A v Town B, Sat 2027-01-09 09:00 to 10:00, Mill Park
        referee: Bo

      UNFILLED (0)

      CALLED OFF (1)
      Y2, Town A v Town B, Sat 2027-01-09 10:30 to 11:30, Mill Park

      {bo_offers(second: "accepted, but the match was then called off")}
      """
    expect sitting(["cancel Y2", "cancel Y2", "accept 2 Bo"]) == CommandResult {
      exit_code: 0,
      stdout: report,
      stderr: """
        slate: line 2: ignored, as Y2 was already called off
        slate: line 3: ignored, as offer 2 is from before Y2 was called off

        """,
    }

    expect sitting([]) == CommandResult { exit_code: 0, stdout: report }
    expect outbox("north") == ["withdrawal 2 Bo"]
    expect_skipped("cancel Y9", "there's no match named Y9")
    expect_skipped("decline 2 Cy", "offer 2 wasn't made to Cy")
    expect_skipped(add(fixture("Y2", "14:00", "15:00")), "there's already a match named Y2")
  })
}

test "a move releases an acceptance, and the trip is judged from the new venue" with scenarios {
  with_bo_booked(() => {
    report = """
      SLATE (1 of 2 matches)
      Y2, Town A v Town B, Sat 2027-01-09 10:30 to 11:30, Mill Park
        referee: Bo

      UNFILLED (1)
      Y1, Town A v Town B, Sat 2027-01-09 09:00 to 10:00, Canal Road
        referee: open, as nobody is free (1 wanted for a clashing match)

      {bo_offers(first: "accepted, but the match then moved")}
      """
    expect sitting([`move {"name": "Y1", "venue": "Canal Road"}`])
      == CommandResult { exit_code: 0, stdout: report }

    in_place = `move {"name": "Y2", "start": "2027-01-09 10:30", "venue": "Mill Park"}`
    expect sitting(["accept 1 Bo", "decline 1 Bo", in_place]) == CommandResult {
      exit_code: 0,
      stdout: report,
      stderr: """
        slate: line 1: ignored, as offer 1 is from before Y1 moved
        slate: line 2: ignored, as offer 1 is from before Y1 moved
        slate: line 3: ignored, as Y2 already has that time and venue

        """,
    }

    expect mail("north").map(it => "{it.kind} {it.offer} {it.to}: {it.text}") == [
      "withdrawal 1 Bo: Offer 1, for Y1, is withdrawn: the match moved to "
        + "Sat 2027-01-09 09:00 to 10:00, Canal Road.",
    ]
  })
}

test "a match that's called off can't move, and a withdrawal that came first stays in the log"
    with scenarios {
  with_bo_booked(() => {
    expect sitting(["cancel Y2"]).exit_code == 0
    expect sitting([
      `move {"name": "Y2", "start": "2027-01-09 14:00"}`,
      add(fixture("Y2", "14:00", "15:00")),
      "withdraw Bo",
      "cancel Y1",
    ])
      == CommandResult {
        exit_code: 1,
        stderr: """
          slate: line 1: Y2 was called off, so it can't move
          slate: line 2: there's already a match named Y2

          """,
        stdout: """
          SLATE (0 of 0 matches)

          UNFILLED (0)

          CALLED OFF (2)
          Y1, Town A v Town B, Sat 2027-01-09 09:00 to 10:00, Mill Park
          Y2, Town A v Town B, Sat 2027-01-09 10:30 to 11:30, Mill Park


          """
          + bo_offers(
            "accepted, but the official then withdrew",
            "accepted, but the match was then called off",
          ),
      }

    expect outbox("north") == ["withdrawal 2 Bo"]
  })
}

test "added matches keep their order and their length as they move or are called off"
    with scenarios {
  with_bo_booked(() => {
    first = sitting([
      add(fixture("Cup tie", "14:00", "15:45", "Rovers A")),
      add(fixture("Y0", "08:00", "08:45")),
      `move {"name": "Cup tie", "start": "2027-01-09 16:00", "venue": "Canal Road"}`,
    ])

    expect first.exit_code == 0 and first.stdout == """
      SLATE (2 of 4 matches)
      Y1, Town A v Town B, Sat 2027-01-09 09:00 to 10:00, Mill Park
        referee: Bo
      Y2, Town A v Town B, Sat 2027-01-09 10:30 to 11:30, Mill Park
        referee: Bo

      UNFILLED (2)
      Cup tie, Rovers A v Town B, Sat 2027-01-09 16:00 to 17:45, Canal Road
        referee: open, as nobody is free (1 with a conflict)
      Y0, Town A v Town B, Sat 2027-01-09 08:00 to 08:45, Mill Park
        referee: open, as nobody is free (1 wanted for a clashing match)

      {bo_offers()}
      """

    second =
      sitting(["cancel Y0", "cancel Cup tie", `move {"name": "Y1", "start": "2027-01-09 17:01"}`])
    expect second.exit_code == 0 and second.stdout == """
      SLATE (1 of 2 matches)
      Y2, Town A v Town B, Sat 2027-01-09 10:30 to 11:30, Mill Park
        referee: Bo

      UNFILLED (1)
      Y1, Town A v Town B, Sat 2027-01-09 17:01 to 18:01, Mill Park
        referee: open, as nobody is free (1 not available)

      CALLED OFF (2)
      Cup tie, Rovers A v Town B, Sat 2027-01-09 16:00 to 17:45, Canal Road
      Y0, Town A v Town B, Sat 2027-01-09 08:00 to 08:45, Mill Park

      {bo_offers(first: "accepted, but the match then moved")}
      """
  })
}

test "a wrong move is skipped, and no part of it is made" with scenarios {
  with_bo_booked(() => {
    expect_skipped(`move {"name": "Y1"}`, "must have a start or a venue")
    expect_skipped(`move {"name": "Y9", "start": "2027-01-09 14:00"}`, "there's no match named Y9")
    expect_skipped(
      `move {"name": "Y1", "start": "2027-01-09 14:00", "venue": "Moor Lane"}`,
      "there's no venue named Moor Lane",
    )
    expect_skipped(`move {"name": "Y1", "start": "2027-01-09 14:00", "venue": null}`, "venue")
    expect_skipped(
      `move {"name": "Y1", "start": "2027-01-09 14:00", "end": "2027-01-09 15:00"}`,
      "the name at column",
    )
    expect_skipped(`move {"name": "Y1", "start": "9999-12-31 23:00"}`, "after the year 9999")
    expect sitting([`move {"name": "Y1", "start": "9999-12-31 22:59"}`]).exit_code == 0
    expect sitting([]).stdout.contains("Fri 9999-12-31 22:59 to 23:59, Mill Park")
  })
}

test "someone who declined is free for a moved match, but isn't asked without a whole crew"
    with scenarios {
  file = WeekendFile {
    matches: [fixture("A1", "14:00", "15:45", grades: [3, 1])],
    officials: [person("Ann", 3), person("Cy", to: sunday("18:00"))],
  }

  with_weekend(file, () => {
    write_log([offer(1, "Ann", "A1", :accepted), offer(2, "Cy", "A1", :declined, 1, "19:01")])
    result = sitting([`move {"name": "A1", "start": "2027-01-10 11:00"}`, "accept 2 Cy"])
    expect result.exit_code == 0 and result.stdout == """
      SLATE (0 of 1 match)

      UNFILLED (1)
      A1, Town A v Town B, Sun 2027-01-10 11:00 to 12:45, Mill Park
        referee: open, as nobody is free (1 not available, 1 below the grade)
        assistant 1: open, as a whole crew couldn't be found (1 free for this slot)

      OFFERS (2)
      #  official  match  role         offered               ended                 outcome
      1  Ann       A1     referee      2027-01-04T18:00:00Z  2027-01-04T19:00:00Z  accepted, but the match then moved
      2  Cy        A1     assistant 1  2027-01-04T18:00:00Z  2027-01-04T19:01:00Z  declined

      """
    expect sitting([]).stdout == result.stdout
  })
}

test "whoever a move released is asked first in later sittings too" with scenarios {
  with_bo_booked(() => {
    di = sign_up(person("Di", home: mill_park))  // Bo lives further away.
    expect sitting([di, `move {"name": "Y1", "start": "2027-01-09 14:00"}`]).exit_code == 0
    expect sitting(["decline 4 Bo"]).exit_code == 0
    expect outbox("north") == [
      "withdrawal 1 Bo",
      "offer 3 Bo",
      "withdrawal 3 Bo",
      "offer 4 Bo",
      "offer 5 Di",
      "withdrawal 5 Di",
    ]
  })
}

test "whatever fails, after one more run Bo has lost just the matches that he's been told of"
    with scenarios {
  with_bo_booked(() => {
    _ = simulate(() => sitting([`move {"name": "Y1", "start": "2027-01-09 14:00"}`, "cancel Y2"]))
    result = sitting([])
    expect result.exit_code == 0

    (staffed, some(rest)) = result.stdout.cut_text("UNFILLED") else panic("it has that section")
    told = outbox("north")
    expect told.has("withdrawal 1 Bo") == not staffed.contains("Y1")
    expect told.has("withdrawal 1 Bo") == rest.contains("14:00 to 15:00")
    expect told.has("withdrawal 2 Bo") == not staffed.contains("Y2")
    expect told.has("withdrawal 2 Bo") == rest.contains("CALLED OFF")
  })
}

fn three_changes() -> Text {
  "{add(fixture("Y3", "16:00", "17:00"))}\n"
    + `move {"name": "Y1", "start": "2027-01-09 14:00", "venue": "Canal Road"}`
    + "\ncancel Y2\n"
}

test "after a kill, the changes are kept, and only offers from after them can be answered"
    with scenarios {
  with_bo_booked(() => {
    process = start_command("weekend.json w")
    process.type_text(three_changes())
    wait(5s)
    kill(process)

    result = sitting(["accept 1 Bo", "accept 3 Bo", "accept 4 Bo"])
    expect result.stderr == "slate: line 1: ignored, as offer 1 is from before Y1 moved\n"
    expect slate_in(result.stdout) == """
      SLATE (2 of 2 matches)
      Y1, Town A v Town B, Sat 2027-01-09 14:00 to 15:00, Canal Road
        referee: Bo
      Y3, Town A v Town B, Sat 2027-01-09 16:00 to 17:00, Mill Park
        referee: Bo

      UNFILLED (0)

      CALLED OFF (1)
      Y2, Town A v Town B, Sat 2027-01-09 10:30 to 11:30, Mill Park

      """
    expect outbox("north") == ["offer 3 Bo", "withdrawal 1 Bo", "offer 4 Bo", "withdrawal 2 Bo"]
  })
}

test "a damaged change is skipped or applied, and the next run has the same matches" (
  position: u16,
  new_byte: u8?,
) with scenarios {
  with_bo_booked(() => expect_skipped_or_kept(damaged(three_changes(), position, new_byte)))
}
