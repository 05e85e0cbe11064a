// Officials whose names are alike.
import server/scenarios { CommandResult, read_file, run_command, write_file }
import ./expected { unfilled }
import ./harness { outbox, sitting, with_example }
import ./weekends { WeekendFile, derby, example_file, person, sign_up, with_weekend, write_log }

test "a second spelling can't book someone twice at once, or hide their conflict" with scenarios {
  // Y1 and Y2 are at the same time, and Rovers play in Y2.
  with_weekend(WeekendFile { ..example_file(), officials: [person("Bo", 4, ["Rovers"])] }, () => {
    result = sitting(["accept 1 Bo", sign_up(person("bo")), "accept 2 bo"])
    expect result.stdout.starts_with("SLATE (1 of 4 matches)")
    expect result.exit_code == 1 and outbox("north") == ["offer 1 Bo"]
    expect result.stderr == """
      slate: line 2: bo is another spelling of Bo
      slate: line 3: there's no offer 2

      """
  })
}

test "a sign-up under a second spelling is skipped, even after a withdrawal" with scenarios {
  with_weekend(WeekendFile { matches: [derby()], officials: [person("Bo")] }, () => {
    expect sitting([sign_up(person("bo", 3))], "a")
      == unfilled("1 below the grade", "line 1: bo is another spelling of Bo")

    back = sign_up(person("Bo", 3, ["Rovers"]))
    expect sitting(["withdraw Bo", sign_up(person("BO", 3)), back], "b")
      == unfilled("1 with a conflict", "line 2: BO is another spelling of Bo")
  })
}

test "an accent counts, but not how it's typed, even in a later sitting" with scenarios {
  with_weekend(WeekendFile { matches: [derby()], officials: [person("Bo")] }, () => {
    expect sitting([sign_up(person("Zo\u{eb}")), sign_up(person("Zoe"))])
      == unfilled("3 below the grade")
    expect sitting([sign_up(person("Zoe\u{308}", 3))])
      == unfilled("3 below the grade", "line 1: Zoe\u{308} is another spelling of Zo\u{eb}")
  })
}

test "replies and withdrawals need the exact name" with scenarios {
  with_example(() => {
    expect run_command("weekend.json w", input: "accept 1 bo\nwithdraw BO\n").stderr == """
      slate: line 1: offer 1 wasn't made to bo
      slate: line 2: there's no official named BO

      """
  })
}

test "a log that already has a second spelling still opens" with scenarios {
  with_weekend(WeekendFile { matches: [derby()], officials: [person("Bo")] }, () => {
    write_log([], [:signed_up(person("bo", 3, ["Rovers"]))])
    expect sitting([]) == unfilled("1 with a conflict, 1 below the grade")
  })
}

test "two spellings in a log keep their offers, and each may withdraw and come back"
    with scenarios {
  with_weekend(WeekendFile { ..example_file(), officials: [person("Bo", 4, ["Rovers"])] }, () => {
    first = sitting(["accept 1 Bo", sign_up(person("Xy")), "accept 2 Xy"])
    expect first.stdout.starts_with("SLATE (2 of 4 matches)")
    write_file("w/offers.json", (read_file("w/offers.json") else "").replace("Xy", "bo"))
    expect sitting([]) == CommandResult { exit_code: 0, stdout: first.stdout.replace("Xy", "bo") }

    name = each("Bo", "bo")
    expect sitting(["withdraw {name}", sign_up(person(name))]).exit_code == 0
  })
}
