// Stopping with a signal, whether the input is a pipe or a terminal. test/ has the real ones.
import server/scenarios { run_command, start_command, wait }
import ./harness { Script, input_of, outbox, slate_in, start_sitting, type_out, with_example }

test "offers go out while it waits, and a signal withdraws the open ones" with scenarios {
  with_example(() => {
    process = start_sitting()
    expect outbox("north") == ["offer 2 Ann", "offer 5 Ann"]
    process.type_text("accept 2 Ann\n")
    wait(1m)
    process.signal(each(:int, :term, :hup))
    expect process.wait_for_exit(1m) == 0
    expect outbox("north") == ["offer 2 Ann", "offer 5 Ann", "withdrawal 5 Ann"]
    expect process.stdout().starts_with("SLATE (1 of 4 matches)")
  })
}

test "lines that came just before a signal still count" with scenarios {
  with_example(() => {
    process = start_sitting()
    process.type_text("accept 1 Bo\naccept 2 Ann\nwithdraw Bo\n")
    wait(1ms)
    process.signal(:term)
    expect process.wait_for_exit(1m) == 0
    expect process.stdout().cut_text("\nUNFILLED").0 == """
      SLATE (1 of 4 matches)
      Y2, Rovers U12 v Albion U12, Sat 2027-01-09 09:30 to 10:30, Canal Road
        referee: Ann

      """
  })
}

test "however the lines are timed, a signal after them does what the end of the input would" (
  script: Script,
) with scenarios {
  with_example(() => {
    expected = run_command("weekend.json other", input: input_of(script))
    process = start_sitting()
    type_out(process, script)
    process.signal(:term)
    expect process.wait_for_exit(1m) == Int(expected.exit_code)
    expect process.stderr() == expected.stderr
    expect slate_in(process.stdout()) == slate_in(expected.stdout)
  })
}

test "lines that are typed at a terminal count as they do from a pipe" (script: Script)
    with scenarios {
  with_example(() => {
    expected = run_command("weekend.json other", input: input_of(script))
    process = start_command("weekend.json w", has_piped_output: true, has_terminal: true)
    wait(5s)
    type_out(process, script)
    process.signal(:int)
    expect process.wait_for_exit(1m) == Int(expected.exit_code)
    expect slate_in(process.stdout()) == slate_in(expected.stdout)
  })
}

// A read runs out of time, though there's input, if the program is held up as it begins. For a
// pipe, test/stalls.py shows that.
test "after a signal, one read that runs out of time doesn't lose what's waiting" with scenarios {
  with_example(() => {
    process = start_command("weekend.json w", has_piped_output: true, has_terminal: true)
    wait(5s)
    Stdin.read.answer_next(:timed_out)
    process.signal(:term)
    wait(1ms)
    process.type_text("accept 1 Bo\n")
    expect process.wait_for_exit(1m) == 0
    expect process.stdout().starts_with("SLATE (1 of 4 matches)")
  })
}

test "a line that a signal cuts short is reported and not applied" with scenarios {
  with_example(() => {
    process = start_sitting()
    process.type_text("accept 1 Bo\nwithdraw Bo")
    process.signal(:int)
    expect process.wait_for_exit(1m) == 1
    expect process.stderr() == "slate: line 2: skipped, as it was cut short\n"
    expect process.stdout().starts_with("SLATE (1 of 4 matches)")
  })
}

test "no last line without an ending counts if a signal comes with the end of the input"
    with scenarios {
  with_example(() => {
    process = start_sitting()
    process.type_text("accept 1 Bo\naccept 2 Ann")
    if each(true, false) { wait(1s) }
    process.signal(:int)
    process.close_input()
    expect process.wait_for_exit(1m) == 1
    expect process.stderr() == "slate: line 2: skipped, as it was cut short\n"
    expect process.stdout().starts_with("SLATE (1 of 4 matches)")
  })
}
