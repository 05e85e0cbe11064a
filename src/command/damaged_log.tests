// Logs that are damaged, or belong to another weekend.
import server/scenarios { read_file, run_command, wait, write_file }
import ../ledger { History }
import ./harness {
  Line, collect_mail, damaged, example_replies, kill, refusal, saved_history, sitting,
  start_sitting, with_example,
}
import ./weekends {
  WeekendFile, example_file, fixture, offer, person, saturday, with_weekend, write_log,
  write_weekend,
}

test "a log that's damaged, or is for another weekend, is refused and left alone" with scenarios {
  with_example(() => {
    _ = run_command("weekend.json w", input: example_replies)
    var moved = example_file()
    moved.matches[1].start = saturday("09:45")
    write_weekend("moved.json", moved)
    expect run_command("moved.json w")
      == refusal("that folder's offers were made from a different weekend file")

    log = read_file("w/offers.json") else ""
    conflicted = log.replace(`"match":"Y1"`, `"match":"Y2"`)
    write_file("w/offers.json", conflicted)
    expect run_command("weekend.json w")
      == refusal("the log of offers is damaged: offer 1 doesn't fit this weekend")
    expect read_file("w/offers.json") == conflicted

    write_file("w/offers.json", log.first_bytes(200))
    expect run_command("weekend.json w").stderr.starts_with("slate: the log of offers is damaged")
  })
}

test "a log whose count of messages is too low is refused, so no id is used twice" with scenarios {
  with_example(() => {
    _ = run_command("weekend.json w", input: "accept 1 Bo\n")
    log = read_file("w/offers.json") else ""
    write_file("w/offers.json", log.replace(`"message_count":9`, `"message_count":1`))
    expect run_command("weekend.json w")
      == refusal("the log of offers is damaged: its messages don't fit its offers")
  })
}

// Returns a log as a kill leaves it, with offers in every state, and messages that haven't gone
// out.
fn interrupted_log() -> Text {
  write_file("w/outbox/north", "a file where the folder should be")
  process = start_sitting()
  for line in [Line.bo_accepts, :cy_declines, :di_signs_up, :bo_withdraws] {
    process.type_text("{line.words}\n")
  }

  wait(10s)
  kill(process)
  scenarios.remove_file("w/outbox/north")
  _ = collect_mail("south")
  read_file("w/offers.json") else ""
}

// Some damage can't be seen, such as to a time. But a run that starts has to be able to finish, and
// only the messages that were waiting may have old ids.
fn expect_refused_or_finished(original: History, log: [u8]) {
  write_file("w/offers.json", log)
  result = run_command("weekend.json w")
  if result.exit_code == 2 {
    expect scenarios.read_file_bytes("w/offers.json") == copy log
    return
  }

  expect result.exit_code == 0
  ids = (collect_mail("north") + collect_mail("south")).map(it => it.id)
  expect Set.of(ids).size == ids.size
  expect ids.count(id => id <= original.message_count) == original.unsent.size
}

test "a log with any byte damaged is refused or finished" (position: u16, new_byte: u8?)
    with scenarios {
  with_example(() => {
    log = interrupted_log()
    expect_refused_or_finished(saved_history(), damaged(log, position, new_byte))
  })
}

// Random damage mostly breaks the JSON, and this doesn't.
test "a log with any number or region changed is refused or finished" with scenarios {
  with_example(() => {
    log = interrupted_log()
    original = saved_history()
    for at, byte in log.bytes {
      is_number = byte.is_digit() and at > 0 and log[at - 1] == ':'
      is_region = log.bytes[..at].ends_with(`"region":"`)
      if not (is_number or is_region) { continue }
      for new_byte in [byte - 1, byte + 1] {
        expect_refused_or_finished(original, damaged(log, u16(at), new_byte))
      }
    }
  })
}

fn expect_refused_and_left_alone(message: Str) {
  log = read_file("w/offers.json")
  expect sitting([]) == refusal(message)
  expect read_file("w/offers.json") == log
}

test "one more line ending makes it another weekend file" with scenarios {
  with_weekend(
    WeekendFile { matches: [fixture("Y1", "09:00", "10:00")], officials: [person("Bo")] },
    () => {
      write_log([offer(1, "Bo", "Y1", :accepted)])
      write_file("weekend.json", "{read_file("weekend.json") else ""}\n")
      expect_refused_and_left_alone("that folder's offers were made from a different weekend file")
    },
  )
}

test "a log that leaves someone a minute short of their rest is refused" with scenarios {
  file = WeekendFile {
    matches: [fixture("Y1", "09:00", "10:00"), fixture("Y2", "10:19", "11:19")],
    officials: [person("Bo")],
  }

  with_weekend(file, () => {
    write_log([offer(1, "Bo", "Y1", :accepted), offer(2, "Bo", "Y2", :accepted)])
    expect_refused_and_left_alone("the log of offers is damaged: offer 2 doesn't fit this weekend")
  })
}
