// slate WEEKEND FOLDER
import cli
import io
import sockets
import ./desk { Desk }
import ./folder { Away, Folder }
import ./keyboard { Backlog, Typed }
import ./ledger { Book, Ledger }
import ./listener { Listener }
import ./report
import ./resume
import ./session { Archive, Outbox }
import ./slate { Slate }
import ./trouble { Invalid, complain, keep_trying }
import ./weekend

const exit_bad_input = u8(1)
const exit_not_started = u8(2)
const exit_unfinished = u8(3)

// Whatever the slate says, nobody is ever asked to work a match that they mustn't or can't.
claim before Ledger.make_offer(_, official, fixture, role) {
  not fixture.is_called_off
    and role < fixture.grades.size
    and official.grade >= fixture.grades[role]
    and (every team in [fixture.home, fixture.away] {
      not official.conflicts.has(team.name) and not official.conflicts.has(team.club)
    })
    and any hours in official.available {
      hours.from.minute <= fixture.start.minute and fixture.end.minute <= hours.to.minute
    }
}

// Only `Desk.apply`, whose claims say when, may log a change to the roster or to the matches.
claim never uses Book.note_sign_up except [Desk.apply]
claim never uses Book.note_withdrawal except [Desk.apply]
claim never uses Book.note_match_change except [Desk.apply]

// Closing the desk only withdraws offers, so an answer in the log is always someone's.
claim never uses Book.end except [Desk.apply, Desk.close]

// And only these two may save the log or send a message, and say that they have.
claim never uses Archive.save except [session.keep_saving]
claim never uses Book.mark_saved except [session.keep_saving]
claim never uses Outbox.send except [session.keep_sending]
claim never uses Book.mark_sent except [session.keep_sending]

// A path can come to name another folder, so files change only through the one that was opened.
claim never uses files except [
  files.read,
  folder.open,
  io.Folder.save,
  io.Folder.make_folders,
  io.Folder.remove,
]

// Staffs a weekend of matches. Sends offers to FOLDER/outbox, and reads these lines from standard
// input until it ends, or until Ctrl-C: accept OFFER NAME, decline OFFER NAME, withdraw NAME,
// signup JSON, add JSON, move JSON, teams JSON and cancel MATCH. Then withdraws the unanswered
// offers, and prints the slate. Run it again with the same folder to carry on.
data Options {
  weekend: cli.File,  // a JSON file of matches and officials
  folder: cli.File,   // where the outbox, the log of offers and the report go
}

Options is cli.Cli { weekend as "WEEKEND", folder as "FOLDER" }

fn main() -> u8 {
  options = cli.read<Options>("slate") catch e { return cli.report(e) }
  start(options) catch e {
    match e {
      Invalid(problem) => complain(problem.message)
      io.Error(problem) => complain("{problem}")
      Away(problem) => complain("{problem}")
    }

    exit_not_started
  }
}

fn start(options: Options) -> u8 {
  source = io.read(options.weekend.path())
  plan = weekend.parse(source)
  (files, _lock) = folder.open(options.folder.path(), source)
  if io.is_same_file(options.weekend.path(), files.report_path()) {
    fail Invalid { message: "the report would replace the weekend file" }
  }

  history = files.read_history()
  slate = resume.restore(plan, history)

  // If this run is killed, an earlier sitting's report mustn't pass for its own.
  files.remove_report()

  // A signal only ends the listening, so that open offers are still withdrawn.
  sockets.receive_signals([:int, :term, :hup], signals => {
    with Typed = Backlog.new() {
      keyboard.read_during(() => {
        with Book = Ledger.new(history), Archive, Outbox = files { staff(slate, files, signals) }
      })
    }
  })
}

fn staff(slate: Slate, files: Folder, signals: sockets.SignalQueue) -> u8 {
  claim result == exit_unfinished or last Book.is_settled returned true

  var listener = Listener.new(), stopped = Clock.monotonic()
  final_slate = session.run(slate, desk => {
    listener.listen(edit desk, signals)
    stopped = Clock.monotonic()
  })

  is_delivered = Book.is_settled()
  if not is_delivered {
    complain("the log or the outbox isn't up to date, so run this again to finish")
  }

  if listener.first_unsaved_line() is some(number) {
    complain("the saved log may lack line {number} and any after it, so give those to the next run")
  }

  is_reported = publish(report.write(final_slate, Book.copy_history().offers), files, stopped)
  if not (is_delivered and is_reported) { return exit_unfinished }
  if listener.has_skipped { exit_bad_input } else { 0 }
}

// Saves the report and prints it, and tries each even if the other fails.
fn publish(text: Str, files: Folder, stopped: MonotonicTime) -> Bool {
  is_saved = keep_trying(
    "save the report",
    () => try_to_save_report(text, files, stopped),
  ) catch e {
    complain("can't save the report: {e}")
    false
  }

  io.write_stdout(text) catch e {
    complain("can't print the report: {e}")
    return false
  }

  is_saved
}

// Only a folder that's away is worth another try, and only for as long as a save of the log gets.
fn try_to_save_report(text: Str, files: Folder, stopped: MonotonicTime) -> Text? {
  files.save_report(text) catch Away(why) {
    if Clock.monotonic() - stopped >= session.closing_time { fail why }
    return "{why}"
  }

  none
}
