// Passes each line of standard input to the desk, and tells the assignor of any that don't count.
import sockets
import tasks
import ./catch_up
import ./desk { Desk }
import ./event
import ./input { Input }
import ./ledger { Book }
import ./session { Pacer }
import ./trouble { Invalid, Stale, complain }

pub type Listener {
  input: Input,
  line_count: Int = 0,
  applied: List<Applied> = [],
  pub readonly has_skipped: Bool = false,  // A line was wrong, or couldn't be read.
}

// A line that counted, and the first revision of the log that has it.
data Applied { line_number: Int, revision: Int }

pub fn Listener.new() -> Listener { Listener { input: Input.new() } }

// Applies lines until the input ends, or until a signal has come and none are left waiting.
pub fn Listener.listen(edit self, edit desk: Desk, signals: sockets.SignalQueue) {
  @hear_all(edit desk, signals) catch e { @skip("can't read the replies: {e}") }
}

fn Listener.hear_all(edit self, edit desk: Desk, signals: sockets.SignalQueue) {
  has_ended = tasks.cancel_when(() => @follow(edit desk, signals), () => _ = signals.next())
  if not has_ended { @hear_waiting(edit desk) }
}

// Returns true at the end of the input, or false if a signal or a hang-up comes first.
fn Listener.follow(edit self, edit desk: Desk, signals: sockets.SignalQueue) -> Bool {
  var pacer = Pacer.new()
  loop {
    match @input.wait_for_line() {
      :ready => @hear(edit desk, @input.take_line() else panic("it has a line"))
      :ended => break
      :interrupted => return false
    }

    if not pacer.give_way() { return false }
  }

  // A signal that stops the writer too may be seen only after the end of the input.
  if signals.next(wait: 0s) is not none or tasks.is_canceled() { return false }

  last = @input.take_line() else return true
  if event.needs_ending(last) { @skip_as_cut_short() } else { @hear(edit desk, last) }
  true
}

// Applies the whole lines that came before the signal or the hang-up.
fn Listener.hear_waiting(edit self, edit desk: Desk) {
  @input.stop()
  started = Clock.monotonic()
  loop {
    has_line = @input.has_line()
    if not has_line and @input.read_more() is not :ready { break }
    if Clock.monotonic() - started >= catch_up.time_limit {
      @skip_the_rest("skipped, as there was no time left")
      return
    }

    if has_line {
      @hear(edit desk, @input.take_line() else panic("it has a line"))
    }
  }

  // The writer may have been stopped too, and part of a name can be someone else's.
  if @input.has_text() { @skip_as_cut_short() }
  if @input.may_lack_lines() { @skip_the_rest("the terminal may have dropped them") }
}

fn Listener.skip_the_rest(edit self, why: Str) {
  @skip("line {@line_count + 1} and any after it: {why}")
}

fn Listener.skip_as_cut_short(edit self) {
  @skip("line {@line_count + 1}: skipped, as it was cut short")
}

fn Listener.hear(edit self, edit desk: Desk, line: [u8]) {
  @line_count += 1
  if line.trim().is_empty() { return }
  desk.apply(event.parse(line)) catch e {
    match e {
      Stale(stale) => complain("line {@line_count}: ignored, as {stale.message}")
      Invalid(problem) => @skip("line {@line_count}: {problem.message}")
    }

    return
  }

  @applied.push(Applied { line_number: @line_count, revision: Book.latest_revision() })
}

pub fn Listener.first_unsaved_line(self) -> Int? {
  @applied.first_where(it => not Book.has_saved(it.revision))?.line_number
}

fn Listener.skip(edit self, message: Str) {
  complain(message)
  @has_skipped = true
}
