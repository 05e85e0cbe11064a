// Passes each line of standard input to the desk, and tells the assignor of any that don't count.
import io
import sockets
import tasks
import ./desk { Desk }
import ./event
import ./keyboard { Keyboard, Typed, catch_up_time, quiet_reads, quiet_time }
import ./ledger { Book }
import ./session { Pacer }
import ./trouble { Invalid, Stale, complain }

pub type Listener {
  input: io.Reader,
  is_terminal: Bool,
  line_count: Int = 0,
  applied: List<Applied> = [],
  is_out_of_time: Bool = false,
  pub readonly has_skipped: Bool = false,  // A line was wrong, or couldn't be read.
}

// A line that counted, and the first revision of the log that has it.
data Applied { line_number: Int, revision: Int }

pub fn Listener.new() -> Listener {
  Listener { input: io.stdin(), is_terminal: Terminal.is_terminal(:input) }
}

// Applies lines until the input ends, or until a signal has come and none are left waiting.
pub fn Listener.listen(edit self, edit desk: Desk, signals: sockets.SignalQueue) {
  if not @is_terminal {
    @hear_all(edit desk, signals) catch e { @skip("can't read the replies: {e}") }
    return
  }

  // A terminal's input fails when it hangs up, just before or after the signal.
  with Stdin = Keyboard {} {
    @hear_all(edit desk, signals) catch _ { @skip_rest() }
  }

  if not @is_out_of_time and Typed.may_lack_lines() {
    @skip("line {@line_count + 1} and any after it: the terminal may have dropped them")
  }
}

fn Listener.hear_all(edit self, edit desk: Desk, signals: sockets.SignalQueue) {
  has_ended = tasks.cancel_when(() => @follow(edit desk, signals), () => _ = signals.next())
  if not has_ended {
    Typed.stop()
    @catch_up(edit desk)
  }
}

// Returns true at the end of the input, or false if a signal comes first.
fn Listener.follow(edit self, edit desk: Desk, signals: sockets.SignalQueue) -> Bool {
  var pacer = Pacer.new()
  loop {
    has_line = @wait_for_line() catch io.Error { reason: :canceled, .. } { return false }
    if not has_line { break }
    @hear(edit desk, @input.read_line() else panic("a line is in the buffer"))
    if not pacer.give_way() { return false }
  }

  // A signal that stops the writer too may be seen only after the end of the input.
  if signals.next(wait: 0s) is not none or tasks.is_canceled() { return false }

  last = @input.read_line() else return true
  if event.needs_ending(last) { @skip_as_cut_short() } else { @hear(edit desk, last) }
  true
}

// Returns true once a line and its ending are in the buffer, or false if the input ends first.
fn Listener.wait_for_line(edit self) -> Bool {
  var searched = 0
  while not @input.buffered()[searched..].has('\n') {
    searched = @input.buffered().size
    if @input.fill(searched + 1) == searched { return false }
  }

  true
}

fn Listener.catch_up(edit self, edit desk: Desk) {
  started = Clock.monotonic()
  loop {
    has_line = @input.buffered().has('\n')
    if not has_line and not @read_more() { break }
    if Clock.monotonic() - started >= catch_up_time {
      @skip("line {@line_count + 1} and any after it: skipped, as there was no time left")
      @is_out_of_time = true
      return
    }

    if has_line {
      @hear(edit desk, @input.read_line() else panic("a line is in the buffer"))
    }
  }

  @skip_rest()
}

// A signal or a hang-up may have stopped the writer too, and part of a name can be someone else's.
fn Listener.skip_rest(edit self) {
  if not @input.buffered().trim().is_empty() { @skip_as_cut_short() }
}

fn Listener.skip_as_cut_short(edit self) {
  @skip("line {@line_count + 1}: skipped, as it was cut short")
}

// Returns false if no more input is waiting.
fn Listener.read_more(edit self) -> Bool {
  had = @input.buffered().size

  // The keyboard's thread ends the input itself, once the terminal is quiet.
  limit = if @is_terminal { forever } else { quiet_time }
  for _ in 0..quiet_reads {
    size = tasks.limit_waits(limit, () => @input.fill(had + 1)) catch e {
      if e.reason is :busy | :canceled { continue }
      fail e
    }

    return size > had
  }

  false
}

fn Listener.hear(edit self, edit desk: Desk, line: [u8]) {
  @line_count += 1
  if line.trim().is_empty() { return }
  desk.apply(event.parse(line)) catch e {
    match e {
      Stale(stale) => complain("line {@line_count}: ignored, as {stale.message}")
      Invalid(problem) => @skip("line {@line_count}: {problem.message}")
    }

    return
  }

  @applied.push(Applied { line_number: @line_count, revision: Book.latest_revision() })
}

pub fn Listener.first_unsaved_line(self) -> Int? {
  @applied.first_where(it => not Book.has_saved(it.revision))?.line_number
}

fn Listener.skip(edit self, message: Str) {
  complain(message)
  @has_skipped = true
}
