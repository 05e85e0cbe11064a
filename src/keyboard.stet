// Keeps the lines that are entered at a terminal, which would throw away any unread ones at Ctrl-C
// or a hang-up. A rematch never waits, so they're read on a thread of their own.
//
// - `read_during` starts that thread, which adds all that it reads to a `Backlog`.
// - `Typed` is the port through which the thread and the listener's task share that backlog.
// - `Keyboard` gives the backlog to input.stet, as if it were standard input.
// - `Tty` is the terminal's modes, which the thread sets as it starts and puts back as it ends.
import cores
import exec { TerminalFlag }
import net { ConnId }
import system { FsError }
import tasks
import unix
import ./catch_up
import ./trouble { Invalid }

// A terminal holds no more than this, so one read takes all of a line.
const terminal_bytes = 4096

const changed = tasks.Notify.new()

type Ending = closed | failed(FsError)

// What has been read from the terminal, and hasn't been passed on.
pub type Backlog {
  bytes: Deque<u8> = Deque(),
  ending: Ending? = none,
  is_awaited: Bool = false,  // The listener has dealt with all that came, and is waiting for more.
  is_stopping: Bool = false,
  may_lack_lines: Bool = false,  // The terminal may have dropped some before they were read.
}

pub locked port Typed = Backlog { add, end, next, stop, should_stop, may_lack_lines }

pub fn Backlog.new() -> Backlog { Backlog {} }

fn Backlog.add(edit self, chunk: [u8]) {
  for byte in chunk { @bytes.push_back(byte) }
  @is_awaited = false
  changed.wake_all()
}

fn Backlog.end(edit self, ending: Ending, may_lack_lines: Bool) {
  @ending = ending

  // Hanging up is a normal way to stop, so it gets no warning if the listener was idle.
  @may_lack_lines = may_lack_lines and not @is_awaited
  changed.wake_all()
}

// Returns none if the listener has to wait.
fn Backlog.next(edit self, max_bytes: Int) -> Stdin.read? {
  if not @bytes.is_empty() {
    count = min(@bytes.size, max_bytes)
    return :ok(List.filled_by(count, _ => @bytes.pop_front() else panic("it has that many")))
  }

  match @ending {
    some(:closed) => :closed
    some(:failed(reason)) => :failed(reason)
    none => {
      if not @is_stopping { @is_awaited = true }
      none
    }
  }
}

// Call this after a signal. The input then ends once nothing more is waiting.
fn Backlog.stop(edit self) {
  @is_stopping = true
  changed.wake_all()
}

fn Backlog.should_stop(self) -> Bool { @is_stopping }
fn Backlog.may_lack_lines(self) -> Bool { @may_lack_lines }

// Gives the backlog as standard input.
pub data Keyboard {}

pub Keyboard is Stdin {
  forward open_file, stat_file

  fn read(self, max_bytes: Int) -> Stdin.read {
    if changed.wait_for_item(() => Typed.next(max_bytes)) is :ok(it) { it } else { :canceled }
  }

  fn read_into(self, edit into: [u8]) -> Stdin.read_into {
    match @read(into.size) {
      :ok(bytes) => {
        for at, byte in bytes { into[at] = byte }
        :ok(bytes.size)
      }
      :closed => :closed
      :failed(reason) => :failed(reason)
      :timed_out | :canceled | :malformed => :canceled
    }
  }
}

locked port Threads = cores.Crew<Bool>

// Runs `work`. Meanwhile, if standard input is a terminal, it's read into the backlog until it ends
// or `Typed.stop` is called.
pub fn read_during(work: concurrent fn() -> u8) -> u8 {
  with Threads = cores.Crew<Bool>.new(1) {
    cores.with_threads(
      Threads,
      () => {
        if Terminal.is_terminal(:input) and not Threads.start(true) {
          fail Invalid { message: "can't start a thread to read the terminal" }
        }

        work()
      },
      _ => read_ahead(),
    )
  }
}

fn read_ahead() {
  terminal = Tty.keep_input()
  var ending = tasks.cancel_when(
    () => fill_backlog(read_once),
    () => _ = changed.wait_until(forever, () => Typed.should_stop()),
  )

  if ending is none {
    ending = tasks.limit_waits(catch_up.time_limit, () => {
      fill_backlog(() => catch_up.read_unless_quiet(read_once))
    })
  }

  may_lack_lines = ending != :closed and not (terminal is some(it) and it.is_keeping_input())
  if terminal is some(it) {
    if ending is none { it.drop_unentered() }
    it.restore()
  }

  Typed.end(ending else :closed, may_lack_lines)
}

type Piece = bytes(List<u8>) | end(Ending)

// Returns how the input ended, or none as soon as `read` gets nothing.
fn fill_backlog(read: fn() -> Piece?) -> Ending? {
  loop {
    match try read() {
      :bytes(chunk) => Typed.add(chunk)
      :end(ending) => return ending
    }
  }
}

// Returns none if it's canceled or runs out of time.
fn read_once() -> Piece? {
  match Stdin.read(terminal_bytes) {
    :ok(chunk) => :bytes(chunk)
    :closed => :end(:closed)
    :failed(reason) => :end(:failed(reason))
    :timed_out | :canceled | :malformed => none
  }
}

// The terminal, and whether it kept its input at Ctrl-C before we asked it to.
type Tty { stream: ConnId, was_keeping_input: Bool }

// Has the terminal keep its input at Ctrl-C, even a line that came in the same instant.
fn Tty.keep_input() -> Tty? {
  :ok(stream) = Exec.standard_stream(:input) else return none
  Tty { stream, was_keeping_input: try set_flag(stream, :noflsh, true) }
}

// Returns false after a hang-up, or if a shell has reset the modes, as at Ctrl-Z.
fn Tty.is_keeping_input(self) -> Bool { Exec.modes(@stream) is :ok(modes) and modes.has(:noflsh) }

// A line that was typed but never entered would be left for the shell. It can be read only while
// the terminal isn't waiting for whole lines.
fn Tty.drop_unentered(self) {
  was_by_line = set_flag(@stream, :icanon, false) else return
  _ = tasks.limit_waits(catch_up.quiet_time, read_once)
  _ = set_flag(@stream, :icanon, was_by_line)
}

fn Tty.restore(self) { _ = set_flag(@stream, :noflsh, @was_keeping_input) }

// Returns the flag's old value, or none if it can't be set.
fn set_flag(stream: ConnId, flag: TerminalFlag, value: Bool) -> Bool? {
  // A job in the background would be stopped for trying.
  if Exec.foreground(stream) is :ok(group) and group != unix.Process.identity().process_group {
    return none
  }

  :ok(found) = Exec.modes(stream) else return none
  var modes = copy found
  modes.set([flag], value)
  if Exec.set_modes(stream, modes) is :done { found.has(flag) } else { none }
}
