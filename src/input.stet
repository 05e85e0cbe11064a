// Standard input as lines. This is the only module that tells a pipe from a terminal.
import io
import ./catch_up
import ./keyboard { Keyboard, Typed }

pub type Input { reader: io.Reader, source: Source }

// A file counts as a pipe.
type Source = pipe | stopped_pipe | terminal

// After `interrupted`, the writer may have been stopped in the middle of a line. That's a signal,
// a terminal that has hung up, or a pipe that's quiet after `stop`.
pub type Wait = ready | ended | interrupted

pub fn Input.new() -> Input {
  Input { reader: io.stdin(), source: if Terminal.is_terminal(:input) { :terminal } else { :pipe } }
}

// Call this after a signal. From then on, it reads only what's already waiting.
pub fn Input.stop(edit self) {
  match @source {
    :pipe | :stopped_pipe => @source = :stopped_pipe
    :terminal => Typed.stop()
  }
}

// Reads the next piece of the input, which may be less than a line.
pub fn Input.read_more(edit self) -> Wait {
  had = @reader.buffered().size
  size: Int? = match @source {
    :pipe => @reader.fill(had + 1) catch io.Error { reason: :canceled, .. } { none }
    :stopped_pipe => catch_up.read_unless_quiet(() => {
      @reader.fill(had + 1) catch io.Error { reason: :busy | :canceled, .. } { none }
    })
    // A terminal's input fails when it hangs up, just before or after the signal.
    :terminal => with Stdin = Keyboard {} {
      @reader.fill(had + 1) catch _ { none }
    }
  }

  if size is none { :interrupted } else if size == had { :ended } else { :ready }
}

// Reads until there's a whole line to take.
pub fn Input.wait_for_line(edit self) -> Wait {
  var searched = 0
  while not @reader.buffered()[searched..].has('\n') {
    searched = @reader.buffered().size
    wait = @read_more()
    if wait is not :ready { return wait }
  }

  :ready
}

pub fn Input.has_line(self) -> Bool { @reader.buffered().has('\n') }
pub fn Input.has_text(self) -> Bool { not @reader.buffered().trim().is_empty() }

// Call this only if it has a line, or has ended. The last line may then have had no ending.
pub fn Input.take_line(edit self) -> List<u8>? { @reader.read_line() }

pub fn Input.may_lack_lines(self) -> Bool { @source is :terminal and Typed.may_lack_lines() }
