// How the input ends after a signal. What's already waiting still counts, so reading goes on until
// the input is quiet or the time is up. That's the same for a pipe and for a terminal.
import tasks

// The lines that are waiting get this long, so that a flood can't keep the command running.
pub const time_limit = 5s

// The input is quiet once this many reads in a row have each taken this long. One isn't enough,
// since a read that's held up as it begins times out even if there's input.
const quiet_reads = 3
pub const quiet_time = 20ms

// Returns what `read` gets, or none if the input is quiet. `read` returns none if it times out.
pub fn read_unless_quiet<R: Owned, E>(read: fn() -> R? fails E) -> R? {
  for _ in 0..quiet_reads {
    if take tasks.limit_waits(quiet_time, read) is some(got) { return got }
  }

  none
}
