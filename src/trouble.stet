// What can go wrong, how the assignor is told of it, and how a job that failed is tried again.
import io
import tasks

pub const pause_before_retry = 1s

// Input that can't be used, or another reason that a run can't start. The message is for the
// assignor.
pub data Invalid { message: Text }

// A line that changes nothing, through no fault of its sender: it crossed with a change to the
// offer or its match, or it repeats what's already so.
pub data Stale { message: Text }

pub fn complain(message: Str) { io.print_error("slate: {message}") }

// Calls `attempt` until it succeeds, and tells the assignor once if it has to try again. An attempt
// returns why it didn't work, or fails to give up. Returns false if the task is canceled first.
pub fn keep_trying<E>(job: Str, attempt: fn() -> Text? fails E) -> Bool {
  var has_said_why = false
  loop {
    reason = attempt() else return true
    if tasks.is_canceled() { return false }
    if not has_said_why { complain("can't {job}, and will keep trying: {reason}") }
    has_said_why = true
    if tasks.sleep(pause_before_retry) is not :woke { return false }
  }
}
