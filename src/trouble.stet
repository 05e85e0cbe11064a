// What can go wrong, and how the assignor is told of it.
import io

// Input that can't be used, or another reason that a run can't start. The message is for the
// assignor.
pub data Invalid { message: Text }

// A line that changes nothing, through no fault of its sender: it crossed with a change to the
// offer or its match, or it repeats what's already so.
pub data Stale { message: Text }

pub fn complain(message: Str) { io.print_error("slate: {message}") }
