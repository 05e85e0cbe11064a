// One sitting, from the first offer to the last withdrawal. The desk hears events in one task, a
// second saves the log, and each region has a task that sends its messages.
import tasks
import ./desk { Desk }
import ./ledger { Book, History, Message, changed }
import ./slate { Slate }
import ./trouble { complain }
import ./weekend { Region }

// The whole log is written each time, so a burst of events shares one save.
const pause_between_saves = 50ms
pub const pause_before_retry = 1s

// In a burst of events, the desk works this long, and then gives the other tasks up to as long.
const turn_length = 1s

// How long a closing session keeps trying to save the log and empty the outbox.
pub const closing_time = 30s

pub port Archive {
  save(history: History) keeps within forever -> saved | failed(Text)
}

pub port Outbox {
  send(region: Region, messages: [Message]) keeps within 10s -> sent | failed(Text)
}

// Makes offers, and applies events for as long as `listen` runs. Then withdraws the offers that are
// still open, and returns the slate as it stood. `Book.is_settled` says whether everything was
// saved and sent.
pub fn run(take slate: Slate, listen: fn(edit Desk)) -> Slate {
  regions = copy slate.weekend.regions
  tasks.cancel_when(
    () => {
      var desk = Desk.open(slate)
      listen(edit desk)
      final_slate = desk.close()
      _ = changed.wait_until(closing_time, () => Book.is_settled())
      final_slate
    },
    () => {
      _ = tasks.all(
        keep_saving,
        () => tasks.each_index(regions.size, at => keep_sending(regions[at])),
      )
    },
  )
}

// Keeps a burst of events from starving the other tasks. Rematching never waits, and sending takes
// many short waits, so a task switch after each event isn't enough on a large weekend.
pub type Pacer { turn_started: MonotonicTime }

pub fn Pacer.new() -> Pacer { Pacer { turn_started: Clock.monotonic() } }

// Call this after each event. Returns false if the listening has been canceled.
pub fn Pacer.give_way(edit self) -> Bool {
  if Clock.monotonic() - @turn_started >= turn_length {
    _ = changed.wait_until(turn_length, () => Book.is_settled())
    @turn_started = Clock.monotonic()
  }

  tasks.yield_now()
}

fn keep_saving() {
  // A version of the log counts as saved only once that very version has been.
  claim before Book.mark_saved(marked) {
    (last Book.snapshot returned taken and identical(taken, marked))
      and last Archive.save(history) returned :saved
      and identical(history, marked.history)
  }

  var trouble = Trouble { job: "save the log" }
  while changed.wait_until(forever, () => not Book.is_saved()) {
    snapshot = Book.snapshot()
    problem: Text? = match Archive.save(snapshot.history) {
      :saved => none
      :failed(reason) => reason
      :timed_out | :canceled | :malformed => "no answer"
    }

    if problem is none { Book.mark_saved(snapshot) }
    if not trouble.pause_after(problem, pause_between_saves) { return }
  }
}

fn keep_sending(region: Region) {
  // It sends only what the ledger has released, and drops a message only once that has gone out.
  claim before Outbox.send(to, batch) {
    to == region and last Book.ready_to_send(region) returned ready and ready == batch
  }

  claim before Book.mark_sent(marked) {
    last Outbox.send(_, batch) returned answer
      and answer is :sent | :cut_short(:sent)
      and batch.last() == marked
  }

  var trouble = Trouble { job: "send to {region}" }
  while changed.wait_until(forever, () => not Book.ready_to_send(region).is_empty()) {
    messages = Book.ready_to_send(region)
    problem: Text? = match Outbox.send(region, messages) {
      :sent | :cut_short(:sent) => none
      :failed(reason) | :cut_short(:failed(reason)) => reason
      :timed_out | :canceled | :malformed => "no answer"
    }

    if problem is none { Book.mark_sent(messages[messages.size - 1]) }
    if not trouble.pause_after(problem, 0s) { return }
  }
}

// Tells the assignor once about each run of failures.
type Trouble { job: Text, is_reported: Bool = false }

// Waits before the next round. Returns false if the session is over.
fn Trouble.pause_after(edit self, problem: Text?, usual_pause: Duration) -> Bool {
  if tasks.is_canceled() { return false }
  if problem is some(reason) and not @is_reported {
    complain("can't {@job}, and will keep trying: {reason}")
  }

  @is_reported = problem is not none
  tasks.sleep(if problem is none { usual_pause } else { pause_before_retry }) is :woke
}
