// One sitting, from the first offer to the last withdrawal. The desk hears events in one task, a
// second saves the log, and each region has a task that sends its messages.
import tasks
import ./desk { Desk }
import ./ledger { Book, History, Message, changed }
import ./slate { Slate }
import ./trouble { keep_trying }
import ./weekend { Region }

// The whole log is written each time, so a burst of events shares one save.
const pause_between_saves = 50ms

// In a burst of events, the desk works this long, and then gives the other tasks up to as long.
const turn_length = 1s

// How long a closing session keeps trying to save the log and empty the outbox.
pub const closing_time = 30s

pub port Archive {
  save(history: History) keeps within forever -> saved | failed(Text)
}

pub port Outbox {
  send(region: Region, messages: [Message]) keeps within 10s -> sent | failed(Text)
}

// Makes offers, and applies events for as long as `listen` runs. Then withdraws the offers that are
// still open, and returns the slate as it stood. `Book.is_settled` says whether everything was
// saved and sent.
pub fn run(take slate: Slate, listen: fn(edit Desk)) -> Slate {
  regions = copy slate.weekend.regions
  tasks.cancel_when(
    () => {
      var desk = Desk.open(slate)
      listen(edit desk)
      final_slate = desk.close()
      _ = changed.wait_until(closing_time, () => Book.is_settled())
      final_slate
    },
    () => {
      _ = tasks.all(
        keep_saving,
        () => tasks.each_index(regions.size, at => keep_sending(regions[at])),
      )
    },
  )
}

// Keeps a burst of events from starving the other tasks. Rematching never waits, and sending takes
// many short waits, so a task switch after each event isn't enough on a large weekend.
pub type Pacer { turn_started: MonotonicTime }

pub fn Pacer.new() -> Pacer { Pacer { turn_started: Clock.monotonic() } }

// Call this after each event. Returns false if the listening has been canceled.
pub fn Pacer.give_way(edit self) -> Bool {
  if Clock.monotonic() - @turn_started >= turn_length {
    _ = changed.wait_until(turn_length, () => Book.is_settled())
    @turn_started = Clock.monotonic()
  }

  tasks.yield_now()
}

fn keep_saving() {
  // A version of the log counts as saved only once that very version has been.
  claim before Book.mark_saved(marked) {
    (last Book.snapshot returned taken and identical(taken, marked))
      and last Archive.save(history) returned :saved
      and identical(history, marked.history)
  }

  while changed.wait_until(forever, () => not Book.is_saved()) {
    if not keep_trying("save the log", try_to_save) { return }
    if tasks.sleep(pause_between_saves) is not :woke { return }
  }
}

// Returns why the log wasn't saved, if it wasn't.
fn try_to_save() -> Text? {
  snapshot = Book.snapshot()
  match Archive.save(snapshot.history) {
    :saved => Book.mark_saved(snapshot)
    :failed(reason) => return reason
    :timed_out | :canceled | :malformed => return "no answer"
  }

  none
}

fn keep_sending(region: Region) {
  // It sends only what the ledger has released, and drops a message only once that has gone out.
  claim before Outbox.send(to, batch) {
    to == region and last Book.ready_to_send(region) returned ready and ready == batch
  }

  claim before Book.mark_sent(marked) {
    last Outbox.send(_, batch) returned answer
      and answer is :sent | :cut_short(:sent)
      and batch.last() == marked
  }

  while changed.wait_until(forever, () => not Book.ready_to_send(region).is_empty()) {
    if not keep_trying("send to {region}", () => try_to_send(region)) { return }
    if tasks.sleep(0s) is not :woke { return }
  }
}

// Returns why the region's messages weren't sent, if they weren't.
fn try_to_send(region: Region) -> Text? {
  messages = Book.ready_to_send(region)
  match Outbox.send(region, messages) {
    :sent | :cut_short(:sent) => Book.mark_sent(messages[messages.size - 1])
    :failed(reason) | :cut_short(:failed(reason)) => return reason
    :timed_out | :canceled | :malformed => return "no answer"
  }

  none
}
