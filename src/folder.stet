// The folder that holds a weekend's log of offers, its outbox and its report.
import codec
import cores
import file_details
import io
import json { Json }
import sha256
import ./ledger { History, Message }
import ./session { Archive, Outbox }
import ./trouble { Invalid }
import ./weekend { Region }

const log_name = "offers.json"
const report_name = "report.txt"

pub data Away {}

pub Away is Shown {
  fn text(self) -> LogLine { "the folder was moved, removed or replaced" }
}

// Writes go through `opened`, so they can't reach whatever else comes to be at the path.
pub type Folder { path: Path, opened: io.Folder, weekend_sha256: Text }

// People accepted the matches as they were described, so a log belongs to one exact weekend file.
data SavedLog { weekend_sha256: Text, history: History }
SavedLog is Json { is_saved = true }

// Creates the folder if it's missing. The lock keeps other runs out until it's dropped.
pub fn open(path: Path, weekend_source: [u8]) -> (Folder, io.Lock) {
  io.make_folders("{path}/outbox")
  opened = io.Folder.open_to_edit(path)
  lock = opened.lock(0s) catch io.Error { reason: :busy, .. } {
    fail Invalid { message: "another run is using that folder" }
  }

  (Folder { path, opened, weekend_sha256: codec.hex(sha256.sha256(weekend_source)) }, lock)
}

pub fn Folder.read_history(self) -> History {
  source = @at(log_name, it => @opened.read(it)) catch io.Error { reason: :missing, .. } {
    return History {}
  }

  log = json.decode_strict<SavedLog>(source) catch e {
    fail Invalid { message: "the log of offers is damaged: {e}" }
  }

  if log.weekend_sha256 != @weekend_sha256 {
    fail Invalid { message: "that folder's offers were made from a different weekend file" }
  }

  log.history
}

fn Folder.is_away(self) -> Bool {
  not (io.stat(@path) is some(there) and @opened.stat() is some(ours) and there.is_same_file(ours))
}

// Calls `act` with where a name leads within the folder, since `opened` follows no links. Fails
// while the folder is away, as the mailer and the next run wouldn't find what's written there.
fn Folder.at<R: Owned>(
  self,
  name: Str,
  act: fn(Str) -> R fails io.Error,
  last: file_details.LastLink = :follow,
) -> R {
  if @is_away() { fail Away {} }
  act(file_details.resolve_inside_text(@path, name, last)) catch e {
    if @is_away() { fail Away {} }
    fail e
  }
}

fn Folder.write(self, name: Str, data: [u8]) { @at(name, it => @opened.save(it, data)) }

pub fn Folder.report_path(self) -> Path { "{@path}/{report_name}" }
pub fn Folder.save_report(self, text: Str) { @write(report_name, text) }
pub fn Folder.remove_report(self) { @at(report_name, it => @opened.remove(it), :keep_link) }

pub Folder is Archive {
  fn save(self, history: History) -> Archive.save {
    log = SavedLog { weekend_sha256: @weekend_sha256, history }
    @write(log_name, json.encode(log)) catch e { return :failed("{e}") }
    :saved
  }
}

// Each batch is a file of its own, since a power cut can tear a line that's being appended. It's
// named for its last message, so the names sort in the order of sending.
pub Folder is Outbox {
  fn send(self, region: Region, messages: [Message]) -> Outbox.send {
    last = messages.last() else return :sent
    lines = messages.map(message => "{json.encode(message)}\n").join("")

    // Calls on files would otherwise block every task, and regions would take turns.
    cores.without_blocking(() => {
      @at("outbox/{region}", it => @opened.make_folders(it))
      @write("outbox/{region}/{last.id.zero_pad(9)}.jsonl", lines)
    }) catch e {
      return :failed("{e}")
    }

    :sent
  }
}
