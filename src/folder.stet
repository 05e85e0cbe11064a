// The folder that holds a weekend's log of offers, its outbox and its report.
import codec
import cores
import io
import json { Json }
import sha256
import ./ledger { History, Message }
import ./session { Archive, Outbox }
import ./weekend { Invalid, Region }

pub type Folder { path: Path, weekend_sha256: Text }

// People accepted the matches as they were described, so a log belongs to one exact weekend file.
data SavedLog { weekend_sha256: Text, history: History }
SavedLog is Json { is_saved = true }

// Creates the folder if it's missing. The lock keeps other runs out until it's dropped.
pub fn open(path: Path, weekend_source: [u8]) -> (Folder, io.Lock) {
  io.make_folders("{path}/outbox")
  lock = io.lock("{path}/", 0s) catch io.Error { reason: :busy, .. } {
    fail Invalid { message: "another run is using that folder" }
  }

  (Folder { path, weekend_sha256: codec.hex(sha256.sha256(weekend_source)) }, lock)
}

pub fn Folder.read_history(self) -> History {
  source = io.read(@log_path()) catch io.Error { reason: :missing, .. } { return History {} }
  log = json.decode_strict<SavedLog>(source) catch e {
    fail Invalid { message: "the log of offers is damaged: {e}" }
  }

  if log.weekend_sha256 != @weekend_sha256 {
    fail Invalid { message: "that folder's offers were made from a different weekend file" }
  }

  log.history
}

fn Folder.log_path(self) -> Path { "{@path}/offers.json" }
pub fn Folder.report_path(self) -> Path { "{@path}/report.txt" }

pub Folder is Archive {
  fn save(self, history: History) -> Archive.save {
    log = SavedLog { weekend_sha256: @weekend_sha256, history }
    io.save(@log_path(), json.encode(log)) catch e { return :failed("{e}") }
    :saved
  }
}

// Each batch is a file of its own, since a power cut can tear a line that's being appended. It's
// named for its last message, so the names sort in the order of sending.
pub Folder is Outbox {
  fn send(self, region: Region, messages: [Message]) -> Outbox.send {
    last = messages.last() else return :sent
    lines = messages.map(message => "{json.encode(message)}\n").join("")

    // Calls on files would otherwise block every task, and regions would take turns.
    cores.without_blocking(() => {
      io.make_folders("{@path}/outbox/{region}")
      io.save("{@path}/outbox/{region}/{last.id.zero_pad(9)}.jsonl", lines)
    }) catch e {
      return :failed("{e}")
    }

    :sent
  }
}
