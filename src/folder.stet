// The folder that holds a weekend's log of offers, its outbox and its report.
import cores
import io
import json
import ./ledger { History, Message }
import ./session { Archive, Outbox }
import ./weekend { Invalid, Region }

pub type Folder { path: Path }

// Creates the folder if it's missing. The lock keeps other runs out until it's dropped.
pub fn open(path: Path) -> (Folder, io.Lock) {
  io.make_folders("{path}/outbox")
  lock = io.lock("{path}/", 0s) catch io.Error { reason: :busy, .. } {
    fail Invalid { message: "another run is using that folder" }
  }

  folder = Folder { path }
  if io.exists(folder.log_path()) { fail Invalid { message: "that folder already has offers" } }
  (folder, lock)
}

fn Folder.log_path(self) -> Path { "{@path}/offers.json" }
pub fn Folder.report_path(self) -> Path { "{@path}/report.txt" }

pub Folder is Archive {
  fn save(self, history: History) -> Archive.save {
    io.save(@log_path(), json.encode(history)) catch e { return :failed("{e}") }
    :saved
  }
}

pub Folder is Outbox {
  fn send(self, region: Region, messages: [Message]) -> Outbox.send {
    lines = messages.map(message => "{json.encode(message)}\n").join("")

    // Calls on files would otherwise block every task, and regions would take turns.
    cores.without_blocking(() => io.append_lines("{@path}/outbox/{region}.jsonl", lines)) catch e {
      return :failed("{e}")
    }

    :sent
  }
}
