// Runs the real main on a simulated machine, and reads what it leaves there.
import json
import server/scenarios { CommandResult, HostProcess, read_file, run_command, start_command, wait }
import ../ledger { History, Message, RosterChange }
import ../main { with_weekend_file }

pub const example: [u8] = embed "../../example/weekend.json"
pub const example_replies: [u8] = embed "../../example/replies.txt"

pub fn with_example(scene: fn()) { with_weekend_file(example, scene) }

// Runs the command to its end on these lines.
pub fn sitting(lines: [Str], folder: Str = "w") -> CommandResult {
  run_command("weekend.json {folder}", input: lines.map(line => "{line}\n").join(""))
}

// Starts the command, and waits for its first offers to go out.
pub fn start_sitting() -> HostProcess {
  process = start_command("weekend.json w")
  wait(5s)
  process
}

pub fn kill(process: HostProcess) {
  process.signal(:kill)
  _ = process.wait_for_exit(1m)
}

pub fn refusal(message: Str) -> CommandResult {
  CommandResult { exit_code: 2, stderr: "slate: {message}\n" }
}

// The log of offers is left out, since it has times.
pub fn slate_in(text: Str) -> Text { text.cut_text("\nOFFERS (").0 }

pub fn mail(region: Str) -> List<Message> {
  // No test here sends as many as 40 messages.
  text =
    List.filled_by(40, id => read_file("w/outbox/{region}/{id.zero_pad(9)}.jsonl") else "").join("")
  text.lines().map(line => json.decode<Message>(line))
}

pub fn outbox(region: Str) -> List<Text> { mail(region).map(it => "{it.kind} {it.offer} {it.to}") }

// Reads the files and deletes them, as a mailer does.
pub fn collect_mail(region: Str) -> List<Message> {
  messages = mail(region)
  for message in messages {
    path = "w/outbox/{region}/{message.id.zero_pad(9)}.jsonl"
    if read_file(path) is not none { scenarios.remove_file(path) }
  }

  messages
}

data SavedOffers is json.Json { history: History }

pub fn saved_history(folder: Str = "w") -> History {
  json.decode<SavedOffers>(read_file("{folder}/offers.json") else "").history
}

// Returns all that the saved log remembers of what officials have said.
pub fn remembered(folder: Str) -> (List<Text>, List<RosterChange>) {
  history = saved_history(folder)
  answered = history.offers.filter(it => it.ending?.outcome is some(:accepted | :declined))
  answers = answered.map(it => "{it.number} {it.official} {it.ending?.outcome == :accepted}")
  (answers, history.roster_changes)
}

// Changes one byte of a valid input, or cuts the input there.
pub fn damaged(input: [u8], position: u16, new_byte: u8?) -> List<u8> {
  var bytes = copy input
  index = Int(position) % bytes.size
  if new_byte is some(byte) { bytes[index] = byte } else { bytes.truncate(index) }
  bytes
}

// Lines of every kind for the example weekend. Whether one counts depends on those before it.
pub table Line | words: Str {
  bo_accepts   | "accept 1 Bo"
  ann_accepts  | "accept 2 Ann"
  ann_declines | "decline 5 Ann"
  cy_declines  | "decline 4 Cy"
  di_accepts   | "accept 6 Di"
  bo_withdraws | "withdraw Bo"
  di_signs_up  | `signup {"name": "Di", "region": "north", "grade": 2, "home": {"lat": 53.8, "lon": -1.5}, "available": [{"from": "2027-01-09 08:00", "to": "2027-01-09 17:00"}], "conflicts": []}`
  nonsense     | "hello"
  blank        | ""
}

// The next thing may come at once, during a save, or when all is quiet.
pub table Pause | length: Duration {
  no_time       | 0s
  instant       | 1ms
  moment        | 60ms
  long          | 2s
}

pub type Script = List<(Line, Pause)> where it.size <= 8

pub fn type_out(process: HostProcess, script: Script) {
  for (line, pause) in script {
    process.type_text("{line.words}\n")
    if pause is not :no_time { wait(pause.length) }
  }
}

pub fn input_of(lines: [(Line, Pause)]) -> Text { lines.map(it => "{it.0.words}\n").join("") }
