// What officials and the assignor say while the command runs. Each line of input is one event.
import json
import ./trouble { Invalid }
import ./weekend { MatchChange, MatchEntry, MoveEntry, Official, TeamsEntry }

pub type Answer = accept | decline

// A reply names its sender too, so that a mistyped number can't answer someone else's offer.
pub data Reply { answer: Answer, offer: Int, official: Text }

pub type Event = reply(Reply) | sign_up(Official) | withdraw(official: Text) | change(MatchChange)

pub fn parse(line: [u8]) -> Event {
  text = line.utf8() else fail Invalid { message: "the line isn't UTF-8" }
  (verb, rest) = first_word(text)
  if Answer.from_name(verb) is some(answer) { return :reply(parse_reply(answer, rest)) }
  if verb == "withdraw" and not rest.is_empty() { return :withdraw(rest) }
  if verb == "signup" { return :sign_up(decode<Official>(rest)) }
  if verb == "add" { return :change(:add(decode<MatchEntry>(rest))) }
  if verb == "move" { return :change(:move(decode<MoveEntry>(rest))) }
  if verb == "teams" { return :change(:teams(decode<TeamsEntry>(rest))) }
  if verb == "cancel" and not rest.is_empty() { return :change(:cancel(rest)) }

  fail Invalid {
    message: "expected accept OFFER NAME, decline OFFER NAME, withdraw NAME, signup JSON, "
      + "add JSON, move JSON, teams JSON or cancel MATCH",
  }
}

// Returns true if the line can't be undone, and would name another match or official if it were cut
// short. It may have been cut inside a character.
pub fn needs_ending(line: [u8]) -> Bool {
  verb = line.trim().cut(' ').0
  verb == "cancel".bytes or verb == "withdraw".bytes
}

fn decode<T: json.Json + Owned>(text: Str) -> T {
  json.decode_strict<T>(text) catch e { fail Invalid { message: "{e}" } }
}

fn parse_reply(answer: Answer, text: Str) -> Reply {
  (number, official) = first_word(text)
  if number.to_int() is some(offer) and not official.is_empty() {
    return Reply { answer, offer, official }
  }

  fail Invalid { message: "expected {answer.name} OFFER NAME" }
}

fn first_word(text: Str) -> (Str, Str) {
  (word, rest) = text.trim().cut(' ')
  (word, (rest else "").trim())
}

expect parse("accept 12 Ann Lee")
  == :reply(Reply { answer: :accept, offer: 12, official: "Ann Lee" })

expect parse(" decline  3  Bo ") == :reply(Reply { answer: :decline, offer: 3, official: "Bo" })
expect parse("withdraw Ann Lee") == :withdraw("Ann Lee")
expect parse("accept 12") fails Invalid { message: "expected accept OFFER NAME" }
expect parse("accept 99999999999999999999 Ann") fails Invalid { .. }
expect parse("cancel Cup tie") == :change(:cancel("Cup tie"))
expect parse("cancel") fails Invalid { .. }
expect parse("withdraw") fails Invalid { .. }
expect parse(`signup {"name": "Di"}`) fails Invalid { .. }
expect parse([0xff]) fails Invalid { message: "the line isn't UTF-8" }
