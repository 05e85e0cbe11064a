// What the assignor gets at the end: the slate, the matches that are unfilled or called off, and
// the log of offers.
import time
import unicode
import ./ledger { Record }
import ./slate { Bar, Seat, Slate, Slot, clash }
import ./weekend { role_name }

// The slate is as it stood at closing, so a slot that's on offer is one that got no reply.
pub fn write(slate: Slate, offers: [Record]) -> Text {
  held = slate.slots_by_official()
  var staffed = List<Text>(), unfilled = List<Text>(), called_off = List<Text>()
  for fixture, crew in slate.crews {
    var entry = "{slate.weekend.fixtures[fixture].description()}\n"
    if slate.weekend.fixtures[fixture].is_called_off {
      called_off.push(entry)
      continue
    }

    for role in 0..crew.size {
      entry.add("  {role_name(role)}: {slot_status(slate, held, Slot { fixture, role })}\n")
    }

    if is_staffed(crew) { staffed.push(entry) } else { unfilled.push(entry) }
  }

  matches = (staffed.size + unfilled.size).with_noun("match", "matches")
  "SLATE ({staffed.size.with_commas()} of {matches})\n{staffed.join("")}"
    + section("UNFILLED", unfilled)
    + (if called_off.is_empty() { "" } else { section("CALLED OFF", called_off) })
    + "\nOFFERS ({offers.size.with_commas()})\n{offer_table(offers)}"
}

fn section(title: Str, entries: [Text]) -> Text {
  "\n{title} ({entries.size.with_commas()})\n{entries.join("")}"
}

fn is_staffed(crew: [Seat]) -> Bool { crew.all(seat => seat is :accepted(_)) }

fn slot_status(slate: Slate, held: [List<Slot>], slot: Slot) -> Text {
  match slate.seat(slot) {
    :accepted(official) => slate.roster[official].official.name
    :offered(official) => "open, as {slate.roster[official].official.name} didn't reply"
    :vacant => "open, as {why_vacant(slate, held, slot)}"
  }
}

// Where an official stands toward a vacant slot.
type Standing = free | in_this_crew | busy | barred(Bar)

// They're listed with the nearest misses first.
const standings: List<Standing> = [
  :in_this_crew,
  :busy,
  :barred(:has_left),
  :barred(:declined),
  :barred(:conflict),
  :barred(:hours),
  :barred(:grade),
]

fn Standing.phrase(self) -> Str {
  match self {
    :free => "free"
    :in_this_crew => "in this crew"
    :busy => "wanted for a clashing match"
    :barred(:has_left) => "withdrew"
    :barred(:declined) => "declined"
    :barred(:conflict) => "with a conflict"
    :barred(:hours) => "not available"
    :barred(:grade) => "below the grade"
  }
}

fn standing(slate: Slate, official: Size, held: [Slot], slot: Slot) -> Standing {
  if slate.bar(official, slot) is some(bar) { return :barred(bar) }
  if held.any(other => other.fixture == slot.fixture) { return :in_this_crew }
  if held.any(other => clash(slate.weekend, other.fixture, slot.fixture)) { :busy } else { :free }
}

fn why_vacant(slate: Slate, held: [List<Slot>], slot: Slot) -> Text {
  everyone = List.filled_by(held.size, official => standing(slate, official, held[official], slot))
  if everyone.is_empty() { return "nobody has signed up" }

  free = everyone.count(it => it is :free)
  if free > 0 {
    return "a whole crew couldn't be found ({free} free for this slot)"
  }

  counts = standings.filter_map(kind => {
    count = everyone.count(it => it == kind)
    if count > 0 { "{count} {kind.phrase()}" } else { none }
  })

  "nobody is free ({counts.join(", ")})"
}

fn offer_table(offers: [Record]) -> Text {
  var rows: List<List<Text>> = [["#", "official", "match", "role", "offered", "ended", "outcome"]]
  for record in offers {
    ending = record.ending else panic("closing the desk ends every offer")
    var outcome = Text(ending.outcome.word())
    if ending.outcome is :withdrawn(why) { outcome.add(": {why.reason}") }
    if record.is_given_up { outcome.add(", but the official then withdrew") }
    if record.released_by() is some(it) { outcome.add(", but the match {it.then_happened}") }
    rows.push([
      "{record.number}",
      record.official,
      record.fixture,
      role_name(record.role),
      to_the_second(record.offered_at),
      to_the_second(ending.at),
      outcome,
    ])
  }

  unicode.format_table(rows, [:right])
}

fn to_the_second(moment: Moment) -> Text { time.Timestamp.of(moment).format_fixed(0) }
