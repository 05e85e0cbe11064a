// Rebuilds the slate from a saved log, so that a weekend can take several sittings, and a run that
// was killed leaves nothing dangling for good. The slate checks its rules again on the way.
import ./ledger { History, Record }
import ./slate { Slate, Slot }
import ./trouble { Invalid, Stale }
import ./weekend { MatchChange, Weekend }

pub fn restore(take weekend: Weekend, history: History) -> Slate {
  claim if succeeds {
    identical(result.weekend, with_changes(weekend, history.match_changes))
  }

  claim if succeeds {
    every record in history.offers { is_restored(result, record) }
  }

  var slate = Slate.new(with_changes(weekend, history.match_changes))
  for change in history.roster_changes {
    match change {
      :signed_up(official) => if not slate.sign_up(slate.weekend.admit(official)) {
        fail damaged("{official.name} signed up twice")
      }
      :withdrew(name) =>
        slate.remove_official(slate.find_official(name) else fail damaged("{name} never signed up"))
    }
  }

  for at, record in history.offers {
    invariant every earlier in history.offers[..at] { is_restored(slate, earlier) }

    if record.number != at + 1 or not replay(edit slate, record) {
      fail damaged("offer {at + 1} doesn't fit this weekend")
    }
  }

  if not messages_fit(slate.weekend, history) { fail damaged("its messages don't fit its offers") }
  slate
}

fn with_changes(take weekend: Weekend, changes: [MatchChange]) -> Weekend {
  // All that no change names is as the file says.
  claim if succeeds {
    identical(result, Weekend { ..weekend, fixtures: result.fixtures })
      and result.fixtures.size >= weekend.fixtures.size
      and every f, filed in weekend.fixtures {
        identical(result.fixtures[f], filed) or any it in changes { it.match_name() == filed.name }
      }
  }

  var changed = weekend
  for change in changes {
    _ = changed.change_match(change) catch e {
      fail damaged(match e {
        Invalid(it) => it.message
        Stale(it) => it.message
      })
    }
  }

  changed
}

// Returns true if the next message will get a new id, and every message has somewhere to go.
fn messages_fit(weekend: Weekend, history: History) -> Bool {
  var last_id = 0
  for message in history.unsent {
    if message.id <= last_id or not weekend.regions.has(message.region) { return false }
    last_id = message.id
  }

  withdrawals = history.offers.count(it => {
    it.ending?.outcome is some(:withdrawn(_)) or it.released_by() is not none
  })

  last_id <= history.message_count == history.offers.size + withdrawals
    and history.offers.all(it => weekend.regions.has(it.region))
}

// Returns true if the slate shows this offer as the log does: open, accepted or declined.
spec fn is_restored(slate: Slate, record: Record) -> Bool {
  slate.weekend.fixtures.find_where(it => it.name == record.fixture) is some(f)
    and slate.roster.find_where(it => it.official.name == record.official) is some(o)
    and record.role < slate.crews[f].size
    and match record.ending?.outcome {
      none => slate.crews[f][record.role] == :offered(o) and record.voided_by is none
      some(:accepted) => not record.is_booked() or slate.crews[f][record.role] == :accepted(o)
      some(:declined) => record.voided_by is not none or slate.declines.has((o, f))
      some(:withdrawn(_)) => true
    }
}

fn damaged(problem: Str) -> Invalid {
  Invalid { message: "the log of offers is damaged: {problem}" }
}

fn replay(edit slate: Slate, record: Record) -> Bool {
  claim identical(slate.weekend, old slate.weekend)
  claim if result { is_restored(slate, record) }
  claim every other: Record {
    if is_restored(old slate, other) { is_restored(slate, other) }
  }

  (slot, official) = locate(slate, record) else return false
  ending = record.ending else return record.voided_by is none and slate.place(slot, official)
  match ending.outcome {
    :withdrawn(_) => true
    :declined => record.voided_by is not none or slate.recall_decline(official, slot.fixture)
    :accepted if not record.is_booked() => {
      if record.released_by() == :moved { slate.recall_release(slot, official) }
      true
    }
    :accepted => {
      is_placed = slate.place(slot, official)
      if is_placed { slate.accept(slot) }
      is_placed
    }
  }
}

// Returns the slot that an offer was for, and the official who was asked.
pub fn locate(slate: Slate, record: Record) -> (Slot, Size)? {
  fixture = try slate.weekend.find_match(record.fixture)
  slot = Slot { fixture, role: record.role }
  if slate.has(slot) { (slot, try slate.find_official(record.official)) } else { none }
}
