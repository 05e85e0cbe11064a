// Rebuilds the slate from a saved log, so that a weekend can take several sittings, and a run that
// was killed leaves nothing dangling for good. The slate checks its rules again on the way.
import ./ledger { History, Record }
import ./slate { Slate, Slot }
import ./weekend { Invalid, Weekend }

pub fn restore(take weekend: Weekend, history: History) -> Slate {
  var slate = Slate.new(weekend)
  for change in history.roster_changes {
    match change {
      :signed_up(official) => if not slate.sign_up(slate.weekend.admit(official)) {
        fail damaged("{official.name} signed up twice")
      }
      :withdrew(name) =>
        slate.remove_official(slate.find_official(name) else fail damaged("{name} never signed up"))
    }
  }

  for at, record in history.offers {
    if record.number != at + 1 or not replay(edit slate, record) {
      fail damaged("offer {at + 1} doesn't fit this weekend")
    }
  }

  slate
}

fn damaged(problem: Str) -> Invalid {
  Invalid { message: "the log of offers is damaged: {problem}" }
}

fn replay(edit slate: Slate, record: Record) -> Bool {
  (slot, official) = locate(slate, record) else return false
  ending = record.ending else return slate.place(slot, official)
  match ending.outcome {
    :withdrawn(_) => true
    :declined => slate.recall_decline(official, slot.fixture)
    :accepted if record.is_given_up => true
    :accepted => {
      is_placed = slate.place(slot, official)
      if is_placed { slate.accept(slot) }
      is_placed
    }
  }
}

// Returns the slot that an offer was for, and the official who was asked.
pub fn locate(slate: Slate, record: Record) -> (Slot, Size)? {
  fixture = try slate.weekend.fixtures.find_where(it => it.name == record.fixture)
  slot = Slot { fixture, role: record.role }
  if slate.has(slot) { (slot, try slate.find_official(record.official)) } else { none }
}
