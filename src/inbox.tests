// Checks a sitting as its officials saw it: the messages in the order that they came, and what each
// official said in between. It reads neither the log nor the slate.
import ./audit
import ./event { Event, Reply }
import ./ledger { Message }
import ./samples { fixture, hour, official, weekend_of }
import ./weekend { Fixture, Official, Weekend, role_name }

// `last_id` is that of the newest message that had been written when the event was applied.
pub type Happening = delivered(Message) | applied(Event, last_id: Int)

// The details that an official gave, and the ids of the messages written while they took part.
data Stint { official: Official, after_id: Int, until_id: Int = Int.max_value() }

// An offer that its official has read, and hasn't been told to forget.
data Held { message: Message, fixture: Fixture, role: Size, is_accepted: Bool = false }

data Refusal { official: Text, fixture: Text, after_id: Int }

type Inboxes {
  stints: List<Stint>,
  read: List<Message> = [],
  held: List<Held> = [],
  refusals: List<Refusal> = [],
}

pub data Broken { rule: Text }

// Returns what the officials are left expecting, as in "Ann A referee accepted". Fails if any
// message broke a rule when it came.
pub fn expectations(weekend: Weekend, timeline: [Happening]) -> List<Text> {
  var inboxes = Inboxes { stints: weekend.officials.map(it => Stint { official: it, after_id: 0 }) }
  for happening in timeline {
    match happening {
      :delivered(message) => inboxes.receive(weekend, message)
      :applied(event, last_id) => inboxes.note(event, last_id)
    }
  }

  inboxes.held.map(it => {
    state = if it.is_accepted { "accepted" } else { "open" }
    "{it.message.to} {it.fixture.name} {role_name(it.role)} {state}"
  })
}

fn broken(message: Message, rule: Str) -> Broken { Broken { rule: "message {message.id}: {rule}" } }

fn Inboxes.receive(edit self, weekend: Weekend, message: Message) {
  if @read.first_where(it => it.id == message.id) is some(twin) {
    if twin != message { fail broken(message, "its id is taken") }
    return
  }

  if @read.any(it => it.region == message.region and it.id > message.id) {
    fail broken(message, "it's out of order")
  }

  match message.kind {
    :offer => @receive_offer(weekend, message)
    :withdrawal => @receive_withdrawal(message)
  }

  @read.push(message)
}

fn Inboxes.receive_offer(edit self, weekend: Weekend, message: Message) {
  (fixture, role) = slot_in(weekend, message) else fail broken(message, "it can't be understood")
  stint = @stints.first_where(it => {
    it.official.name == message.to and it.after_id < message.id <= it.until_id
  }) else fail broken(message, "they aren't taking part")

  if message.region != stint.official.region { fail broken(message, "wrong region") }
  if audit.unfitness(stint.official, fixture, role) is some(rule) { fail broken(message, rule) }
  if @refusals.any(it => {
    it.official == message.to and it.fixture == fixture.name and it.after_id < message.id
  }) {
    fail broken(message, "they declined that match")
  }

  // Regions don't wait for each other. So mail to a region that someone left by withdrawing may
  // come after mail to the one where they signed up again (NOTES.md).
  for other in @held.filter(
    it => it.message.to == message.to and it.message.region == message.region
  ) {
    if audit.tightness(weekend, other.fixture, fixture) is some(rule) { fail broken(message, rule) }
  }

  @held.push(Held { message, fixture, role })
}

// Returns the match and the role that an offer's words ask for.
fn slot_in(weekend: Weekend, message: Message) -> (Fixture, Size)? {
  answer = "{message.offer} {message.to}"
  if not message.text.ends_with("Reply 'accept {answer}' or 'decline {answer}'.") { return none }
  for it in weekend.fixtures {
    for role in 0..it.grades.size {
      if message.text.starts_with("Can you be {role_name(role)} for {it.name}, ") {
        return (it, role)
      }
    }
  }

  none
}

fn Inboxes.receive_withdrawal(edit self, message: Message) {
  earlier = @read.filter(it => it.offer == message.offer)
  if earlier.map(it => (it.kind, it.to, it.region)) != [(:offer, message.to, message.region)] {
    fail broken(message, "they have no such offer")
  }

  if @held.any(it => it.message.offer == message.offer and it.is_accepted) {
    fail broken(message, "they had accepted")
  }

  @held.retain(it => it.message.offer != message.offer)
}

fn Inboxes.note(edit self, event: Event, last_id: Int) {
  match event {
    :reply(reply) => {
      at = @held.find_where(
        it => it.message.offer == reply.offer and it.message.to == reply.official
      ) else fail Broken { rule: "{reply.official} doesn't hold offer {reply.offer}" }
      match reply.answer {
        :accept => @held[at].is_accepted = true
        :decline => {
          declined = @held.remove(at)
          @refusals.push(Refusal {
            official: reply.official,
            fixture: declined.fixture.name,
            after_id: last_id,
          })
        }
      }
    }
    :sign_up(details) => @stints.push(Stint { official: details, after_id: last_id })
    :withdraw(name) => {
      @held.retain(it => it.message.to != name)
      for edit stint in @stints {
        if stint.official.name == name { stint.until_id = min(stint.until_id, last_id) }
      }
    }
    :change(_) => panic("no sitting that's checked here changes a match")
  }
}

fn offer(id: Int, fixture_name: Str) -> Happening {
  text =
    "Can you be referee for {fixture_name}, today? Reply 'accept {id} Ann' or 'decline {id} Ann'."
  :delivered(Message { id, region: "north", to: "Ann", kind: :offer, offer: id, text })
}

fn withdrawal(id: Int, number: Int) -> Happening {
  :delivered(Message { id, region: "north", to: "Ann", kind: :withdrawal, offer: number, text: "" })
}

// A and B are at once, and Ann has a conflict with C's away side.
fn verdict(timeline: [Happening]) -> Text {
  fixtures = [fixture("A", hour(9)), fixture("B", hour(9)), fixture("C", hour(15), away: "Town")]
  weekend = weekend_of(fixtures, [official("Ann", conflict: "Town")])
  expectations(weekend, timeline).join(", ") catch e { e.rule }
}

test "the check of the messages itself notices a broken rule" {
  accept = Happening.applied(:reply(Reply { answer: :accept, offer: 1, official: "Ann" }), 1)
  decline = Happening.applied(:reply(Reply { answer: :decline, offer: 1, official: "Ann" }), 1)
  leave = Happening.applied(:withdraw("Ann"), 1)

  expect verdict([offer(1, "A"), withdrawal(2, 1), offer(3, "B")]) == "Ann B referee open"
  expect verdict([offer(1, "A"), accept, offer(1, "A")]) == "Ann A referee accepted"
  expect verdict([offer(1, "A"), offer(2, "B"), withdrawal(3, 1)]) == "message 2: overlap"
  expect verdict([offer(1, "A"), offer(1, "B")]) == "message 1: its id is taken"
  expect verdict([offer(2, "A"), offer(1, "B")]) == "message 1: it's out of order"
  expect verdict([offer(1, "C")]) == "message 1: conflict"
  expect verdict([withdrawal(2, 1)]) == "message 2: they have no such offer"
  expect verdict([offer(1, "A"), accept, withdrawal(2, 1)]) == "message 2: they had accepted"
  expect verdict([offer(1, "A"), decline, offer(2, "A")]) == "message 2: they declined that match"
  expect verdict([offer(1, "A"), leave, offer(2, "B")]) == "message 2: they aren't taking part"
}
