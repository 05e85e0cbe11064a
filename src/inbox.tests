// Checks a sitting as its officials saw it: the messages in the order that they came, and what each
// official said in between. It reads neither the log nor the slate.
import ./audit
import ./event { Event, Reply }
import ./ledger { Message }
import ./samples { fixture, hour, official, weekend_of }
import ./weekend { Fixture, MatchChange, MoveEntry, Official, TeamsEntry, Weekend, role_name }

// `last_id` is that of the newest message that had been written when the event was applied.
pub type Happening = delivered(Message) | applied(Event, last_id: Int)

// The details that an official gave, and the ids of the messages written while they took part.
data Stint { official: Official, after_id: Int, until_id: Int = Int.max_value() }

// An offer that its official has read, and hasn't been told to forget.
data Held {
  message: Message,
  official: Official,
  fixture: Fixture,
  role: Size,
  is_accepted: Bool = false,
}

data Refusal { official: Text, fixture: Text, offer_id: Int, after_id: Int }

// A change to a match, and how it left that match.
data News { change: MatchChange, fixture: Fixture, after_id: Int }

type Inboxes {
  filed: read Weekend,
  news: List<News> = [],
  stints: List<Stint>,
  read: List<Message> = [],
  held: List<Held> = [],
  refusals: List<Refusal> = [],
}

pub data Broken { rule: Text }

// Returns what the officials are left expecting, as in "Ann A referee accepted". That ends in "out
// of date" if it isn't the match as it stands. Fails if any message broke a rule when it came.
pub fn expectations(weekend: Weekend, timeline: [Happening]) -> List<Text> {
  stints = weekend.officials.map(it => Stint { official: it, after_id: 0 })
  var inboxes = Inboxes { filed: weekend, stints }
  for happening in timeline {
    match happening {
      :delivered(message) => inboxes.receive(message)
      :applied(event, last_id) => inboxes.note(event, last_id)
    }
  }

  inboxes.held.map(it => {
    state = if it.is_accepted { "accepted" } else { "open" }
    is_current = inboxes.first_bad_news(it, Int.max_value()) is none
    warning = if is_current { "" } else { " out of date" }
    "{it.message.to} {it.fixture.name} {role_name(it.role)} {state}{warning}"
  })
}

// Returns the changes to a match that came between two messages.
fn Inboxes.news_between(self, name: Str, first_id: Int, second_id: Int) -> List<News> {
  @news.filter(it => it.fixture.name == name and first_id <= it.after_id < second_id)
}

// Returns the first change before a message that cost an official this offer. New teams do that
// only if they have a conflict with one.
fn Inboxes.first_bad_news(self, held: Held, id: Int) -> News? {
  @news_between(held.fixture.name, held.message.id, id).first_where(it => {
    it.change is not :teams(_)
      or audit.unfitness(held.official, it.fixture, held.role) == "conflict"
  })
}

// Returns the weekend as it stood when a message was written.
fn Inboxes.weekend_at(self, id: Int) -> Weekend {
  audit.after(@filed, @news.filter(it => it.after_id < id).map(it => it.change))
}

fn broken(message: Message, rule: Str) -> Broken { Broken { rule: "message {message.id}: {rule}" } }

fn Inboxes.receive(edit self, message: Message) {
  if @read.first_where(it => it.id == message.id) is some(twin) {
    if twin != message { fail broken(message, "its id is taken") }
    return
  }

  if @read.any(it => it.region == message.region and it.id > message.id) {
    fail broken(message, "it's out of order")
  }

  match message.kind {
    :offer => @receive_offer(@weekend_at(message.id), message)
    :withdrawal => @receive_withdrawal(message)
  }

  @read.push(message)
}

fn Inboxes.receive_offer(edit self, weekend: Weekend, message: Message) {
  (fixture, role) = slot_in(weekend, message) else fail broken(message, "it can't be understood")
  stint = @stints.first_where(it => {
    it.official.name == message.to and it.after_id < message.id <= it.until_id
  }) else fail broken(message, "they aren't taking part")

  if message.region != stint.official.region { fail broken(message, "wrong region") }
  if audit.unfitness(stint.official, fixture, role) is some(rule) { fail broken(message, rule) }
  if @refusals.any(it => {
    it.official == message.to
      and it.fixture == fixture.name
      and it.after_id < message.id
      and @news_between(fixture.name, it.offer_id, message.id).all(news => news.change is :teams(_))
  }) {
    fail broken(message, "they declined that match")
  }

  // Regions don't wait for each other. So mail to a region that someone left by withdrawing may
  // come after mail to the one where they signed up again (NOTES.md).
  for other in @held.filter(
    it => it.message.to == message.to and it.message.region == message.region
  ) {
    if audit.tightness(weekend, other.fixture, fixture) is some(rule) { fail broken(message, rule) }
  }

  @held.push(Held { message, official: stint.official, fixture, role })
}

// Returns the match and the role that an offer's words ask for.
fn slot_in(weekend: Weekend, message: Message) -> (Fixture, Size)? {
  answer = "{message.offer} {message.to}"
  if not message.text.ends_with("Reply 'accept {answer}' or 'decline {answer}'.") { return none }
  for it in weekend.fixtures {
    for role in 0..it.grades.size {
      if message.text.starts_with("Can you be {role_name(role)} for {it.description()}? ") {
        return (it, role)
      }
    }
  }

  none
}

fn Inboxes.receive_withdrawal(edit self, message: Message) {
  earlier = @read.filter(it => it.offer == message.offer)
  if earlier.map(it => (it.kind, it.to, it.region)) != [(:offer, message.to, message.region)] {
    fail broken(message, "they have no such offer")
  }

  held = @held.first_where(it => it.message.offer == message.offer) else return
  if @first_bad_news(held, message.id) is some(news) {
    now = news.fixture
    words: List<Text> = if now.is_called_off {
      [now.name, "called off"]
    } else if news.change is :teams(_) {
      [now.name, "conflict", now.home.name, now.away.name]
    } else {
      [now.name, "{now.start}", now.venue.name]
    }

    if not words.all(it => message.text.contains(it)) { fail broken(message, "it doesn't say why") }
  } else if held.is_accepted {
    fail broken(message, "they had accepted")
  }

  @held.retain(it => it.message.offer != message.offer)
}

fn Inboxes.note(edit self, event: Event, last_id: Int) {
  match event {
    :reply(reply) => {
      at = @held.find_where(
        it => it.message.offer == reply.offer and it.message.to == reply.official
      ) else fail Broken { rule: "{reply.official} doesn't hold offer {reply.offer}" }
      match reply.answer {
        :accept => @held[at].is_accepted = true
        :decline => {
          declined = @held.remove(at)
          @refusals.push(Refusal {
            official: reply.official,
            fixture: declined.fixture.name,
            offer_id: declined.message.id,
            after_id: last_id,
          })
        }
      }
    }
    :sign_up(details) => @stints.push(Stint { official: details, after_id: last_id })
    :withdraw(name) => {
      @held.retain(it => it.message.to != name)
      for edit stint in @stints {
        if stint.official.name == name { stint.until_id = min(stint.until_id, last_id) }
      }
    }
    :change(change) => {
      fixture = audit.changed_match(@weekend_at(Int.max_value()).fixtures, change)
        else fail Broken { rule: "a change doesn't count" }
      @news.push(News { change, fixture, after_id: last_id })
    }
  }
}

// A and B are at once, and Ann has a conflict with C's away side.
fn three_matches() -> List<Fixture> {
  [fixture("A", hour(9)), fixture("B", hour(9)), fixture("C", hour(15), away: "Town")]
}

fn offer(id: Int, fixture_name: Str) -> Happening {
  words = three_matches().first_where(it => it.name == fixture_name)?.description() else "?"
  text = "Can you be referee for {words}? Reply 'accept {id} Ann' or 'decline {id} Ann'."
  :delivered(Message { id, region: "north", to: "Ann", kind: :offer, offer: id, text })
}

fn withdrawal(id: Int, number: Int, text: Str = "") -> Happening {
  :delivered(Message { id, region: "north", to: "Ann", kind: :withdrawal, offer: number, text })
}

fn verdict(timeline: [Happening]) -> Text {
  weekend = weekend_of(three_matches(), [official("Ann", conflict: "Town")])
  expectations(weekend, timeline).join(", ") catch e { e.rule }
}

test "the check of the messages itself notices a broken rule" {
  accept = Happening.applied(:reply(Reply { answer: :accept, offer: 1, official: "Ann" }), 1)
  decline = Happening.applied(:reply(Reply { answer: :decline, offer: 1, official: "Ann" }), 1)
  leave = Happening.applied(:withdraw("Ann"), 1)

  expect verdict([offer(1, "A"), withdrawal(2, 1), offer(3, "B")]) == "Ann B referee open"
  expect verdict([offer(1, "A"), accept, offer(1, "A")]) == "Ann A referee accepted"
  expect verdict([offer(1, "A"), offer(2, "B"), withdrawal(3, 1)]) == "message 2: overlap"
  expect verdict([offer(1, "A"), offer(1, "B")]) == "message 1: its id is taken"
  expect verdict([offer(2, "A"), offer(1, "B")]) == "message 1: it's out of order"
  expect verdict([offer(1, "C")]) == "message 1: conflict"
  expect verdict([withdrawal(2, 1)]) == "message 2: they have no such offer"
  expect verdict([offer(1, "A"), accept, withdrawal(2, 1)]) == "message 2: they had accepted"
  expect verdict([offer(1, "A"), decline, offer(2, "A")]) == "message 2: they declined that match"
  expect verdict([offer(1, "A"), leave, offer(2, "B")]) == "message 2: they aren't taking part"
}

test "the check of the messages notices a move that someone isn't told of" {
  accept = Happening.applied(:reply(Reply { answer: :accept, offer: 1, official: "Ann" }), 1)
  move = Happening.applied(:change(:move(MoveEntry { name: "A", venue: "Field 1" })), 1)
  told = withdrawal(2, 1, "A moved to 1970-01-01 09:00, Field 1")

  expect verdict([offer(1, "A"), accept, move, told]) == ""
  expect verdict([offer(1, "A"), accept, move]) == "Ann A referee accepted out of date"
  expect verdict([offer(1, "A"), move, withdrawal(2, 1, "A")]) == "message 2: it doesn't say why"
  expect verdict([move, offer(2, "A")]) == "message 2: it can't be understood"
}

test "the check of the messages lets new teams take off only someone who has a conflict" {
  accept = Happening.applied(:reply(Reply { answer: :accept, offer: 1, official: "Ann" }), 1)
  town = Happening.applied(:change(:teams(TeamsEntry { name: "A", away: "Town U12" })), 1)
  swapped = TeamsEntry { name: "A", home: "Albion U12", away: "Rovers U12" }
  swap = Happening.applied(:change(:teams(swapped)), 1)
  told = withdrawal(2, 1, "A: a conflict, in Rovers U12 v Town U12")

  expect verdict([offer(1, "A"), accept, swap]) == "Ann A referee accepted"
  expect verdict([offer(1, "A"), accept, swap, told]) == "message 2: they had accepted"
  expect verdict([offer(1, "A"), accept, town, told]) == ""
  expect verdict([offer(1, "A"), accept, town]) == "Ann A referee accepted out of date"
  expect verdict([offer(1, "A"), town, withdrawal(2, 1, "A")]) == "message 2: it doesn't say why"
  expect verdict([swap, offer(2, "A")]) == "message 2: it can't be understood"
}
