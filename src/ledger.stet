// The log of every offer, and the messages that are waiting to go out about them.
import json { Json }
import tasks
import ./weekend { Fixture, MatchChange, Name, Official, Region, role_name }

// An offer that's awaiting its answer. The only way to get rid of one is `Book.end`, so code that
// could leave one dangling doesn't compile.
pub unique type Offer { pub readonly number: Int } must finish

pub table Withdrawal | reason: Str {
  reassigned         | "the slate was rearranged"
  official_left      | "the official withdrew"
  no_reply           | "no reply came before the slate closed"
  match_moved        | "the match moved"
  match_called_off   | "the match was called off"
  new_conflict       | "the official has a conflict with the new teams"
}

// What can happen to a match that makes an offer and its answer void.
pub table Disruption | withdrawal: Withdrawal | happened: Str    | then_happened: Str {
  moved              | :match_moved           | "moved"          | "then moved"
  called_off         | :match_called_off      | "was called off" | "was then called off"
  new_conflict       | :new_conflict          | "changed teams"  | "then changed teams, which made a conflict"
}

pub fn Disruption.of(change: MatchChange) -> Disruption {
  match change {
    :add(_) | :move(_) => :moved  // A match that's just been added has no offers to void.
    :cancel(_) => :called_off
    :teams(_) => :new_conflict
  }
}

pub type Outcome = accepted | declined | withdrawn(Withdrawal)
pub data Ending { outcome: Outcome, at: Moment }

pub fn Outcome.word(self) -> Str {
  match self {
    :accepted => "accepted"
    :declined => "declined"
    :withdrawn(_) => "withdrawn"
  }
}

pub data Record {
  number: Int,
  official: Name,
  region: Region,
  fixture: Name,
  role: Size,
  offered_at: Moment,
  ending: Ending? = none,
  is_given_up: Bool = false,      // They accepted, and later withdrew from the weekend.
  voided_by: Disruption? = none,  // The first change to its match that voided it.
}

pub Record is Json { fixture as "match" }

// Returns true if it was accepted, and nothing has released it since.
pub fn Record.is_booked(self) -> Bool {
  // Other claims rest on this function, so a slip in it mustn't change what they say.
  claim result
    == (@ending is some(it) and it.outcome is :accepted and not @is_given_up and @voided_by is none)

  @ending?.outcome == :accepted and not @is_given_up and @voided_by is none
}

// Returns true if its official may be expecting to work the match.
fn Record.stands(self) -> Bool { @ending is none or @is_booked() }

// Returns what happened to the match, if that's what released an acceptance.
pub fn Record.released_by(self) -> Disruption? {
  if @ending?.outcome == :accepted and not @is_given_up { @voided_by } else { none }
}

pub type MessageKind = offer | withdrawal

// Ids only go up, so whoever reads the outbox can skip a message that was sent twice.
pub data Message is Json {
  id: Int,
  region: Region,
  to: Name,
  kind: MessageKind,
  offer: Int,
  text: Text,
}

pub type RosterChange = signed_up(Official) | withdrew(Name)

pub data History is Json {
  offers: List<Record> = [],  // They're numbered from 1.
  roster_changes: List<RosterChange> = [],
  match_changes: List<MatchChange> = [],
  message_count: Size = 0,
  unsent: List<Message> = [],
}

// A history, and which version of it that is.
pub data Snapshot { history: History, revision: Int }

// It's woken whenever the ledger changes.
pub const changed = tasks.Notify.new()

pub type Ledger {
  pub readonly history: History,
  // It starts out unsaved, since a log that was read back may not have reached the disk.
  revision: Int = 1,
  saved_revision: Int = 0,
  saved_message_count: Size = 0,
}
  // No offer drops out of the log, and one that has ended never ends another way.
  claim every method {
    @history.offers.size >= (old @history.offers).size and every at, before in old @history.offers {
      if before.ending is not none { @history.offers[at].ending == before.ending }
    }
  }
  // It's always the same offer: the same official, match, role and time.
  claim every method {
    every at, before in old @history.offers {
      now = @history.offers[at]
      now == Record {
        ..before,
        ending: now.ending,
        is_given_up: now.is_given_up,
        voided_by: now.voided_by,
      }
    }
  }
  claim every method except [make_offer] { @history.offers.size == (old @history.offers).size }
  claim every method except [end] {
    every at, before in old @history.offers { @history.offers[at].ending == before.ending }
  }
  claim every method except [note_withdrawal] {
    every at, before in old @history.offers {
      @history.offers[at].is_given_up == before.is_given_up
    }
  }
  claim every method except [note_sign_up, note_withdrawal] {
    identical(@history.roster_changes, old @history.roster_changes)
  }
  claim every method except [note_match_change] {
    identical(@history.match_changes, old @history.match_changes)
      and every at, before in old @history.offers {
        @history.offers[at].voided_by == before.voided_by
      }
  }
  // A message waits in its place until it's marked as sent, and ids are never used again.
  claim every method except [mark_sent] { (old @history.unsent).is_prefix_of(@history.unsent) }
  claim every method { @history.message_count >= old @history.message_count }
  claim every method except [mark_saved] {
    @saved_message_count == old @saved_message_count and @saved_revision == old @saved_revision
  }
  // Any change makes a new revision, so an earlier save can't pass for one that has it.
  claim every method {
    @revision > old @revision or (@revision == old @revision and identical(@history, old @history))
  }

pub shared port Book = Ledger {
  make_offer,
  inherit_open_offers,
  end,
  note_sign_up,
  note_withdrawal,
  note_match_change,
  find,
  copy_history,
  snapshot,
  latest_revision,
  has_saved,
  is_saved,
  mark_saved,
  ready_to_send,
  mark_sent,
  is_settled,
}

pub fn Ledger.new(take history: History = History {}) -> Ledger {
  claim identical(result.history, history) and result.saved_message_count == 0

  Ledger { history }
}

fn Ledger.copy_history(self) -> History { @history }

fn Ledger.find(self, number: Int) -> Record? {
  claim every at, record in @history.offers { number != at + 1 or result == record }
  claim result is none or 1 <= number <= @history.offers.size

  if 1 <= number <= @history.offers.size { @history.offers[number - 1] } else { none }
}

fn Ledger.make_offer(edit self, official: Official, fixture: Fixture, role: Size) -> Offer {
  claim result.number == @history.offers.size == (old @history.offers).size + 1
  claim @history.offers.last() is some(made)
    and made.number == result.number
    and made.official == official.name
    and made.region == official.region
    and made.fixture == fixture.name
    and made.role == role
    and made.ending is none
    and not made.is_given_up
    and made.voided_by is none
    and has_queued(old @history, @history, made, :offer)

  record = Record {
    number: @history.offers.size + 1,
    official: official.name,
    region: official.region,
    fixture: fixture.name,
    role,
    offered_at: Clock.now(),
  }

  @history.offers.push(record)
  @queue(record, :offer, offer_text(record, fixture))
  Offer { number: record.number }
}

// Returns the offers that a run left open when it was killed. Call it once, before making any.
fn Ledger.inherit_open_offers(self) -> List<Offer> {
  claim every record in @history.offers {
    record.ending is not none or any offer in result { offer.number == record.number }
  }

  var offers = List<Offer>()
  for record in @history.offers {
    if record.ending is none { offers.push(Offer { number: record.number }) }
  }

  offers
}

// The fixture is the offer's match as it stands now.
fn Ledger.end(edit self, take offer: Offer, outcome: Outcome, fixture: Fixture) {
  claim @history.offers[(old offer.number) - 1].ending?.outcome == outcome
  claim every at, before in old @history.offers {
    at == (old offer.number) - 1 or @history.offers[at] == before
  }

  claim if outcome is :withdrawn(_) {
    has_queued(old @history, @history, @history.offers[(old offer.number) - 1], :withdrawal)
  } else {
    @history.unsent == old @history.unsent
  }

  Offer { number } = take offer
  if @history.offers[number - 1].ending is not none { panic("an offer ends only once") }
  @history.offers[number - 1].ending = Ending { outcome, at: Clock.now() }
  @touch()
  if outcome is :withdrawn(why) {
    record = copy @history.offers[number - 1]
    @queue(record, :withdrawal, withdrawal_text(record, why, fixture))
  }
}

fn Ledger.note_sign_up(edit self, take official: Official) {
  claim identical(@history.roster_changes, old @history.roster_changes + [:signed_up(official)])

  @history.roster_changes.push(:signed_up(official))
  @touch()
}

fn Ledger.note_withdrawal(edit self, name: Name) {
  claim identical(@history.roster_changes, old @history.roster_changes + [:withdrew(name)])

  // They give up each acceptance that still stood, and nobody else gives up anything.
  claim every at, before in old @history.offers {
    @history.offers[at].is_given_up
      == (before.is_given_up or (before.official == name and before.is_booked()))
  }

  @history.roster_changes.push(:withdrew(name))
  for edit record in @history.offers {
    if record.official == name and record.is_booked() { record.is_given_up = true }
  }

  @touch()
}

// Voids the offers that a change undoes, and tells those whose acceptances that releases. Any open
// ones have to be withdrawn first. The fixture is the match as the change has left it, and
// `conflicted` names all who have a conflict with that.
fn Ledger.note_match_change(
  edit self,
  take change: MatchChange,
  fixture: Fixture,
  conflicted: [Name],
) {
  claim identical(@history.match_changes, old @history.match_changes + [change])

  // The offers that it undoes are then over and void, and no other is touched.
  claim every at, before in old @history.offers {
    if is_undone(before, change, fixture, conflicted) {
      before.ending is not none
        and @history.offers[at].voided_by == (before.voided_by else Disruption.of(change))
    } else {
      @history.offers[at] == before
    }
  }

  // Everyone who loses an acceptance is told, and there are no more messages than that.
  claim every at, before in old @history.offers {
    if before.is_booked() and not @history.offers[at].is_booked() {
      any message in @history.unsent {
        message.id > old @history.message_count and tells(message, before, :withdrawal)
      }
    }
  }

  claim @history.unsent.size - (old @history.unsent).size == (old @history.offers).count(
    it => is_undone(it, change, fixture, conflicted) and it.is_booked()
  )

  disruption = Disruption.of(change)
  for at in 0..@history.offers.size {
    if @history.offers[at].fixture != fixture.name { continue }
    record = copy @history.offers[at]

    // New teams leave the other offers standing, and even a conflicted official's decline.
    if change is :teams(_) and not (conflicted.has(record.official) and record.stands()) {
      continue
    }

    if record.ending is none { panic("an open offer is withdrawn before it's voided") }
    if record.voided_by is none { @history.offers[at].voided_by = disruption }
    if record.is_booked() {
      @queue(record, :withdrawal, withdrawal_text(record, disruption.withdrawal, fixture))
    }
  }

  @history.match_changes.push(change)
  @touch()
}

// New teams undo only what a conflicted official still holds in that match. Any other change undoes
// all of its offers.
spec fn is_undone(
  record: Record,
  change: MatchChange,
  fixture: Fixture,
  conflicted: [Name],
) -> Bool {
  record.fixture == fixture.name
    and if change is :teams(_) {
      conflicted.has(record.official) and (record.ending is none or record.is_booked())
    }
}

// Returns true if there's just one new message, which tells the offer's own official about it.
spec fn has_queued(before: History, after: History, record: Record, kind: MessageKind) -> Bool {
  after.unsent.size == before.unsent.size + 1
    and after.unsent.last() is some(message)
    and message.id == after.message_count == before.message_count + 1
    and tells(message, record, kind)
}

spec fn tells(message: Message, record: Record, kind: MessageKind) -> Bool {
  message.to == record.official
    and message.region == record.region
    and message.offer == record.number
    and message.kind == kind
}

fn Ledger.queue(edit self, record: Record, kind: MessageKind, take text: Text) {
  @history.message_count += 1
  @history.unsent.push(Message {
    id: @history.message_count,
    region: record.region,
    to: record.official,
    kind,
    offer: record.number,
    text,
  })

  @touch()
}

fn Ledger.touch(edit self) {
  @revision += 1
  changed.wake_all()
}

fn Ledger.snapshot(self) -> Snapshot {
  claim identical(result.history, @history) and result.revision == @revision

  Snapshot { history: @history, revision: @revision }
}

fn Ledger.latest_revision(self) -> Int { @revision }
fn Ledger.has_saved(self, revision: Int) -> Bool { revision <= @saved_revision }
fn Ledger.is_saved(self) -> Bool { @saved_revision == @revision }

fn Ledger.mark_saved(edit self, snapshot: Snapshot) {
  claim @saved_message_count == snapshot.history.message_count
  claim @saved_revision == snapshot.revision

  @saved_revision = snapshot.revision
  @saved_message_count = snapshot.history.message_count
  changed.wake_all()
}

// A message waits until it's in the saved log. So even after a crash, nobody holds an offer that
// the log doesn't know of.
fn Ledger.ready_to_send(self, region: Region) -> List<Message> {
  claim every message in result {
    message.id <= @saved_message_count and message.region == region
  }

  // It leaves none out, since `mark_sent` drops all of the region's messages up to the last one.
  claim every message in @history.unsent {
    result.has(message) or message.region != region or message.id > @saved_message_count
  }

  @history.unsent.filter(it => it.id <= @saved_message_count and it.region == region)
}

fn Ledger.mark_sent(edit self, last: Message) {
  claim every message in old @history.unsent {
    @history.unsent.has(message) or (message.region == last.region and message.id <= last.id)
  }

  @history.unsent.retain(it => it.id > last.id or it.region != last.region)
  @touch()
}

fn Ledger.is_settled(self) -> Bool {
  claim result == (@saved_revision == @revision and @history.unsent.is_empty())

  @is_saved() and @history.unsent.is_empty()
}

fn offer_text(record: Record, fixture: Fixture) -> Text {
  answer = "{record.number} {record.official}"
  "Can you be {role_name(record.role)} for {fixture.description()}? "
    + "Reply 'accept {answer}' or 'decline {answer}'."
}

fn withdrawal_text(record: Record, why: Withdrawal, fixture: Fixture) -> Text {
  news = match why {
    :match_moved => " to {fixture.when_and_where()}"
    :new_conflict => ", {fixture.sides()}"
    :reassigned | :official_left | :no_reply | :match_called_off => ""
  }

  "Offer {record.number}, for {record.fixture}, is withdrawn: {why.reason}{news}."
}
