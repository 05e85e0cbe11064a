import random { Rng }
import sim
import ./audit
import ./event { Answer, Event, Reply }
import ./ledger { Ledger }
import ./resume
import ./samples {
  OfficialSketch, Sketch, crowded, fixture, hour, official, useful_official, weekend_of,
}
import ./weekend { Weekend }

// The disk and the mail. Each may fail in a simulation.
shared type World {
  saved: History = History {},
  delivered: List<Message> = [],
  blocked_region: Text? = none,
}

World is Archive {
  fn save(edit self, history: History) -> Archive.save {
    if sim.should_fail("save") { return :failed("the disk is full") }
    @saved = history
    :saved
  }
}

World is Outbox {
  fn send(edit self, region: Region, messages: [Message]) -> Outbox.send {
    if @blocked_region == Text(region) or sim.should_fail("send") { return :failed("it's down") }
    @delivered.extend(messages)
    :sent
  }
}

with Book = Ledger.new(), Archive, Outbox = World {}

// Something that an official does. Each picks from those who could, counting round.
type Action = reply(Answer, pick: u8) | withdraw(pick: u8) | sign_up(pick: u8, OfficialSketch)

// Replies are to offers that have been delivered, so some of them cross with a withdrawal.
fn Action.event(self) -> Event? {
  match self {
    :reply(answer, pick) => {
      offers = Outbox.delivered.filter(it => it.kind is :offer)
      if offers.is_empty() { return none }
      message = offers[offers.size - 1 - Int(pick) % offers.size]
      :reply(Reply { answer, offer: message.offer, official: message.to })
    }
    :withdraw(pick) => :withdraw("O{pick % 8}")
    :sign_up(pick, sketch) => :sign_up(sketch.named(pick % 8))
  }
}

fn keeps_the_rules(weekend: Weekend) -> Bool {
  audit.broken_rule(weekend, Book.copy_history()) is none
    and audit.broken_rule(weekend, Archive.saved) is none
    and Outbox.delivered.all(it => it.id <= Archive.saved.message_count)
}

// Whenever the program is killed, the next run has to get the same slate back from the log.
fn expect_it_restores(slate: Slate) {
  restored = resume.restore(slate.weekend, Book.copy_history())
  expect restored.crews == slate.crews
  expect restored.roster == slate.roster and restored.declines == slate.declines
}

fn play(weekend: Weekend, actions: [Action]) -> Slate {
  run(
    Slate.new(weekend),
    desk => for action in actions {
      _ = tasks.sleep(40ms)
      if action.event() is some(event) {
        desk.apply(event) catch _ {}
      }

      expect_it_restores(desk.slate)
    },
  )
}

fn expect_a_clean_close(slate: Slate) {
  offers = Book.copy_history().offers
  expect offers.all(it => it.ending is not none)

  // The slate's accepted slots are just the acceptances that stand.
  standing = offers.filter(audit.stands)
  expect standing.size == slate.crews.sum(crew => crew.count(seat => seat is :accepted(_)))
  for record in standing {
    at = slate.weekend.fixtures.find_where(it => it.name == record.fixture) else panic("no match")
    expect slate.crews[at][record.role] is :accepted(who)
      and slate.roster[who].official.name == record.official
  }

  if not Book.is_settled() { return }
  expect Archive.saved == Book.copy_history()
  for record in offers {
    kinds = Outbox.delivered.filter(it => it.offer == record.number).map(it => it.kind)
    expect kinds.first() == :offer
    expect kinds.has(:withdrawal) == (record.ending?.outcome is some(:withdrawn(_)))
  }
}

fn expect_a_sound_sitting(weekend: Weekend, actions: [Action]) {
  slate = always(() => keeps_the_rules(weekend), () => play(weekend, actions))
  expect Book.is_settled()
  expect_a_clean_close(slate)
  expect Outbox.delivered.size == Archive.saved.message_count
}

test "the rules hold at each step of any sitting" (sketch: Sketch, actions: List<Action>) {
  expect_a_sound_sitting(sketch.weekend(), actions)
}

// Most are replies to recent offers, which are likely to be open.
fn likely_action(edit rng: Rng) -> Action {
  pick = u8(rng.below(8))
  match rng.below(10) {
    0..=1 => :reply(:accept, pick / 2)
    2..=5 => :reply(:decline, pick / 2)
    6..=7 => :withdraw(pick)
    else => :sign_up(pick, useful_official(edit rng))
  }
}

test "the rules hold at each step of a crowded sitting" (seed: u64) {
  var rng = random.new(seed)
  weekend = crowded(edit rng, 7, 6).weekend()
  expect_a_sound_sitting(weekend, List.filled_by(20, _ => likely_action(edit rng)))
}

fn busy_weekend() -> Weekend {
  weekend_of(
    [
      fixture("A", hour(9), [2, 1]),
      fixture("B", hour(9, 30), home: "Town"),
      fixture("C", hour(11), [1, 1], at: 1),
    ],
    [
      official("O0", 2),
      official("O1", 2, region: "south"),
      official("O2", conflict: "Town"),
      official("O3", home: 1, region: "south"),
    ],
  )
}

test "the rules hold at each step when saves and sends fail, or come in another order" {
  weekend = busy_weekend()
  newcomer = OfficialSketch { grade: 2 }
  actions: List<Action> = [
    :reply(:accept, 0),
    :reply(:decline, 1),
    :sign_up(4, newcomer),
    :reply(:accept, 2),
    :withdraw(1),
    :reply(:decline, 0),
  ]
  slate = always(() => keeps_the_rules(weekend), () => simulate(() => play(weekend, actions)))
  expect_a_clean_close(slate)
}

test "a region that's down holds up no other, and gets its messages in order once it's back" {
  Outbox.blocked_region = "north"
  slate = run(Slate.new(busy_weekend()), _ => {
    _ = tasks.sleep(1m)
    expect Set.of(Outbox.delivered.map(it => it.region)) == Set.of(["south"])
    Outbox.blocked_region = none
  })

  expect Book.is_settled()
  expect_a_clean_close(slate)
  expect Outbox.delivered.filter(it => it.region == "north").map(it => it.id).is_sorted()
}

test "if a region never comes back, the session ends and its messages stay in the saved log" {
  Outbox.blocked_region = "north"
  expect_a_clean_close(run(Slate.new(busy_weekend()), _ => {}))
  expect not Book.is_settled()
  expect Archive.saved.offers.all(it => it.ending is not none)
  expect Archive.saved.unsent.size + Outbox.delivered.size == Archive.saved.message_count
}

test "after a second of events, the desk lets the outbox catch up" {
  _ = run(Slate.new(busy_weekend()), desk => {
    var pacer = Pacer.new()
    _ = tasks.sleep(turn_length)
    desk.apply(:withdraw("O0")) catch _ {}
    expect not Book.is_settled()
    expect pacer.give_way() and Book.is_settled()
  })
}
