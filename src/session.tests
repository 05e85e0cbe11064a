import random { Rng }
import sim
import ./audit
import ./event { Answer, Event, Reply }
import ./inbox { Happening }
import ./ledger { Ledger }
import ./report
import ./resume
import ./samples {
  Few, FixtureSketch, HalfHours, OfficialSketch, Sketch, clubs, crowded, entry_for, field, fixture,
  hour, official, useful_official, weekend_of,
}
import ./trouble { pause_before_retry }
import ./weekend { MoveEntry, TeamsEntry, Weekend, role_name }

// The disk and the mail. Each may fail in a simulation.
shared type World {
  saved: History = History {},
  delivered: List<Message> = [],
  timeline: List<Happening> = [],
  blocked_region: Text? = none,
}

World is Archive {
  fn save(edit self, history: History) -> Archive.save {
    if sim.should_fail("save") { return :failed("the disk is full") }
    @saved = history
    :saved
  }
}

World is Outbox {
  fn send(edit self, region: Region, messages: [Message]) -> Outbox.send {
    if @blocked_region == Text(region) or sim.should_fail("send") { return :failed("it's down") }
    @delivered.extend(messages)
    for message in messages { @timeline.push(:delivered(message)) }
    :sent
  }
}

with Book = Ledger.new(), Archive, Outbox = World {}

// Something that an official or the assignor does. Each picks a name or an offer, counting round.
type Action =
  | reply(Answer, pick: u8)
  | withdraw(pick: u8)
  | sign_up(pick: u8, OfficialSketch)
  | add(pick: u8, FixtureSketch)
  | move(pick: u8, start: HalfHours?, at: Few?)
  | cancel(pick: u8)
  | teams(pick: u8, home: Few?, away: Few?)

// The mail can be slow too. This blocks one region, or none, from then on.
type Turn = act(Action) | block_north | block_south | unblock

// Replies are to offers that have been delivered, so some of them cross with a withdrawal.
fn Action.event(self) -> Event? {
  match self {
    :reply(answer, pick) => {
      offers = Outbox.delivered.filter(it => it.kind is :offer)
      if offers.is_empty() { return none }
      message = offers[offers.size - 1 - Int(pick) % offers.size]
      :reply(Reply { answer, offer: message.offer, official: message.to })
    }
    :withdraw(pick) => :withdraw("O{pick % 8}")
    :sign_up(pick, sketch) => :sign_up(sketch.named(pick % 8))
    :add(pick, sketch) => :change(:add(entry_for(sketch.named(pick % 8))))
    :move(_, none, none) => none
    :move(pick, start, at) => :change(:move(MoveEntry {
      name: "M{pick % 8}",
      start: start.map(it => hour(9, 30 * it)),
      venue: at.map(it => field(it).name),
    }))
    :cancel(pick) => :change(:cancel("M{pick % 8}"))
    :teams(_, none, none) => none
    :teams(pick, home, away) => :change(:teams(TeamsEntry {
      name: "M{pick % 8}",
      home: home.map(it => "{clubs[it]} U12"),
      away: away.map(it => "{clubs[it]} U12"),
    }))
  }
}

fn keeps_the_rules(weekend: Weekend) -> Bool {
  audit.broken_rule(weekend, Book.copy_history()) is none
    and audit.broken_rule(weekend, Archive.saved) is none
    and Outbox.delivered.all(it => it.id <= Archive.saved.message_count)
}

// Whenever the program is killed, the next run has to get the same slate back from the log.
fn expect_it_restores(filed: Weekend, slate: Slate) {
  restored = resume.restore(filed, Book.copy_history())
  expect restored.weekend == slate.weekend and restored.released == slate.released
  expect slate.weekend == audit.after(filed, Book.copy_history().match_changes)
  expect restored.crews == slate.crews
  expect restored.roster == slate.roster and restored.declines == slate.declines
}

// Returns true if the rules say that the event counts.
fn should_apply(weekend: Weekend, event: Event) -> Bool {
  var names = Set.of(weekend.officials.map(it => Text(it.name)))
  for happening in Outbox.timeline {
    if happening is :applied(:sign_up(details), _) { names.add(details.name) }
    if happening is :applied(:withdraw(name), _) { _ = names.swap_remove(name) }
  }

  match event {
    :reply(reply) => Book.find(reply.offer) is some(record) and record.ending is none
    :sign_up(details) => not names.has(details.name)
    :withdraw(name) => names.has(name)
    :change(change) => audit.changed_match(weekend.fixtures, change) is not none
  }
}

fn Desk.hear(edit self, event: Event) {
  before = Book.copy_history()
  last_id = before.message_count
  is_valid = should_apply(@slate.weekend, event)
  @apply(event) catch _ {
    expect not is_valid and Book.copy_history() == before
    return
  }

  expect is_valid
  written = Book.copy_history().unsent.filter(it => it.id > last_id)
  expect written.map(it => it.kind is :offer).is_sorted()
  Outbox.timeline.push(:applied(event, last_id))
}

fn play(weekend: Weekend, turns: [Turn]) -> Slate {
  run(Slate.new(weekend), desk => {
    for turn in turns {
      _ = tasks.sleep(40ms)
      match turn {
        :act(action) => if action.event() is some(event) { desk.hear(event) }
        :block_north => Outbox.blocked_region = "north"
        :block_south => Outbox.blocked_region = "south"
        :unblock => {
          Outbox.blocked_region = none
          _ = tasks.sleep(pause_before_retry)
        }
      }

      expect_it_restores(weekend, desk.slate)
    }

    Outbox.blocked_region = none
  })
}

// Returns the accepted slots, in the words of `inbox.expectations`.
fn accepted_slots(slate: Slate) -> List<Text> {
  var slots = List<Text>()
  for at, crew in slate.crews {
    for role, seat in crew {
      if seat is :accepted(who) {
        name = slate.roster[who].official.name
        slots.push("{name} {slate.weekend.fixtures[at].name} {role_name(role)} accepted")
      }
    }
  }

  slots
}

// Returns the slots that a report says are filled, in the same words.
fn reported_slots(text: Str) -> List<Text> {
  var slots = List<Text>(), fixture_name = ""
  for line in text.cut_text("\nOFFERS (").0.lines() {
    if not line.starts_with("  ") {
      fixture_name = line.cut(',').0
    } else if line.trim().cut_text(": ") is (role, some(name))
        and not name.starts_with("open, as ") {
      slots.push("{name} {fixture_name} {role} accepted")
    }
  }

  slots
}

fn expect_a_clean_close(filed: Weekend, slate: Slate) {
  offers = Book.copy_history().offers
  expect offers.all(it => it.ending is not none)

  // The slate's accepted slots are just the acceptances that stand.
  standing = offers.filter(audit.stands)
  expect standing.size == slate.crews.sum(crew => crew.count(seat => seat is :accepted(_)))
  for record in standing {
    at = slate.weekend.fixtures.find_where(it => it.name == record.fixture) else panic("no match")
    expect slate.crews[at][record.role] is :accepted(who)
      and slate.roster[who].official.name == record.official
  }

  text = report.write(slate, offers)
  expect reported_slots(text).sorted() == accepted_slots(slate).sorted()
  expect not text.cut_text("\nUNFILLED (").0.contains("open, as ")

  // No message broke a rule as it came. Once they all have, people expect just what the slate says.
  expected = inbox.expectations(filed, Outbox.timeline)
  if not Book.is_settled() { return }
  expect expected.sorted() == accepted_slots(slate).sorted()
  expect Archive.saved == Book.copy_history()
  for record in offers {
    kinds = Outbox.delivered.filter(it => it.offer == record.number).map(it => it.kind)
    expect kinds.first() == :offer
    is_released =
      record.ending?.outcome == :accepted and not record.is_given_up and not audit.stands(record)
    expect kinds.has(:withdrawal) == (record.ending?.outcome is some(:withdrawn(_)) or is_released)
  }
}

fn expect_a_sound_sitting(weekend: Weekend, turns: [Turn]) {
  slate = always(() => keeps_the_rules(weekend), () => play(weekend, turns))
  expect Book.is_settled()
  expect_a_clean_close(weekend, slate)
  expect Outbox.delivered.size == Archive.saved.message_count
}

test "the rules hold at each step of any sitting" (sketch: Sketch, actions: List<Action>) {
  expect_a_sound_sitting(sketch.weekend(), actions.map(it => Turn.act(it)))
}

// Most are replies to recent offers, which are likely to be open.
fn likely_turn(edit rng: Rng) -> Turn {
  pick = u8(rng.below(8))
  match rng.below(12) {
    0..=1 => :act(:reply(:accept, pick / 2))
    2..=5 => :act(:reply(:decline, pick / 2))
    6..=7 => :act(:withdraw(pick))
    8..=9 => :act(:sign_up(pick, useful_official(edit rng)))
    10 => if pick < 4 { :block_north } else { :block_south }
    else => :unblock
  }
}

test "the rules hold at each step of a crowded sitting" (seed: u64) {
  var rng = random.new(seed)
  weekend = crowded(edit rng, 7, 6).weekend()
  expect_a_sound_sitting(weekend, List.filled_by(24, _ => likely_turn(edit rng)))
}

// There are more acceptances here, for the changes to release.
fn likely_turn_with_changes(edit rng: Rng) -> Turn {
  pick = u8(rng.below(8))
  match rng.below(12) {
    0..=3 => :act(:reply(:accept, pick))
    4..=5 => :act(:move(pick, rng.below(10), none))
    6 => :act(:move(pick, none, rng.below(3)))
    7 => :act(:add(pick, crowded(edit rng, 1, 0).fixtures[0]))
    8 if rng.below(2) == 0 => :act(:cancel(pick))
    else => likely_turn(edit rng)
  }
}

test "the rules hold at each step of a crowded sitting whose matches change" (seed: u64) {
  var rng = random.new(seed)
  weekend = crowded(edit rng, 5, 6).weekend()
  expect_a_sound_sitting(weekend, List.filled_by(30, _ => likely_turn_with_changes(edit rng)))
}

fn likely_turn_with_new_teams(edit rng: Rng) -> Turn {
  pick = u8(rng.below(6))
  match rng.below(8) {
    0 => :act(:teams(pick, rng.below(3), none))
    1 => :act(:teams(pick, none, rng.below(3)))
    2 => :act(:teams(pick, rng.below(3), rng.below(3)))
    else => likely_turn_with_changes(edit rng)
  }
}

test "the rules hold at each step of a crowded sitting whose teams change too" (seed: u64) {
  var rng = random.new(seed)
  weekend = crowded(edit rng, 5, 6).weekend()
  expect_a_sound_sitting(weekend, List.filled_by(30, _ => likely_turn_with_new_teams(edit rng)))
}

// The replies here are to any offer, even one that the saved log doesn't have.
fn expect_any_save_will_do(seed: u64) {
  var rng = random.new(seed)
  weekend = crowded(edit rng, 10, 7).weekend()
  var desk = Desk.open(Slate.new(weekend)), saves = List<History>(), events = List<Event>()
  for _ in 0..16 {
    Outbox.delivered = Book.copy_history().unsent
    :act(action) = likely_turn_with_new_teams(edit rng) else continue
    event = action.event() else continue
    saves.push(Book.copy_history())
    events.push(event)
    desk.apply(event) catch _ {}
  }

  messages = Book.copy_history().unsent
  crews = desk.close().crews
  for at, saved in saves {
    with Book = Ledger.new(saved) {
      var next = Desk.open(resume.restore(weekend, saved))
      expect Book.copy_history() == saved
      for event in events[at..] {
        next.apply(event) catch _ {}
      }

      expect Book.copy_history().unsent == messages
      expect next.close().crews == crews
    }
  }
}

test "whichever save was the last, the next run ends the same when it's given the other lines" (
  seed: u64,
) {
  expect_any_save_will_do(seed)
}

fn busy_weekend() -> Weekend {
  weekend_of(
    [
      fixture("A", hour(9), [2, 1]),
      fixture("B", hour(9, 30), home: "Town"),
      fixture("C", hour(11), [1, 1], at: 1),
    ],
    [
      official("O0", 2),
      official("O1", 2, region: "south"),
      official("O2", conflict: "Town"),
      official("O3", home: 1, region: "south"),
    ],
  )
}

test "the rules hold at each step when saves and sends fail, or come in another order" {
  weekend = busy_weekend()
  newcomer = OfficialSketch { grade: 2 }
  actions: List<Action> = [
    :reply(:accept, 0),
    :reply(:decline, 1),
    :sign_up(4, newcomer),
    :reply(:accept, 2),
    :withdraw(1),
    :reply(:decline, 0),
  ]
  turns = actions.map(it => Turn.act(it))
  slate = always(() => keeps_the_rules(weekend), () => simulate(() => play(weekend, turns)))
  expect_a_clean_close(weekend, slate)
}

test "everyone is told of a move or a call-off, when saves and sends fail or come in another order" {
  fixtures = [fixture("M0", hour(9), [1, 1]), fixture("M1", hour(12))]
  weekend = weekend_of(fixtures, [official("O0"), official("O1", region: "south")])
  turns: List<Turn> = [
    :unblock,
    :act(:reply(:accept, 0)),
    :act(:reply(:accept, 1)),
    :act(:move(0, 6, none)),
    :act(:reply(:accept, 2)),
    :act(:cancel(1)),
    :act(:reply(:accept, 0)),
  ]
  slate = always(() => keeps_the_rules(weekend), () => simulate(() => play(weekend, turns)))
  expect_a_clean_close(weekend, slate)
}

fn change_teams_after_two_accept(edit desk: Desk) {
  _ = changed.wait_until(1h, () => Book.is_settled())
  desk.hear(:reply(Reply { answer: :accept, offer: 1, official: "O0" }))
  desk.hear(:reply(Reply { answer: :accept, offer: 3, official: "O2" }))
  desk.hear(:change(:teams(TeamsEntry { name: "M0", away: "Town U12" })))
}

test "new teams take off just those with a conflict, when saves and sends fail" {
  officials = [
    official("O0", conflict: "Town"),
    official("O1", conflict: "Town U12", region: "south"),
    official("O2"),
    official("O3", region: "south"),
    official("O4"),
  ]
  weekend = weekend_of([fixture("M0", hour(9), [1, 1, 1])], officials)

  // This sitting outlasts a lost save, and a late request would then put that old log over a newer
  // one. The program couldn't tell, and a real save can't do it, as it's over when it returns.
  slate = always(
    () => keeps_the_rules(weekend),
    () => {
      simulate(
        except: [:late_request],
        () => run(Slate.new(weekend), desk => change_teams_after_two_accept(edit desk)),
      )
    },
  )

  expect slate.crews == [[:offered(3), :offered(4), :accepted(2)]]
  expect_a_clean_close(weekend, slate)
}

test "an offer is withdrawn before its official gets one that clashes with it, whatever fails" {
  fixtures = [fixture("A", hour(9)), fixture("B", hour(9), away: "Town")]
  officials = [official("O0"), official("O1", region: "south"), official("O2", conflict: "Town")]
  turns: List<Turn> = [:act(:withdraw(1))]
  weekend = weekend_of(fixtures, officials)
  expect_a_clean_close(weekend, simulate(() => play(weekend, turns)))
  expect Book.find(1)?.ending?.outcome == :withdrawn(:reassigned)
}

test "mail to a region that someone has left may come last, but can't book them twice" {
  weekend = weekend_of([fixture("A", hour(9))], [official("O0")])
  Outbox.blocked_region = "north"
  expect_a_sound_sitting(weekend, [
    :act(:withdraw(0)),
    :act(:sign_up(0, OfficialSketch { grade: 1, is_southern: true })),
    :unblock,
    :act(:reply(:accept, 0)),
  ])

  expect Outbox.delivered.map(it => "{it.region} {it.kind} {it.offer}")
    == ["south offer 2", "north offer 1", "north withdrawal 1", "south withdrawal 2"]
}

test "a region that's down holds up no other, and gets its messages in order once it's back" {
  Outbox.blocked_region = "north"
  slate = run(Slate.new(busy_weekend()), _ => {
    _ = tasks.sleep(1m)
    expect Set.of(Outbox.delivered.map(it => it.region)) == Set.of(["south"])
    Outbox.blocked_region = none
  })

  expect Book.is_settled()
  expect_a_clean_close(busy_weekend(), slate)
  expect Outbox.delivered.filter(it => it.region == "north").map(it => it.id).is_sorted()
}

test "if a region never comes back, the session ends and its messages stay in the saved log" {
  Outbox.blocked_region = "north"
  expect_a_clean_close(busy_weekend(), run(Slate.new(busy_weekend()), _ => {}))
  expect not Book.is_settled()
  expect Archive.saved.offers.all(it => it.ending is not none)
  expect Archive.saved.unsent.size + Outbox.delivered.size == Archive.saved.message_count
}

test "after a second of events, the desk lets the outbox catch up" {
  _ = run(Slate.new(busy_weekend()), desk => {
    var pacer = Pacer.new()
    _ = tasks.sleep(turn_length)
    desk.apply(:withdraw("O0")) catch _ {}
    expect not Book.is_settled()
    expect pacer.give_way() and Book.is_settled()
  })
}
