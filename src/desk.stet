// The assignor's desk. It applies each event to the slate, and keeps one open offer for each slot
// that's pencilled in.
import ./event { Answer, Event, Reply }
import ./ledger { Book, Disruption, Offer, Outcome, Record, Withdrawal }
import ./matcher { Matcher }
import ./resume
import ./slate {
  Slate, Slot, is_enrolled, is_impartial, keeps_acceptances, keeps_holders, names_the_conflicted,
  only_changes, only_rematched, same_accepted, same_details,
}
import ./trouble { Invalid, Stale }
import ./weekend {
  Fixture, MatchChange, Official, is_as_given, is_changed, name_key, second_spelling,
}

// It holds offers, so it can't be dropped either. Every path has to end in `close`.
pub type Desk { pub readonly slate: Slate, matcher: Matcher, pending: OpenOffers }
  claim every method except [apply, change_match] {
    identical(@slate.weekend, old @slate.weekend) and keeps_acceptances(old @slate, @slate)
  }

// These are a type of their own, so that it's plain that making or ending one can't touch the
// slate.
type OpenOffers { by_number: Map<Int, Pending> }
  claim every number, pending in @by_number { pending.offer.number == number }

type Pending { offer: Offer, slot: Slot, official: Size }

// Takes over any offers that are open in the log, and makes offers for what can be covered around
// them. The slate has to be the one that the log describes.
pub fn Desk.open(take slate: Slate) -> Desk {
  claim only_rematched(slate, result.slate)

  // The replies to those offers may be on their way, so none is ended, and each keeps its slot.
  claim Book.end never called
  claim keeps_holders(slate.crews, result.slate.crews)

  matcher = Matcher.new(slate.weekend)
  var desk = Desk { slate, matcher, pending: OpenOffers { by_number: Map() } }
  for offer in take Book.inherit_open_offers() {
    record = Book.find(offer.number) else panic("an offer is in the log")
    (slot, official) = resume.locate(desk.slate, record) else panic("the slate fits the log")
    desk.pending.hold(Pending { offer, slot, official })
  }

  desk.matcher.fill_in(edit desk.slate)
  desk.pending.make_missing(desk.slate)
  desk
}

// Withdraws every offer that's still open. Returns the slate as it stood, so that a report can say
// who didn't reply.
pub fn Desk.close(take self) -> Slate {
  claim identical(result, old @slate)
  claim before Book.end(_, outcome) { outcome is :withdrawn(_) }

  Desk { slate, pending, .. } = take self
  for _, unanswered in take pending.by_number {
    Pending { offer, slot, .. } = take unanswered
    Book.end(take offer, :withdrawn(:no_reply), slate.weekend.fixtures[slot.fixture])
  }

  slate
}

// Fails with Stale or Invalid, and changes nothing, if the event can't be applied.
pub fn Desk.apply(edit self, event: Event) {
  claim if fails { identical(@slate, old @slate) }

  // Nor does it change the log, from which all messages come.
  claim if fails {
    Book.note_sign_up never called
      and Book.note_withdrawal never called
      and Book.note_match_change never called
      and Book.make_offer never called
      and Book.end never called
  }

  claim event is :change(_)
    or (identical(@slate.weekend, old @slate.weekend) and keeps_acceptances(old @slate, @slate))

  // Nobody joins the roster under a name that's like someone else's, even someone who has left.
  claim every o in (old @slate.roster).size..@slate.roster.size {
    every p in 0..o {
      name_key(@slate.roster[p].official.name) != name_key(@slate.roster[o].official.name)
    }
  }

  // An accepted slot changes only if this event is its own official's withdrawal, or it moves or
  // calls off that very match, or gives it a team that its official has a conflict with.
  claim every f, crew in old @slate.crews {
    every r, seat in crew {
      if seat is :accepted(o) {
        @slate.crews[f][r] == seat
          or (event is :withdraw(name) and name == (old @slate.roster)[o].official.name)
          or (event is :change(change)
            and change is not :add(_)
            and change.match_name() == (old @slate.weekend.fixtures)[f].name
            and (change is not :teams(_)
              or not is_impartial(@slate.roster[o].official, @slate.weekend.fixtures[f])))
      }
    }
  }

  // New teams change no match's time, venue, grades or place in the list, and no decline.
  claim if event is :change(:teams(_)) {
    identical(@slate.declines, old @slate.declines)
      and @slate.weekend.fixtures.size == (old @slate.weekend.fixtures).size
      and every f, was in old @slate.weekend.fixtures {
        is_same_but_for_teams(was, @slate.weekend.fixtures[f])
      }
  }

  // Nobody is left booked for a match that isn't as it was when they accepted, but for new teams.
  claim every f, crew in @slate.crews {
    if any seat in crew { seat is :accepted(_) } {
      f < (old @slate.crews).size
        and (event is :change(:teams(_))
          or identical(@slate.weekend.fixtures[f], (old @slate.weekend.fixtures)[f]))
    }
  }

  // The log says that someone answered, signed up or withdrew only if this event says so.
  claim before Book.end(offer, outcome) {
    match outcome {
      :accepted =>
        event is :reply(reply) and reply.answer is :accept and reply.offer == offer.number
      :declined =>
        event is :reply(reply) and reply.answer is :decline and reply.offer == offer.number
      :withdrawn(_) => true
    }
  }

  claim before Book.note_sign_up(official) {
    event is :sign_up(given) and is_as_given(given, official)
  }

  claim before Book.note_withdrawal(name) { event is :withdraw(given) and given == name }
  claim before Book.note_match_change(change, fixture, _) {
    event is :change(given) and given == change and fixture.name == change.match_name()
  }

  claim if succeeds {
    match event {
      :reply(_) => Book.end(outcome: :accepted) called or Book.end(outcome: :declined) called
      :sign_up(_) => Book.note_sign_up called
      :withdraw(_) => Book.note_withdrawal called
      :change(_) => Book.note_match_change called
    }
  }

  // A reply counts only if the log has that offer as open, and as made to its sender.
  claim if succeeds and event is :reply(reply) {
    any Book.find(number) returned some(record) {
      number == reply.offer and record.official == reply.official and is_open(record)
    }
  }

  claim if succeeds {
    match event {
      :reply(reply) => identical(@slate.roster, old @slate.roster)
        and (old @pending.by_number).get(reply.offer) is some(pending)
        and is_answered(old @slate, @slate, pending.slot, reply.answer)
      :sign_up(given) => has_signed_up(old @slate, @slate, given)
      :withdraw(name) => has_withdrawn(old @slate, @slate, name)
      :change(change) => has_changed(old @slate, @slate, change)
    }
  }

  // Other tasks save the log and send its messages. They mustn't see a reply without the offers
  // that it reopens, or an official's withdrawal while their offers still stand.
  atomic Book {
    match event {
      :reply(reply) => @apply_reply(reply)
      :sign_up(official) => @sign_up(official)
      :withdraw(name) => @withdraw(name)
      :change(change) => @change_match(change)
    }
  }
}

spec fn is_open(record: Record) -> Bool { record.ending is none and record.voided_by is none }

spec fn is_same_but_for_teams(was: Fixture, now: Fixture) -> Bool {
  identical(now, Fixture { ..was, home: now.home, away: now.away })
}

// An acceptance fixes the slot with whoever was offered it. A decline rules them out of the match.
spec fn is_answered(before: Slate, after: Slate, slot: Slot, answer: Answer) -> Bool {
  before.has(slot) and before.seat(slot) is :offered(official) and match answer {
    :accept =>
      only_changes(before.crews, after.crews, slot) and after.seat(slot) == :accepted(official)
    :decline =>
      same_accepted(before.crews, after.crews) and after.declines.has((official, slot.fixture))
  }
}

spec fn has_signed_up(before: Slate, after: Slate, given: Official) -> Bool {
  same_accepted(before.crews, after.crews) and any member in after.roster {
    is_as_given(given, member.official)
      and is_enrolled(before.roster, after.roster, member.official)
  }
}

spec fn has_withdrawn(before: Slate, after: Slate, name: Str) -> Bool {
  same_details(before.roster, after.roster)
    and before.find_official(name) is some(at)
    and every o, member in after.roster {
      member.has_left == (o == at or before.roster[o].has_left)
    }
}

spec fn has_changed(before: Slate, after: Slate, change: MatchChange) -> Bool {
  identical(after.roster, before.roster) and any at in 0..after.crews.size {
    is_changed(before.weekend, after.weekend, change, at)
      and every pair in before.declines { pair.1 == at or after.declines.has(pair) }
  }
}

fn Desk.apply_reply(edit self, reply: Reply) {
  claim if fails { identical(@slate, old @slate) }
  claim if succeeds {
    (old @pending.by_number).get(reply.offer) is some(pending)
      and is_answered(old @slate, @slate, pending.slot, reply.answer)
  }

  check_reply(reply, Book.find(reply.offer))
  match reply.answer {
    // An acceptance frees nobody, so there's nothing to rematch.
    :accept => @slate.accept(@pending.end(@slate, reply.offer, :accepted))
    :decline => {
      @slate.decline(@pending.end(@slate, reply.offer, :declined))
      @rematch()
    }
  }
}

fn check_reply(reply: Reply, found: Record?) {
  // Only the official who has an open offer can answer it.
  claim succeeds == (found is some(it) and it.official == reply.official and is_open(it))

  record = found else fail Invalid { message: "there's no offer {reply.offer}" }
  if record.official != reply.official {
    fail Invalid { message: "offer {reply.offer} wasn't made to {reply.official}" }
  }

  if record.voided_by is some(it) {
    fail Stale { message: "offer {reply.offer} is from before {record.fixture} {it.happened}" }
  }

  ending = record.ending else return
  message = "offer {reply.offer} was already {ending.outcome.word()}"
  match (ending.outcome, reply.answer) {
    (:withdrawn(_), _) | (:accepted, :accept) | (:declined, :decline) => fail Stale { message }
    (:accepted, :decline) | (:declined, :accept) => fail Invalid { message }
  }
}

fn Desk.sign_up(edit self, details: Official) {
  claim if succeeds {
    has_signed_up(old @slate, @slate, details)
  } else {
    identical(@slate, old @slate)
  }

  // This isn't the slate's rule, since an older log may have two spellings, and has to open.
  if @slate.find_official(details.name) is none and @slate.find_alike(details.name) is some(known) {
    fail second_spelling(details.name, @slate.roster[known].official.name)
  }

  official = @slate.weekend.admit(details)
  if not @slate.sign_up(official) {
    fail Invalid { message: "{official.name} has already signed up" }
  }

  Book.note_sign_up(official)
  @rematch()
}

fn Desk.withdraw(edit self, name: Str) {
  claim if succeeds {
    has_withdrawn(old @slate, @slate, name)
  } else {
    identical(@slate, old @slate)
  }

  official = @slate.find_official(name)
    else fail Invalid { message: "there's no official named {name}" }
  if @slate.roster[official].has_left { fail Stale { message: "{name} has already withdrawn" } }

  @slate.remove_official(official)
  Book.note_withdrawal(name)
  @pending.withdraw_where(@slate, :official_left, it => it.official == official)
  @rematch()
}

fn Desk.change_match(edit self, change: MatchChange) {
  claim if succeeds {
    has_changed(old @slate, @slate, change)
  } else {
    identical(@slate, old @slate)
  }

  claim if succeeds {
    Book.note_match_change called
  } else {
    Book.note_match_change never called and Book.make_offer never called and Book.end never called
  }

  claim before Book.note_match_change(_, fixture, conflicted) {
    names_the_conflicted(conflicted, old @slate.roster, fixture)
  }

  changed = @slate.change_match(change)
  @matcher.update(@slate.weekend, changed)

  why = Disruption.of(change).withdrawal
  @pending.withdraw_where(@slate, why, it => @slate.seat(it.slot) is :vacant)
  fixture = @slate.weekend.fixtures[changed]
  Book.note_match_change(change, fixture, @slate.conflicted(fixture))
  @rematch(if change is :move(_) { changed } else { none })
}

// Offers follow only the outcome of all the paths, so nobody hears of a slot that one path gave
// them and the next took away. Withdrawals go first, so nobody ever holds two offers that clash.
fn Desk.rematch(edit self, just_moved: Size? = none) {
  claim only_rematched(old @slate, @slate)

  @matcher.rematch(edit @slate, just_moved)
  @pending.withdraw_where(@slate, :reassigned, it => @slate.seat(it.slot) != :offered(it.official))
  @pending.make_missing(@slate)
}

fn OpenOffers.withdraw_where(
  edit self,
  slate: Slate,
  why: Withdrawal,
  is_wanted: fn(Pending) -> Bool,
) {
  var numbers = List<Int>()
  for number, pending in @by_number {
    if is_wanted(pending) { numbers.push(number) }
  }

  for number in numbers.sorted() { _ = @end(slate, number, :withdrawn(why)) }
}

// Makes an offer for each slot that's pencilled in and has none.
fn OpenOffers.make_missing(edit self, slate: Slate) {
  var on_offer = Set<Slot>()
  for _, pending in @by_number { on_offer.add(pending.slot) }
  for fixture in 0..slate.crews.size {
    for role in 0..slate.crews[fixture].size {
      slot = Slot { fixture, role }
      if slate.seat(slot) is :offered(official) and not on_offer.has(slot) {
        @make(slate, slot, official)
      }
    }
  }
}

fn OpenOffers.make(edit self, slate: Slate, slot: Slot, official: Size) {
  proved require slate.has(slot) and slate.seat(slot) == :offered(official)

  claim before Book.make_offer(person, fixture, role) {
    identical(person, slate.roster[official].official)
      and identical(fixture, slate.weekend.fixtures[slot.fixture])
      and role == slot.role
  }

  fixture = slate.weekend.fixtures[slot.fixture]
  offer = Book.make_offer(slate.roster[official].official, fixture, slot.role)
  @hold(Pending { offer, slot, official })
}

fn OpenOffers.hold(edit self, take pending: Pending) {
  number = pending.offer.number
  if take @by_number.put(number, pending) is some(_twin) {
    panic("two offers have the same number")
  }
}

// Returns the slot that the offer was for.
fn OpenOffers.end(edit self, slate: Slate, number: Int, outcome: Outcome) -> Slot {
  claim (old @by_number).get(number) is some(pending) and result == pending.slot

  Pending { offer, slot, .. } = @by_number.swap_remove(number) else panic("the offer is open")
  Book.end(take offer, outcome, slate.weekend.fixtures[slot.fixture])
  slot
}
