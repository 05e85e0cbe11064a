// The assignor's desk. It applies each event to the slate, and keeps one open offer for each slot
// that's pencilled in.
part desk_rules

import ./event { Answer, Event, Reply }
import ./ledger { Book, Disruption, Offer, Outcome, Record, Withdrawal }
import ./matcher { Matcher }
import ./resume
import ./slate {
  Slate, Slot, is_enrolled, is_impartial, keeps_acceptances, keeps_holders, names_the_conflicted,
  only_changes, only_rematched, same_accepted, same_details,
}
import ./trouble { Invalid, Stale }
import ./weekend {
  Fixture, MatchChange, Official, is_as_given, is_changed, name_key, second_spelling,
}

// It holds offers, so it can't be dropped either. Every path has to end in `close`.
pub type Desk { pub readonly slate: Slate, matcher: Matcher, pending: OpenOffers }
  claim every method except [apply, change_match] {
    identical(@slate.weekend, old @slate.weekend) and keeps_acceptances(old @slate, @slate)
  }

// These are a type of their own, so that it's plain that making or ending one can't touch the
// slate.
type OpenOffers { by_number: Map<Int, Pending> }
  claim every number, pending in @by_number { pending.offer.number == number }

type Pending { offer: Offer, slot: Slot, official: Size }

// Takes over any offers that are open in the log, and makes offers for what can be covered around
// them. The slate has to be the one that the log describes.
pub fn Desk.open(take slate: Slate) -> Desk {
  claim only_rematched(slate, result.slate)

  // The replies to those offers may be on their way, so none is ended, and each keeps its slot.
  claim Book.end never called
  claim keeps_holders(slate.crews, result.slate.crews)

  matcher = Matcher.new(slate.weekend)
  var desk = Desk { slate, matcher, pending: OpenOffers { by_number: Map() } }
  for offer in take Book.inherit_open_offers() {
    record = Book.find(offer.number) else panic("an offer is in the log")
    (slot, official) = resume.locate(desk.slate, record) else panic("the slate fits the log")
    desk.pending.hold(Pending { offer, slot, official })
  }

  desk.matcher.fill_in(edit desk.slate)
  desk.pending.make_missing(desk.slate)
  desk
}

// Withdraws every offer that's still open. Returns the slate as it stood, so that a report can say
// who didn't reply.
pub fn Desk.close(take self) -> Slate {
  claim identical(result, old @slate)
  claim before Book.end(_, outcome) { outcome is :withdrawn(_) }

  Desk { slate, pending, .. } = take self
  for _, unanswered in take pending.by_number {
    Pending { offer, slot, .. } = take unanswered
    Book.end(take offer, :withdrawn(:no_reply), slate.weekend.fixtures[slot.fixture])
  }

  slate
}

// Fails with Stale or Invalid, and changes nothing, if the event can't be applied. The rules that
// these claims name are in desk_rules.stet.
pub fn Desk.apply(edit self, event: Event) {
  // The slate. The first two say what the event does, and the rest what it must never do.
  claim if fails { identical(@slate, old @slate) }
  claim if succeeds { has_applied(old @slate, @slate, old @pending, event) }
  claim only_match_changes_touch_matches(old @slate, @slate, event)
  claim new_teams_change_only_teams(old @slate, @slate, event)
  claim releases_only_for_cause(old @slate, @slate, event)
  claim bookings_are_as_accepted(old @slate, @slate, event)
  claim newcomers_have_new_names(old @slate, @slate)

  // The log, from which all messages come. It has each event that counts, and no other.
  claim if fails { has_logged_nothing() }
  claim if succeeds { has_logged(event) }
  claim if succeeds and event is :reply(reply) { was_open_to_its_sender(reply) }
  claim before Book.end(offer, outcome) { allows_ending(event, offer.number, outcome) }
  claim before Book.note_sign_up(official) {
    event is :sign_up(given) and is_as_given(given, official)
  }

  claim before Book.note_withdrawal(name) { event is :withdraw(given) and given == name }
  claim before Book.note_match_change(change, fixture, _) {
    event is :change(given) and given == change and fixture.name == change.match_name()
  }

  // Other tasks save the log and send its messages. They mustn't see a reply without the offers
  // that it reopens, or an official's withdrawal while their offers still stand.
  atomic Book {
    match event {
      :reply(reply) => @apply_reply(reply)
      :sign_up(official) => @sign_up(official)
      :withdraw(name) => @withdraw(name)
      :change(change) => @change_match(change)
    }
  }
}

fn Desk.apply_reply(edit self, reply: Reply) {
  claim if fails { identical(@slate, old @slate) }
  claim if succeeds {
    (old @pending.by_number).get(reply.offer) is some(pending)
      and is_answered(old @slate, @slate, pending.slot, reply.answer)
  }

  check_reply(reply, Book.find(reply.offer))
  match reply.answer {
    // An acceptance frees nobody, so there's nothing to rematch.
    :accept => @slate.accept(@pending.end(@slate, reply.offer, :accepted))
    :decline => {
      @slate.decline(@pending.end(@slate, reply.offer, :declined))
      @rematch()
    }
  }
}

fn check_reply(reply: Reply, found: Record?) {
  // Only the official who has an open offer can answer it.
  claim succeeds == (found is some(it) and it.official == reply.official and is_open(it))

  record = found else fail Invalid { message: "there's no offer {reply.offer}" }
  if record.official != reply.official {
    fail Invalid { message: "offer {reply.offer} wasn't made to {reply.official}" }
  }

  if record.voided_by is some(it) {
    fail Stale { message: "offer {reply.offer} is from before {record.fixture} {it.happened}" }
  }

  ending = record.ending else return
  message = "offer {reply.offer} was already {ending.outcome.word()}"
  match (ending.outcome, reply.answer) {
    (:withdrawn(_), _) | (:accepted, :accept) | (:declined, :decline) => fail Stale { message }
    (:accepted, :decline) | (:declined, :accept) => fail Invalid { message }
  }
}

fn Desk.sign_up(edit self, details: Official) {
  claim if succeeds {
    has_signed_up(old @slate, @slate, details)
  } else {
    identical(@slate, old @slate)
  }

  claim newcomers_have_new_names(old @slate, @slate)

  // This isn't the slate's rule, since an older log may have two spellings, and has to open.
  if @slate.find_official(details.name) is none and @slate.find_alike(details.name) is some(known) {
    fail second_spelling(details.name, @slate.roster[known].official.name)
  }

  official = @slate.weekend.admit(details)
  if not @slate.sign_up(official) {
    fail Invalid { message: "{official.name} has already signed up" }
  }

  Book.note_sign_up(official)
  @rematch()
}

fn Desk.withdraw(edit self, name: Str) {
  claim if succeeds {
    has_withdrawn(old @slate, @slate, name)
  } else {
    identical(@slate, old @slate)
  }

  official = @slate.find_official(name)
    else fail Invalid { message: "there's no official named {name}" }
  if @slate.roster[official].has_left { fail Stale { message: "{name} has already withdrawn" } }

  @slate.remove_official(official)
  Book.note_withdrawal(name)
  @pending.withdraw_where(@slate, :official_left, it => it.official == official)
  @rematch()
}

fn Desk.change_match(edit self, change: MatchChange) {
  claim if succeeds {
    has_changed(old @slate, @slate, change)
  } else {
    identical(@slate, old @slate)
  }

  claim if succeeds {
    Book.note_match_change called
  } else {
    Book.note_match_change never called and Book.make_offer never called and Book.end never called
  }

  claim before Book.note_match_change(_, fixture, conflicted) {
    names_the_conflicted(conflicted, old @slate.roster, fixture)
  }

  changed = @slate.change_match(change)
  @matcher.update(@slate.weekend, changed)

  why = Disruption.of(change).withdrawal
  @pending.withdraw_where(@slate, why, it => @slate.seat(it.slot) is :vacant)
  fixture = @slate.weekend.fixtures[changed]
  Book.note_match_change(change, fixture, @slate.conflicted(fixture))
  @rematch(if change is :move(_) { changed } else { none })
}

// Offers follow only the outcome of all the paths, so nobody hears of a slot that one path gave
// them and the next took away. Withdrawals go first, so nobody ever holds two offers that clash.
fn Desk.rematch(edit self, just_moved: Size? = none) {
  claim only_rematched(old @slate, @slate)

  @matcher.rematch(edit @slate, just_moved)
  @pending.withdraw_where(@slate, :reassigned, it => @slate.seat(it.slot) != :offered(it.official))
  @pending.make_missing(@slate)
}

fn OpenOffers.withdraw_where(
  edit self,
  slate: Slate,
  why: Withdrawal,
  is_wanted: fn(Pending) -> Bool,
) {
  var numbers = List<Int>()
  for number, pending in @by_number {
    if is_wanted(pending) { numbers.push(number) }
  }

  for number in numbers.sorted() { _ = @end(slate, number, :withdrawn(why)) }
}

// Makes an offer for each slot that's pencilled in and has none.
fn OpenOffers.make_missing(edit self, slate: Slate) {
  var on_offer = Set<Slot>()
  for _, pending in @by_number { on_offer.add(pending.slot) }
  for fixture in 0..slate.crews.size {
    for role in 0..slate.crews[fixture].size {
      slot = Slot { fixture, role }
      if slate.seat(slot) is :offered(official) and not on_offer.has(slot) {
        @make(slate, slot, official)
      }
    }
  }
}

fn OpenOffers.make(edit self, slate: Slate, slot: Slot, official: Size) {
  proved require slate.has(slot) and slate.seat(slot) == :offered(official)

  claim before Book.make_offer(person, fixture, role) {
    identical(person, slate.roster[official].official)
      and identical(fixture, slate.weekend.fixtures[slot.fixture])
      and role == slot.role
  }

  fixture = slate.weekend.fixtures[slot.fixture]
  offer = Book.make_offer(slate.roster[official].official, fixture, slot.role)
  @hold(Pending { offer, slot, official })
}

fn OpenOffers.hold(edit self, take pending: Pending) {
  number = pending.offer.number
  if take @by_number.put(number, pending) is some(_twin) {
    panic("two offers have the same number")
  }
}

// Returns the slot that the offer was for.
fn OpenOffers.end(edit self, slate: Slate, number: Int, outcome: Outcome) -> Slot {
  claim (old @by_number).get(number) is some(pending) and result == pending.slot

  Pending { offer, slot, .. } = @by_number.swap_remove(number) else panic("the offer is open")
  Book.end(take offer, outcome, slate.weekend.fixtures[slot.fixture])
  slot
}
