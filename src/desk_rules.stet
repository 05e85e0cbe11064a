// The rules that `Desk.apply` keeps, in the order of its claims. `before` and `after` are the slate
// on each side of one event. Some overlap, as their comments say, but none follows from the others.
part of desk

// The event has done what it says, to the offer, the official or the match that it names.
spec fn has_applied(before: Slate, after: Slate, open: OpenOffers, event: Event) -> Bool {
  match event {
    :reply(reply) => identical(after.roster, before.roster)
      and open.by_number.get(reply.offer) is some(pending)
      and is_answered(before, after, pending.slot, reply.answer)
    :sign_up(given) => has_signed_up(before, after, given)
    :withdraw(name) => has_withdrawn(before, after, name)
    :change(change) => has_changed(before, after, change)
  }
}

// An acceptance fixes the slot with whoever was offered it. A decline rules them out of the match.
spec fn is_answered(before: Slate, after: Slate, slot: Slot, answer: Answer) -> Bool {
  before.has(slot) and before.seat(slot) is :offered(official) and match answer {
    :accept =>
      only_changes(before.crews, after.crews, slot) and after.seat(slot) == :accepted(official)
    :decline =>
      same_accepted(before.crews, after.crews) and after.declines.has((official, slot.fixture))
  }
}

spec fn has_signed_up(before: Slate, after: Slate, given: Official) -> Bool {
  same_accepted(before.crews, after.crews) and any member in after.roster {
    is_as_given(given, member.official)
      and is_enrolled(before.roster, after.roster, member.official)
  }
}

spec fn has_withdrawn(before: Slate, after: Slate, name: Str) -> Bool {
  same_details(before.roster, after.roster)
    and before.find_official(name) is some(at)
    and every o, member in after.roster {
      member.has_left == (o == at or before.roster[o].has_left)
    }
}

spec fn has_changed(before: Slate, after: Slate, change: MatchChange) -> Bool {
  identical(after.roster, before.roster) and any at in 0..after.crews.size {
    is_changed(before.weekend, after.weekend, change, at)
      and every pair in before.declines { pair.1 == at or after.declines.has(pair) }
  }
}

// A reply, a sign-up or a withdrawal changes no match, and frees no accepted slot unless its
// official has left. `has_applied` says nothing of the matches for those three.
spec fn only_match_changes_touch_matches(before: Slate, after: Slate, event: Event) -> Bool {
  event is :change(_)
    or (identical(after.weekend, before.weekend) and keeps_acceptances(before, after))
}

// New teams change no match's time, venue, grades or place in the list, and no decline.
// `has_changed` says all of that too, but for the declines.
spec fn new_teams_change_only_teams(before: Slate, after: Slate, event: Event) -> Bool {
  if event is :change(:teams(_)) {
    identical(after.declines, before.declines)
      and after.weekend.fixtures.size == before.weekend.fixtures.size
      and every f, was in before.weekend.fixtures {
        is_same_but_for_teams(was, after.weekend.fixtures[f])
      }
  }
}

spec fn is_same_but_for_teams(was: Fixture, now: Fixture) -> Bool {
  identical(now, Fixture { ..was, home: now.home, away: now.away })
}

// An accepted slot changes only if this event is its own official's withdrawal, or it moves or
// calls off that very match, or gives it a team that its official has a conflict with. The rules
// above cover the other events, but only this one protects acceptances from a change to a match.
spec fn releases_only_for_cause(before: Slate, after: Slate, event: Event) -> Bool {
  every f, crew in before.crews {
    every r, seat in crew {
      if seat is :accepted(o) {
        after.crews[f][r] == seat
          or (event is :withdraw(name) and name == before.roster[o].official.name)
          or (event is :change(change)
            and change is not :add(_)
            and change.match_name() == before.weekend.fixtures[f].name
            and (change is not :teams(_)
              or not is_impartial(after.roster[o].official, after.weekend.fixtures[f])))
      }
    }
  }
}

// Nobody is left booked for a match that isn't as it was when they accepted, but for new teams. So
// a move or a call-off has to release what the rule above only lets it.
spec fn bookings_are_as_accepted(before: Slate, after: Slate, event: Event) -> Bool {
  every f, crew in after.crews {
    if any seat in crew { seat is :accepted(_) } {
      f < before.crews.size
        and (event is :change(:teams(_))
          or identical(after.weekend.fixtures[f], before.weekend.fixtures[f]))
    }
  }
}

// Nobody joins the roster under a name that's like someone else's, even someone who has left.
spec fn newcomers_have_new_names(before: Slate, after: Slate) -> Bool {
  every o in before.roster.size..after.roster.size {
    every p in 0..o {
      name_key(after.roster[p].official.name) != name_key(after.roster[o].official.name)
    }
  }
}

// A line that's skipped or ignored leaves the log alone, and so queues no message.
spec fn has_logged_nothing() -> Bool {
  Book.note_sign_up never called
    and Book.note_withdrawal never called
    and Book.note_match_change never called
    and Book.make_offer never called
    and Book.end never called
}

// A line that counts is in the log.
spec fn has_logged(event: Event) -> Bool {
  match event {
    :reply(_) => Book.end(outcome: :accepted) called or Book.end(outcome: :declined) called
    :sign_up(_) => Book.note_sign_up called
    :withdraw(_) => Book.note_withdrawal called
    :change(_) => Book.note_match_change called
  }
}

// A reply counts only if the log has that offer as open, and as made to its sender.
spec fn was_open_to_its_sender(reply: Reply) -> Bool {
  any Book.find(number) returned some(record) {
    number == reply.offer and record.official == reply.official and is_open(record)
  }
}

spec fn is_open(record: Record) -> Bool { record.ending is none and record.voided_by is none }

// The log says that someone answered an offer only if this event is that very answer.
spec fn allows_ending(event: Event, offer: Int, outcome: Outcome) -> Bool {
  match outcome {
    :accepted => event is :reply(reply) and reply.answer is :accept and reply.offer == offer
    :declined => event is :reply(reply) and reply.answer is :decline and reply.offer == offer
    :withdrawn(_) => true
  }
}
