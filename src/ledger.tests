import ./samples { fixture, hour, official }

with Book = Ledger.new()

fn the_match() -> Fixture { fixture("M", hour(9), [1, 1]) }

fn offer_to(name: Str, role: Size = 0) -> Offer {
  Book.make_offer(official(name), the_match(), role)
}

test "an offer is logged with how it ended, and only a withdrawal needs a second message" {
  Book.end(offer_to("Ann"), :declined, the_match())
  Book.end(offer_to("Bo", 1), :withdrawn(:reassigned), the_match())
  expect Book.find(1)?.ending?.outcome == :declined
  expect Book.find(2)?.ending?.outcome == :withdrawn(:reassigned)
  expect Book.find(each(Int.min_value(), 0, 3)) is none

  unsent = Book.copy_history().unsent
  expect unsent.map(it => "{it.id} {it.kind} {it.offer} {it.to}")
    == ["1 offer 1 Ann", "2 offer 2 Bo", "3 withdrawal 2 Bo"]
  expect unsent[1].text
    == "Can you be assistant 1 for M, Rovers U12 v Albion U12, "
      + "Thu 1970-01-01 09:00 to 10:00, Field 0? Reply 'accept 2 Bo' or 'decline 2 Bo'."
  expect unsent[2].text == "Offer 2, for M, is withdrawn: the slate was rearranged."
}

test "an official who withdraws gives up only what they had accepted" {
  Book.end(offer_to("Ann"), :declined, the_match())
  Book.end(offer_to("Ann"), :accepted, the_match())
  Book.end(offer_to("Bo"), :accepted, the_match())
  Book.note_withdrawal("Ann")
  expect Book.copy_history().offers.map(it => it.is_given_up) == [false, true, false]
  expect Book.find(2)?.ending?.outcome == :accepted
}

test "whatever releases an acceptance first stays in the log, and only a release is told" {
  for name in ["Ann", "Bo"] { Book.end(offer_to(name), :accepted, the_match()) }
  Book.end(offer_to("Cy"), :declined, the_match())
  Book.note_withdrawal("Ann")
  Book.note_match_change(:cancel("M"), Fixture { ..the_match(), is_called_off: true }, [])
  Book.note_withdrawal("Bo")

  history = Book.copy_history()
  expect history.offers.map(it => it.is_given_up) == [true, false, false]
  expect history.offers.map(it => it.released_by()) == [none, :called_off, none]
  expect history.unsent[3..].map(it => "{it.kind} {it.offer} {it.to}: {it.text}")
    == ["withdrawal 2 Bo: Offer 2, for M, is withdrawn: the match was called off."]
}
