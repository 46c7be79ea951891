// The card under the sugar bowl.
import ./play { card_name, first_visit, follow_hints, full_table, jetty, say }
import ./sitting { Sitting }
import ./worst_days { WorstDay }

fn first_visit_with(day: WorstDay) -> Sitting {
  first_visit(
    List.filled_by(20, seed => seed).find_where(seed => worst_days.choose(seed) == day)
      else panic("some small seed has each day")
  )
}

test "the worst day stays under the sugar bowl until three tales are settled" {
  var sitting = first_visit_with(each(WorstDay.all))
  expect say(edit sitting, "what's under the sugar bowl?").contains("a few of the others first")
  _ = follow_hints(edit sitting, "turns over the worst day")
  expect sitting.kitchen.settled_count() == 3

  before = copy sitting.kitchen
  expect say(edit sitting, "swap the worst day").contains("She's not having this one.")
  expect sitting.kitchen == before
}

test "settling a card again doesn't count, and the worst day comes out only once" {
  var sitting = first_visit()
  for settled in 1..=5 {
    _ = follow_hints(edit sitting, "What happened")
    expect say(edit sitting, "compare the bicycle; what happened?").contains("What happened")
    expect sitting.kitchen.settled_count() == settled
    expect sitting.kitchen.deck.size == if settled < 3 { 4 } else { 5 }
  }
}

test "my memory counts as one of the three" {
  var sitting = first_visit()
  _ = say(edit sitting, "{jetty}; come back; come back; come back")
  _ = follow_hints(edit sitting, "It was you.")
  _ = follow_hints(edit sitting, "turns over the worst day")
  expect sitting.kitchen.settled_count() == 3
}

test "the worst day is the card being talked about as it comes out" {
  var sitting = first_visit_with(each(WorstDay.all))
  _ = follow_hints(edit sitting, "turns over the worst day")
  expect say(edit sitting, "compare it").starts_with("You lay the two tellings of the worst day")
}

test "the carrier says why only when the tiles match and she's had her tea" {
  (day, reason) =
    each((WorstDay.ice, "I wasn't going to lose two."), (WorstDay.home, "What's seventy years?"))
  var sitting = first_visit_with(day)
  _ = follow_hints(edit sitting, "why are they all mine?")
  expect not say(edit sitting, "why?").contains(reason)
  expect say(edit sitting, "pour {day.carrier.title} tea; why did you take the blame?")
    .contains(reason)
  expect say(edit sitting, "why?").contains("It's been said now")
  expect say(edit sitting, "ask about the worst day")
    .contains("{day.carrier.title}: It happened to her.")
  expect say(edit sitting, "come back").contains("back her worst day")
}

test "the picnic isn't given away for the worst day" {
  var sitting = full_table(7)
  before = copy sitting.kitchen
  expect say(edit sitting, "swap the picnic for the worst day")
    == "Nell: No. Any of the others. She's not having this one."
  expect sitting.kitchen == before
}

test "a trade that names the worst day is refused just as \"swap the worst day\" is" {
  set_time_limit(120s)
  var sitting = first_visit(7)
  for card in ["the bicycle", "the picnic", "the sledge"] {
    _ = say(edit sitting, "compare {card}; thank them; coax them; coax them")
  }

  if each(false, true) { _ = follow_hints(edit sitting, "What happened") }
  var refused = copy sitting
  refusal = say(edit refused, "swap the worst day")
  for card in sitting.kitchen.deck.map(card_name) {
    for line in [
      "swap {card} for the worst day",
      "swap the worst day for {card}",
      "swap it for {card}",
      "trade {card} for the scarf",
      "give {card} to Nell and the worst day to Birdie",
      "give Nell the worst day and {card}",
    ] {
      var after = copy sitting
      expect (line, say(edit after, line)) == (line, refusal)
      expect after == refused and after.kitchen == sitting.kitchen
    }
  }
}
