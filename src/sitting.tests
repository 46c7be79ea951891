import ./play { first_visit, follow_hints, full_table, jetty, say }

test "tea takes a sister from prickly to fond, to giddy, to wistful" {
  var sitting = first_visit()
  for mood in [Mood.fond, :giddy, :wistful, :fond] {
    expect say(edit sitting, "pour Nell a cup of tea").contains("Nell is {mood}.")
    expect sitting.kitchen.mood(:nell) == mood and sitting.kitchen.mood(:birdie) == :wistful
  }
}

test "a treat for nobody in particular is for both" {
  (line, mood) = each(
    ("pour tea", Mood.fond),
    ("pass the biscuits", Mood.giddy),
    ("thank you", Mood.fond),
    ("hum a song", Mood.wistful),
  )
  var sitting = first_visit()
  expect say(edit sitting, line).ends_with("They are both {mood}.")
}

test "each treat turns the mood of the sister that it's for, and no other" {
  (setup, before) = each(
    ("doubt the jam tart", Mood.prickly),
    ("hum to Nell", Mood.wistful),
    ("thank Nell", Mood.fond),
    ("give Nell a biscuit", Mood.giddy),
  )
  (line, after) = each(
    ("give Nell a biscuit", Mood.giddy),
    ("sing to Nell", Mood.wistful),
    ("hug Nell", Mood.fond),
  )
  var sitting = first_visit()
  _ = say(edit sitting, "the picnic; {setup}")
  expect sitting.kitchen.mood(:nell) == before
  expect say(edit sitting, line).contains("Nell is {after}.")
  expect sitting.kitchen.mood(:nell) == after and sitting.kitchen.mood(:birdie) == :wistful
  expect sitting.kitchen.deck == first_visit().kitchen.deck
}

test "a wistful sister moves the picnic to autumn" (seed: Int) {
  var sitting = first_visit(seed)
  answer = say(edit sitting, "give the picnic to Birdie")
  expect answer.contains("[ autumn ]") and answer.contains("^ wistful")
  expect answer.contains("Birdie: Oh, my picnic!") and answer.contains(", in autumn, ")
  expect say(edit sitting, "come back")
    .contains("Birdie took the picnic, feeling wistful, and put autumn in it")
}

test "the giver catches a true tile that only the receiver had" {
  var sitting = first_visit()
  answer = say(edit sitting, "give Birdie the picnic; hum to Nell; pass it back")
  expect answer.contains("Nobody else was holding high summer. Birdie catches it")
  expect sitting.kitchen.deck[1].card.told_by(:birdie).season == "high summer"
}

test "a swap sends one card each way" {
  var sitting = first_visit()
  _ = say(edit sitting, each("the picnic; suggest a swap", "swap the picnic for the sledge"))
  expect sitting.kitchen.deck[1].card.holder == :birdie
  expect sitting.kitchen.hand(:nell).size == first_visit().kitchen.hand(:nell).size
}

test "a sister with no cards can still be swapped with" {
  var sitting = first_visit()
  _ = say(edit sitting, "give Birdie the picnic; give Birdie the kiss")
  expect say(edit sitting, "look").contains("Her hands are empty")
  expect say(edit sitting, "swap").contains("charity") and sitting.kitchen.hand(:nell).size == 1
}

test "a card isn't given to the sister who has it" {
  var sitting = first_visit()
  expect say(edit sitting, "give the picnic to Nell").contains("I have the picnic already")
  expect sitting.kitchen == first_visit().kitchen
}

fn first_visit_with(day: WorstDay) -> Sitting {
  first_visit(
    List.filled_by(20, seed => seed).find_where(seed => worst_days.choose(seed) == day)
      else panic("some small seed has each day")
  )
}

test "the worst day stays under the sugar bowl until three tales are settled" {
  var sitting = first_visit_with(each(WorstDay.all))
  expect say(edit sitting, "what's under the sugar bowl?").contains("a few of the others first")
  _ = follow_hints(edit sitting, "turns over the worst day")
  expect sitting.kitchen.settled_count() == 3

  before = copy sitting.kitchen
  expect say(edit sitting, "swap the worst day").contains("She's not having this one.")
  expect sitting.kitchen == before
}

test "settling a card again doesn't count, and the worst day comes out only once" {
  var sitting = first_visit()
  for settled in 1..=5 {
    _ = follow_hints(edit sitting, "What happened")
    expect say(edit sitting, "compare the bicycle; what happened?").contains("What happened")
    expect sitting.kitchen.settled_count() == settled
    expect sitting.kitchen.deck.size == if settled < 3 { 4 } else { 5 }
  }
}

test "my memory counts as one of the three" {
  var sitting = first_visit()
  _ = say(edit sitting, "{jetty}; come back; come back; come back")
  _ = follow_hints(edit sitting, "It was you.")
  _ = follow_hints(edit sitting, "turns over the worst day")
  expect sitting.kitchen.settled_count() == 3
}

test "the carrier says why only when the tiles match and she's had her tea" {
  (day, reason) =
    each((WorstDay.ice, "I wasn't going to lose two."), (WorstDay.home, "What's seventy years?"))
  var sitting = first_visit_with(day)
  _ = follow_hints(edit sitting, "why are they all mine?")
  expect not say(edit sitting, "why?").contains(reason)
  expect say(edit sitting, "pour {day.carrier.title} tea; why did you take the blame?")
    .contains(reason)
  expect say(edit sitting, "why?").contains("It's been said now")
  expect say(edit sitting, "ask about the worst day")
    .contains("{day.carrier.title}: It happened to her.")
  expect say(edit sitting, "come back").contains("back her worst day")
}

test "a trade that names who has the card is made" {
  var sitting = first_visit(7)
  line = each(
    "Ask Nell to give the picnic to Birdie",
    "tell Nell to give the picnic to Birdie",
    "ask them to swap the picnic",
    "Give Birdie Nell's picnic",
  )
  expect say(edit sitting, line).starts_with("Nell slides the picnic across. Birdie is wistful")
  expect say(edit sitting, "give Nell Birdie's sledge")
    .starts_with("Birdie slides the sledge across. Nell is prickly")
  expect say(edit sitting, "ask them to swap the bicycle")
    .starts_with("Birdie slides the bicycle across. Nell is prickly")
}

test "a sister who is asked to pass a treat doesn't get one too" {
  var sitting = first_visit(7)
  line = each("Nell, give Birdie a biscuit", "Nell, give your sister a biscuit")
  _ = sitting.hear(line)
  expect sitting.kitchen.mood(:nell) == :prickly and sitting.kitchen.mood(:birdie) == :giddy
}

test "a tile of the picnic is the picnic's, though my memory has a picnic in it" {
  var sitting = full_table(7, "the picnic; winter; my spade; my sister")
  expect say(edit sitting, "ask about mine; who changed the season in the picnic?")
    .starts_with("They tilt the season in the picnic")
}

test "the worst day is the card being talked about as it comes out" {
  var sitting = first_visit_with(each(WorstDay.all))
  _ = follow_hints(edit sitting, "turns over the worst day")
  expect say(edit sitting, "compare it").starts_with("You lay the two tellings of the worst day")
}

test "the last card to cross is the one being talked about" {
  var sitting = first_visit(7)
  (trade, last) = each(
    ("suggest a swap", "the sledge"),
    ("the picnic; suggest a swap", "the bicycle"),
    ("swap the sledge for the picnic", "the picnic"),
    ("give the picnic and the sledge to Birdie", "the picnic"),
  )
  _ = say(edit sitting, trade)
  expect say(edit sitting, "compare it").starts_with("You lay the two tellings of {last}")
}

test "\"May\" and \"Will\" name my tiles" {
  var sitting = first_visit()
  _ = say(edit sitting, "share a memory; I fell off a jetty; the lake; May; a rope; Will")
  _ = say(edit sitting, "tomorrow; tomorrow; tomorrow; ask about the picnic")
  (line, answer) = each(
    ("swap Will", "Birdie slides your memory across."),
    ("who changed May?", "They tilt the season in your memory to the light."),
    ("doubt May", "You put a finger on May, in your memory,"),
    ("will you swap the picnic?", "Nell slides the picnic across."),
  )
  heard = say(edit sitting, line)
  expect heard.starts_with(answer) and heard.count("slides") == answer.count("slides")
}
