import ./play { first_visit, full_table, say }

test "a wistful sister moves the picnic to autumn" (seed: Int) {
  var sitting = first_visit(seed)
  answer = say(edit sitting, "give the picnic to Birdie")
  expect answer.contains("[ autumn ]") and answer.contains("^ wistful")
  expect answer.contains("Birdie: Oh, my picnic!") and answer.contains(", in autumn, ")
  expect say(edit sitting, "come back")
    .contains("Birdie took the picnic, feeling wistful, and put autumn in it")
}

test "the giver catches a true tile that only the receiver had" {
  var sitting = first_visit()
  answer = say(edit sitting, "give Birdie the picnic; hum to Nell; pass it back")
  expect answer.contains("Nobody else was holding high summer. Birdie catches it")
  expect sitting.kitchen.deck[1].card.told_by(:birdie).season == "high summer"
}

test "a swap sends one card each way" {
  var sitting = first_visit()
  _ = say(edit sitting, each("the picnic; suggest a swap", "swap the picnic for the sledge"))
  expect sitting.kitchen.deck[1].card.holder == :birdie
  expect sitting.kitchen.hand(:nell).size == first_visit().kitchen.hand(:nell).size
}

test "a sister with no cards can still be swapped with" {
  var sitting = first_visit()
  _ = say(edit sitting, "give Birdie the picnic; give Birdie the kiss")
  expect say(edit sitting, "look").contains("Her hands are empty")
  expect say(edit sitting, "swap").contains("charity") and sitting.kitchen.hand(:nell).size == 1
}

test "a card isn't given to the sister who has it" {
  var sitting = first_visit()
  expect say(edit sitting, "give the picnic to Nell").contains("I have the picnic already")
  expect sitting.kitchen == first_visit().kitchen
}

test "a trade that names who has the card is made" {
  var sitting = first_visit(7)
  line = each(
    "Ask Nell to give the picnic to Birdie",
    "tell Nell to give the picnic to Birdie",
    "ask them to swap the picnic",
    "Give Birdie Nell's picnic",
  )
  expect say(edit sitting, line).starts_with("Nell slides the picnic across. Birdie is wistful")
  expect say(edit sitting, "give Nell Birdie's sledge")
    .starts_with("Birdie slides the sledge across. Nell is prickly")
  expect say(edit sitting, "ask them to swap the bicycle")
    .starts_with("Birdie slides the bicycle across. Nell is prickly")
}

test "a tile of the picnic is the picnic's, though my memory has a picnic in it" {
  var sitting = full_table(7, "the picnic; winter; my spade; my sister")
  expect say(edit sitting, "ask about mine; who changed the season in the picnic?")
    .starts_with("They tilt the season in the picnic")
}

test "the last card to cross is the one being talked about" {
  var sitting = first_visit(7)
  (trade, last) = each(
    ("suggest a swap", "the sledge"),
    ("the picnic; suggest a swap", "the bicycle"),
    ("swap the sledge for the picnic", "the picnic"),
    ("give the picnic and the sledge to Birdie", "the picnic"),
  )
  _ = say(edit sitting, trade)
  expect say(edit sitting, "compare it").starts_with("You lay the two tellings of {last}")
}

test "\"May\" and \"Will\" name my tiles" {
  var sitting = first_visit()
  _ = say(edit sitting, "share a memory; I fell off a jetty; the lake; May; a rope; Will")
  _ = say(edit sitting, "tomorrow; tomorrow; tomorrow; ask about the picnic")
  (line, answer) = each(
    ("swap Will", "Birdie slides your memory across."),
    ("who changed May?", "They tilt the season in your memory to the light."),
    ("doubt May", "You put a finger on May, in your memory,"),
    ("will you swap the picnic?", "Nell slides the picnic across."),
  )
  heard = say(edit sitting, line)
  expect heard.starts_with(answer) and heard.count("slides") == answer.count("slides")
}
