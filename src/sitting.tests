import ./play { first_visit, say }

test "asking about a card shows its tiles, and both sisters claim it" {
  var sitting = first_visit()
  answer = say(edit sitting, "ask about the sledge")
  expect answer.contains("Birdie lays down the sledge.") and answer.contains("[ winter snow ]")
  expect answer.contains("Nell: That happened to me.")
  expect not say(edit sitting, "ask Nell about it").contains("snow")
}

test "they ask which card you mean" {
  var sitting = first_visit()
  expect say(edit sitting, "tell me about it")
    .contains("Which one, dear? We have the bicycle, the picnic")
}

test "tea takes a sister from prickly to fond, to giddy, to wistful" {
  var sitting = first_visit()
  for mood in [Mood.fond, :giddy, :wistful, :fond] {
    expect say(edit sitting, "pour Nell a cup of tea").ends_with("Nell is {mood}.")
    expect sitting.kitchen.mood(:birdie) == :wistful
  }
}

test "a treat for nobody in particular is for both" {
  (line, mood) = each(
    ("pour tea", Mood.fond),
    ("pass the biscuits", Mood.giddy),
    ("thank you", Mood.fond),
    ("hum a song", Mood.wistful),
  )
  var sitting = first_visit()
  expect say(edit sitting, line).ends_with("Nell is {mood} and Birdie is {mood}.")
}

test "a line that's half understood alters nothing" {
  var sitting = first_visit()
  expect say(edit sitting, each("pour gin", "don't pour tea", "no tea", "ask about tea"))
    .contains("didn't quite catch")
  expect sitting == first_visit()
}

test "they remember each earlier visit" {
  var sitting = first_visit()
  expect say(edit sitting, "pour tea; come back tomorrow")
    .contains("Last time, you poured 2 cups of tea.")
  expect say(edit sitting, "see you tomorrow").contains("Last time, you just sat with us.")
  expect say(edit sitting, "what did we do last time?").contains("visit 2. Nell: You just sat")
  expect say(edit sitting, "do you remember my first visit?").contains("You poured 2 cups of tea.")
  expect say(edit sitting, each("remember visit 0", "visit 4")).contains("You've been 3 times")
  expect not sitting.has_ended
}
