import ./play { first_visit, say }

test "asking about a card shows its tiles, and both sisters claim it" {
  var sitting = first_visit()
  answer = say(edit sitting, "ask about the sledge")
  expect answer.contains("Birdie lays down the sledge.") and answer.contains("[ winter snow ]")
  expect answer.contains("Nell: That happened to me.")
  expect not say(edit sitting, "ask Nell about it").contains("snow")
}

test "they ask which card you mean" {
  var sitting = first_visit()
  expect say(edit sitting, "tell me about it")
    .contains("Which one, dear? We have the bicycle, the picnic")
}
