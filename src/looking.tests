// Lines that only look or listen.
import ./kitchen { Memory }
import ./play { card_name, first_visit, full_table, say }
import ./random_play { Moves, after_play }
import ./sitting { Sitting }

test "asking about a card shows its tiles, and both sisters claim it" {
  var sitting = first_visit()
  answer = say(edit sitting, "ask about the sledge")
  expect answer.contains("Birdie lays down the sledge.") and answer.contains("[ winter snow ]")
  expect answer.contains("Nell: That happened to me.")
  expect not say(edit sitting, "ask Nell about it").contains("snow")
}

test "they ask which card you mean" {
  var sitting = first_visit()
  expect say(edit sitting, "tell me about it")
    .contains("Which one, dear? We have the bicycle, the picnic")
}

test "they can follow every example in the help" (seed: Int) {
  var sitting = first_visit(seed)
  examples = sitting.hear("help").lines.flat_map(line => match line {
    :entry(_, text) => text.split('/').map(example => "{example}")
    else => List<Text>()
  })

  expect examples.size > 15 and examples.all(example => sitting.can_follow(example))
}

// Each way of only looking or listening, and some words from the answer that it should get.
fn looks(memory: Memory) -> List<(Text, Text)> {
  (card, title) = (card_name(memory), memory.title())
  [
    ("ask about {card}", "lays down {title}."),
    ("look at {card}", "lays down {title}."),
    (card, "lays down {title}."),
    ("compare {card}", "two tellings of {title} side by side."),
    ("who changed the season in {card}?", "They tilt the season in {title} to the light."),
    ("look", "Birdie is "),
    ("open the shoebox", "You lift the lid of the shoebox."),
    ("what did we do last time?", "calendar to visit"),
    ("remember visit 1", "calendar to visit 1."),
    ("help", "Say it in your own words"),
    ("hint", "You might try"),
    ("tell me about yourselves", "Saltby post office"),
    ("hello", "But hello."),
    ("sit quietly", "The stove ticks."),
  ]
}

fn expect_only_looks(sitting: Sitting, at: Size) {
  for (line, words) in looks(sitting.kitchen.deck[at]) {
    var looking = copy sitting
    expect (line, say(edit looking, line).contains(words)) == (line, true)
    expect looking.kitchen == sitting.kitchen
  }
}

test "a line that only looks or listens is answered, and leaves the table alone" (
  seed: Int,
  moves: Moves,
  card: u8,
) {
  set_time_limit(120s)
  sitting = after_play(seed, moves)
  expect_only_looks(sitting, Int(card) % sitting.kitchen.deck.size)
}

test "every card can be looked at, with the worst day and mine on the table" {
  set_time_limit(120s)
  sitting = full_table()
  for at in 0..sitting.kitchen.deck.size { expect_only_looks(sitting, at) }
}
