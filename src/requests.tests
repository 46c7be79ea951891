// In this kitchen, as in all, the first three cards are the bicycle, the picnic and the sledge.
fn meaning(line: Str, focus: Size? = none) -> Request? { understand(line, Kitchen.new(1), focus) }

test "everyday ways of putting things" {
  (line, verb) = each(
    ("help", Verb.help),
    ("Goodbye, ladies!", Verb.leave),
    ("look at the table", Verb.look),
    ("how are you both feeling?", Verb.look),
    ("look at the bicycle", Verb.ask),
    ("Tell me about the rusty old bike, please", Verb.ask),
    ("good morning, Nell", Verb.greet),
    ("the picnic", Verb.name_only),
  )
  expect meaning(line)?.verb == verb
}

test "a request has its sister, its card and its tile" {
  expect meaning("ask Nell about the snow") == Request {
    verb: :ask,
    sisters: [:nell],
    topics: [Topic { memory: 2, slot: :season, teller: :birdie, named_by: :tile }],
  }

  expect meaning("ask about the season", 1)?.topics
    == [Topic { memory: 1, slot: :season, named_by: :slot }]
}

test "lines that aren't understood" {
  expect meaning(
    each("xyzzy", "ask about the spaceship", "xyzzy bicycle", "don't leave", "the", "?")
  ) is none
}

test "the strangest word is one that they don't know" {
  expect strangest_word("describe the bicycle gnu", Kitchen.new(1)) == "gnu"
}
