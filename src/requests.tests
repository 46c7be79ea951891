// In this kitchen, as in all, the first three cards are the bicycle, the picnic and the sledge.
fn meaning(line: Str, focus: Size? = none) -> Request? { understand(line, Kitchen.new(1), focus) }

test "everyday ways of putting things" {
  (line, verb) = each(
    ("help", Verb.help),
    ("Goodbye, ladies!", Verb.leave),
    ("look at the table", Verb.look),
    ("how are you both feeling?", Verb.look),
    ("look at the bicycle", Verb.ask),
    ("Tell me about the rusty old bike, please", Verb.ask),
    ("good morning, Nell", Verb.greet),
    ("the picnic", Verb.name_only),
    ("cards", Verb.look),
    ("who was at the picnic?", Verb.ask),
    ("ask about the plaits", Verb.ask),
    ("I don't think it was snowing", Verb.doubt),
    ("why don't you swap?", Verb.swap),
    ("let Birdie have the picnic", Verb.give),
    ("give Birdie some tea, my dear", Verb.pour),
    ("what mood was she in?", Verb.who_changed),
    ("tell me about yourselves", Verb.introduce),
    ("sit quietly", Verb.wait),
    ("what memories have you?", Verb.look),
    ("any stories?", Verb.ask_for_story),
    ("go on, tell me a story", Verb.ask_for_story),
    ("go on, tell me the story", Verb.coax),
    ("Nell, give the picnic story to Birdie", Verb.give),
    ("I remember you would tell me a story", Verb.offer),
    ("When I was six I fell in a pond", Verb.reminisce),
  )
  expect meaning(line)?.verb == verb
}

test "a request has its sister, its card and its tile" {
  expect meaning("ask Nell about the snow") == Request {
    verb: :ask,
    sisters: [:nell],
    topics: [Topic { memory: 2, slot: :season, teller: :birdie, named_by: :tile }],
  }

  expect meaning("ask about the season", 1)?.topics
    == [Topic { memory: 1, slot: :season, named_by: :slot }]
}

test "lines that aren't understood" {
  expect meaning(
    each(
      "xyzzy",
      "ask about the spaceship",
      "xyzzy bicycle",
      "don't leave",
      "the",
      "?",
      "why frobnicate the picnic",
      "doubt the purple snow",
      "swap the spaceship",
    )
  ) is none
}

test "the strangest word is one that they don't know" {
  expect strangest_word("describe the bicycle gnu", Kitchen.new(1)) == "gnu"
}
