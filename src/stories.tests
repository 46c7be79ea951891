// Asking for one of their stories, as against offering one of mine.
import ./play { card_name, expect_same, first_visit, say, settle_next }
import ./random_play { Moves, after_play }
import ./sisters { Sister }
import ./sitting { Sitting }

test "asking for a story gets one of theirs, and doesn't start on mine" {
  var sitting = first_visit(7)
  line = each("tell me a story", "tell me a memory", "share a memory with me")
  expect say(edit sitting, line).starts_with("Birdie lays down the bicycle.")
  expect say(edit sitting, "pour tea").ends_with("They are both fond.")
  expect say(edit sitting, "ask Nell for a story").starts_with(
    "Birdie has the card, but Nell has her own way of telling it. Nell [ Chapel Bank ]"
  )
  expect not sitting.is_listening() and sitting.kitchen.keepsake is none
}

test "the story that they pick is the earliest that isn't settled" {
  var sitting = first_visit(7)
  _ = say(edit sitting, "compare the bicycle; pour tea; coax them; coax them")
  answer = say(edit sitting, "share a memory with me")
  expect answer.starts_with("Nell lays down the picnic.") and answer.contains("Haven't you got one")
  expect say(edit sitting, "let me tell you a story")
    .starts_with("Birdie: Oh, good. What happened?")
}

test "\"is there a story?\" doesn't start on mine" {
  var sitting = first_visit(7)
  expect say(edit sitting, "is there a story?").starts_with("Birdie lays down the bicycle.")
}

// Each way of asking for a story, and the sister that it names.
pub fn story_requests(story: Str, sister: Sister) -> List<(Text, Sister?)> {
  [
    ("tell me {story}", none),
    ("Could you tell us {story}, please?", none),
    ("share {story} with me", none),
    ("will you share {story}?", none),
    ("give me {story}", none),
    ("tell me {story} that you like", none),
    ("offer me {story}", none),
    ("describe {story}", none),
    ("I'd love {story}", none),
    ("can I hear {story}?", none),
    ("can I have {story}?", none),
    ("I'd like {story}", none),
    ("I want you to tell {story}", none),
    ("have you got {story}?", none),
    ("is there {story}?", none),
    ("ask them for {story}", none),
    ("{story}, please", none),
    ("ask {sister} for {story}", sister),
    ("ask {sister} to share {story}", sister),
    ("tell {sister} to tell {story}", sister),
    ("{sister}, share {story}", sister),
    ("tell me {story}, {sister}", sister),
  ]
}

table Story | text: Str {
  story     | "a story"
  memory    | "a memory"
  another   | "another story"
  one_more  | "one more memory"
  nice      | "a nice story"
  of_many   | "one of your memories"
  of_yours  | "one of yours"
}

fn expect_story(sitting: Sitting, story: Story, sister: Sister) {
  card = sitting.kitchen.deck.first_where(memory => not memory.is_settled).map(card_name)
    else "the bicycle"
  for (line, teller) in story_requests(story.text, sister) {
    plain = "ask {teller?.title else "them"} about {card}"
    told = expect_same(sitting, line, plain)
    expect told.kitchen == sitting.kitchen and not told.is_listening()
  }
}

test "asking for a story is asking about the earliest card that isn't settled" (
  seed: Int,
  moves: Moves,
  story: Story,
  sister: Sister,
) {
  set_time_limit(120s)
  expect_story(after_play(seed, moves), story, sister)
}

test "there's a story to be had at every stage, up to when all are settled" {
  set_time_limit(120s)
  var sitting = first_visit()
  _ = say(edit sitting, "I remember the sea; Whitby; June; a spade; Gran")
  _ = say(edit sitting, "come back; come back; come back")
  while settle_next(edit sitting) { expect_story(sitting, :story, :nell) }
}

test "asking to hear a particular story is asking about that card" {
  var sitting = first_visit()
  _ = sitting.hear("the sledge")
  (story, card) = each(
    ("the story of the picnic", "the picnic"),
    ("a story about the picnic", "the picnic"),
    ("that memory", "it"),
    ("your story", "it"),
    ("a story about it", "it"),
  )
  line = each("tell me {story}", "give me {story}", "share {story} with me")
  _ = expect_same(sitting, line, "ask about {card}")
}

test "offering a story still offers mine" {
  story = each("a story", "a memory")
  line = each(
    "{story}",
    "tell {story}",
    "tell Nell {story}",
    "give Birdie {story}",
    "offer {story}",
    "share {story} with Nell",
    "let me tell you {story}",
    "Nell, can I tell you {story}?",
    "I'd like to share {story}",
    "I have {story} for you",
    "would you like {story}?",
    "do you want me to tell {story}?",
    "ask to share {story}",
    "ask me for {story}",
  )
  expect expect_same(first_visit(), line, "share a memory").is_listening()
}
