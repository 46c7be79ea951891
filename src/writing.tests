// What a line does while they write my card: whether it's an answer, gets the question again or
// breaks off.
import ./asking { Deed, questions }
import ./play { Question, expect_answers, expect_same, first_visit, five_questions, say }
import ./sitting { Sitting }
import ./stories { story_requests }

const up_to_companion = "share a memory; I fell off a jetty; the lake; summer; a rope"

test "if I was on my own, my companion is no one" {
  var sitting = first_visit()
  expect say(edit sitting, "{up_to_companion}; {each("I was on my own", "on my own")}")
    .starts_with("Yours [ the lake ] [ summer ] [ a rope ] [ no one ]")
}

test "being on my own is having no one with me, however it's typed, and only as a companion" {
  alone = each("I was on my own", "on my own", "On My Own", "  i  was on my OWN")
  (answer, tile) = each(
    ("{alone}{each("", ".", "!", "?", "...")}", "no one"),
    ("I was on my own with Gran", "my own with Gran"),
    ("with my own sister", "my own sister"),
  )
  var sitting = first_visit()
  _ = say(edit sitting, "I remember the sea; on my own; June; on my own; {answer}")
  truth = sitting.kitchen.keepsake?.truth else panic("it was written down")
  expect (truth.place, truth.object, truth.companion) == ("my own", "my own", tile)
}

test "a memory of being told a story is written on my card" {
  var sitting = first_visit(7)
  line = each("Grandad would read me a story", "They would tell us stories")
  _ = say(edit sitting, "share a memory; {line}; bed; winter; a story; Nell")
  expect sitting.kitchen.keepsake?.story == "{line}."
}

test "a memory of something that we did is written on my card" {
  var sitting = first_visit()
  line = each("We did have tea", "Nell and I did sing a song")
  _ = say(edit sitting, "share a memory; {line}; home; winter; cake; Nell")
  expect sitting.kitchen.keepsake?.story == "{line}."
}

test "a memory of a goodbye is written on my card" {
  var sitting = first_visit()
  line = each("We said goodbye to Gran", "Goodbyes took hours", "A good night at the fair")
  _ = say(edit sitting, "share a memory; {line}; home; winter; cake; Nell")
  expect sitting.kitchen.keepsake?.story == "{line}."
}

test "a memory of having to leave doesn't end the visit" {
  var sitting = first_visit(7)
  _ = say(edit sitting, "share a memory; We had to go home; the exit; It was the next day")
  expect not sitting.has_ended and sitting.kitchen.visit() == 1
  expect say(edit sitting, "a spade; Gran").contains("[ the exit ] [ the next day ]")
}

// Says the line at that question, and then answers each of the others.
fn finished_with(question: Question, line: Str) -> Sitting {
  var sitting = copy question.sitting
  _ = sitting.hear(line)
  for _ in 0..question.more_to_come { _ = sitting.hear("Gran") }
  sitting
}

// Each way of breaking off, or of getting help, while they're writing.
table Interruption | text: Str {
  leave            | "leave"
  go_home          | "go home"
  quit             | "quit"
  come_back        | "come back"
  visit_again      | "visit again"
  stop             | "stop"
  cancel           | "cancel"
  forget_it        | "forget it"
  help             | "help"
}

test "telling of a thing is an answer, at any question, and asking for it isn't" {
  set_time_limit(120s)
  deed = each(Interruption.all).text
  for question in five_questions() {
    sitting = question.sitting
    for line in [
      "we had to {deed}",
      "Nell did {deed}",
      "they would {deed}",
      "Birdie would {deed}",
      "we were to {deed}",
      "I was to {deed} then",
      "at the {deed}",
    ] {
      told = finished_with(question, line)
      expect (line, told.kitchen.keepsake?.told_on, told.has_ended) == (line, some(1), false)
    }

    for line in [
      "I have to {deed}",
      "I would like to {deed}",
      "we would like to {deed}",
      "can we {deed}?",
    ] {
      _ = expect_same(sitting, line, deed)
    }
  }
}

// Whichever question they've got to, the line isn't written on your card.
fn expect_not_written_down(line: Str) {
  for question in five_questions() { _ = expect_same(question.sitting, line, "help") }
}

test "asking for a story that they haven't got isn't written on my card" {
  var sitting = first_visit(7)
  line = each("tell me a funny story", "tell me about the bicycle", "another story")
  expect say(edit sitting, "share a memory; we got lost; {line}").contains("Where was this?")
}

test "a request for a story isn't written on my card" {
  set_time_limit(120s)
  for (line, _) in story_requests("a story", :nell) { expect_not_written_down(line) }
}

test "a request isn't written on my card for having words in it that they don't know" {
  set_time_limit(120s)
  story = each("a funny story", "a story about the war", "a story about the worst day")
  for (line, _) in story_requests(story, :nell) { expect_not_written_down(line) }
}

test "nor is any other way of asking to hear one, or about a move" {
  set_time_limit(120s)
  expect_not_written_down(
    each(
      "another story",
      "one more story",
      "any stories?",
      "is there a story?",
      "shall we hear a story",
      "tell me about the bicycle",
      "could you tell us about the war",
      "ask about the picnic",
      "ask Nell about the sugar bowl",
      "how do I swap two memories around?",
      "did I pour the gin?",
      "what does the tea actually do",
    )
  )
}

test "a question about a move isn't written on my card" {
  set_time_limit(120s)
  deed = each(Deed.swap, Deed.tea, Deed.doubt, Deed.coax, Deed.share, Deed.come_back, Deed.quit)
  for (line, _) in questions(deed, 1) { expect_not_written_down(line) }
  expect_not_written_down("how do I {deed.text} in this game?")
  expect_not_written_down("OK, how do I {deed.text}?")
}

test "a memory that you break off isn't kept" {
  var sitting = first_visit()
  _ = say(edit sitting, "share a memory; I fell over; at school; {each("never mind", "goodbye")}")
  expect sitting.kitchen == first_visit().kitchen
  expect sitting.has_ended or not sitting.is_listening()
}

test "\"no thanks\" stops them writing, and \"no one\" is an answer" {
  var sitting = first_visit(7)
  expect say(edit sitting, "wait; wait; wait; blorp; yes").starts_with("Birdie: Oh, good.")
  expect say(edit sitting, "no thanks") == "Birdie: Another time, my lamb. It'll keep. They all do."
  expect say(edit sitting, "ok") == "Birdie: There, Nell. Our visitor agrees with me."
  expect say(edit sitting, "share a memory; We got lost; Whitby; June; a spade; no one")
    .starts_with("Yours [ Whitby ] [ June ] [ a spade ] [ no one ]")
}

test "declining stops them writing, at any question, but only as the whole line" {
  set_time_limit(120s)
  refusal = each("no thanks", "No, thank you.", "Not now!", "I'd rather not", "I’d rather not")
  for question in five_questions() {
    sitting = question.sitting
    stopped = expect_same(sitting, refusal, "never mind")
    expect not stopped.is_listening() and stopped.kitchen == sitting.kitchen
    for line in ["no one", "no", "not yet", "Gran said {refusal}", "{refusal} say"] {
      told = finished_with(question, line)
      expect (line, told.kitchen.keepsake is not none) == (line, true)
    }
  }
}

test "breaking off with \"actually, never mind\" or \"no, stop\" keeps nothing" {
  var sitting = first_visit()
  line = each("actually, never mind", "never mind, it doesn't matter", "no, stop")
  expect say(edit sitting, "{up_to_companion}; {line}")
    == "Birdie: Another time, my lamb. It'll keep. They all do."
  expect sitting.kitchen.keepsake is none and not sitting.is_listening()
}

test "breaking off with \"I have to go now, goodbye\" leaves, and keeps nothing" {
  var sitting = first_visit()
  _ = say(edit sitting, "{up_to_companion}; I have to go now, goodbye")
  expect sitting.has_ended and sitting.kitchen.keepsake is none
}

test "\"never mind\" stops them writing, however politely it's put" {
  var sitting = first_visit()
  _ = say(edit sitting, "share a memory; we got lost")
  line = each("no, never mind", "never mind, I'd rather not", "sorry, never mind, thank you")
  expect not expect_same(sitting, line, "never mind").is_listening()
}

// Things to say beside breaking off: answers, requests, questions and words that they don't know.
table Aside | text: Str {
  strange   | "actually"
  excuse    | "it doesn't matter"
  told      | "we were at the lake"
  move      | "swap the picnic"
  story     | "tell me a story"
  question  | "how do I swap?"
  help      | "help"
  undo      | "undo"
  visit     | "come back tomorrow"
  leave_it  | "leave it"
  commas    | "well, no, wait"
  foreign   | "祖母の家"
}

test "whatever else is in the line, breaking off does so at any question" (
  one: Aside,
  other: Aside,
  text: Text,
) {
  set_time_limit(120s)
  (aside, more) = (one.text, "{other.text} {text}")
  for question in five_questions() {
    sitting = question.sitting
    for line in [
      "{aside}, never mind",
      "Never mind, {aside}",
      "{aside} NEVER MIND {other.text}",
      "{aside}, nevermind",
      "{aside}, stop",
      "{more},Stop!",
    ] {
      stopped = expect_same(sitting, line, "never mind")
      expect not stopped.is_listening() and stopped.kitchen == sitting.kitchen
    }

    for line in ["{aside}, goodbye", "{more}, Bye!", "{aside}, good-bye", "never mind, goodbye"] {
      left = expect_same(sitting, line, "goodbye")
      expect left.has_ended and left.kitchen == sitting.kitchen
    }
  }
}

test "those words are still answers when they aren't set off by a comma, or aren't last" {
  line = each(
    "We waved goodbye",
    "The bus stop",
    "Whitby, the last stop",
    "Gran, waving goodbye",
    "We shouted, stop, thief",
    "We never minded the rain",
  )
  var sitting = first_visit()
  _ = say(edit sitting, "share a memory; {line}; {line}; {line}; {line}; {line}")
  expect sitting.kitchen.keepsake?.story == "{line}." and not sitting.has_ended
}

test "only my answers go on my card, whatever I ask in between" {
  var sitting = first_visit(7)
  again = "Where was this? (Answer each question in your own words"
  expect_answers(edit sitting, [
    ("share a memory; Grandad would read me a story", "Where was this?"),
    ("tell me a story", again),
    ("hint", again),
    ("leave it", "we like your voice. Nell: Slowly, I'm writing. Where was this?"),
    ("did I pour tea?", again),
    ("take that back", again),
    (
      "at the lake; the next day; a story; Gran",
      "[ the lake ] [ the next day ] [ a story ] [ Gran ]",
    ),
    ("ask about the lake", "Yours is behind the clock"),
  ])
  expect sitting.kitchen.keepsake?.story == "Grandad would read me a story."
}

test "coming back, declining and leaving each drop what they've written" {
  var sitting = first_visit(7)
  expect_answers(edit sitting, [
    ("share a memory; We got lost; come back tomorrow", "Last time, you just sat with us."),
    ("share a memory", "Oh, good. What happened?"),
    ("We got lost; I'd rather not", "Another time, my lamb."),
    ("share a memory; We had to leave it", "Where was this?"),
    ("sorry, good-bye", "Off you go, then"),
  ])
  expect sitting.has_ended and sitting.kitchen.keepsake is none
}
