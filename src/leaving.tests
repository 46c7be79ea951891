// Leaving, starting the next visit, and lines that only sound like either.
import ./play { expect_same, first_visit, five_questions, full_table, jetty, say }
import ./random_play { Move, Moves, play_out }

table Farewell | text: Str {
  goodbye      | "Goodbye"
  bye          | "bye, my dears"
  good_night   | "good night"
  goodnight    | "goodnight, Nell"
  see_you      | "see you"
}

const next_times: List<Text> = [
  "tomorrow",
  "next week",
  "see you tomorrow",
  "I will come back tomorrow",
  "I'll be back next week",
  "I'll visit again",
  "until tomorrow morning",
  "I must go, till next time",
]

test "a farewell ends the run and spends no visit, whatever it says of the next" (
  seed: Int,
  moves: Moves,
  farewell: Farewell,
) {
  set_time_limit(120s)
  sitting = play_out(seed, moves + each(List<Move>(), [Move.mutter("share a memory")]))
  for when in next_times {
    for line in ["{farewell.text}, {when}", "{when}. {farewell.text}!"] {
      left = expect_same(sitting, line, "goodbye")
      expect left.has_ended and left.kitchen == sitting.kitchen
    }
  }
}

test "a farewell leaves at any question, even in a line that sounds like an answer" {
  line = "{each("that was good", "they were good", "on that")}, {each(Farewell.all).text}"
  for question in five_questions() {
    sitting = question.sitting
    left = expect_same(sitting, line, "goodbye")
    expect left.has_ended and left.kitchen == sitting.kitchen
  }
}

test "a line that begins with a goodbye leaves at any time, whatever follows" (
  seed: Int,
  moves: Moves,
  text: Text,
) {
  set_time_limit(120s)
  sitting = play_out(seed, moves + each(List<Move>(), [Move.mutter("share a memory")]))
  for goodbye in ["Goodbye", "good-bye", "bye", "Good night", "goodnight"] {
    for rest in [text, ";", "swap the picnic", "did I sing?", "never mind", "keep your secret"] {
      left = expect_same(sitting, "{goodbye}, {rest}", "goodbye")
      expect left.has_ended and left.kitchen == sitting.kitchen
    }
  }
}

test "\"goodbye, and thanks for the tea\" leaves, and isn't a tile" {
  var sitting = first_visit(7)
  _ = say(edit sitting, each("share a memory; We got lost", jetty))
  _ = sitting.hear("goodbye, and thanks for the tea")
  expect sitting.has_ended
}

test "with no farewell, tomorrow starts the next visit" {
  line = each(
    "tomorrow",
    "I will come back tomorrow",
    "Next day.",
    "next week",
    "next visit",
    "may I visit again next week?",
    "leave and come back later",
    "leave it and come back tomorrow",
  )
  next = expect_same(first_visit(), line, "come back tomorrow")
  expect next.kitchen.visit() == 2 and not next.has_ended
}

test "\"will you be here tomorrow?\" and \"leave it\" are misheard" {
  var sitting = first_visit(7)
  (line, heard) = each(("will you be here tomorrow?", "Thimble?"), ("leave it", "Lavender?"))
  expect say(edit sitting, line).contains(heard)
  expect sitting == first_visit(7)
}

// Lines that have the words of going, and don't ask to go.
fn passing_mentions() -> List<Text> {
  var lines = List<Text>()
  for when in ["tomorrow", "next day", "next week", "next visit"] {
    lines += ["will you be here {when}?", "{when}, Nell", "leave {when}", "what is {when}?"]
  }

  for thing in ["it", "that", "her", "them"] {
    lines += ["leave {thing}", "oh, let's leave {thing} there", "how do I leave {thing}?"]
  }

  lines + ["Nell, leave her sister be"]
}

test "a line that only mentions going is misheard, even while they're writing" (
  seed: Int,
  moves: Moves,
) {
  set_time_limit(120s)
  sitting = play_out(seed, moves + each(List<Move>(), [Move.mutter("share a memory")]))
  for line in passing_mentions() { expect (line, sitting.can_follow(line)) == (line, false) }
}

test "a line that only mentions going is misheard, even if its words are on my card" {
  sitting = full_table(7, "home on leave; the next day; tomorrow's paper; Gran")
  for line in passing_mentions() { expect (line, sitting.can_follow(line)) == (line, false) }
}

test "I can still leave, or tell of leaving a thing" {
  var sitting = first_visit()
  for line in ["leave", "I'll leave you to it", "I'll leave it there, goodbye"] {
    expect expect_same(sitting, line, "goodbye").has_ended
  }

  _ = say(edit sitting, "share a memory; We had to leave it; home; the next day; cake; Nell")
  expect sitting.kitchen.keepsake?.story == "We had to leave it."
}

test "\"good to see you\" is a hello" {
  var sitting = first_visit(7)
  expect say(edit sitting, "good to see you").ends_with("But hello.")
}

test "a greeting isn't a farewell" {
  var sitting = first_visit()
  _ = sitting.hear(each("good morning, good to see you", "I have come to see you"))
  expect not sitting.has_ended
}

test "being glad to see them is a hello, unless I say goodbye too" {
  glad = "{each("", "it's ", "Nell, so ")}{each("good", "nice", "lovely")} to see you"
  for line in [glad, "hello, {glad} both again"] { _ = expect_same(first_visit(), line, "hello") }
  expect expect_same(first_visit(), "it was good to see you, goodbye", "goodbye").has_ended
}
