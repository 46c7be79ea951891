// Helpers for tests that play the game.
import ./kitchen { Kitchen, Memory }
import ./screen
import ./script { Script }
import ./sitting { Sitting }

pub fn first_visit(seed: Int = 1) -> Sitting { Sitting.new(Kitchen.new(seed)) }

// Returns a scene as one line, with single spaces, so that tests needn't know where it wraps.
pub fn flat(scene: Script) -> Text { screen.render(scene, :plain).words().list().join(" ") }

// Says each line in turn, and returns the answer to the last.
pub fn say(edit sitting: Sitting, lines: Str) -> Text {
  var answer = ""
  for line in lines.split(';') { answer = flat(sitting.hear(line)) }
  answer
}

// Says each line in turn. Its answer has to contain the words beside it.
pub fn expect_answers(edit sitting: Sitting, turns: [(Text, Text)]) {
  for (line, words) in turns {
    expect (line, say(edit sitting, line).contains(words)) == (line, true)
  }
}

// Returns what you have to call a card, which is "mine" for yours.
pub fn card_name(memory: Memory) -> Text { memory.title().replace("your memory", "mine") }

// The two lines get the same answer, and leave everything the same. Returns what they leave.
pub fn expect_same(sitting: Sitting, line: Str, plain: Str) -> Sitting {
  expect sitting.can_follow(plain)
  var one = copy sitting, other = copy sitting
  expect (line, flat(one.hear(line))) == (line, flat(other.hear(plain)))
  expect one == other
  one
}

// They've just asked one of their five questions, in those words, and have that many more to ask.
pub data Question { sitting: Sitting, wording: Text, more_to_come: Int }

// Offers them a memory, and returns the table as it is at each of their questions.
pub fn five_questions(take sitting: Sitting = first_visit()) -> List<Question> {
  var questions = List<Question>()
  for at, line in ["share a memory", "we got lost", "Whitby", "June", "a spade"] {
    wording = say(edit sitting, line)
    questions.push(Question { sitting, wording, more_to_come: 4 - at })
  }

  questions
}

// Does as the sisters suggest until an answer contains `goal`, and returns that answer.
pub fn follow_hints(edit sitting: Sitting, goal: Str) -> Text {
  for _ in 0..300 {
    answer = say(edit sitting, sitting.suggestion())
    expect not answer.contains("didn't quite catch")
    expect not sitting.kitchen.deck.any(memory => memory.is_falsified())  // or it wouldn't open
    if answer.contains(goal) { return answer }
  }

  panic("the hints never led there")
}

// Returns a sitting at which all eight tales, the worst day and your memory are out.
pub fn full_table(seed: Int = 1, tiles: Str = "Whitby; June; a spade; Gran") -> Sitting {
  var sitting = first_visit(seed)
  _ = follow_hints(edit sitting, "turns over the worst day")
  _ = say(edit sitting, "I remember the sea; {tiles}; come back; come back; come back; come back")
  expect sitting.kitchen.deck.size == 10
  sitting
}

// Settles one more card, and trades none. Returns false if they're all settled already.
pub fn settle_next(edit sitting: Sitting) -> Bool {
  if sitting.kitchen.deck.all(memory => memory.is_settled) { return false }
  _ = follow_hints(edit sitting, "What happened")
  true
}

pub fn settle_all(edit sitting: Sitting) {
  while settle_next(edit sitting) {}
}

pub const jetty = "I remember falling off a jetty; at Lake Bled; It was in summer.; My red wellies; with my brother Sam"
