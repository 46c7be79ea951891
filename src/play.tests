// Helpers for tests that play the game.
import ./kitchen { Kitchen }
import ./screen
import ./script { Script }
import ./sitting { Sitting }

pub fn first_visit(seed: Int = 1) -> Sitting { Sitting.new(Kitchen.new(seed)) }

// Returns a scene as one line, with single spaces, so that tests needn't know where it wraps.
pub fn flat(scene: Script) -> Text { screen.render(scene, :plain).words().list().join(" ") }

// Says each line in turn, and returns the answer to the last.
pub fn say(edit sitting: Sitting, lines: Str) -> Text {
  var answer = ""
  for line in lines.split(';') { answer = flat(sitting.hear(line)) }
  answer
}

// Does as the sisters suggest until an answer contains `goal`, and returns that answer.
pub fn follow_hints(edit sitting: Sitting, goal: Str) -> Text {
  for _ in 0..300 {
    answer = say(edit sitting, sitting.suggestion())
    expect not answer.contains("didn't quite catch")
    expect not sitting.kitchen.deck.any(memory => memory.is_falsified())  // or it wouldn't open
    if answer.contains(goal) { return answer }
  }

  panic("the hints never led there")
}

// Returns a sitting at which all eight tales, the worst day and your memory are out.
pub fn full_table(seed: Int = 1, tiles: Str = "Whitby; June; a spade; Gran") -> Sitting {
  var sitting = first_visit(seed)
  _ = follow_hints(edit sitting, "turns over the worst day")
  _ = say(edit sitting, "I remember the sea; {tiles}; come back; come back; come back; come back")
  expect sitting.kitchen.deck.size == 10
  sitting
}

// Settles each card that's out, and trades none.
pub fn settle_all(edit sitting: Sitting) {
  while sitting.kitchen.deck.any(memory => not memory.is_settled) {
    _ = follow_hints(edit sitting, "What happened")
  }
}
