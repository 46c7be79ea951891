// Moves that are misheard, for a strange word, a refusal or a "but".
import ./play { expect_same, first_visit, follow_hints, full_table, say }
import ./random_play { Move, lines_for }
import ./trading { retellings }

test "a line that's half understood alters nothing" {
  var sitting = first_visit()
  expect say(edit sitting, each("pour gin", "don't pour tea", "no tea", "ask about tea"))
    .contains("didn't quite catch")
  expect sitting == first_visit()
}

test "a strange word in a line that would change something gets it misheard" (
  seed: Int,
  move: Move,
) {
  if move is :turn_to(_) | :take_hint | :confide(_, _, _, _) | :mutter(_) { return }
  var sitting = first_visit(seed)
  _ = say(edit sitting, "compare the picnic; pour tea")
  before = copy sitting
  expect say(edit sitting, "{lines_for(move, before)[0]} zeppelin").contains("didn't quite catch")
  expect sitting == before
}

test "\"don't swap\" trades nothing, though I answered \"I don't remember\"" {
  var sitting = full_table(7, "Whitby; I don't remember; a spade; Gran")
  before = copy sitting.kitchen
  _ = sitting.hear(each("don't swap", "don't give the sledge to Nell"))
  expect sitting.kitchen.deck.map(retellings) == before.deck.map(retellings)
}

test "a move that I refuse is misheard, even if the refusal is a word on my card" {
  set_time_limit(120s)
  (answer, refusal) = each(
    ("I don't remember", "don't"),
    ("not sure", "do not"),
    ("no one", "no"),
    ("we never knew", "never"),
    ("I can't say", "you can't"),
    ("I won't say", "I won't"),
    ("nothing", "nothing to"),
    ("none", "none to"),
  )
  var sitting = full_table(7, "Whitby; {answer}; a spade; Gran")
  _ = say(edit sitting, "compare mine; thank you")
  for move in ["swap", "swap mine", "give the picnic to Birdie", "doubt the spade", "coax them"] {
    for line in ["{refusal} {move}", "{move}, {refusal}"] {
      expect (line, sitting.can_follow(line)) == (line, false)
    }

    expect sitting.can_follow(move)
  }
}

test "a move isn't made on the very thing that \"but\" leaves out" {
  var sitting = first_visit()
  (line, heard) = each(
    ("swap any card but the picnic", "Nell: Budgie?"),
    ("pour tea for everyone but Nell", "Birdie: Eiderdown?"),
    ("doubt all but the ham", "Nell: Budgie?"),
  )
  expect say(edit sitting, line).starts_with(heard) and sitting == first_visit()
  expect say(edit sitting, "but swap the picnic").starts_with("Nell slides the picnic across.")
}

// Moves that would change something, once the bell is found.
const plain_moves: List<Text> = [
  "swap any card the picnic",
  "give Birdie all the sledge",
  "Nell, swap the picnic for the sledge",
  "ask them to swap the picnic",
  "pour tea for everyone Nell",
  "pass the biscuits to all Birdie",
  "thank them both Nell",
  "sing to Nell",
  "doubt all the rope",
  "doubt Birdie's season",
  "show the bell to everyone Nell",
]

test "\"but\" gets a move misheard wherever it stands, unless it's first, even if it's on my card" {
  set_time_limit(120s)
  var sitting = full_table(7, "Whitby; June; a rope; {each("Gran", "everyone but Nell")}")
  _ = follow_hints(edit sitting, "comes back with the bell")
  for move in plain_moves {
    _ = expect_same(sitting, "But {move}", move)
    said = move.words().list()
    for at in 1..=said.size {
      line = "{said[..at].join(" ")} but {said[at..].join(" ")}"
      for whole in [line, "but {line}"] {
        if line.starts_with("ask") and at < 3 {
          // With any word before its "to", this was never a trade.
          _ = expect_same(sitting, whole, "ask about the picnic")
        } else {
          expect (whole, sitting.can_follow(whole)) == (whole, false)
        }
      }
    }
  }
}

test "\"but\" is still a small word in any other line" {
  var sitting = first_visit()
  _ = say(edit sitting, "give the picnic to Birdie; compare the picnic")
  (line, plain) = each(
    ("oh but undo", "undo"),
    ("Nell, but what happened?", "what happened?"),
    ("well, but tell me about the sledge", "ask about the sledge"),
    ("oh, but did I swap the picnic?", "did I swap the picnic?"),
    ("oh, but how do I pour tea?", "help"),
    ("oh but I must go", "goodbye"),
  )
  _ = expect_same(sitting, line, plain)
}
