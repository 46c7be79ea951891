// Taking a trade back. With seed 7, Nell holds the picnic and the dance, and Birdie the bicycle and
// the sledge.
import ./cards { Row }
import ./kitchen { Find, Kitchen }
import ./mementos { finding_the_bell, settling }
import ./play { expect_same, first_visit, five_questions, follow_hints, say }
import ./random_play { Move, Moves, after_play, lines_for, play_out }
import ./screen
import ./sisters { Sister }
import ./sitting { Sitting }

const last_word = "Nell: We shall say no more about it."

const picnic_goes_back = "Birdie slides the picnic back to Nell. "
  + "Nell [ Long Meadow ] [ high summer ] [ a pork pie ] [ the vicar ] "
  + "Birdie [ Long Meadow ] [ high summer ] [ a whole ham ] [ Grandad ] ^ differs ^ differs "
  + last_word

// Who holds each card, and how each sister tells it.
fn layout(kitchen: Kitchen) -> List<(Sister, Row, Row)> {
  kitchen.deck.map(each => (each.card.holder, each.card.told_by(:nell), each.card.told_by(:birdie)))
}

fn expect_no_trade(sitting: Sitting) {
  var after = copy sitting
  expect say(edit after, "undo") == "Nell: There's no trade to take back, dear."
  expect after.kitchen == sitting.kitchen
}

test "the picnic goes back, just once" {
  var sitting = first_visit(7)
  expect_no_trade(sitting)
  line = each("undo", "Take that back!", "take it back", "I take it back", "please undo that")
  expect say(edit sitting, "give the picnic to Birdie; {line}") == picnic_goes_back
  expect layout(sitting.kitchen) == layout(Kitchen.new(7))
  expect sitting.kitchen.mood(:nell) == :prickly and sitting.kitchen.mood(:birdie) == :wistful
  expect_no_trade(sitting)
}

test "with no trade to take back, we're still talking about the same card" {
  var sitting = first_visit(7)
  expect say(edit sitting, "the sledge; undo; ask about it")
    .starts_with("Birdie lays down the sledge.")
}

test "a swap goes back in the order that it crossed, and the last card is the one talked about" {
  var sitting = first_visit(7)
  expect say(edit sitting, "suggest a swap; take that back")
    == "Birdie slides the dance back to Nell. "
      + "Nell [ the Pavilion ] [ early spring ] [ real pearls ] [ Arthur Lamb ] "
      + "Birdie [ Balmoral ] [ early spring ] [ silver shoes ] [ Arthur Lamb ] ^ differs ^ differs "
      + "Nell slides the sledge back to Birdie. "
      + "Nell [the golf links ] [ August ] [a red toboggan ] [ the evacuee ] "
      + "Birdie [the golf links ] [ winter snow ] [ a tin tray ] [ the evacuee ] ^ differs ^ differs "
      + last_word
  expect layout(sitting.kitchen) == layout(Kitchen.new(7))
  expect say(edit sitting, "ask about it").starts_with("Birdie lays down the sledge.")
}

test "\"swap them back\" takes back my swap, and trades no other card" {
  var sitting = first_visit()
  line = each("swap them back", "swap it back", "undo the swap", "undo the trade")
  expect say(edit sitting, "suggest a swap; {line}")
    .starts_with("Birdie slides the kiss back to Nell.")
  expect layout(sitting.kitchen) == layout(Kitchen.new(1))
  expect_no_trade(sitting)
}

table Undoing | text: Str {
  take_that   | "take that back"
  take_it     | "take it back"
  swap_them   | "swap them back"
  swap_it     | "swap it back"
  the_swap    | "undo the swap"
  the_trade   | "undo the trade"
}

// Wherever the phrase stands, it does what "undo" would there, or is misheard if that would be.
fn expect_as_undo(sitting: Sitting, undoing: Undoing) {
  for frame in [
    "<undo>",
    "<undo>, please!",
    "Nell, <undo>",
    "ask them to <undo>",
    "why don't you <undo>?",
    "shall we <undo> now, my dears?",
    "<undo> to Nell",
    "did I <undo>?",
    "how do I <undo>?",
    "don't <undo>",
    "<undo>, zeppelin",
    "suggest that they <undo>",
    "make them <undo>",
  ] {
    (line, plain) = (frame.replace("<undo>", undoing.text), frame.replace("<undo>", "undo"))
    if not sitting.can_follow(plain) {
      expect (line, sitting.can_follow(line)) == (line, false)
    } else if not sitting.is_listening() or frame is "<undo>" | "did I <undo>?" {
      _ = expect_same(sitting, line, plain)
    }
  }
}

test "each way of taking a trade back is \"undo\", with or without a trade, and while they write" {
  set_time_limit(120s)
  var sitting = first_visit()
  for line in ["the sledge", "suggest a swap", "the bicycle", "share a memory", "we got lost"] {
    _ = sitting.hear(line)
    for undoing in Undoing.all { expect_as_undo(sitting, undoing) }
  }
}

test "whatever you've done, each way of taking a trade back is \"undo\"" (
  seed: Int,
  moves: Moves,
  undoing: Undoing,
) {
  set_time_limit(120s)
  expect_as_undo(after_play(seed, moves + [Move.swap]), undoing)
}

test "swapping back a card that's named is still a trade" {
  var sitting = first_visit()
  _ = sitting.hear("give the picnic to Birdie")
  (line, plain) = each(
    ("swap the picnic back", "swap the picnic"),
    ("swap it back for the sledge", "swap it for the sledge"),
  )
  expect expect_same(sitting, line, plain).kitchen != sitting.kitchen
}

test "only the last trade goes back, along with the tile that was caught in it" {
  var sitting = first_visit(7)
  _ = say(edit sitting, "give the picnic to Birdie; hum a song to Nell")
  before = layout(sitting.kitchen)
  expect say(edit sitting, "give the picnic to Nell").contains("Birdie catches it as it falls")
  expect say(edit sitting, "please undo that").starts_with("Nell slides the picnic back to Birdie.")
  expect layout(sitting.kitchen) == before
  expect_no_trade(sitting)
}

test "a card that stayed where it was doesn't go back" {
  var sitting = first_visit(7)
  expect say(edit sitting, "give the picnic and the sledge to Birdie; undo") == picnic_goes_back
}

test "other lines in between don't matter" {
  var sitting = first_visit(7)
  lines = each(
    "ask about the sledge; pour gin; don't swap",
    "look; compare the picnic; who changed it; hint; help; wait; hello; yes; open the shoebox",
    "did I pour tea?; how do I swap?; tell me a story; what's under the sugar bowl?",
    "share a memory; We got lost; never mind",
    "I remember the sea; pour tea; June; swap; Gran",
    "I remember the sea; Whitby; June; a sock; Gran; show them the sock",  // It isn't found yet.
  )
  _ = say(edit sitting, "give the picnic to Birdie; {lines}")
  keepsake = copy sitting.kitchen.keepsake
  expect say(edit sitting, "undo") == picnic_goes_back and sitting.kitchen.keepsake == keepsake
  expect say(edit sitting, "ask about it").starts_with("Nell lays down the picnic.")
}

test "another move ends my chance, even if it comes to nothing" {
  set_time_limit(120s)
  var sitting = first_visit(7)
  _ = follow_hints(edit sitting, "turns over the worst day")
  _ = say(edit sitting, "give the picnic to Birdie; thank Nell; give the picnic to Nell")
  for line in [
    "pour tea",
    "pass the biscuits",
    "thank Nell",
    "hum a song",
    "doubt the place",
    "doubt it",
    "coax them",
    "why did you lie?",
    "show them the sock",
    "come back tomorrow",
    "give the picnic to Nell",
    "give Nell another card",
    "swap the worst day",
  ] {
    var after = copy sitting
    expect (line, after.can_follow(line)) == (line, true)
    _ = after.hear(line)
    expect_no_trade(after)
  }

  expect say(edit sitting, "undo").ends_with(last_word)
}

test "it has to be understood to its last word" {
  var sitting = first_visit(7)
  _ = sitting.hear("give the picnic to Birdie")
  for line in [
    "don't undo",
    "never take it back",
    "undo the sledge",
    "undo the tea",
    "undo and swap",
    "take that back, zeppelin",
    "take the picnic back",
    "take it",
  ] {
    expect (line, sitting.can_follow(line)) == (line, false)
  }
}

test "\"give it back\" is still a trade" {
  var sitting = first_visit(7)
  answer = say(edit sitting, "give the picnic to Birdie; give it back")
  expect answer.starts_with("Birdie slides the picnic across. Nell is prickly")
}

test "they remember both the trade and its taking back" {
  var sitting = first_visit(7)
  expect say(edit sitting, "give the picnic to Birdie; undo; come back")
    .contains("Last time, Birdie slid the picnic back to Nell.")
  expect say(edit sitting, "remember visit 1").contains(
    "Birdie took the picnic, feeling wistful, and put autumn in it. Birdie slid the picnic back"
  )
  expect say(edit sitting, "who changed the autumn in the picnic?").ends_with(
    "Birdie: On your visit 1, I changed high summer to autumn. I was wistful. "
      + "Birdie: On your visit 1, I gave up autumn and went back to high summer, because you took "
      + "the trade back. I was wistful."
  )
}

test "a question about it takes nothing back, and telling them to does" {
  var sitting = first_visit(7)
  expect say(edit sitting, "give the picnic to Birdie; did I undo that?").contains(
    "visit 1. Nell: Birdie took the picnic, feeling wistful, and put autumn in it. Birdie: She only"
  )
  expect say(edit sitting, "how do I take that back?")
    .contains("Trade suggest a swap / give the picnic to Birdie / take that back Fuss")
  line = each("take it back", "Nell, take it back", "ask them to undo it", "tell Nell to undo that")
  expect say(edit sitting, line) == picnic_goes_back
}

test "a memento stays found when its trade is taken back" {
  var sitting = first_visit(7)
  _ = say(edit sitting, "{settling("the bicycle")}; {finding_the_bell}; undo")
  expect sitting.kitchen.deck[0].card.holder == :nell
  expect not say(edit sitting, "give the bicycle to Birdie").contains("comes back with")
  expect sitting.kitchen.shoebox == [Find { tale: :bicycle, by: :birdie, visit: 1 }]
}

test "a card that goes back to its owner brings no find and no clue" {
  var sitting = first_visit(7)
  treat = each("give Birdie a biscuit", "thank Birdie")
  answer = say(edit sitting, "{settling("the bicycle")}; {treat}; give the bicycle to Nell; undo")
  expect answer.starts_with("Nell slides the bicycle back to Birdie.")
  expect not answer.contains("kept something") and sitting.kitchen.shoebox.is_empty()
}

test "while they write, the bare phrases only get their question again" {
  line = each("undo", "Undo!", "take that back", "take it back.", "did I undo it?")
  var sitting = first_visit(7)
  _ = sitting.hear("give the picnic to Birdie")
  for question in five_questions(sitting) {
    var asking = copy question.sitting
    expect say(edit asking, line).starts_with(question.wording) and asking == question.sitting
    expect say(edit asking, "never mind; undo") == picnic_goes_back
  }
}

test "a longer line is an answer, and what's on my card doesn't get in the way later" {
  var sitting = first_visit(7)
  _ = say(edit sitting, "give the picnic to Birdie; share a memory; I take it back")
  before = layout(sitting.kitchen)
  _ = say(edit sitting, "the back garden; please undo that; a knot to undo; Gran")
  expect sitting.kitchen.keepsake?.story == "I take it back." and layout(sitting.kitchen) == before
  _ = say(edit sitting, each("wait", "come back; come back; come back; give the picnic to Nell"))
  expect say(edit sitting, each("undo", "take it back")).ends_with(last_word)
}

// With the pastels, which `say` leaves out.
fn in_color(sitting: Sitting, line: Str) -> Text {
  var after = copy sitting
  screen.render(after.hear(line), :ansi256)
}

test "a tile that goes back has its old tint, and is next retold as it would have been" {
  var sitting = first_visit(7)
  _ = say(edit sitting, "I remember the sea; Whitby; June; a spade; Gran")
  _ = say(edit sitting, each("pass the biscuits", "hum a song", "thank them"))
  for _ in 0..6 {
    var slipped = copy sitting
    _ = say(edit slipped, "swap the picnic; undo; swap the picnic; undo")
    for line in ["compare the picnic", "swap the picnic"] {
      expect in_color(slipped, line) == in_color(sitting, line)
    }

    _ = sitting.hear("swap the picnic")
  }
}

test "whatever you've done, it takes back the last trade if it should, and else changes nothing" (
  seed: Int,
  head_start: u8,
  moves: Moves,
) {
  set_time_limit(120s)
  var sitting = play_out(seed, List.filled(Int(head_start) / 4, Move.take_hint))
  _ = say(edit sitting, "never mind; come back")
  var before_trade = layout(sitting.kitchen)  // or as things are, if there's none to take back
  for move in moves {
    if move is :take_hint | :mutter(_) { continue }  // The model can't tell what these mean.
    before = layout(sitting.kitchen)
    is_heard = lines_for(move, sitting).all(line => sitting.can_follow(line))
    had_keepsake = sitting.kitchen.keepsake is not none
    if move is :confide(_, _, _, _) and had_keepsake { continue }  // Its answers would be moves.
    for line in lines_for(move, sitting) { _ = sitting.hear(line) }
    match move {
      :swap | :pass => before_trade = before
      :show(tale, _) if not sitting.kitchen.has_found(tale) => {}  // It may be a word on my card.
      :turn_to(_) | :compare | :confide(_, _, _, _) => {}
      else => if is_heard { before_trade = layout(sitting.kitchen) }
    }

    if before_trade == layout(sitting.kitchen) {
      expect_no_trade(sitting)
    } else {
      var after = copy sitting
      expect say(edit after, "undo").contains(last_word) and layout(after.kitchen) == before_trade
      expect after.kitchen.shoebox == sitting.kitchen.shoebox
      expect Sister.all.all(sister => after.kitchen.mood(sister) == sitting.kitchen.mood(sister))
    }
  }
}
