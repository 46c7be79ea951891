// Closing the shoebox.
import ./play { first_visit, follow_hints, say }
import ./sitting { Sitting }
import ./tales { Tale }

const closing = "they close the shoebox"

// Every card is settled and every memento found, but the trades have left each tale a false tile.
fn with_all_found(seed: Int = 7) -> Sitting {
  var sitting = first_visit(seed)
  _ = say(edit sitting, "I remember the sea; Whitby; June; my red spade; Gran")
  for _ in Tale.all { _ = follow_hints(edit sitting, "comes back with") }
  sitting
}

fn showing(tales: [Tale]) -> Text { tales.map(tale => "show them the {tale.memento}").join(";") }

// The ending comes at the last of these lines, and not before. Returns that answer.
fn expect_ending(edit sitting: Sitting, lines: Str) -> Text {
  var answer = ""
  for line in lines.split(';') {
    expect not answer.contains(closing) and not sitting.kitchen.has_had_ending
    answer = say(edit sitting, line)
  }

  expect answer.count(closing) == 1 and not answer.contains("You might try")
  answer
}

test "each worst day has its ending, and my object has a part in it" {
  (seed, words) = each((7, "the red scarf"), (1, "the yellow bootee"))
  var sitting = with_all_found(seed)
  answer = expect_ending(edit sitting, showing(Tale.all))
  expect answer.contains(words) and answer.contains("draws your red spade")
  expect not sitting.has_ended
  expect say(edit sitting, "come back").contains("Last time, we closed the shoebox.")
}

test "the last false tile can go by a showing, a doubt or a coaxing, and can be on my card" {
  set_time_limit(120s)
  var sitting = with_all_found()
  _ = say(edit sitting, "show them the bell; hum a song")
  (card, lines) = each(
    ("the bicycle", "show Birdie the bell; show Nell the bell"),
    ("the bicycle", "doubt the season in the bicycle"),
    ("mine", "doubt the season in mine"),
    ("mine", "come back; compare mine; thank them; coax them"),
  )
  _ = expect_ending(edit sitting, "swap {card}; {showing(Tale.all[1..])}; {lines}")
}

test "the ending waits for my card, and then for it to be settled" {
  var sitting = first_visit(7)
  _ = say(edit sitting, "come back; come back; come back; come back")
  _ = say(edit sitting, "I remember the sea; Whitby; June; a spade; Gran")
  for _ in Tale.all { _ = follow_hints(edit sitting, "comes back with") }
  _ = say(edit sitting, "{showing(Tale.all)}; come back; come back; come back")
  card = copy sitting.kitchen.deck[9].card
  for at, slot in card.disputes() {
    _ = say(edit sitting, "thank them; doubt {card.mistaken()[at]}'s {slot}")
  }

  expect sitting.kitchen.deck.all(memory => memory.card.disputes().is_empty())
  _ = expect_ending(edit sitting, "compare mine; what really happened?")
}

test "the ending comes once, and I can still visit and play" {
  var sitting = with_all_found()
  _ = follow_hints(edit sitting, closing)
  expect sitting.suggestion() == "suggest a swap"
  for line in ["look", "swap the bicycle", "show them the bell", "come back", "shoebox"] {
    expect sitting.can_follow(line) and not say(edit sitting, line).contains(closing)
  }

  expect say(edit sitting, "remember visit 5").count("We closed the shoebox.") == 1
}

test "the ending comes when I take back the trade that found the last memento, and only once" {
  var sitting = first_visit(7)
  _ = say(edit sitting, "I remember the sea; Whitby; June; a spade; Gran")
  for _ in Tale.all[1..] { _ = follow_hints(edit sitting, "comes back with") }
  _ = follow_hints(edit sitting, "What happened")
  _ = say(edit sitting, showing(sitting.kitchen.shoebox.map(find => find.tale)))
  _ = follow_hints(edit sitting, "comes back with")
  answer = expect_ending(edit sitting, "undo")
  expect answer.contains("We shall say no more about it. ~ That happened to us ~")
  expect not say(edit sitting, "swap the bicycle; undo").contains(closing)
}

const whole_game: List<Text> = [
  "compare the bicycle; pour Birdie some tea; coax them; pour Nell some tea; coax them",
  "compare the picnic; pour Birdie some tea; coax them; pour Nell some tea; coax them",
  "compare the sledge; pour Birdie some tea; coax them; pour Nell some tea; coax them",
  "compare the worst day; pour Nell some tea; coax them; pour Nell some tea; coax them",
  "pour Nell some tea; coax them; pour Nell some tea; ask why",
  "compare the dance; coax them; coax them",
  "share a memory; My brother and I got lost on the moor; Whitby; June; a bell; my brother",
  "give the bicycle to Nell; give Birdie a biscuit; give the bicycle to Birdie",
  "give the picnic to Birdie; pour Nell some tea; give the picnic to Nell",
  "give the sledge to Nell; give the sledge to Birdie; hum a song to Birdie",
  "give the dance to Birdie",
  "come back tomorrow",
  "compare the kiss; coax them; thank Nell; coax them; give the kiss to Nell",
  "doubt Birdie's season in the kiss; give the kiss to Birdie",
  "come back tomorrow",
  "compare the goose; thank Nell; coax them; pour Birdie some tea; coax them",
  "give the goose to Birdie; pour Nell some tea; give the goose to Nell",
  "come back tomorrow",
  "compare mine; coax them; pour Nell some tea; coax them",
  "compare the prize; pour Birdie some tea; coax them; pour Nell some tea; coax them",
  "give the prize to Birdie; doubt Nell's season in the prize; give the prize to Nell",
  "come back tomorrow",
  "compare the whale; pour Nell some tea; coax them; thank Birdie; coax them",
  "give the whale to Birdie",
  "show them the bell; show them the sock; show them the sieve; show them the ribbon",
  "show them the hairpin; show them the feather; show them the rosette; show them the barnacle",
]

test "a whole game, over five visits, ends at the last showing" {
  var sitting = first_visit(7)
  answer = expect_ending(edit sitting, whole_game.join(";"))
  expect answer.contains("the red scarf") and answer.contains("draws a bell on a luggage label")
  expect say(edit sitting, "open the shoebox")
    == "You lift the lid of the shoebox. It holds 8 of the 8 things that they kept. "
      + "bicycle The bell. Birdie found it on visit 1. "
      + "picnic The sock. Nell found it on visit 1. "
      + "sledge The sieve. Birdie found it on visit 1. "
      + "dance The ribbon. Birdie found it on visit 1. "
      + "kiss The hairpin. Birdie found it on visit 2. "
      + "goose The feather. Nell found it on visit 3. "
      + "prize The rosette. Nell found it on visit 4. "
      + "whale The barnacle. Birdie found it on visit 5."
  expect say(edit sitting, "hint") == "(You might try \"suggest a swap\".)"
}
