// Which card or tile my words pick, when they could mean more than one.
import ./kitchen { Memory }
import ./mementos { finding_the_bell, settling }
import ./mentions
import ./play { card_name, expect_answers, expect_same, first_visit, flat, full_table, say }
import ./random_play { Move, Moves, play_out }
import ./script { Script }
import ./sisters { Sister, Slot }
import ./sitting { Sitting }
import ./trading { expect_trade }
import ./words

test "cards can be named by their tiles" {
  sitting = first_visit()
  expect_trade(sitting, "give the snow to Nell and the ham to Birdie", [(2, :nell), (1, :birdie)])
  expect_trade(sitting, "give the ham to Nell and the snow to Birdie", [])
}

test "two titles mean those two cards, even if my memory has both words in it" {
  sitting = full_table(1, "the picnic; winter; my bicycle; Gran")
  deck = sitting.kitchen.deck
  crossed = [(0, deck[0].card.holder.twin()), (1, deck[1].card.holder.twin())]
  expect_trade(sitting, "swap the picnic for the bicycle", crossed)
  expect_trade(sitting, "give the bicycle and the picnic to Nell", [(0, :nell), (1, :nell)])

  mine = sitting.kitchen.yours_at() else panic("it has come back")
  crossing = (mine, deck[mine].card.holder.twin())
  expect_trade(sitting, "swap mine for the bicycle", [crossing, crossed[0]])
  for line in ["swap my bicycle", "swap that bicycle of mine", "swap my memory of the picnic"] {
    expect_trade(sitting, line, [crossing])
  }

  expect_trade(sitting, "give the picnic to Nell and mine to Birdie", [(1, :nell), (mine, :birdie)])
  expect_trade(sitting, "give the picnic to Birdie and mine to Nell", [(1, :birdie), (mine, :nell)])
}

test "a word beside a card's name doesn't trade another card" {
  sitting = full_table(7)  // The dance has "real pearls" on it, and the bicycle "early spring".
  for line in ["give my sledge to Nell", "give Nell the sledge for real", "swap the early sledge"] {
    expect (line, sitting.can_follow(line)) == (line, false)
  }
}

test "my memory is swapped for a card whose name is on it" {
  sitting = full_table(7, "the picnic; winter; my wellies; Gran")
  mine = sitting.kitchen.yours_at() else panic("it has come back")
  for line in ["swap my memory for the picnic", "swap the picnic for my wellies"] {
    expect_trade(sitting, line, [
      (1, :birdie),
      (mine, sitting.kitchen.deck[mine].card.holder.twin()),
    ])
  }
}

test "no word on any card gets that card traded by standing near another's name" {
  set_time_limit(120s)
  sitting = full_table(each(1, 7))
  deck = sitting.kitchen.deck
  titles = deck.flat_map(memory => words.roots(card_name(memory)))
  for word in Set.of(deck.flat_map(memory => mentions.vocabulary(memory))) {
    if titles.has(word) { continue }
    for line in [
      "swap the {word} sledge",
      "swap the sledge, {word}",
      "swap the sledge for {word}",
      "{word}, swap the sledge",
      "swap the sledge with Nell, my {word}",
    ] {
      // "My spade" does name my card.
      if line.ends_with("my {word}") and is_on_mine(sitting, word) { continue }
      var after = copy sitting
      _ = after.hear(line)
      for at, memory in deck {
        if at != 2 {
          expect (line, after.kitchen.deck[at] == memory) == (line, true)
        }
      }
    }
  }
}

fn is_on_mine(sitting: Sitting, word: Str) -> Bool {
  mine = sitting.kitchen.yours_at() else panic("it has come back")
  mentions.vocabulary(sitting.kitchen.deck[mine]).has(word)
}

test "however I name my memory, it's traded along with a card whose name is on it" {
  set_time_limit(120s)
  at = each(0..4)
  card = card_name(first_visit(7).kitchen.deck[at])
  sitting = full_table(7, "{card}; winter; my wellies; Gran")
  deck = sitting.kitchen.deck
  mine = sitting.kitchen.yours_at() else panic("it has come back")
  for yours in ["mine", "my memory", "my card", "my own story", "my wellies", "the wellies"] {
    for line in [
      "swap {yours} for {card}",
      "trade {card} with {yours}",
      "pass {yours} and {card}",
    ] {
      expect_trade(sitting, line, [at, mine].map(one => (one, deck[one].card.holder.twin())))
    }

    line = "give {yours} to Nell and {card} to Birdie"
    expect_trade(sitting, line, [(mine, :nell), (at, :birdie)])
  }
}

test "a tile with \"and\" in it is still one card" {
  sitting = full_table(7, "Whitby; June; a bucket and spade; Gran")  // The whale has a bucket too.
  mine = sitting.kitchen.yours_at() else panic("it has come back")
  expect_trade(sitting, "swap the bucket and spade", [
    (mine, sitting.kitchen.deck[mine].card.holder.twin()),
  ])
}

test "Doris Pike is the picnic once she has left the sledge" {
  var sitting = first_visit()
  _ = say(
    edit sitting,
    "give the sledge to Nell; {each("undo", "thank Nell; doubt the companion")}",
  )
  expect_trade(sitting, "swap Doris Pike", [(1, :birdie)])
  for line in ["ask about Doris Pike", "compare Doris Pike"] {
    var after = copy sitting
    expect (line, say(edit after, line).contains("[ the dunes ]")) == (line, true)
  }
}

// The card has these words in its name, or in either telling as they stand.
fn has_words(memory: Memory, tile: Str) -> Bool {
  tiles =
    Sister.all.flat_map(sister => Slot.all.map(slot => "{memory.card.at(slot).told_by(sister)}"))
  known = words.roots("{memory.names()} {tiles.join(" ")}")
  words.roots(tile).all(root => known.has(root))
}

// The card takes up a tile, which the bicycle may have too, and loses it again. While it's being
// talked about, each tile that it ever took up picks a card that has those words, if there is one.
fn expect_tiles_pick(take sitting: Sitting, at: Size, treat: Str) {
  title = card_name(sitting.kitchen.deck[at])
  _ = say(edit sitting, "{treat}; swap the bicycle; swap {title}; undo; ask about {title}")
  deck = sitting.kitchen.deck
  changes = deck[at].card.details.flat_map(detail => copy detail.changes)
  for tile in Set.of(changes.filter(change => change.cause is :retold).map(change => change.to)) {
    bare = tile.trim_prefix("the ").trim_prefix("a ")
    having = deck.filter(memory => has_words(memory, bare))
    for line in ["ask about the {bare}", "compare the {bare}", "swap the {bare}"] {
      var after = copy sitting
      expect (line, after.can_follow(line)) == (line, true)
      picked = say(edit after, "{line}; compare it").cut_text(" side by side").0
      is_right = if having.is_empty() {
        picked.ends_with(deck[at].title())
      } else {
        having.any(memory => picked.ends_with(memory.title()))
      }

      expect (line, picked, is_right) == (line, picked, true)
    }
  }
}

table Fuss | text: Str {
  song     | "hum a song"
  biscuits | "pass the biscuits"
  thanks   | "thank you"
}

test "a tile's words pick a card that has them, or else the one that had" {
  set_time_limit(120s)
  sitting = full_table()
  for at in 0..sitting.kitchen.deck.size {
    for fuss in Fuss.all { expect_tiles_pick(sitting, at, fuss.text) }
  }
}

test "whatever you've done, a tile's words pick a card that has them" (
  seed: Int,
  moves: Moves,
  card: u8,
  fuss: Fuss,
) {
  set_time_limit(120s)
  sitting = play_out(seed, moves + [Move.come_back])
  expect_tiles_pick(sitting, Int(card) % sitting.kitchen.deck.size, fuss.text)
}

test "a tile of the picnic is the picnic's, though my memory has a picnic in it" {
  var sitting = full_table(7, "the picnic; winter; my spade; my sister")
  expect say(edit sitting, "ask about mine; who changed the season in the picnic?")
    .starts_with("They tilt the season in the picnic")
}

test "a tile in a card that's named is the same tile, whatever is being talked about" {
  set_time_limit(120s)
  sitting = full_table(7, "the picnic; the dance; my bicycle; the goose and the sledge")
  for memory in sitting.kitchen.deck {
    card = card_name(memory)
    var from_mine = copy sitting, from_itself = copy sitting
    _ = say(edit from_mine, "mine")
    _ = say(edit from_itself, card)
    for slot in Slot.all {
      for line in ["who changed the {slot} in {card}?", "doubt Nell's {slot} in {card}"] {
        var one = copy from_mine, other = copy from_itself
        expect (line, say(edit one, line)) == (line, say(edit other, line))
      }
    }
  }
}

test "\"May\" and \"Will\" name my tiles" {
  var sitting = first_visit()
  _ = say(edit sitting, "share a memory; I fell off a jetty; the lake; May; a rope; Will")
  _ = say(edit sitting, "tomorrow; tomorrow; tomorrow; ask about the picnic")
  (line, answer) = each(
    ("swap Will", "Birdie slides your memory across."),
    ("who changed May?", "They tilt the season in your memory to the light."),
    ("doubt May", "You put a finger on May, in your memory,"),
    ("will you swap the picnic?", "Nell slides the picnic across."),
  )
  heard = say(edit sitting, line)
  expect heard.starts_with(answer) and heard.count("slides") == answer.count("slides")
}

// The same visits, with a memory of June and Sam, and with one of May and Will. `visits` is how
// many have begun since it was told.
fn two_tellings(visits: Int, before: Str = "") -> (Sitting, Sitting) {
  [plain, tricky] = ["{before}June; a rope; {before}Sam", "{before}May; a rope; {before}Will"]
  var one = first_visit(), other = first_visit()
  lines = "{"tomorrow; ".repeat(visits)}ask about the picnic"
  _ = say(edit one, "I remember the jetty; the lake; {plain}; {lines}")
  _ = say(edit other, "I remember the jetty; the lake; {tricky}; {lines}")
  (one, other)
}

fn with_may_and_will(text: Str) -> Text { text.replace("June", "May").replace("Sam", "Will") }

test "straight after the verb or \"about\", my May and Will are as June and Sam would be" {
  set_time_limit(120s)
  (plain, tricky) = two_tellings(each(1, 3), each("", "dear "))
  for name in ["June", "Sam"] {
    for line in [
      "swap {name}",
      "trade {name} for the sledge",
      "give {name} to Nell",
      "pass {name} across, please",
      "ask Birdie to swap {name}",
      "will you swap {name}?",
      "may I doubt {name}?",
      "let Nell have {name}",
      "swap {name}'s card",
      "question {name}",
      "doubt Birdie's {name}",
      "I'm not sure about {name}",
      "who changed {name}?",
      "who put {name} there?",
      "compare {name}",
      "coax them about {name}",
      "ask about {name}",
      "tell me a story about {name}",
      "who was {name}?",
      "did I swap {name}?",
    ] {
      var one = copy plain, other = copy tricky
      same = with_may_and_will(line)
      expect (same, other.can_follow(same)) == (same, one.can_follow(line))
      if one.can_follow(line) {
        expect (same, spoken(other.hear(same))) == (same, spoken(one.hear(line)))
      }
    }
  }
}

// Without the padding in a row of tiles, which depends on a name's length.
fn spoken(scene: Script) -> Text { with_may_and_will(flat(scene)).replace(" ", "") }

test "\"may\" and \"will\" are still small words anywhere else, or if they aren't my tiles" {
  (plain, tricky) = two_tellings(3)
  for word in ["may", "will"] {
    for (line, same) in [
      ("{word} you swap the picnic?", "swap the picnic"),
      ("swap, {word} you?", "swap"),
      ("the picnic: swap, {word} we?", "swap the picnic"),
      ("compare, {word} I?", "compare"),
      ("Nell {word} give the picnic to Birdie", "give the picnic to Birdie"),
      ("ask Nell if she {word} swap the picnic", "swap the picnic"),
      ("tea {word} do", "pour tea"),
    ] {
      _ = expect_same(tricky, line, same)
    }

    _ = expect_same(plain, "a swap {word} do", "swap")
    _ = expect_same(plain, "doubt {word}", "doubt")
  }
}

test "my May, my Will and my bell are told from the small words and from their bell" {
  var sitting = first_visit(7)
  _ = say(edit sitting, "{settling("the bicycle")}; {finding_the_bell}")
  expect_answers(edit sitting, [
    ("I remember the fair; Whitby; May; a bell; Will", "[ Whitby ] [ May ] [ a bell ] [ Will ]"),
    ("ask about May", "Yours is behind the clock"),
    ("swap Will", "Birdie: Wireless?"),
    ("tomorrow; tomorrow; tomorrow; ask about the bell", "takes the bell out of the shoebox."),
    ("doubt the bell", "Nell: Dahlias?"),
    ("who changed my bell?", "On your visit 4, I changed a bell to a love letter."),
    ("ask Birdie to show Nell the bell", "beside the bicycle. Nell: I can't argue with the bell."),
    ("swap Will", "Birdie slides your memory across."),
  ])
}
