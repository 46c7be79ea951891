// Checks where cards end up after a line that asks for a trade. What's expected comes from the
// parts that the line was built of, and not from what the sisters made of it.
import ./kitchen { Memory }
import ./mentions
import ./play { card_name, first_visit, full_table, say }
import ./random_play { Move, Moves, play_out }
import ./sisters { Sister, Slot }
import ./sitting { Sitting }
import ./words

// Each of these cards ends up with that sister, retold once if she didn't have it. No other card is
// touched. If one of them is the worst day, none is.
fn expect_trade(sitting: Sitting, line: Str, wanted: [(Int, Sister)]) {
  var after = copy sitting
  expect (line, sitting.can_follow(line)) == (line, true)
  _ = after.hear(line)
  is_refused = wanted.any(each => sitting.kitchen.deck[each.0].subject is :worst_day(_))
  for at, memory in sitting.kitchen.deck {
    card = after.kitchen.deck[at].card
    holder = wanted.first_where(each => each.0 == at).map(each => each.1) else memory.card.holder
    if holder == memory.card.holder or is_refused {
      expect (line, card) == (line, memory.card)
    } else {
      expect (line, card.holder, retellings(after.kitchen.deck[at]))
        == (line, holder, retellings(memory) + 1)
    }
  }
}

pub fn retellings(memory: Memory) -> Int {
  memory.card.details.sum(detail => detail.changes.count(change => change.cause is :retold))
}

test "any card that's named goes to the sister who is named" {
  set_time_limit(120s)
  sitting = full_table(each(1, 7))
  for at, memory in sitting.kitchen.deck {
    card = card_name(memory)
    for sister in Sister.all {
      for line in [
        "give {card} to {sister}",
        "trade {card} to {sister}",
        "ask {sister.twin()} to swap {card} back to {sister}",
        "give {card} to {sister} for now",
        "hand {sister} {card}",
        "let {sister} have {card}",
        "pass {card} to {sister}, {sister.twin()}",
        "suggest to {sister.twin()} that she give {card} to {sister}",
      ] {
        expect_trade(sitting, line, [(at, sister)])
      }
    }

    for line in ["swap {card}", "pass {card} across", "suggest to Nell that she give {card}"] {
      expect_trade(sitting, line, [(at, memory.card.holder.twin())])
    }
  }
}

test "two cards each go to the sister who is named for them" {
  set_time_limit(120s)
  sitting = full_table()
  deck = sitting.kitchen.deck
  first = each(0..10)
  for second in 0..10 {
    if second == first { continue }
    (one, other) = (card_name(deck[first]), card_name(deck[second]))
    (sister, twin) = (Sister.all[second % 2], Sister.all[second % 2].twin())
    for line in [
      "give {one} to {sister} and {other} to {twin}",
      "trade {one} to {sister} and {other} to {twin}",
      "give {sister} {one}, and {twin} {other}",
      "give {sister} {one}, {twin} {other}",
      "let {sister} have {one} and {twin} {other}",
    ] {
      expect_trade(sitting, line, [(first, sister), (second, twin)])
    }

    for line in ["give {one} and {other} to {sister}", "give {sister} {one} and {other}, {twin}"] {
      expect_trade(sitting, line, [(first, sister), (second, sister)])
    }

    expect_trade(sitting, "swap {one} for {other}", [
      (first, deck[first].card.holder.twin()),
      (second, deck[second].card.holder.twin()),
    ])
  }
}

test "cards can be named by their tiles" {
  sitting = first_visit()
  expect_trade(sitting, "give the snow to Nell and the ham to Birdie", [(2, :nell), (1, :birdie)])
  expect_trade(sitting, "give the ham to Nell and the snow to Birdie", [])
}

test "a card that's had in exchange just crosses the table" {
  sitting = first_visit()  // Nell has the picnic, and Birdie the sledge.
  for line in [
    "trade the picnic to Birdie for the sledge",
    "give Birdie the picnic for her sledge",
    "trade the sledge for the picnic to Birdie",
    "swap Birdie's sledge for Nell's picnic",
  ] {
    expect_trade(sitting, line, [(1, :birdie), (2, :nell)])
  }
}

test "a swap that's only put to one sister still sends a card each way" {
  var sitting = first_visit()
  _ = sitting.hear("the sledge")
  line = each("suggest a swap to Nell", "propose to Birdie that they trade", "swap with Nell")
  expect say(edit sitting, line).count("slides") == 2
}

test "a card that isn't named is the one being talked about" {
  var sitting = first_visit()
  expect say(edit sitting, "give it to Nell").contains("Which one, dear?")
  expect sitting.kitchen == first_visit().kitchen
  _ = sitting.hear("the sledge")
  verb = each("give", "trade")
  for sister in Sister.all {
    expect_trade(sitting, "{verb} it to {sister}", [(2, sister)])
  }
}

test "two titles mean those two cards, even if my memory has both words in it" {
  sitting = full_table(1, "the picnic; winter; my bicycle; Gran")
  deck = sitting.kitchen.deck
  crossed = [(0, deck[0].card.holder.twin()), (1, deck[1].card.holder.twin())]
  expect_trade(sitting, "swap the picnic for the bicycle", crossed)
  expect_trade(sitting, "give the bicycle and the picnic to Nell", [(0, :nell), (1, :nell)])

  mine = sitting.kitchen.yours_at() else panic("it has come back")
  crossing = (mine, deck[mine].card.holder.twin())
  expect_trade(sitting, "swap mine for the bicycle", [crossing, crossed[0]])
  for line in ["swap my bicycle", "swap that bicycle of mine", "swap my memory of the picnic"] {
    expect_trade(sitting, line, [crossing])
  }

  expect_trade(sitting, "give the picnic to Nell and mine to Birdie", [(1, :nell), (mine, :birdie)])
  expect_trade(sitting, "give the picnic to Birdie and mine to Nell", [(1, :birdie), (mine, :nell)])
}

test "whatever you've done, a trade moves the cards that it names" (
  seed: Int,
  moves: Moves,
  picks: (u8, u8),
  sisters: (Sister, Sister),
) {
  set_time_limit(120s)
  var sitting = play_out(seed, moves + [Move.come_back, :come_back, :come_back])
  deck = copy sitting.kitchen.deck
  first = Int(picks.0) % deck.size
  second = (first + 1 + Int(picks.1) % (deck.size - 1)) % deck.size
  line = "give {card_name(deck[first])} to {sisters.0}"
  expect_trade(sitting, line, [(first, sisters.0)])
  expect_trade(sitting, "{line} and {card_name(deck[second])} to {sisters.1}", [
    (first, sisters.0),
    (second, sisters.1),
  ])
}

test "a word beside a card's name doesn't trade another card" {
  sitting = full_table(7)  // The dance has "real pearls" on it, and the bicycle "early spring".
  for line in ["give my sledge to Nell", "give Nell the sledge for real", "swap the early sledge"] {
    expect (line, sitting.can_follow(line)) == (line, false)
  }
}

test "my memory is swapped for a card whose name is on it" {
  sitting = full_table(7, "the picnic; winter; my wellies; Gran")
  mine = sitting.kitchen.yours_at() else panic("it has come back")
  for line in ["swap my memory for the picnic", "swap the picnic for my wellies"] {
    expect_trade(sitting, line, [
      (1, :birdie),
      (mine, sitting.kitchen.deck[mine].card.holder.twin()),
    ])
  }
}

test "no word on any card gets that card traded by standing near another's name" {
  set_time_limit(120s)
  sitting = full_table(each(1, 7))
  deck = sitting.kitchen.deck
  titles = deck.flat_map(memory => words.roots(card_name(memory)))
  for word in Set.of(deck.flat_map(memory => mentions.vocabulary(memory))) {
    if titles.has(word) { continue }
    for line in [
      "swap the {word} sledge",
      "swap the sledge, {word}",
      "swap the sledge for {word}",
      "{word}, swap the sledge",
      "swap the sledge with Nell, my {word}",
    ] {
      // "My spade" does name my card.
      if line.ends_with("my {word}") and is_on_mine(sitting, word) { continue }
      var after = copy sitting
      _ = after.hear(line)
      for at, memory in deck {
        if at != 2 {
          expect (line, after.kitchen.deck[at] == memory) == (line, true)
        }
      }
    }
  }
}

fn is_on_mine(sitting: Sitting, word: Str) -> Bool {
  mine = sitting.kitchen.yours_at() else panic("it has come back")
  mentions.vocabulary(sitting.kitchen.deck[mine]).has(word)
}

test "however I name my memory, it's traded along with a card whose name is on it" {
  set_time_limit(120s)
  at = each(0..4)
  card = card_name(first_visit(7).kitchen.deck[at])
  sitting = full_table(7, "{card}; winter; my wellies; Gran")
  deck = sitting.kitchen.deck
  mine = sitting.kitchen.yours_at() else panic("it has come back")
  for yours in ["mine", "my memory", "my card", "my own story", "my wellies", "the wellies"] {
    for line in [
      "swap {yours} for {card}",
      "trade {card} with {yours}",
      "pass {yours} and {card}",
    ] {
      expect_trade(sitting, line, [at, mine].map(one => (one, deck[one].card.holder.twin())))
    }

    line = "give {yours} to Nell and {card} to Birdie"
    expect_trade(sitting, line, [(mine, :nell), (at, :birdie)])
  }
}

test "a tile with \"and\" in it is still one card" {
  sitting = full_table(7, "Whitby; June; a bucket and spade; Gran")  // The whale has a bucket too.
  mine = sitting.kitchen.yours_at() else panic("it has come back")
  expect_trade(sitting, "swap the bucket and spade", [
    (mine, sitting.kitchen.deck[mine].card.holder.twin()),
  ])
}

test "\"it\" is traded along with a card that's named" {
  var sitting = first_visit(7)  // Nell has the picnic, and Birdie the sledge.
  _ = sitting.hear("the sledge")
  for line in ["swap it for the picnic", "give the picnic to Birdie and it to Nell"] {
    expect_trade(sitting, line, [(1, :birdie), (2, :nell)])
  }
}

test "the card being talked about is traded as if it were named, and only if it's meant" (
  seed: Int,
  moves: Moves,
  picks: (u8, u8),
  sister: Sister,
) {
  set_time_limit(120s)
  var sitting = play_out(seed, moves + [Move.come_back])
  deck = copy sitting.kitchen.deck
  (focus, at) = (Int(picks.0) % deck.size, Int(picks.1) % deck.size)
  _ = sitting.hear("ask about {card_name(deck[focus])}")
  (card, twin) = (card_name(deck[at]), sister.twin())
  for line in ["{card}, Nell: give it to {sister}", "give it to {sister}, {card}"] {
    expect_trade(sitting, line, [(at, sister)])
  }

  if at == focus { return }
  for it in ["it", "this", "that one", "this card"] {
    for line in ["swap {it} for {card}", "trade {card} for {it}, please", "pass {it} and {card}"] {
      expect_trade(sitting, line, [focus, at].map(one => (one, deck[one].card.holder.twin())))
    }

    for line in [
      "give {it} to {sister} and {card} to {twin}",
      "give {card} to {twin} and {it} to {sister}",
      "give {sister} {it} and {twin} {card}",
      "give {twin} {card} and {sister} {it}",
      "let {sister} have {it} and {twin} {card}",
    ] {
      expect_trade(sitting, line, [(focus, sister), (at, twin)])
    }
  }
}

test "\"another card\" isn't the one being talked about" {
  var sitting = first_visit(7)
  expect say(edit sitting, "the sledge; give Nell another card").contains("Which one, dear?")
  expect sitting.kitchen == first_visit(7).kitchen
}

test "a gift of no card in particular gets me asked which" (
  seed: Int,
  moves: Moves,
  sister: Sister,
) {
  set_time_limit(120s)
  var sitting = play_out(seed, moves + [Move.come_back])
  _ = sitting.hear("ask about the sledge")
  for card in [
    "another", "another card", "a card", "the other one", "all the cards", "both cards",
    "some more", "any of them", "two", "her cards", "one of them",
  ] {
    for line in ["give {sister} {card}", "pass {card} to {sister}", "hand over {card}"] {
      var after = copy sitting
      expect (line, say(edit after, line).starts_with("Nell: Which one, dear?")) == (line, true)
      expect after.kitchen == sitting.kitchen
    }
  }

  for card in ["it", "that one", "the card", "this memory", "it again"] {
    expect_trade(sitting, "give {sister} {card}", [(2, sister)])
  }
}

test "Doris Pike is the picnic once she has left the sledge" {
  var sitting = first_visit()
  _ = say(
    edit sitting,
    "give the sledge to Nell; {each("undo", "thank Nell; doubt the companion")}",
  )
  expect_trade(sitting, "swap Doris Pike", [(1, :birdie)])
  for line in ["ask about Doris Pike", "compare Doris Pike"] {
    var after = copy sitting
    expect (line, say(edit after, line).contains("[ the dunes ]")) == (line, true)
  }
}

// The card has these words in its name, or in either telling as they stand.
fn has_words(memory: Memory, tile: Str) -> Bool {
  tiles =
    Sister.all.flat_map(sister => Slot.all.map(slot => "{memory.card.at(slot).told_by(sister)}"))
  known = words.roots("{memory.names()} {tiles.join(" ")}")
  words.roots(tile).all(root => known.has(root))
}

// The card takes up a tile, which the bicycle may have too, and loses it again. While it's being
// talked about, each tile that it ever took up picks a card that has those words, if there is one.
fn expect_tiles_pick(take sitting: Sitting, at: Size, treat: Str) {
  title = card_name(sitting.kitchen.deck[at])
  _ = say(edit sitting, "{treat}; swap the bicycle; swap {title}; undo; ask about {title}")
  deck = sitting.kitchen.deck
  changes = deck[at].card.details.flat_map(detail => copy detail.changes)
  for tile in Set.of(changes.filter(change => change.cause is :retold).map(change => change.to)) {
    bare = tile.trim_prefix("the ").trim_prefix("a ")
    having = deck.filter(memory => has_words(memory, bare))
    for line in ["ask about the {bare}", "compare the {bare}", "swap the {bare}"] {
      var after = copy sitting
      expect (line, after.can_follow(line)) == (line, true)
      picked = say(edit after, "{line}; compare it").cut_text(" side by side").0
      is_right = if having.is_empty() {
        picked.ends_with(deck[at].title())
      } else {
        having.any(memory => picked.ends_with(memory.title()))
      }

      expect (line, picked, is_right) == (line, picked, true)
    }
  }
}

table Fuss | text: Str {
  song     | "hum a song"
  biscuits | "pass the biscuits"
  thanks   | "thank you"
}

test "a tile's words pick a card that has them, or else the one that had" {
  set_time_limit(120s)
  sitting = full_table()
  for at in 0..sitting.kitchen.deck.size {
    for fuss in Fuss.all { expect_tiles_pick(sitting, at, fuss.text) }
  }
}

test "whatever you've done, a tile's words pick a card that has them" (
  seed: Int,
  moves: Moves,
  card: u8,
  fuss: Fuss,
) {
  set_time_limit(120s)
  sitting = play_out(seed, moves + [Move.come_back])
  expect_tiles_pick(sitting, Int(card) % sitting.kitchen.deck.size, fuss.text)
}
