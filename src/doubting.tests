// Doubting a tile: what comes of it, and whose tile it is. Whose it should be is read off the
// table, and not from what the sisters made of the line.
import ./kitchen { Memory }
import ./play { card_name, expect_answers, expect_same, first_visit, follow_hints, full_table, say }
import ./random_play { Move, Moves, play_out }
import ./sisters { Mood, Sister, Slot }
import ./sitting { Sitting }
import ./words

test "a doubt that isn't owned up to changes no tile" {
  (line, answer, birdie) = each(
    ("doubt the jam tart", "now she is prickly", Mood.wistful),
    ("doubt Birdie's companion", "now she is prickly", Mood.prickly),
    ("doubt Doris Pike", "too prickly to budge", Mood.wistful),
    ("I don't believe the dunes", "agreed on that", Mood.wistful),
    ("doubt it", "Pick a tile", Mood.wistful),
  )
  var sitting = first_visit()
  expect say(edit sitting, "the picnic; {line}").contains(answer)
  expect sitting.kitchen.deck == first_visit().kitchen.deck
  expect sitting.kitchen.mood(:birdie) == birdie
}

test "a sister who owns up is left wistful, and her twin is left as she was" {
  var sitting = first_visit()
  _ = say(
    edit sitting,
    "the picnic; {each("thank you; doubt Doris Pike", "thank Nell; coax; coax; thank Birdie")}",
  )
  expect sitting.kitchen.deck[1].card.mistaken() == [:birdie]
  expect sitting.kitchen.mood(:nell) == :wistful and sitting.kitchen.mood(:birdie) == :fond
}

test "a doubt that names no sister is put to the one who holds the card" {
  var sitting = first_visit()
  expect say(edit sitting, "the sledge; doubt the season").contains("She takes the true tile")
  expect sitting.kitchen.deck[2].card.mistaken() == [:nell]
}

// The line does just what doubting that sister's tile by its kind and its card does.
fn expect_doubted(sitting: Sitting, line: Str, at: Size, slot: Slot, sister: Sister) {
  plain = "doubt {sister}'s {slot} in {card_name(sitting.kitchen.deck[at])}"
  _ = expect_same(sitting, line, plain)
}

test "a sister who is only spoken to isn't the one who is doubted" {
  var sitting = first_visit(7)
  expect say(edit sitting, "the sledge; doubt Birdie's season, Nell").contains("She takes the true")
}

test "a tile that's named by its kind is its one owner's, or else that of the sister named last" {
  (line, sister) = each(
    ("Nell, doubt Birdie's season in the kiss, Nell", Sister.birdie),
    ("Birdie, doubt the season in the kiss", Sister.birdie),
    ("Nell, doubt the season in the kiss, Birdie", Sister.birdie),
    ("doubt Birdie's season in Nell's kiss", Sister.nell),
    ("doubt the autumn season", Sister.nell),  // With nobody named, it's the holder's.
  )
  expect_doubted(first_visit(), line, 3, :season, sister)
}

test "Birdie's autumn is in the kiss, though Nell has one in the card being talked about" {
  var sitting = first_visit()
  answer = say(edit sitting, "hum a song; give the bicycle to Nell; doubt Birdie's autumn")
  expect answer.starts_with(
    "You put a finger on autumn, in the kiss, and raise an eyebrow. Birdie:"
  )
  expect sitting.kitchen.deck[3].card.told_by(:birdie).season == "a heatwave"
  expect sitting.kitchen.deck[0].card.told_by(:nell).season == "autumn"
}

test "Birdie's scarf is the red one" {
  var sitting = first_visit(2)
  _ = follow_hints(edit sitting, "turns over the worst day")
  before = copy sitting.kitchen.deck
  expect say(edit sitting, "doubt Birdie's scarf").starts_with("You put a finger on a red scarf,")
  expect sitting.kitchen.deck == before and sitting.kitchen.mood(:birdie) == :prickly
}

fn slot_with(memory: Memory, sister: Sister, quoted: Str) -> Slot? {
  Slot.all.first_where(slot => {
    tile = words.roots(memory.card.at(slot).told_by(sister))
    words.roots(quoted).all(root => tile.has(root))
  })
}

// Doubts each tile of one card, whole and by its last word, while `focus` is being talked about.
fn expect_hers(take sitting: Sitting, at: Size, focus: Size) {
  _ = sitting.hear("ask about {card_name(sitting.kitchen.deck[focus])}")
  deck = sitting.kitchen.deck
  for sister in Sister.all {
    for slot in Slot.all {
      tile = deck[at].card.at(slot).told_by(sister).trim_prefix("the ").trim_prefix("a ")
      for quoted in [tile, tile.cut_last(' ').1 else tile] {
        first = deck.find_where(memory => slot_with(memory, sister, quoted) is not none)
        card = if slot_with(deck[focus], sister, quoted) is none { first else at } else { focus }
        hers = slot_with(deck[card], sister, quoted) else panic("she has such a tile")
        expect_doubted(sitting, "doubt {sister}'s {quoted}", card, hers, sister)
      }

      expect_doubted(sitting, "doubt {sister}'s {tile} in {card_name(deck[at])}", at, slot, sister)
    }
  }
}

test "each sister's every tile can be doubted by her name and its words" {
  set_time_limit(120s)
  var sitting = full_table(each(1, 2), "Whitby; Christmas; a red bucket; Aunt Jo")
  _ = say(edit sitting, "hum a song; swap the bicycle; swap the picnic; swap the dance")
  for at in 0..sitting.kitchen.deck.size {
    for focus in [at, 1] { expect_hers(sitting, at, focus) }
  }
}

test "whatever you've done, it's her tile, in the card being talked about or else the earliest" (
  seed: Int,
  moves: Moves,
  picks: (u8, u8),
) {
  set_time_limit(120s)
  telling = ["I remember the sea", "Whitby", "autumn", "a red bucket", "the vicar"]
  sitting = play_out(seed, telling[..].map(line => Move.mutter(line)) + moves)
  size = sitting.kitchen.deck.size
  expect_hers(sitting, Int(picks.0) % size, Int(picks.1) % size)
}

// Nell has an autumn in the bicycle, which is being talked about, and Birdie has one in the kiss.
fn two_autumns() -> Sitting {
  var sitting = first_visit()
  _ = say(edit sitting, "hum a song; give the bicycle to Nell")
  sitting
}

test "there's more than one way to say whose it is" {
  line = each(
    "Nell, I doubt Birdie's autumn",
    "challenge Birdie’s autumn, Nell",
    "Nell, I doubt your sister's autumn",
    "doubt Birdie's autumn season",
    "doubt Birdie's autumn in Nell's kiss",
    "doubt Birdie about the autumn",
    "Birdie, I doubt your autumn",
    "Birdie is wrong about the autumn",
  )
  expect_doubted(two_autumns(), line, 3, :season, :birdie)
}

test "the words alone decide if I don't say whose it is, or she has no such tile" {
  line = each(
    "doubt the autumn",
    "Birdie, doubt the autumn",
    "doubt the autumn, Birdie",
    "doubt Birdie's autumn in the bicycle",
  )
  expect_doubted(two_autumns(), line, 0, :season, :nell)
  expect_doubted(two_autumns(), "doubt Nell's snow", 2, :season, :birdie)
}

test "the worst day's scarf is hers, whoever is said to have the card" {
  var sitting = first_visit(2)
  _ = follow_hints(edit sitting, "turns over the worst day")
  at = sitting.kitchen.worst_day_at() else panic("it's out")
  sister = each(Sister.all)
  expect_doubted(sitting, "doubt {sister}'s scarf in Nell's worst day", at, :object, sister)
  expect_doubted(sitting, "doubt {sister}'s grey scarf", at, :object, :nell)
}

test "a tile of mine is hers too, even with the name of a kind of tile in it" {
  sitting = full_table(7, "Whitby; the rainy season; a season ticket; Gran")
  at = sitting.kitchen.yours_at() else panic("it has come back")
  for sister in Sister.all {
    for slot in [Slot.season, :object] {
      tile = sitting.kitchen.deck[at].card.at(slot).told_by(sister)
      expect_doubted(sitting, "doubt {sister}'s {tile} in mine", at, slot, sister)
    }
  }
}

test "doubting my sister isn't doubting my spade" {
  var sitting = full_table(7, "the picnic; winter; my spade; my sister")
  expect not say(edit sitting, "doubt my sister").contains("finger on my spade")
}

test "doubting a tile of mine puts no finger on another" {
  set_time_limit(120s)
  tiles = ["my garden", "my birthday", "my spade", each("my sister", "my twin", "my Gran")]
  sitting = full_table(7, tiles.join(";"))
  for tile in tiles {
    var doubting = copy sitting
    answer = say(edit doubting, "doubt {tile}")
    expect answer.starts_with("You put a finger on {tile},") or answer.contains("Pick a tile")
  }
}

test "a tile of mine that's quoted whole is hers, whatever else its words could mean" {
  set_time_limit(120s)
  tile = each(
    "no one",
    "my sister",
    "Nell",
    "a secret friend",
    "loose change",
    "everyone but Gran",
    "don't remember",
    "pour tea",
    "Will",
  )
  var sitting = first_visit()
  _ = say(edit sitting, "I remember the sea; Whitby; June; a rope; {tile}")
  _ = say(edit sitting, "tomorrow; tomorrow; tomorrow; ask about the picnic")
  at = sitting.kitchen.yours_at() else panic("it has come back")
  for line in ["doubt Birdie's {tile}", "Nell, I question Birdie's {tile}!"] {
    expect_doubted(sitting, line, at, :companion, :birdie)
  }

  for line in ["don't doubt Birdie's {tile}", "doubt all but Birdie's {tile}"] {
    var after = copy sitting
    expect (line, say(edit after, line).contains("You put a finger")) == (line, false)
    expect after.kitchen == sitting.kitchen
  }
}

test "a tile of mine with \"but\" in it can be doubted by all of its words" {
  var sitting = first_visit()
  _ = say(edit sitting, "I remember the sea; Whitby; June; a rope; everyone but Gran")
  _ = say(edit sitting, "tomorrow; tomorrow; tomorrow")
  _ = expect_same(sitting, "doubt Birdie's everyone but Gran", "doubt Birdie's companion in mine")
  expect not sitting.can_follow("doubt all but Gran")
  expect not sitting.can_follow("doubt all but everyone but Gran")
}

test "a sister is doubted if I say that it's hers, and not for being spoken to" {
  var sitting = two_autumns()
  expect_answers(edit sitting, [
    ("Birdie, I doubt your autumn", "on autumn, in the kiss, and raise an eyebrow. Birdie:"),
    ("give the kiss to Birdie; ask about the bicycle", "Nell lays down the bicycle."),
    ("doubt the autumn, Birdie", "on autumn, in the bicycle, and raise an eyebrow. Nell:"),
    ("the sledge; doubt Birdie's season, Nell", "Birdie: Oh, all right, it was high summer."),
  ])
}

test "Birdie is offended when I doubt her \"everyone but Gran\", which is true" {
  var sitting = first_visit()
  _ = say(edit sitting, "I remember the sea; Whitby; June; a rope; everyone but Gran")
  expect_answers(edit sitting, [
    ("tomorrow; tomorrow; tomorrow; doubt all but Gran", "Nell: Dahlias?"),
    (
      "doubt Birdie's everyone but Gran",
      "in your memory, and raise an eyebrow. Birdie: Oh, that's nice!",
    ),
    ("remember visit two", "calendar to visit 2. Nell: You just sat with us."),
  ])
}
