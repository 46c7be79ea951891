// However a thing is put, and whatever has happened so far, they do what was said. Each line is
// built from parts, and compared with the plainest way of saying the same.
import ./play { card_name, expect_same, first_visit, flat, full_table, say }
import ./random_play { Moves, after_play }
import ./script { Script }
import ./sisters { Sister, Slot }
import ./sitting { Sitting }

// Each way of having `giver` give a card, and the plain line for that trade.
fn trades(card: Str, giver: Sister) -> List<(Text, Text)> {
  twin = giver.twin()
  give = "give the {card} to {twin}"
  [
    ("ask {giver} to {give}", give),
    ("please tell {giver} to give {twin} the {card}", give),
    ("tell {giver} that she should {give}", give),
    ("ask {giver} if she will let {twin} have the {card}", give),
    ("ask if {giver} would {give}", give),
    ("ask {giver}: will you {give}?", give),
    ("tell {giver}: {give}", give),
    ("give {twin} {giver}'s {card}", give),
    ("give to {twin} the {card} from {giver}", give),
    ("let {twin} have {giver}’s {card}", give),
    ("give {giver}'s {card} to {twin}", give),
    ("{give}, {giver}", give),
    ("give {giver}'s {card}", "give the {card}"),
    ("ask {giver} to pass the {card} across", "give the {card}"),
    ("{giver}, will you hand over the {card}?", "give the {card}"),
    ("{giver}, hand it to {twin}", "give it to {twin}"),
    ("ask them to swap the {card}", "swap the {card}"),
    ("tell {giver} and {twin} to trade {giver}'s {card}", "swap the {card}"),
    ("ask the twins for a swap of the {card}", "swap the {card}"),
    ("tell them to swap", "swap"),
    ("did I ask {giver} to {give}?", "did I {give}?"),
    ("how do I tell them to swap the {card}?", "help"),
  ]
}

test "a trade is the same trade, whoever is asked to make it or said to have the card" (
  seed: Int,
  moves: Moves,
  card: u8,
  giver: Sister,
) {
  set_time_limit(120s)
  sitting = after_play(seed, moves)
  tales = sitting.kitchen.deck.filter(memory => memory.subject is :tale(_, _))
  for (line, plain) in trades(tales[Int(card) % tales.size].label(), giver) {
    _ = expect_same(sitting, line, plain)
  }
}

test "asking about a card makes no trade" {
  line = each(
    "ask Nell for the picnic",
    "ask Nell to tell the picnic",
    "ask Nell about the picnic swap",
    "ask Nell to give her version of the picnic",
    "ask Nell to give her story of the picnic",
    "ask Nell to give her memory of the picnic",
    "ask Nell to give me the story of the picnic",
    "ask Nell what she would trade for the picnic",
    "tell me how to swap the picnic",
  )
  _ = expect_same(first_visit(), line, "ask Nell about the picnic")
}

test "a tile in a card that's named is the same tile, whatever is being talked about" {
  set_time_limit(120s)
  sitting = full_table(7, "the picnic; the dance; my bicycle; the goose and the sledge")
  for memory in sitting.kitchen.deck {
    card = card_name(memory)
    var from_mine = copy sitting, from_itself = copy sitting
    _ = say(edit from_mine, "mine")
    _ = say(edit from_itself, card)
    for slot in Slot.all {
      for line in ["who changed the {slot} in {card}?", "doubt Nell's {slot} in {card}"] {
        var one = copy from_mine, other = copy from_itself
        expect (line, say(edit one, line)) == (line, say(edit other, line))
      }
    }
  }
}

// The same visits, with a memory of June and Sam, and with one of May and Will. `visits` is how
// many have begun since it was told.
fn two_tellings(visits: Int, before: Str = "") -> (Sitting, Sitting) {
  [plain, tricky] = ["{before}June; a rope; {before}Sam", "{before}May; a rope; {before}Will"]
  var one = first_visit(), other = first_visit()
  lines = "{"tomorrow; ".repeat(visits)}ask about the picnic"
  _ = say(edit one, "I remember the jetty; the lake; {plain}; {lines}")
  _ = say(edit other, "I remember the jetty; the lake; {tricky}; {lines}")
  (one, other)
}

fn with_may_and_will(text: Str) -> Text { text.replace("June", "May").replace("Sam", "Will") }

test "straight after the verb or \"about\", my May and Will are as June and Sam would be" {
  set_time_limit(120s)
  (plain, tricky) = two_tellings(each(1, 3), each("", "dear "))
  for name in ["June", "Sam"] {
    for line in [
      "swap {name}",
      "trade {name} for the sledge",
      "give {name} to Nell",
      "pass {name} across, please",
      "ask Birdie to swap {name}",
      "will you swap {name}?",
      "may I doubt {name}?",
      "let Nell have {name}",
      "swap {name}'s card",
      "question {name}",
      "doubt Birdie's {name}",
      "I'm not sure about {name}",
      "who changed {name}?",
      "who put {name} there?",
      "compare {name}",
      "coax them about {name}",
      "ask about {name}",
      "tell me a story about {name}",
      "who was {name}?",
      "did I swap {name}?",
    ] {
      var one = copy plain, other = copy tricky
      same = with_may_and_will(line)
      expect (same, other.can_follow(same)) == (same, one.can_follow(line))
      if one.can_follow(line) {
        expect (same, spoken(other.hear(same))) == (same, spoken(one.hear(line)))
      }
    }
  }
}

// Without the padding in a row of tiles, which depends on a name's length.
fn spoken(scene: Script) -> Text { with_may_and_will(flat(scene)).replace(" ", "") }

test "\"may\" and \"will\" are still small words anywhere else, or if they aren't my tiles" {
  (plain, tricky) = two_tellings(3)
  for word in ["may", "will"] {
    for (line, same) in [
      ("{word} you swap the picnic?", "swap the picnic"),
      ("swap, {word} you?", "swap"),
      ("the picnic: swap, {word} we?", "swap the picnic"),
      ("compare, {word} I?", "compare"),
      ("Nell {word} give the picnic to Birdie", "give the picnic to Birdie"),
      ("ask Nell if she {word} swap the picnic", "swap the picnic"),
      ("tea {word} do", "pour tea"),
    ] {
      _ = expect_same(tricky, line, same)
    }

    _ = expect_same(plain, "a swap {word} do", "swap")
    _ = expect_same(plain, "doubt {word}", "doubt")
  }
}
