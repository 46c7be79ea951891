// Where cards end up after a line that asks for a trade. What's expected comes from the parts that
// the line was built of, and not from what the sisters made of it.
import ./kitchen { Memory }
import ./play { card_name, expect_answers, expect_same, first_visit, full_table, say }
import ./random_play { Move, Moves, after_play, play_out }
import ./sisters { Sister }
import ./sitting { Sitting }

test "a wistful sister moves the picnic to autumn" (seed: Int) {
  var sitting = first_visit(seed)
  answer = say(edit sitting, "give the picnic to Birdie")
  expect answer.contains("[ autumn ]") and answer.contains("^ wistful")
  expect answer.contains("Birdie: Oh, my picnic!") and answer.contains(", in autumn, ")
  expect say(edit sitting, "come back")
    .contains("Birdie took the picnic, feeling wistful, and put autumn in it")
}

test "the giver catches a true tile that only the receiver had" {
  var sitting = first_visit()
  answer = say(edit sitting, "give Birdie the picnic; hum to Nell; pass it back")
  expect answer.contains("Nobody else was holding high summer. Birdie catches it")
  expect sitting.kitchen.deck[1].card.told_by(:birdie).season == "high summer"
}

test "a swap sends one card each way" {
  var sitting = first_visit()
  _ = say(edit sitting, each("the picnic; suggest a swap", "swap the picnic for the sledge"))
  expect sitting.kitchen.deck[1].card.holder == :birdie
  expect sitting.kitchen.hand(:nell).size == first_visit().kitchen.hand(:nell).size
}

test "a sister with no cards can still be swapped with" {
  var sitting = first_visit()
  _ = say(edit sitting, "give Birdie the picnic; give Birdie the kiss")
  expect say(edit sitting, "look").contains("Her hands are empty")
  expect say(edit sitting, "swap").contains("charity") and sitting.kitchen.hand(:nell).size == 1
}

test "a card isn't given to the sister who has it" {
  var sitting = first_visit()
  expect say(edit sitting, "give the picnic to Nell").contains("I have the picnic already")
  expect sitting.kitchen == first_visit().kitchen
}

test "the last card to cross is the one being talked about" {
  var sitting = first_visit(7)
  (trade, last) = each(
    ("suggest a swap", "the sledge"),
    ("the picnic; suggest a swap", "the bicycle"),
    ("swap the sledge for the picnic", "the picnic"),
    ("give the picnic and the sledge to Birdie", "the picnic"),
  )
  _ = say(edit sitting, trade)
  expect say(edit sitting, "compare it").starts_with("You lay the two tellings of {last}")
}

// Each of these cards ends up with that sister, retold once if she didn't have it. No other card is
// touched. If one of them is the worst day, none is.
pub fn expect_trade(sitting: Sitting, line: Str, wanted: [(Int, Sister)]) {
  var after = copy sitting
  expect (line, sitting.can_follow(line)) == (line, true)
  _ = after.hear(line)
  is_refused = wanted.any(each => sitting.kitchen.deck[each.0].subject is :worst_day(_))
  for at, memory in sitting.kitchen.deck {
    card = after.kitchen.deck[at].card
    holder = wanted.first_where(each => each.0 == at).map(each => each.1) else memory.card.holder
    if holder == memory.card.holder or is_refused {
      expect (line, card) == (line, memory.card)
    } else {
      expect (line, card.holder, retellings(after.kitchen.deck[at]))
        == (line, holder, retellings(memory) + 1)
    }
  }
}

pub fn retellings(memory: Memory) -> Int {
  memory.card.details.sum(detail => detail.changes.count(change => change.cause is :retold))
}

test "any card that's named goes to the sister who is named" {
  set_time_limit(120s)
  sitting = full_table(each(1, 7))
  for at, memory in sitting.kitchen.deck {
    card = card_name(memory)
    for sister in Sister.all {
      for line in [
        "give {card} to {sister}",
        "trade {card} to {sister}",
        "ask {sister.twin()} to swap {card} back to {sister}",
        "give {card} to {sister} for now",
        "hand {sister} {card}",
        "let {sister} have {card}",
        "pass {card} to {sister}, {sister.twin()}",
        "suggest to {sister.twin()} that she give {card} to {sister}",
      ] {
        expect_trade(sitting, line, [(at, sister)])
      }
    }

    for line in ["swap {card}", "pass {card} across", "suggest to Nell that she give {card}"] {
      expect_trade(sitting, line, [(at, memory.card.holder.twin())])
    }
  }
}

test "two cards each go to the sister who is named for them" {
  set_time_limit(120s)
  sitting = full_table()
  deck = sitting.kitchen.deck
  first = each(0..10)
  for second in 0..10 {
    if second == first { continue }
    (one, other) = (card_name(deck[first]), card_name(deck[second]))
    (sister, twin) = (Sister.all[second % 2], Sister.all[second % 2].twin())
    for line in [
      "give {one} to {sister} and {other} to {twin}",
      "trade {one} to {sister} and {other} to {twin}",
      "give {sister} {one}, and {twin} {other}",
      "give {sister} {one}, {twin} {other}",
      "let {sister} have {one} and {twin} {other}",
    ] {
      expect_trade(sitting, line, [(first, sister), (second, twin)])
    }

    for line in ["give {one} and {other} to {sister}", "give {sister} {one} and {other}, {twin}"] {
      expect_trade(sitting, line, [(first, sister), (second, sister)])
    }

    expect_trade(sitting, "swap {one} for {other}", [
      (first, deck[first].card.holder.twin()),
      (second, deck[second].card.holder.twin()),
    ])
  }
}

test "a card that's had in exchange just crosses the table" {
  sitting = first_visit()  // Nell has the picnic, and Birdie the sledge.
  for line in [
    "trade the picnic to Birdie for the sledge",
    "give Birdie the picnic for her sledge",
    "trade the sledge for the picnic to Birdie",
    "swap Birdie's sledge for Nell's picnic",
  ] {
    expect_trade(sitting, line, [(1, :birdie), (2, :nell)])
  }
}

test "a swap that's only put to one sister still sends a card each way" {
  var sitting = first_visit()
  _ = sitting.hear("the sledge")
  line = each("suggest a swap to Nell", "propose to Birdie that they trade", "swap with Nell")
  expect say(edit sitting, line).count("slides") == 2
}

test "whatever you've done, a trade moves the cards that it names" (
  seed: Int,
  moves: Moves,
  picks: (u8, u8),
  sisters: (Sister, Sister),
) {
  set_time_limit(120s)
  var sitting = play_out(seed, moves + [Move.come_back, :come_back, :come_back])
  deck = copy sitting.kitchen.deck
  first = Int(picks.0) % deck.size
  second = (first + 1 + Int(picks.1) % (deck.size - 1)) % deck.size
  line = "give {card_name(deck[first])} to {sisters.0}"
  expect_trade(sitting, line, [(first, sisters.0)])
  expect_trade(sitting, "{line} and {card_name(deck[second])} to {sisters.1}", [
    (first, sisters.0),
    (second, sisters.1),
  ])
}

test "a trade that names who has the card is made" {
  var sitting = first_visit(7)
  line = each(
    "Ask Nell to give the picnic to Birdie",
    "tell Nell to give the picnic to Birdie",
    "ask them to swap the picnic",
    "Give Birdie Nell's picnic",
  )
  expect say(edit sitting, line).starts_with("Nell slides the picnic across. Birdie is wistful")
  expect say(edit sitting, "give Nell Birdie's sledge")
    .starts_with("Birdie slides the sledge across. Nell is prickly")
  expect say(edit sitting, "ask them to swap the bicycle")
    .starts_with("Birdie slides the bicycle across. Nell is prickly")
}

// Each way of having `giver` give a card, and the plain line for that trade.
fn trades(card: Str, giver: Sister) -> List<(Text, Text)> {
  twin = giver.twin()
  give = "give the {card} to {twin}"
  [
    ("ask {giver} to {give}", give),
    ("please tell {giver} to give {twin} the {card}", give),
    ("tell {giver} that she should {give}", give),
    ("ask {giver} if she will let {twin} have the {card}", give),
    ("ask if {giver} would {give}", give),
    ("ask {giver}: will you {give}?", give),
    ("tell {giver}: {give}", give),
    ("give {twin} {giver}'s {card}", give),
    ("give to {twin} the {card} from {giver}", give),
    ("let {twin} have {giver}’s {card}", give),
    ("give {giver}'s {card} to {twin}", give),
    ("{give}, {giver}", give),
    ("give {giver}'s {card}", "give the {card}"),
    ("ask {giver} to pass the {card} across", "give the {card}"),
    ("{giver}, will you hand over the {card}?", "give the {card}"),
    ("{giver}, hand it to {twin}", "give it to {twin}"),
    ("ask them to swap the {card}", "swap the {card}"),
    ("tell {giver} and {twin} to trade {giver}'s {card}", "swap the {card}"),
    ("ask the twins for a swap of the {card}", "swap the {card}"),
    ("tell them to swap", "swap"),
    ("did I ask {giver} to {give}?", "did I {give}?"),
    ("how do I tell them to swap the {card}?", "help"),
  ]
}

test "a trade is the same trade, whoever is asked to make it or said to have the card" (
  seed: Int,
  moves: Moves,
  card: u8,
  giver: Sister,
) {
  set_time_limit(120s)
  sitting = after_play(seed, moves)
  tales = sitting.kitchen.deck.filter(memory => memory.subject is :tale(_, _))
  for (line, plain) in trades(tales[Int(card) % tales.size].label(), giver) {
    _ = expect_same(sitting, line, plain)
  }
}

test "asking about a card makes no trade" {
  line = each(
    "ask Nell for the picnic",
    "ask Nell to tell the picnic",
    "ask Nell about the picnic swap",
    "ask Nell to give her version of the picnic",
    "ask Nell to give her story of the picnic",
    "ask Nell to give her memory of the picnic",
    "ask Nell to give me the story of the picnic",
    "ask Nell what she would trade for the picnic",
    "tell me how to swap the picnic",
  )
  _ = expect_same(first_visit(), line, "ask Nell about the picnic")
}

test "a card that isn't named is the one being talked about" {
  var sitting = first_visit()
  expect say(edit sitting, "give it to Nell").contains("Which one, dear?")
  expect sitting.kitchen == first_visit().kitchen
  _ = sitting.hear("the sledge")
  verb = each("give", "trade")
  for sister in Sister.all {
    expect_trade(sitting, "{verb} it to {sister}", [(2, sister)])
  }
}

test "\"it\" is traded along with a card that's named" {
  var sitting = first_visit(7)  // Nell has the picnic, and Birdie the sledge.
  _ = sitting.hear("the sledge")
  for line in ["swap it for the picnic", "give the picnic to Birdie and it to Nell"] {
    expect_trade(sitting, line, [(1, :birdie), (2, :nell)])
  }
}

test "the card being talked about is traded as if it were named, and only if it's meant" (
  seed: Int,
  moves: Moves,
  picks: (u8, u8),
  sister: Sister,
) {
  set_time_limit(120s)
  var sitting = play_out(seed, moves + [Move.come_back])
  deck = copy sitting.kitchen.deck
  (focus, at) = (Int(picks.0) % deck.size, Int(picks.1) % deck.size)
  _ = sitting.hear("ask about {card_name(deck[focus])}")
  (card, twin) = (card_name(deck[at]), sister.twin())
  for line in ["{card}, Nell: give it to {sister}", "give it to {sister}, {card}"] {
    expect_trade(sitting, line, [(at, sister)])
  }

  if at == focus { return }
  for it in ["it", "this", "that one", "this card"] {
    for line in ["swap {it} for {card}", "trade {card} for {it}, please", "pass {it} and {card}"] {
      expect_trade(sitting, line, [focus, at].map(one => (one, deck[one].card.holder.twin())))
    }

    for line in [
      "give {it} to {sister} and {card} to {twin}",
      "give {card} to {twin} and {it} to {sister}",
      "give {sister} {it} and {twin} {card}",
      "give {twin} {card} and {sister} {it}",
      "let {sister} have {it} and {twin} {card}",
    ] {
      expect_trade(sitting, line, [(focus, sister), (at, twin)])
    }
  }
}

test "\"another card\" isn't the one being talked about" {
  var sitting = first_visit(7)
  expect say(edit sitting, "the sledge; give Nell another card").contains("Which one, dear?")
  expect sitting.kitchen == first_visit(7).kitchen
}

test "a gift of no card in particular gets me asked which" (
  seed: Int,
  moves: Moves,
  sister: Sister,
) {
  set_time_limit(120s)
  var sitting = play_out(seed, moves + [Move.come_back])
  _ = sitting.hear("ask about the sledge")
  for card in [
    "another", "another card", "a card", "the other one", "all the cards", "both cards",
    "some more", "any of them", "two", "her cards", "one of them",
  ] {
    for line in ["give {sister} {card}", "pass {card} to {sister}", "hand over {card}"] {
      var after = copy sitting
      expect (line, say(edit after, line).starts_with("Nell: Which one, dear?")) == (line, true)
      expect after.kitchen == sitting.kitchen
    }
  }

  for card in ["it", "that one", "the card", "this memory", "it again"] {
    expect_trade(sitting, "give {sister} {card}", [(2, sister)])
  }
}

test "each trade starts from where the last one left the cards" {
  var sitting = first_visit(7)
  expect_answers(edit sitting, [
    ("give the picnic to Birdie", "Nell slides the picnic across."),
    ("swap it back to Nell", "Birdie slides the picnic back to Nell."),
    ("give Nell another card", "Which one, dear?"),
  ])
  turns: List<(Text, List<(Int, Sister)>)> = [
    ("swap it for the sledge", [(1, :birdie), (2, :nell)]),
    ("give the picnic to Nell and the dance to Birdie", [(1, :nell), (3, :birdie)]),
    ("swap the picnic back", [(1, :birdie)]),
  ]
  for (line, wanted) in turns {
    expect_trade(sitting, line, wanted)
    _ = sitting.hear(line)
  }
}
