// What they remember: who changed each tile, and what happened on each visit.
import ./play { card_name, expect_same, first_visit, say }
import ./random_play { Move, Moves, play_out }
import ./script
import ./sisters { Sister, Slot, Treat }

test "they say who changed a tile and in what mood, visits later" {
  var sitting = first_visit()
  _ = say(
    edit sitting,
    "give Birdie the picnic; come back; hum to Nell; give Nell the picnic; come back",
  )
  expect say(edit sitting, "who changed the season in the picnic, and in what mood?")
    == "They tilt the season in the picnic to the light. "
      + "Birdie: On your visit 1, I changed high summer to autumn. I was wistful. "
      + "Birdie: On your visit 2, I gave up autumn to catch high summer, because she was dropping "
      + "it. I was giddy. "
      + "Nell: On your visit 2, I changed high summer to autumn. I was wistful."
}

test "they can account for old changes, whole cards and untouched tiles" {
  var sitting = first_visit()
  expect say(edit sitting, "who changed the snow?").ends_with("to winter snow. I was wistful.")
  expect say(edit sitting, "who changed the place").contains("Nobody has touched that.")
  expect say(edit sitting, "who changed the bicycle").count("They tilt") == 2
}

test "whatever you've done, they can say who changed each tile, and in what mood" (
  seed: Int,
  moves: Moves,
) {
  set_time_limit(120s)
  var sitting = play_out(seed, moves + [Move.come_back])
  for memory in copy sitting.kitchen.deck {
    for slot in Slot.all {
      line = "who changed the {slot} in {card_name(memory)}?"
      said = copy sitting.hear(line).lines[1..]
      changes = memory.card.at(slot).changes
      expect said.size == max(changes.size, 1)
      for at, change in changes {
        expect said[at] is :speech(sister, words)
          and sister == change.by
          and words.contains(change.to)
          and words.ends_with("I was {change.mood}.")
      }
    }
  }
}

test "they remember each earlier visit" {
  var sitting = first_visit()
  expect say(edit sitting, "pour tea; come back tomorrow")
    .contains("Last time, you poured 2 cups of tea.")
  expect say(edit sitting, "come back tomorrow").contains("Last time, you just sat with us.")
  expect say(edit sitting, "what did we do last time?").contains("visit 2. Nell: You just sat")
  expect say(edit sitting, "do you remember my first visit?").contains("You poured 2 cups of tea.")
  expect say(edit sitting, each("remember visit 0", "visit 4")).contains("You've been 3 times")
  expect not sitting.has_ended
}

test "\"visit two\" is visit 2" {
  var sitting = first_visit(7)
  _ = say(edit sitting, "come back; come back; come back")
  expect say(edit sitting, "remember visit two").contains("calendar to visit 2.")
}

test "a visit is the same visit, however its number is put" {
  var sitting = first_visit()
  for _ in 0..6 { _ = sitting.hear("come back") }
  (visit, number) = each(
    ("visit one", 1),
    ("visit two", 2),
    ("visit three", 3),
    ("visit four", 4),
    ("visit five", 5),
    ("the first visit", 1),
    ("my second visit", 2),
    ("the fifth visit", 5),
    ("my last visit", 6),
    ("this visit", 7),
  )
  for line in ["remember {visit}", "what did you two do on {visit}?"] {
    _ = expect_same(sitting, line, "remember visit {number}")
  }

  expect not sitting.can_follow("remember the second to last visit")
}

test "they remember my song, the biscuits and a kind word" {
  var sitting = first_visit(7)
  expect say(edit sitting, "hum a song; did I hum a song?")
    .contains("Nell: You gave us a song. Birdie:")
  expect say(edit sitting, "thank Nell; pass the biscuits; hum a song; remember visit 1")
    .contains("Nell: You passed the biscuits. You gave us a song. You said something kind. Birdie:")
  expect say(edit sitting, "come back tomorrow").contains("Last time, you passed the biscuits.")
}

table offering(treat: Treat) -> Str {
  :tea       => "pour tea for"
  :biscuit   => "pass the cake to"
  :kind_word => "thank"
  :song      => "sing to"
}

type Treats = List<(Treat, Sister)> where it.size <= 8

test "a visit's account ends with each kind of treat that I gave, once, and in order" (
  treats: Treats,
  has_traded: Bool,
) {
  var sitting = first_visit(7), deeds = List<Text>()
  for (treat, sister) in treats { _ = sitting.hear("{offering(treat)} {sister}") }
  if has_traded {
    _ = sitting.hear("give the picnic to Birdie")
    deeds += sitting.kitchen.diary[0].happenings
  }

  given = treats.map(each => each.0)
  cups = given.count(treat => treat is :tea)
  if cups > 0 {
    deeds.push("you poured {cups.with_noun("cup", "cups")} of tea")
  }

  if given.has(:biscuit) { deeds.push("you passed the biscuits") }
  if given.has(:song) { deeds.push("you gave us a song") }
  if given.has(:kind_word) { deeds.push("you said something kind") }
  if deeds.is_empty() { deeds.push("you just sat with us") }

  account = deeds.map(deed => script.capitalized(deed)).join(". ")
  expect say(edit sitting, "come back").contains("Last time, {deeds[0]}.")
  expect say(edit sitting, "remember visit 1").contains("Nell: {account}. Birdie:")
  expect say(edit sitting, "remember visit 2").contains("Nell: You just sat with us. Birdie:")
}

test "whatever you've done, they recall each retelling and owning up under its own visit" (
  seed: Int,
  moves: Moves,
) {
  set_time_limit(120s)
  var sitting = play_out(seed, moves + [Move.come_back])
  for memory in copy sitting.kitchen.deck {
    for change in memory.card.details.flat_map(detail => copy detail.changes) {
      :visit(visit) = change.when else continue
      account = say(edit sitting, "remember visit {visit}")
      if change.cause is :owned_up {
        expect account.contains("{change.by.title} owned up about ")
          and account.contains(" in {memory.title()}.")
      } else if change.cause is :undone {
        expect account.contains(" slid {memory.title()} back to ")
      } else if memory.subject is :yours(_) and sitting.kitchen.keepsake?.told_on == visit - 3 {
        // They retold it before you arrived.
        expect account.contains("We told you that one of ours")
      } else if change.cause is :retold {
        expect account.contains(
          "{change.by.title} took {memory.title()}, feeling {change.mood}, and put {change.to} in it."
        )
      }
    }
  }
}
