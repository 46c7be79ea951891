// Tea and the other treats: the moods that they turn, and who they're for.
import ./play { expect_same, first_visit, say }
import ./random_play { Moves, after_play }
import ./sisters { Mood, Sister }

test "tea takes a sister from prickly to fond, to giddy, to wistful" {
  var sitting = first_visit()
  for mood in [Mood.fond, :giddy, :wistful, :fond] {
    expect say(edit sitting, "pour Nell a cup of tea").contains("Nell is {mood}.")
    expect sitting.kitchen.mood(:nell) == mood and sitting.kitchen.mood(:birdie) == :wistful
  }
}

test "a treat for nobody in particular is for both" {
  (line, mood) = each(
    ("pour tea", Mood.fond),
    ("pass the biscuits", Mood.giddy),
    ("thank you", Mood.fond),
    ("hum a song", Mood.wistful),
  )
  var sitting = first_visit()
  expect say(edit sitting, line).ends_with("They are both {mood}.")
}

test "each treat turns the mood of the sister that it's for, and no other" {
  (setup, before) = each(
    ("doubt the jam tart", Mood.prickly),
    ("hum to Nell", Mood.wistful),
    ("thank Nell", Mood.fond),
    ("give Nell a biscuit", Mood.giddy),
  )
  (line, after) = each(
    ("give Nell a biscuit", Mood.giddy),
    ("sing to Nell", Mood.wistful),
    ("hug Nell", Mood.fond),
  )
  var sitting = first_visit()
  _ = say(edit sitting, "the picnic; {setup}")
  expect sitting.kitchen.mood(:nell) == before
  expect say(edit sitting, line).contains("Nell is {after}.")
  expect sitting.kitchen.mood(:nell) == after and sitting.kitchen.mood(:birdie) == :wistful
  expect sitting.kitchen.deck == first_visit().kitchen.deck
}

test "a sister who is asked to pass a treat doesn't get one too" {
  var sitting = first_visit(7)
  line = each("Nell, give Birdie a biscuit", "Nell, give your sister a biscuit")
  _ = sitting.hear(line)
  expect sitting.kitchen.mood(:nell) == :prickly and sitting.kitchen.mood(:birdie) == :giddy
}

// Each way of having `giver` do something for her twin, and the plain line for it.
fn errands(giver: Sister) -> List<(Text, Text)> {
  twin = giver.twin()
  var lines = List<(Text, Text)>()
  for deed in [
    "pour <her> some tea",
    "pour a cup for <her>",
    "top up <her>'s cup",
    "give <her> a biscuit",
    "pass the cake to <her>",
    "sing to <her>",
    "hold <her>'s hand",
    "thank <her>",
    "doubt <her>'s season",
    "give the picnic to <her>",
  ] {
    plain = deed.replace("<her>", twin.title)
    for line in [
      "{giver}, {plain}",
      "ask {giver} to {plain}",
      "{plain}, {giver}",
      "{giver}, {deed.replace("<her>", "your sister")}",
      "ask {giver} to {deed.replace("<her>", "her twin")}",
      deed.replace("<her>", "{giver}'s sister"),
    ] {
      lines.push((line, plain))
    }
  }

  lines + [
    ("give {twin} {giver}'s biscuit", "give {twin} a biscuit"),
    ("give {giver}'s biscuit to {twin}", "give {twin} a biscuit"),
    ("give {twin} a biscuit from {giver}", "give {twin} a biscuit"),
    ("pour tea for {giver} and {twin}", "pour tea"),
    ("pour tea for {giver} and her sister", "pour tea"),
    ("pour tea for both of you, {giver}", "pour tea"),
    ("{giver}, {twin}, have some tea", "pour tea"),
    ("{giver}, have a biscuit and give {twin} one", "pass the biscuits"),
    ("thank you {giver}, thank you {twin}", "thank you"),
    ("{giver}, have some tea", "pour {giver} some tea"),
  ]
}

test "a move is for the same sister, whoever is asked to make it" (
  seed: Int,
  moves: Moves,
  giver: Sister,
) {
  set_time_limit(120s)
  var sitting = after_play(seed, moves)
  _ = sitting.hear("ask about the sledge")
  for (line, plain) in errands(giver) { _ = expect_same(sitting, line, plain) }
}
