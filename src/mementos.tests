// Finding the mementos, and what can be done with them. With seed 7, the bicycle happened to Birdie
// and the picnic to Nell.
import ./kitchen { Find }
import ./play { first_visit, follow_hints, full_table, say, settle_all }
import ./sisters { Mood, Sister }
import ./sitting { Sitting }
import ./tales { Tale }

pub fn settling(title: Str) -> Text { "compare {title}; thank them; coax them; coax them" }

pub const finding_the_bell =
  "give the bicycle to Nell; give Birdie a biscuit; give the bicycle to Birdie"

const bicycle_clue = "Nell: She kept something from the bicycle. She laughed all the way into that "
  + "hedge, and she'd have to feel like that again."

const bell_found = "Birdie stops, with the card in her hand. She goes to the coal scuttle, and "
  + "comes back with the bell. Birdie: I rang it all the way down. I thought it might help with "
  + "the stopping. Nell: In the shoebox, please. Not by my good ear. "
  + "(You might try \"show them the bell\".)"

const sock_found = "Nell stops, with the card in her hand. She goes to the bureau, and comes back "
  + "with the sock. Nell: I never washed it. It was evidence. Birdie: You said you'd eaten yours "
  + "on the way. You never had any, did you? (You might try \"show them the sock\".)"

test "a giddy Birdie finds the bell, and still recolors her tile" {
  var sitting = first_visit(7)
  expect say(edit sitting, "{settling("the bicycle")}; {finding_the_bell}").ends_with(bell_found)
  expect sitting.kitchen.deck[0].card.told_by(:birdie).place == "Balmoral"
  expect say(edit sitting, "come back").contains("Last time, Birdie found the bell.")
}

test "a tale that isn't settled brings no find and no clue" {
  var sitting = first_visit(7)
  lines = each(finding_the_bell, "give the bicycle to Nell; give the bicycle to Birdie")
  expect not say(edit sitting, lines).contains("kept something")
  expect sitting.kitchen.shoebox.is_empty()
}

test "the wrong sister finds nothing, and the right one in the wrong mood gets a clue" {
  var sitting = first_visit(7)
  _ = say(edit sitting, "{settling("the bicycle")}; give Nell a biscuit")
  expect say(edit sitting, "give the bicycle to Nell").ends_with("But she does tell it nicely.")
  expect say(edit sitting, "give the bicycle to Birdie").ends_with("long loan. {bicycle_clue}")
  expect sitting.kitchen.shoebox.is_empty()
}

test "a tale that stays with its owner brings no find" {
  var sitting = first_visit(7)
  _ = say(edit sitting, "{settling("the bicycle")}; give Birdie a biscuit; give Birdie the bicycle")
  expect sitting.kitchen.shoebox.is_empty()
}

test "any trade counts" {
  var sitting = first_visit(7)
  _ = say(edit sitting, "{settling("the bicycle")}; give it to Nell; give Birdie a biscuit")
  trade = each("suggest a swap", "pass it back", "swap the sledge for the bicycle")
  expect say(edit sitting, trade).contains(bell_found)
}

test "each find follows its own card's crossing, and then the card crosses as it used to" {
  var sitting = first_visit(7)
  swap = "swap the picnic for the bicycle"
  _ = say(edit sitting, "{settling("the bicycle")}; {settling("the picnic")}; {swap}")
  answer = say(edit sitting, "thank Nell; give Birdie a biscuit; {swap}")
  expect answer.contains("{sock_found} Nell slides the bicycle") and answer.ends_with(bell_found)

  (treat, last_words) = each(("wait", "on long loan."), ("hum to Birdie", "in her own row."))
  _ = say(edit sitting, "give the bicycle to Nell; {treat}")
  expect say(edit sitting, "give the bicycle to Birdie").ends_with(last_words)
  expect sitting.kitchen.shoebox.map(find => find.tale) == [:picnic, :bicycle]
}

// Her twin has to have the season wrong, for the doubt to offend her.
table turning(sister: Sister, mood: Mood) -> Text {
  _ | :giddy   => "give {sister} a biscuit"
  _ | :wistful => "sing to {sister}"
  _ | :fond    => "thank {sister}"
  _ | :prickly => "doubt {sister}'s season"
}

test "each memento turns up in its own mood, and any other gets a clue that names none" {
  set_time_limit(120s)
  var settled = full_table(each(1, 7))
  settle_all(edit settled)
  for (tale, memento, wanted) in [
    (Tale.bicycle, "bell", Mood.giddy),
    (Tale.picnic, "sock", Mood.fond),
    (Tale.sledge, "sieve", Mood.giddy),
    (Tale.dance, "ribbon", Mood.wistful),
    (Tale.prize, "rosette", Mood.prickly),
    (Tale.goose, "feather", Mood.fond),
    (Tale.whale, "barnacle", Mood.wistful),
    (Tale.kiss, "hairpin", Mood.prickly),
  ] {
    (_, owner) = tale.deal(settled.kitchen.seed)
    for mood in Mood.all {
      var sitting = copy settled
      _ = say(
        edit sitting,
        "{if wanted is :fond { "sing" } else { "thank you" }}; give {owner} the {tale}",
      )
      _ = say(edit sitting, "sing; give {owner.twin()} the {tale}; {turning(owner, mood)}")
      (_, some(after)) = say(edit sitting, "give {owner} the {tale}").cut_text("on long loan. ")
        else panic("her twin says whose it was")
      if mood == wanted {
        expect after.contains("comes back with the {memento}.")
        expect sitting.kitchen.shoebox == [Find { tale, by: owner, visit: 5 }]
      } else {
        expect after.contains("{owner.twin().title}: She kept something from the {tale}.")
        expect not after.contains(memento) and not Mood.all.any(each => after.contains(each.name))
        expect sitting.kitchen.shoebox.is_empty()
      }
    }
  }
}

const how_to_find =
  "(Hand a settled tale to the sister that it happened to, while she feels as she did that day.)"

test "the shoebox starts empty, and the help mentions it" {
  var sitting = first_visit(7)
  line = each("Open the shoebox", "look in the shoebox", "shoebox", "what's in the shoe box?")
  expect say(edit sitting, line) == "You lift the lid of the shoebox. It's empty. {how_to_find}"
  expect say(edit sitting, "help").contains("at school Find open the shoebox Stuck hint")
}

test "the shoebox lists the finds in the order found, and then the clues, earliest card first" {
  var sitting = first_visit(7)
  expect say(edit sitting, "{settling("the picnic")}; {settling("the bicycle")}; shoebox")
    == "You lift the lid of the shoebox. It's empty. {bicycle_clue} Birdie: She kept something "
      + "from the picnic. She has never loved me so much as she did through that door. {how_to_find}"
  expect say(edit sitting, "give Birdie the picnic; thank Nell; pass it back; shoebox")
    == "You lift the lid of the shoebox. It holds 1 of the 8 things that they kept. "
      + "picnic The sock. Nell found it on visit 1. {bicycle_clue} {how_to_find}"
  expect say(edit sitting, "come back; {finding_the_bell}; shoebox")
    == "You lift the lid of the shoebox. It holds 2 of the 8 things that they kept. "
      + "picnic The sock. Nell found it on visit 1. "
      + "bicycle The bell. Birdie found it on visit 2. {how_to_find}"
}

test "only the first scene that settles a tale mentions the shoebox, and mine isn't a tale" {
  var sitting = first_visit(7)
  if each(false, true) {
    _ = say(edit sitting, "I remember the sea; Whitby; June; a spade; Gran")
    _ = say(edit sitting, "come back; come back; come back")
    expect not follow_hints(edit sitting, "It was you.").contains("shoebox")
  }

  expect say(edit sitting, settling("the bicycle"))
    .ends_with("(There is a shoebox under the table. You might try \"open the shoebox\".)")
  for lines in ["what really happened?", settling("the picnic")] {
    answer = say(edit sitting, lines)
    expect answer.contains("What happened") and not answer.contains("shoebox")
  }
}

// Birdie has put Balmoral in the bicycle, and Nell has put autumn.
fn with_bell() -> Sitting {
  var sitting = first_visit(7)
  _ = say(edit sitting, "{settling("the bicycle")}; {finding_the_bell}")
  sitting
}

fn expect_misheard(sitting: Sitting, line: Str) {
  var after = copy sitting
  expect (line, say(edit after, line).contains("didn't quite catch")) == (line, true)
  expect after == sitting
}

test "asking about a memento only hears about it" {
  var sitting = with_bell()
  line = each(
    "ask about the bell",
    "show me the bell",
    "Nell, show the bell to me",
    "ask Birdie to show us her bell",
    "tell me about the rusty old bell, my dear",
    "tell me a story about the bell",
    "the bell",
  )
  expect say(edit sitting, "the picnic; {line}")
    == "Birdie takes the bell out of the shoebox. Birdie: It still has a bit of the hedge in it. "
      + "Nell: Some of that hedge is mine."
  expect sitting.kitchen == with_bell().kitchen
  expect say(edit sitting, "compare it").contains("tellings of the picnic")
}

test "until a memento is found, its name is a word that they don't know" {
  var sitting = first_visit(7)
  expect say(edit sitting, "show them the bell").starts_with("Nell: Budgie? Dead since 1994")
  sitting = with_bell()
  for tale in Tale.all[1..] {
    for opening in ["show them", "show me", "ask about", "did I show Nell", ""] {
      expect_misheard(sitting, "{opening} the {tale.memento}")
    }
  }
}

test "a found memento's name means the memento, though it's on my card, unless I say \"my\"" {
  var sitting = full_table(7, "Whitby; June; a bell; Gran")
  expect say(edit sitting, "ask about the bell").contains("I remember the sea.")
  _ = say(edit sitting, "{finding_the_bell}; ask about mine")
  expect say(edit sitting, "ask about the bell").contains("out of the shoebox")
  for (verb, answer) in [
    ("doubt", "finger on a bell, in your memory"),
    ("compare", "tellings of your memory"),
    ("who changed", "the object in your memory"),
    ("swap", "slides your memory across"),
  ] {
    expect_misheard(sitting, "{verb} the bell")
    for thing in ["my bell", "that bell of mine"] {
      var mine = copy sitting
      expect say(edit mine, "{verb} {thing}").contains(answer)
    }
  }

  expect say(edit sitting, "show them my bell").contains("I remember the sea.")
}

test "that goes for my card while it's behind the clock, too" {
  var sitting = with_bell()
  expect say(edit sitting, "I remember the bell ringing; school; June; the bell; Gran")
    .contains("[ school ] [ June ] [ the bell ]")
  expect say(edit sitting, "ask about the bell").contains("out of the shoebox")
  expect say(edit sitting, "ask about my bell").contains("behind the clock")
}

test "showing them the bell puts its card right, from place to companion, and on the record" {
  var sitting = with_bell()
  expect say(edit sitting, "come back; the picnic; show them the bell")
    == "You put the bell on the table, beside the bicycle. "
      + "Birdie: I can't argue with the bell. Not Balmoral, but Chapel Bank. "
      + "Nell: I can't argue with the bell. Not autumn, but early spring. "
      + "Nell [ Chapel Bank ] [ early spring ] [ the bicycle ] [ Tom Askew ] "
      + "Birdie [ Chapel Bank ] [ early spring ] [ the bicycle ] [ Tom Askew ]"
  expect say(edit sitting, "who changed the place?")
    .ends_with("Birdie: On your visit 2, I gave up Balmoral and put Chapel Bank back. I was fond.")
  expect say(edit sitting, "remember visit 2").contains(
    "Nell: Birdie owned up about Balmoral in the bicycle. Nell owned up about autumn in the "
      + "bicycle. Birdie:"
  )
}

test "a prickly sister gives way to the bell, and then has nothing to take back" {
  var sitting = with_bell()
  expect say(edit sitting, "doubt Nell's place; show the bell to Nell")
    .contains("bicycle. Nell: I can't argue with the bell. Not autumn, but early spring. Nell [")
  expect sitting.kitchen.mood(:nell) == :prickly and sitting.kitchen.mood(:birdie) == :giddy

  before = copy sitting.kitchen
  expect say(edit sitting, "show Nell the bell").contains("bicycle. Nothing is taken back. Nell [")
  expect sitting.kitchen == before
  expect say(edit sitting, "who changed the season?").ends_with("spring back. I was prickly.")
}

test "a memento is shown to the sister that I name, or else to both" {
  (one, other) = each((Sister.nell, Sister.birdie), (Sister.birdie, Sister.nell))
  start = with_bell()
  for (line, is_for_both) in [
    ("show {one} the bell", false),
    ("show the bell to {one}, {other}", false),
    ("show {one} {other}'s bell, my dear", false),
    ("{other}, show your sister the bell", false),
    ("ask {other} to show {one} the bell", false),
    ("{one}, let me show you the bell", false),
    ("show just {one} the bicycle bell", false),
    ("show {one} and {other} the bell", true),
    ("show {one}'s bell", true),
    ("{one}, shall I show you both the bell?", true),
    ("show them the bell for me, {one}", true),
  ] {
    var sitting = copy start
    _ = sitting.hear(line)
    still_wrong: List<Sister> = if is_for_both { [] } else { [other] }
    expect (line, sitting.kitchen.deck[0].card.mistaken()) == (line, still_wrong)
  }
}

test "a showing has to be understood to its last word" {
  var sitting = with_bell()
  _ = say(edit sitting, "{settling("the picnic")}; pass it across; thank Nell; pass it back")
  expect sitting.can_follow("show them the sock")
  for line in [
    "show them the bell zeppelin",
    "don't show them the bell",
    "show the bell to Nell, not Birdie",
    "show the vicar the bell",
    "show them the bell and the sock",
    "show them the bell and the picnic",
    "give Nell the bell",
  ] {
    expect_misheard(sitting, line)
  }
}

test "asking about a showing doesn't do it, and isn't written on my card" {
  (line, answer) = each(
    ("did I show them the bell?", "calendar to visit 1."),
    ("how do I show Nell the bell?", "Say it in your own words"),
    ("Nell, how can I show you the bell?", "Say it in your own words"),
    ("what is show them the bell?", "Say it in your own words"),
    ("what does show them the bell do?", "Say it in your own words"),
  )
  var sitting = with_bell()
  expect say(edit sitting, line).contains(answer)
  expect say(edit sitting, "I remember the sea; {line}").contains("Where was this?")
  expect sitting.kitchen == with_bell().kitchen
}

test "the hints lead to each memento that can be found, before they say to come back" {
  var sitting = first_visit(each(1, 7))
  settle_all(edit sitting)
  expect sitting.suggestion() == "share a memory"
  _ = say(edit sitting, "I remember the sea; Whitby; June; a spade; Gran")
  for visit in 2..=5 {
    _ = follow_hints(edit sitting, "visit {visit} ~")
    expect sitting.kitchen.shoebox.size == visit + 2
  }

  _ = follow_hints(edit sitting, "comes back with")
  listing = say(edit sitting, "shoebox")
  expect listing.contains("It holds 8 of the 8") and listing.ends_with("found it on visit 5.")
  for tale in Tale.all {
    expect say(edit sitting, "show me the {tale.memento}").contains("takes the {tale.memento} out")
    expect say(edit sitting, "show them the {tale.memento}").contains("beside the {tale}.")
  }
}
