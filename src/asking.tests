// Questions and remarks that have a move's words in them, and mustn't make it.
import ./play { expect_answers, expect_same, first_visit, say }
import ./random_play { Moves, after_play }
import ./sisters { Sister }

test "asking how a move works gets the help, and an offer is still an offer" {
  var sitting = first_visit(7)
  expect say(edit sitting, each("how do I swap?", "What does tea do?"))
    .starts_with("Say it in your own words")
  expect sitting.kitchen == first_visit(7).kitchen
  expect say(edit sitting, "would you like some tea?").ends_with("They are both fond.")
}

test "asking whether a move was made gets today's visit read out" {
  var sitting = first_visit(7)
  _ = say(edit sitting, "give the picnic to Birdie")
  before = copy sitting.kitchen
  expect say(edit sitting, each("did you swap the picnic?", "Nell, did I pour tea?"))
    == "Nell turns the coal merchant's calendar to visit 1. "
      + "Nell: Birdie took the picnic, feeling wistful, and put autumn in it. "
      + "Birdie: She only writes it down to prove me wrong. I remember every minute."
  expect sitting.kitchen == before
}

test "asking about a doubt, a coaxing, my memory or going doesn't do it" {
  var sitting = first_visit(7)
  _ = say(edit sitting, "compare the sledge; pour tea")
  before = copy sitting.kitchen
  (line, answer) = each(
    ("did I doubt the snow?", "calendar to visit 1."),
    ("how do I quit?", "Say it in your own words"),
    ("how do I come back tomorrow?", "Say it in your own words"),
    ("how do I share a memory?", "Say it in your own words"),
    ("how do I coax them?", "Say it in your own words"),
  )
  expect say(edit sitting, line).contains(answer)
  expect sitting.kitchen == before and not sitting.has_ended
  expect say(edit sitting, each("why did you lie?", "what is the truth?"))
    .contains("Birdie's finger strays to the season.")
}

// Every kind of move, and of going.
pub table Deed | text: Str {
  swap         | "swap"
  exchange     | "trade the picnic for the sledge"
  give         | "give the picnic to Birdie"
  pass         | "pass it across"
  undo         | "undo"
  take_back    | "take that back"
  tea          | "pour tea"
  biscuit      | "give Nell a biscuit"
  thanks       | "thank Birdie"
  song         | "hum a song"
  doubt        | "doubt the snow"
  coax         | "coax out what happened"
  share        | "share a memory"
  come_back    | "come back tomorrow"
  visit        | "visit again"
  leave        | "leave"
  quit         | "quit"
  go_home      | "go home"
}

// Each question about a deed, and the plain line that has its answer.
pub fn questions(deed: Deed, today: Int) -> List<(Text, Text)> {
  you = if deed is :share { "I" } else { "you" }  // If they do the sharing, it's a story of theirs.
  [
    ("did {you} {deed.text}?", "remember visit {today}"),
    ("Nell, DID I {deed.text}", "remember visit {today}"),
    ("how did we {deed.text}?", "remember visit {today}"),
    ("what is that, did {you} {deed.text}?", "remember visit {today}"),
    ("How do I {deed.text}?", "help"),
    ("Birdie, my dear, how can we {deed.text}?", "help"),
    ("what is \"{deed.text}\"?", "help"),
    ("what does \"{deed.text}\" do?", "help"),
  ]
}

test "a question about a move is answered, and leaves the table alone" (
  seed: Int,
  moves: Moves,
  deed: Deed,
) {
  set_time_limit(120s)
  sitting = after_play(seed, moves)
  for (line, plain) in questions(deed, sitting.kitchen.visit()) {
    asked = expect_same(sitting, line, plain)
    expect asked.kitchen == sitting.kitchen and not asked.is_listening()
    expect asked.has_ended == sitting.has_ended
  }
}

test "any other question is an offer" {
  deed = each(Deed.all).text
  var sitting = first_visit()
  _ = say(edit sitting, "compare the sledge; thank Nell")
  if deed == Deed.undo.text or deed == Deed.take_back.text { _ = sitting.hear("swap the picnic") }
  for opening in ["shall we", "would you like to", "can I", "do you want to", "why don't we"] {
    // With "you" to do the sharing, it asks for a story.
    if deed == Deed.share.text and opening.contains("you") { continue }
    done = expect_same(sitting, "{opening} {deed}?", deed)
    expect done.kitchen != sitting.kitchen or done.is_listening() or done.has_ended
  }
}

test "a question that doubts, coaxes or leaves in other words still does so" {
  var sitting = first_visit()
  _ = say(edit sitting, "compare the sledge; thank Nell")
  (line, plain) = each(
    ("did I challenge the snow?", "doubt the snow"),
    ("why did you lie?", "coax them"),
    ("what is the truth?", "coax them"),
    ("did I have to leave? Goodbye", "goodbye"),
  )
  _ = expect_same(sitting, line, plain)
}

test "a question or a remark isn't taken for a move" {
  var sitting = first_visit(7)
  _ = sitting.hear("the sledge")
  (line, answer) = each(
    ("can I ask a question about the snow?", "Birdie lays down the sledge."),
    ("what's in your hand?", "She holds the picnic"),
    ("what kind of card is it?", "didn't quite catch"),
    ("I give up", "You might try"),
    ("give me a hand", "Say it in your own words"),
  )
  expect say(edit sitting, line).contains(answer)
  expect sitting.kitchen == first_visit(7).kitchen
}

// Lines in which a move's word has another sense, and the plain line that has their answer, if any.
fn remarks(card: Str, sister: Sister) -> List<(Text, Text?)> {
  [
    ("can I ask a question about {card}?", "ask about {card}"),
    ("I have some questions about the season", "ask about the season"),
    ("ask {sister} another question about the object", "ask {sister} about the object"),
    ("a question, {sister}, about the place", "ask {sister} about the place"),
    ("what's in your hand?", "look"),
    ("what do you have in your hands?", "look"),
    ("what's in {sister}'s hand?", "look"),
    ("{sister}, what's that in her hand?", "look"),
    ("I give up", "hint"),
    ("oh, I give up on it", "hint"),
    ("give me a hand", "help"),
    ("{sister}, lend us a hand with it", "help"),
    ("on the other hand", none),
    ("give me your hand", none),
    ("I'll pass", none),
    ("what kind?", none),
    ("which kind of card is that, {sister}?", none),
    ("kind of", none),
  ]
}

test "a move's word in another sense makes no move" (
  seed: Int,
  moves: Moves,
  card: u8,
  sister: Sister,
) {
  set_time_limit(120s)
  var sitting = after_play(seed, moves)
  tales = sitting.kitchen.deck.filter(memory => memory.subject is :tale(_, _))
  title = tales[Int(card) % tales.size].title()
  _ = sitting.hear("ask about {title}")
  for (line, plain) in remarks(title, sister) {
    if plain is some(same) {
      expect expect_same(sitting, line, same).kitchen == sitting.kitchen
    } else {
      expect (line, sitting.can_follow(line)) == (line, false)
    }
  }
}

test "those words still make their moves" {
  var sitting = first_visit()
  _ = sitting.hear("the sledge")
  (line, plain) = each(
    ("I question the snow", "doubt the snow"),
    ("hand it over", "pass it across"),
    ("give up the sledge", "pass it across"),
    ("I'll pass the sledge", "pass it across"),
    ("I'll pass it to Nell", "pass it across"),
    ("hold Nell's hand", "thank Nell"),
    ("take her hand in your hand", "thank you"),
    ("that's kind of you", "thank you"),
  )
  expect expect_same(sitting, line, plain).kitchen != sitting.kitchen
}

test "of several lines that sound like treats and trades, only the treats are remembered" {
  var sitting = first_visit(7)
  expect_answers(edit sitting, [
    ("Nell, give your sister a biscuit", "You pass the tin to Birdie."),
    ("Birdie, hold Nell's hand", "You say it to Nell, and you mean it."),
    ("what's in your hand?", "She holds the picnic and the dance."),
    ("I'll pass", "Nell: Parsnips?"),
    ("I give up", "(You might try \"compare the bicycle\".)"),
    ("oh, but did I pour tea?", "Nell: You passed the biscuits. You said something kind. Birdie:"),
    ("good to see you", "But hello."),
  ])
}
