// My memory: how they come to write it down, and how it comes back.
import ./play { first_visit, flat, follow_hints, jetty, say }
import ./random_play { Moves, lines_for }

test "they ask for a memory of yours, and write it down" {
  var sitting = first_visit()
  expect not say(edit sitting, "look; look").contains("Haven't you got one")
  expect say(edit sitting, "pour tea").contains("Haven't you got one, dear?")
  expect say(edit sitting, "yes").contains("What happened?")
  expect say(edit sitting, "we lost the dog; the woods; ???").contains("what season was it?")
  expect say(edit sitting, "winter; tea; Nell")
    .contains("Yours [ the woods ] [ winter ] [ tea ] [ Nell ]")
  expect sitting.kitchen.keepsake?.story == "We lost the dog."
}

test "you can begin with the story, and there's room for only one" {
  var sitting = first_visit()
  expect say(edit sitting, jetty)
    .contains("[ Lake Bled ] [ summer ] [my red wellies ] [my brother Sam ]")
  expect say(edit sitting, each("share a memory", "I remember Paris"))
    .contains("one of yours already")
  expect not sitting.is_listening()
}

test "an \"ok\" after I've said no doesn't start them writing" {
  var sitting = first_visit(7)
  expect say(edit sitting, "wait; wait; wait").contains("Haven't you got one, dear?")
  for lines in ["no; ok", "compare the picnic; ok"] {
    expect say(edit sitting, lines) == "Birdie: There, Nell. Our visitor agrees with me."
  }

  expect say(edit sitting, "pour tea").ends_with("They are both fond.")
}

table Yes | text: Str {
  yes     | "yes"
  ok      | "OK"
  polite  | "yes, please, Birdie"
  sure    | "sure"
  willing | "all right then"
}

test "whatever you've done, a yes starts them writing only if they've just asked" (
  seed: Int,
  moves: Moves,
  yes: Yes,
) {
  set_time_limit(120s)
  var sitting = first_visit(seed), last_answer = say(edit sitting, "wait; wait")
  for move in moves {
    for line in lines_for(move, sitting) {
      is_understood = sitting.can_follow(line)
      answer = flat(sitting.hear(line))
      if is_understood { last_answer = answer }
      if sitting.is_listening() { continue }

      var agreeing = copy sitting
      reply = say(edit agreeing, yes.text)
      expect agreeing.is_listening() == last_answer.contains("Haven't you got one, dear?")
      expect agreeing.is_listening() or reply == "Birdie: There, Nell. Our visitor agrees with me."
    }
  }
}

test "your memory comes back on the third visit, and both swear they were there" (seed: Int) {
  var sitting = first_visit(seed)
  greeting = say(edit sitting, "{jetty}; come back")
  expect greeting.contains("Last time, you told us about Lake Bled, and your red wellies.")
  expect greeting.contains("I dreamt about your red wellies")
  expect say(edit sitting, "ask about the jetty").contains("still behind the clock")
  expect say(edit sitting, "come back").contains("Did you tell us that, or did we tell you?")
  expect sitting.kitchen.yours_at() is none

  answer = say(edit sitting, "come back")
  expect answer.contains("Birdie: I remember falling off a jetty.")
  expect answer.contains("I was there, I swear")
    and answer.contains("I was there too, and I'll swear")
  expect say(edit sitting, "who changed my memory?").count("On your visit 4, I changed") == 2
  expect follow_hints(edit sitting, "It was you.")
    .contains("Lake Bled, and summer, and your red wellies, and your brother Sam.")
  expect not say(edit sitting, "come back").contains("one you won't have heard")
}

test "a sister doesn't change my \"Autumn\" to \"autumn\"" {
  var sitting = first_visit(7)
  _ = say(edit sitting, "I remember the sea; Whitby; Autumn; a spade; Gran")
  expect say(edit sitting, "come back; come back; come back; who changed the season in mine?")
    .contains("I changed Autumn to late October.")
}
