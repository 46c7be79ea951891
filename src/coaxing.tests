// Laying two tellings side by side, and coaxing out what happened.
import ./play { first_visit, say }

test "doubt the snow, compare, pour tea and coax out what happened" (seed: Int) {
  var sitting = first_visit(seed)
  expect say(edit sitting, "doubt the snow").contains("She takes the true tile")
  expect say(edit sitting, "doubt the snow").contains("Nobody is saying that any more")
  expect say(edit sitting, "lay them side by side").count("^ differs") == 1
  expect say(edit sitting, "coax them").contains("pour Nell some tea")
  expect not sitting.kitchen.deck[2].is_settled
  expect say(edit sitting, "pour Nell some tea; coax them").contains("There never was any snow.")
  expect sitting.kitchen.deck[2].is_settled
}

test "coaxing gets nothing from a sister who isn't fond" {
  var sitting = first_visit()
  _ = say(edit sitting, "compare the picnic; {each("look", "hum a song", "pass the biscuits")}")
  before = copy sitting.kitchen
  expect say(edit sitting, "coax them").contains("nearly says something")
  expect sitting.kitchen == before
}

test "what happened isn't told until the tellings are side by side" {
  var sitting = first_visit()
  expect not say(edit sitting, "pour tea; doubt the ham; doubt Doris Pike")
    .contains("What happened")
  expect say(edit sitting, "what really happened?").contains("They match, tile for tile.")
  expect say(edit sitting, "what really happened?").contains("Only Nell went.")
}
