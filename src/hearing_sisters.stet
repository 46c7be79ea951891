// Tells the sister that a request is for from one who is only spoken to. `said` is always
// the line's words as they were spoken, so that "Nell's" isn't "Nell".
part of requests

fn sisters_for(verb: Verb, said: [Text]) -> List<Sister> {
  if verb.is_treat() {
    guests(said)
  } else if verb is :show {
    shown_to(said)
  } else {
    named_in(said)
  }
}

fn sisters_in(said: [Text]) -> List<Sister> {
  Sister.all.filter(sister => said.has(sister.name) or said.has("{sister}s"))
}

// Returns each sister as often as she's named, in order.
fn named_in(said: [Text]) -> List<Sister> {
  said.filter_map(word => Sister.from_name(words.root(word)))
}

// If only one sister is named, puts her twin's name in place of "your sister" and the like.
fn with_twin_named(said: [Text]) -> List<Text> {
  [sister] = sisters_in(said) else return copy said
  var line = " {said.join(" ")} "
  for whose in ["her", "your", "{sister}s"] {
    for twin in ["sister", "twin"] {
      line = line
        .replace(" {whose} {twin} ", " {sister.twin()} ")
        .replace(" {whose} {twin}s ", " {sister.twin()}s ")
    }
  }

  line.words().map(word => "{word}")
}

const both_sisters: List<Text> = [
  "both of you", "you both", "you two", "both of them", "them both", "everyone",
]

// Returns who a treat is for. An empty list means both.
fn guests(said: [Text]) -> List<Sister> {
  if has_phrase(said, both_sisters) { return [] }
  if has_phrase(said, ["and", "or"]) { return sisters_in(said) }

  // As in "give Nell Birdie's biscuit", and then "Nell, hold Birdie's hand".
  for ending in ["", "s"] {
    served = Sister.all.filter(sister => is_served(said, "{sister}{ending}"))
    if not served.is_empty() { return served }
  }

  sisters_in(said)
}

fn is_served(said: [Text], name: Str) -> Bool {
  for at in 1..said.size {
    if said[at] == name and serving.has(words.root(said[at - 1])) { return true }
  }

  false
}

const serving = Set.of(words.spoken("""
  to for give pass offer pour make serve fill refill up brew cut
  thank compliment praise hug comfort hold take pat squeeze sing hum play
  """))
