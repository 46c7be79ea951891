// Tells the sister who is to make a trade from the one who is to get the card. `said` is always the
// line's words as they were spoken, so that "Nell's" isn't "Nell".
part of requests

// Asking or telling them to make a trade is that trade.
fn read_errand(said: [Text], kitchen: Kitchen, focus: Size?) -> Request? {
  errand = try without_asking(said)
  request = try read_words(errand, kitchen, focus)

  // "Ask Nell to give her story" only asks to hear it.
  is_telling = has_phrase(errand, "story, stories, her memory") and receiver(errand) is none
  if request.verb is :give and is_telling { return none }
  if request.verb.is_trade() { request } else { none }
}

// Drops the "ask Nell to" or the "Nell," from a line. Returns none if it has neither.
fn without_asking(said: [Text]) -> List<Text>? {
  from = said.find_where(word => word is "ask" | "tell") else {
    return if said.first() is some("nell" | "birdie") { copy said[1..] } else { none }
  }

  rest = said[from + 1..]
  link = try rest.find_where(word => not addressing.has(word))
  is_order = rest[..link].last() is some("nell" | "birdie" | "them")
    and (giving.has(rest[link]) or rest[link] is "swap" | "trade")
  if is_order or linking.has(rest[link]) { said[..from] + rest[link..] } else { none }
}

const addressing = Set.of(
  words.spoken(
    "nell birdie her them both of and the two sisters twins ladies gently kindly please that if whether"
  )
)

const linking = Set.of(words.spoken("to for she they will would can could should"))

// Returns the sister who is to get the card. One who is named before the verb, or after "from", is
// giving it. In "give it to Birdie, Nell", the one that the line points at comes first.
fn receiver(said: [Text]) -> Sister? {
  var pointed_at: Sister? = none, named: Sister? = none, is_past_verb = false
  for at in 1..said.size {
    before = words.root(said[at - 1])
    if giving.has(before) { is_past_verb = true }
    sister = Sister.from_name(said[at]) else continue
    if before is "to" or (before is "let" and said.get(at + 1) == "have") {
      pointed_at = sister
    } else if is_past_verb and (giving.has(before) or before is "for" | "and" | "or") {
      pointed_at = sister
    } else if is_past_verb and before != "from" {
      named = sister
    }
  }

  pointed_at else named
}
