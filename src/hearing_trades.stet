// Tells the sister who is to make a trade from the one who is to get the card. `said` is always the
// line's words as they were spoken, so that "Nell's" isn't "Nell".
part of requests

// Asking or telling them to make a trade is that trade.
fn read_errand(said: [Text], kitchen: Kitchen, focus: Size?) -> Request? {
  errand = try without_asking(said)
  request = try read_words(errand, kitchen, focus)

  // "Ask Nell to give her story" only asks to hear it.
  is_telling = has_phrase(errand, "story, stories, her memory") and receiver(errand) is none
  if request.verb is :give and is_telling { return none }
  if request.verb.is_trade() { request } else { none }
}

// Drops the "ask Nell to" or the "Nell," from a line. Returns none if it has neither.
fn without_asking(said: [Text]) -> List<Text>? {
  from = said.find_where(word => word is "ask" | "tell") else {
    return if said.first() is some("nell" | "birdie") { copy said[1..] } else { none }
  }

  rest = said[from + 1..]
  link = try rest.find_where(word => not addressing.has(word))
  is_order = rest[..link].last() is some("nell" | "birdie" | "them")
    and (giving.has(rest[link]) or rest[link] is "swap" | "trade")
  if is_order or linking.has(rest[link]) { said[..from] + rest[link..] } else { none }
}

const addressing = Set.of(
  words.spoken(
    "nell birdie her them both of and the two sisters twins ladies gently kindly please that if whether"
  )
)

const linking = Set.of(words.spoken("to for she they will would can could should"))

// Says who gets each card. If none is named, it's the one being talked about.
fn read_gift(said: [Text], request: Request, kitchen: Kitchen, focus: Size?) -> Request {
  var topics = copy request.topics
  if topics.is_empty() and focus is some(memory) { topics.push(Topic { memory }) }
  for edit topic in topics { topic.receiver = receiver(said) }

  // In "give the picnic to Birdie and the sledge to Nell", the cards pair off with the sisters.
  if request.topics is [one, other] and pointed_at(said) is [first, second] {
    is_in_order = named_at(said, kitchen.deck[one.memory], kitchen.deck[other.memory])
      < named_at(said, kitchen.deck[other.memory], kitchen.deck[one.memory])
    topics[0].receiver = if is_in_order { first } else { second }
    topics[1].receiver = if is_in_order { second } else { first }
  }

  Request { ..request, topics }
}

// Returns the position of the first word that means this card, and not the other.
fn named_at(said: [Text], memory: Memory, other: Memory) -> Size {
  own = mentions.vocabulary(memory)
  shared = mentions.vocabulary(other) + giving + words.roots(Verb.give.grammar().extras)
  said
      .map(word => words.root(word))
      .find_where(root => own.has(root) and not shared.has(root) and not is_small_talk(root))
    else said.size
}

// Returns the sister who is to get the card. One who is named before the verb, or after "from", is
// giving it. In "give it to Birdie, Nell", the one that the line points at comes first.
fn receiver(said: [Text]) -> Sister? {
  if pointed_at(said).last() is some(sister) { return sister }
  verb_at = try said.find_where(word => giving.has(words.root(word)))
  for at in reverse verb_at + 1..said.size {
    if Sister.from_name(said[at]) is some(sister) and said[at - 1] != "from" { return sister }
  }

  none
}

// Returns the sisters that the line points at, in order, as "to Nell" and "give Nell" do.
fn pointed_at(said: [Text]) -> List<Sister> {
  var sisters = List<Sister>(), is_past_verb = false
  for at in 1..said.size {
    (before, after) = (words.root(said[at - 1]), said.get(at + 1))
    if giving.has(before) { is_past_verb = true }
    sister = Sister.from_name(said[at]) else continue
    if before is "let" and after == "have" {
      is_past_verb = true
      sisters.push(sister)
    } else if before is "to" {
      if not has_phrase(said[..at].last_items(2), "suggest to, propose to") { sisters.push(sister) }
    } else if is_past_verb and (giving.has(before) or before is "for" | "and" | "or") {
      sisters.push(sister)
    } else if is_past_verb and before is not "from" | "nell" | "birdie" {
      // As in "give Birdie the picnic, Nell the sledge".
      if after is some("the" | "mine" | "nells" | "birdies") { sisters.push(sister) }
    }
  }

  sisters.dedup()
  sisters
}
