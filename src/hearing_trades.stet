// Tells the sister who is to make a trade from the one who is to get the card. `said` is always the
// line's words as they were spoken, so that "Nell's" isn't "Nell".
part of requests

// Asking or telling them to make a trade is that trade.
fn read_errand(said: [Text], kitchen: Kitchen, focus: Size?) -> Request? {
  errand = try without_asking(said)
  request = try read_words(errand, kitchen, focus)

  // "Ask Nell to give her story" only asks to hear it.
  is_telling = has_phrase(errand, "story, stories, her memory") and receiver(errand) is none
  if request.verb is :give and is_telling { return none }
  if request.verb.is_trade() { request } else { none }
}

// Drops the "ask Nell to" or the "Nell," from a line. Returns none if it has neither.
fn without_asking(said: [Text]) -> List<Text>? {
  from = said.find_where(word => word is "ask" | "tell") else {
    return if said.first() is some("nell" | "birdie") { copy said[1..] } else { none }
  }

  rest = said[from + 1..]
  link = try rest.find_where(word => not addressing.has(word))
  is_order = rest[..link].last() is some("nell" | "birdie" | "them")
    and (giving.has(rest[link]) or rest[link] is "swap" | "trade")
  if is_order or linking.has(rest[link]) { said[..from] + rest[link..] } else { none }
}

const addressing = Set.of(
  words.spoken(
    "nell birdie her them both of and the two sisters twins ladies gently kindly please that if whether"
  )
)

const linking = Set.of(words.spoken("to for she they will would can could should"))

// "Trade it to Nell" gives her the card, but "suggest a swap to Nell" only speaks to her.
fn is_gift(said: [Text], request: Request) -> Bool {
  match request.verb {
    :give => true
    :swap => not pointed_at(said).is_empty()
      and (not request.topics.is_empty() or has_phrase(said, "it, that one, this one"))
    else => false
  }
}

// Says who gets each card. If none is named, it's the one being talked about.
fn read_gift(said: [Text], request: Request, kitchen: Kitchen, focus: Size?) -> Request {
  claim if are_distinct(request.topics) { are_distinct(result.topics) }

  var topics = copy request.topics
  if topics.is_empty() and focus is some(memory) { topics.push(Topic { memory }) }
  places = topics.map(topic => named_at(said, topic, topics, kitchen))
  for at, edit topic in topics { topic.receiver = receiver_of(said, places[at], places) }
  Request { ..request, verb: :give, topics }
}

// Returns the position of the first word that names this card, or else of the first that's on it
// and on no other of the topics.
fn named_at(said: [Text], topic: Topic, topics: [Topic], kitchen: Kitchen) -> Size {
  roots = said.map(word => words.root(word))
  memory = kitchen.deck[topic.memory]
  (names, own) = (words.roots(memory.names()), mentions.vocabulary(memory))
  others = topics
    .filter(other => other.memory != topic.memory)
    .flat_map(other => mentions.vocabulary(kitchen.deck[other.memory]))
  passed_over = others + giving + words.roots(Verb.give.grammar().extras)
  roots.find_where(root => names.has(root) and root != "my" and not is_small_talk(root))
    else roots.find_where(
      root => own.has(root) and not passed_over.has(root) and not is_small_talk(root)
    )
    else said.size
}

// Returns who gets the card that's named at `place`. `places` has those of all the cards.
fn receiver_of(said: [Text], place: Size, places: [Size]) -> Sister? {
  // In "trade the picnic to Birdie for the sledge", each half speaks of its own card.
  if places.filter_map(each => exchange_at(said, each)).last() is some(half) {
    return if place < half { receiver(said[..half]) } else { receiver(said[half..]) }
  }

  // In "give the picnic to Birdie and the sledge to Nell", the cards pair off with the sisters.
  if places.size == 2 and pointed_at(said) is [first, second] {
    return if places.min() == place { first } else { second }
  }

  receiver(said)
}

// Returns the position of the "for" that leads up to the card at `place`, if one does.
fn exchange_at(said: [Text], place: Size) -> Size? {
  if place == said.size { return none }
  at = try said[..place].find_last_where(
    word => word is not "the" | "your" | "her" | "nells" | "birdies"
  )
  if said[at] == "for" { at } else { none }
}

// Returns the sister who is to get the card. One who is named before the verb, or after "from", is
// giving it. In "give it to Birdie, Nell", the one that the line points at comes first.
fn receiver(said: [Text]) -> Sister? {
  if pointed_at(said).last() is some(sister) { return sister }
  verb_at = try said.find_where(word => giving.has(words.root(word)))
  for at in reverse verb_at + 1..said.size {
    if Sister.from_name(said[at]) is some(sister) and said[at - 1] != "from" { return sister }
  }

  none
}

// Returns the sisters that the line points at, in order, as "to Nell" and "give Nell" do.
fn pointed_at(said: [Text]) -> List<Sister> {
  var sisters = List<Sister>(), is_past_verb = false
  for at in 1..said.size {
    (before, after) = (words.root(said[at - 1]), said.get(at + 1))
    if giving.has(before) { is_past_verb = true }
    sister = Sister.from_name(said[at]) else continue
    if before is "let" and after == "have" {
      is_past_verb = true
      sisters.push(sister)
    } else if before is "to" {
      if not has_phrase(said[..at].last_items(2), "suggest to, propose to") { sisters.push(sister) }
    } else if is_past_verb and (giving.has(before) or before is "for" | "and" | "or") {
      sisters.push(sister)
    } else if is_past_verb and before is not "from" | "nell" | "birdie" {
      // As in "give Birdie the picnic, Nell the sledge".
      if after is some("the" | "mine" | "nells" | "birdies") { sisters.push(sister) }
    }
  }

  sisters.dedup()
  sisters
}
