// Tells the sister who is to make a trade from the one who is to get the card. `said` is always the
// line's words as they were spoken, so that "Nell's" isn't "Nell".
part of requests

// Asking or telling them to make a trade is that trade, and so it is with a treat, a showing or
// taking a trade back.
fn read_errand(said: [Text], kitchen: Kitchen, focus: Size?) -> Request? {
  errand = try without_asking(said)
  request = try read_words(Wording(errand, kitchen), kitchen, focus)

  // "Ask Nell to give her story" only asks to hear it.
  is_telling = has_phrase(errand, ["story", "stories", "her memory"]) and receiver(errand) is none
  if request.verb is :give and is_telling { return none }
  if request.verb.is_trade() or request.verb.is_treat() or request.verb is :show | :undo {
    request
  } else {
    none
  }
}

// Drops the "ask Nell to" or the "Nell," from a line. Returns none if it has neither.
fn without_asking(said: [Text]) -> List<Text>? {
  from = said.find_where(word => word is "ask" | "tell") else {
    return if said.first() is some("nell" | "birdie") { copy said[1..] } else { none }
  }

  rest = said[from + 1..]
  link = try rest.find_where(word => not addressing.has(word))
  is_order = rest[..link].last() is some("nell" | "birdie" | "them")
    and (giving.has(rest[link]) or rest[link] is "swap" | "trade")
  if is_order or linking.has(rest[link]) { said[..from] + rest[link..] } else { none }
}

const addressing = Set.of(
  words.spoken(
    "nell birdie her them both of and the two sisters twins ladies gently kindly please that if whether"
  )
)

const linking = Set.of(words.spoken("to for she they will would can could should"))

// Reads the line as a swap or a gift. `roots` has the root of each word that was said.
fn read_trade(verb: Verb, said: [Text], roots: [Text], kitchen: Kitchen, focus: Size?) -> Request? {
  claim if result is some(request) { are_distinct(request.topics) }

  grammar = verb.grammar()
  phrases = grammar.phrases_in(roots)
  if phrases.is_empty() { return none }
  var cards = try named_cards(said, phrases + grammar.extra_roots(), kitchen.deck, focus)

  // A "swap them back" that they can't follow mustn't pass for another swap.
  if cards.is_empty() and Verb.undo.is_in(roots) { return none }
  is_given = verb is :give or is_gift(said, cards)
  if cards.size == 1 and it_beside(said, cards[0].place) is some(place) {
    memory = try focus
    if memory != cards[0].memory { cards.push(NamedCard { memory, place }) }
    cards.sort_by(card => card.place)
  }

  // A gift that names no card is of the one being talked about.
  if is_given and cards.is_empty() and not is_vague(said) and focus is some(memory) {
    cards.push(NamedCard { memory, place: said.size })
  }

  places = cards.map(card => card.place)
  topics = cards.map(card => Topic {
    memory: card.memory,
    receiver: if is_given { receiver_of(said, card.place, places) } else { none },
  })

  if topics.size > 2 or (topics.size == 2 and topics[0].memory == topics[1].memory) { return none }
  Request { verb: if is_given { :give } else { :swap }, topics }
}

// "Trade it to Nell" gives her the card, but "suggest a swap to Nell" only speaks to her.
fn is_gift(said: [Text], cards: [NamedCard]) -> Bool {
  not pointed_at(said).is_empty()
    and (not cards.is_empty() or has_phrase(said, ["it", "that one", "this one"]))
}

// Returns who gets the card that's named at `place`. `places` has those of all the cards.
fn receiver_of(said: [Text], place: Size, places: [Size]) -> Sister? {
  // In "trade the picnic to Birdie for the sledge", each half speaks of its own card.
  if places.filter_map(each => exchange_at(said, each)).last() is some(half) {
    return if place < half { receiver(said[..half]) } else { receiver(said[half..]) }
  }

  // In "give the picnic to Birdie and the sledge to Nell", the cards pair off with the sisters.
  if places.size == 2 and pointed_at(said) is [first, second] {
    return if places.min() == place { first } else { second }
  }

  receiver(said)
}

// Returns the position of the "for" that leads up to the card at `place`, if one does.
fn exchange_at(said: [Text], place: Size) -> Size? {
  if place == said.size { return none }
  at = try said[..place].find_last_where(
    word => word is not "the" | "your" | "her" | "nells" | "birdies"
  )
  if said[at] == "for" { at } else { none }
}

// Returns the sister who is to get the card. One who is named before the verb, or after "from", is
// giving it. In "give it to Birdie, Nell", the one that the line points at comes first.
fn receiver(said: [Text]) -> Sister? {
  if pointed_at(said).last() is some(sister) { return sister }
  verb_at = try said.find_where(word => giving.has(words.root(word)))
  for at in reverse verb_at + 1..said.size {
    if Sister.from_name(said[at]) is some(sister) and said[at - 1] != "from" { return sister }
  }

  none
}

// Returns the sisters that the line points at, in order, as "to Nell" and "give Nell" do.
fn pointed_at(said: [Text]) -> List<Sister> {
  var sisters = List<Sister>(), is_past_verb = false
  for at in 1..said.size {
    (before, after) = (words.root(said[at - 1]), said.get(at + 1))
    if giving.has(before) { is_past_verb = true }
    sister = Sister.from_name(said[at]) else continue
    if before is "let" and after == "have" {
      is_past_verb = true
      sisters.push(sister)
    } else if before is "to" {
      if not has_phrase(said[..at].last_items(2), ["suggest to", "propose to"]) {
        sisters.push(sister)
      }
    } else if is_past_verb and (giving.has(before) or before is "for" | "and" | "or") {
      sisters.push(sister)
    } else if is_past_verb and before is not "from" | "nell" | "birdie" {
      // As in "give Birdie the picnic, Nell the sledge".
      if after is some("the" | "mine" | "nells" | "birdies") { sisters.push(sister) }
    }
  }

  sisters.dedup()
  sisters
}
