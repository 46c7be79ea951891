// Finds the cards that a trade names. Any word may be on some card, so it takes more than a stray
// word to have one traded.
part of requests

// `place` is where the card is named, among the line's words.
data NamedCard { memory: Size, place: Size }

// The line is cut at each "for", "and" and the like, and a piece names one card or none. `grammar`
// has the words that belong to the verb. Returns none if a piece can't be followed.
fn named_cards(said: [Text], grammar: [Text], deck: [Memory], focus: Size?) -> List<NamedCard>? {
  // A word that's on several cards means the one that has all the words, as with "the bucket and
  // spade", or the one just named.
  whole = mentions.find_card(deck, focus, things_in(said, grammar), :card)
  var likeliest = if whole is some(card) and card.unmatched.is_empty() {
    card.memory
  } else {
    focus
  }

  var named = List<NamedCard>(), from = 0
  for piece in said.split_where(word => is_joiner(word)) {
    things = things_in(piece, grammar)
    for memory in try cards_in(piece, things, deck, likeliest) {
      if named.any(earlier => earlier.memory == memory) { continue }
      place = try pointed_out(piece, things, deck[memory])
      named.push(NamedCard { memory, place: from + place })
      likeliest = memory
    }

    from += piece.size + 1
  }

  named
}

fn is_joiner(word: Str) -> Bool { word is "for" | "and" | "with" | "to" | "nell" | "birdie" }

// Returns the roots of the words that have to be on a card.
fn things_in(said: [Text], grammar: [Text]) -> List<Text> {
  said
    .map(word => words.root(word))
    .filter(root => not grammar.has(root) and not is_small_talk(root))
    .map(root => copy as_on_card(root))
}

fn cards_in(piece: [Text], things: [Text], deck: [Memory], focus: Size?) -> List<Size>? {
  if things.is_empty() { return [] }
  if things.any(root => refusals.has(root)) { return none }

  // As in "swap the picnic, the bicycle", but not "swap that bicycle of mine".
  if not has_phrase(piece, ["of mine"])
      and mentions.find_two_titles(deck, things) is some((one, other)) {
    return [one, other]
  }

  mention = try mentions.find_card(deck, focus, things, :card)
  if mention.unmatched.is_empty() { [mention.memory] } else { none }
}

// Returns the position of a word that means this card. A title does. Any other word has to follow
// "the" or the verb, as in "the ham" and "swap Father", so that "for real" isn't the real pearls.
fn pointed_out(piece: [Text], things: [Text], memory: Memory) -> Size? {
  (title, is_yours) = (mentions.title_words(memory), memory.subject is :yours(_))
  for at, word in piece {
    root = words.root(word)
    if title.has(root) { return at }
    if at == 0 { continue }

    is_on_it = things.has(as_on_card(root)) and root != "my"
    before = piece[at - 1]
    if before == "my" and is_yours {
      if is_on_it or root is "memory" | "card" | "story" | "own" { return at - 1 }
    } else if is_on_it {
      if is_trading(before) or before is "the" | "that" | "her" | "your" | "nells" | "birdies" {
        return at
      }
    }
  }

  none
}

// Returns the position of an "it" that's another card than the one at `place`, as in "swap it for
// the sledge" and "swap the sledge for that one", but not "the sledge, give it to Nell".
fn it_beside(said: [Text], place: Size) -> Size? {
  link = said[..place].find_last_where(word => is_link(word)) else 0
  for at in 1..said.size {
    if not is_it(said[at..]) { continue }

    // A sister may stand before it, as in "give Nell that one".
    before = if at > 1 and said[at - 1] is "nell" | "birdie" { said[at - 2] } else { said[at - 1] }
    if at < link and (is_trading(before) or before is "have" | "over" | "back") { return at }
    if at > place and (is_link(said[at - 1]) or before == "and") { return at }
  }

  none
}

fn is_link(word: Str) -> Bool { word is "for" | "and" | "with" }

// These words begin with an "it" or a "that one" that stands alone, as it doesn't in "that one with
// the ham" or "it will be hers".
fn is_it(said: [Text]) -> Bool {
  after = match said {
    ["that", "one", "with", ..] => return false
    ["this" | "that", "one" | "card", ..] => said.get(2)
    ["it" | "this" | "that", ..] => said.get(1)
    else => return false
  }

  next = after else return true
  is_joiner(next) or next is "back" | "over" | "across" | "please"
}

// The line speaks of some card or other, and not of the one being talked about.
fn is_vague(said: [Text]) -> Bool {
  if has_phrase(said, ["it", "this", "that one", "that card"]) { return false }
  has_phrase(said, [
    "a", "another", "other", "all", "any", "some", "both", "two", "one", "cards", "memories",
  ])
}
