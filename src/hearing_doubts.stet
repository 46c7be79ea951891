// Finds a sister's own tile, when a doubt says whose it is. `said` is always the line's words as
// they were spoken, so that "Nell's" isn't "Nell".
part of requests

// If you say whose tile it is, and she has one with those words, it's that one that you doubt.
fn read_doubt(said: [Text], roots: [Text], kitchen: Kitchen, focus: Size?) -> Request? {
  claim if result is some(request) { are_distinct(request.topics) }

  request = try read_by_grammar(:doubt, roots, kitchen, focus)
  teller = tile_owner(said) else return request
  quoted = try Verb.doubt.grammar().rest_of(roots)

  // "Her place in the picnic" quotes no tile, even if your place is "the picnic".
  things = quoted.filter(root => Slot.from_name(root) is none)
  is_title = kitchen.deck.any(memory => mentions.title_words(memory) == things)
  if is_title and things != quoted { return request }

  (memory, slot) = mentions.find_tile_of(teller, kitchen.deck, focus, quoted) else return request
  Request { ..request, topics: [Topic { memory, slot, teller, named_by: :tile }] }
}

// A tile of yours may have any words on it, as in "doubt Birdie's no one". If the line ends with
// her name and the whole tile, they mean nothing else.
fn read_whole_tile(said: [Text], kitchen: Kitchen, focus: Size?) -> Request? {
  claim if result is some(request) { are_distinct(request.topics) }

  yours_at = try kitchen.yours_at()
  yours = kitchen.deck[yours_at].card
  at = try said.find_where(word => word is "nells" | "birdies")
  teller = try tile_owner([said[at]])
  (doubting, quoted) = (said[..at].join(" "), said[at + 1..].join(" "))
  if not Slot.all.any(slot => words.is_same_thing(quoted, yours.at(slot).told_by(teller))) {
    return none
  }

  // The words before her name have to be a doubt, and to name no tile themselves.
  request = try read_by_grammar(:doubt, words.roots(doubting), kitchen, yours_at)
  if not request.topics.is_empty() or has_inner_but(said[..at]) { return none }
  (memory, slot) = try mentions.find_tile_of(teller, kitchen.deck, focus, words.roots(quoted))
  Request { ..request, topics: [Topic { memory, slot, teller, named_by: :tile }] }
}

// Returns the sister whose tile you say it is. One who is only spoken to needn't be.
fn tile_owner(said: [Text]) -> Sister? {
  owners = Sister.all.filter(sister => said.has("{sister}s"))
  if owners is [owner] { return owner }

  // As in "doubt Birdie's scarf in Nell's card".
  if owners.filter(sister => not has_phrase(said, ["in {sister}s"])) is [owner] { return owner }
  [sister] = sisters_in(said) else return none
  if has_phrase(said, ["your", "doubt {sister}", "{sister} is wrong"]) { sister } else { none }
}
