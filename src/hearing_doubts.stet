// Works out whose tile is doubted, and leaves the answer as the topic's `teller`. `said` is always
// the line's words as they were spoken, so that "Nell's" isn't "Nell".
part of requests

fn read_doubt(said: [Text], roots: [Text], kitchen: Kitchen, focus: Size?) -> Request? {
  claim if result is some(request) { are_distinct(request.topics) }

  request = try read_by_grammar(:doubt, roots, kitchen, focus)
  [topic] = request.topics else return request
  quoted = try Verb.doubt.grammar().rest_of(roots)
  owner = tile_owner(said)

  // If you say whose tile it is, and she has one with those words, it's that one.
  if owner is some(sister)
      and not is_kind_and_title(quoted, kitchen.deck)
      and doubt_of_her_tile(sister, quoted, kitchen, focus) is some(hers) {
    return hers
  }

  // Otherwise the words alone decide.
  if topic.named_by is not :slot { return request }

  // But "the season" could be either sister's, so even one who is only spoken to will do. With two
  // owners, as in "Birdie's season in Nell's kiss", it's the one named last.
  has_two_owners = said.has("nells") and said.has("birdies")
  teller = if owner is none or has_two_owners { named_in(said).last() } else { owner }
  Request { ..request, topics: [Topic { ..topic, teller }] }
}

// Reads a doubt that ends with her name and the whole of her tile on your card. That may have any
// words on it, as in "doubt Birdie's loose change", so this has to be tried before any other verb.
fn read_quoted_doubt(said: [Text], kitchen: Kitchen, focus: Size?) -> Request? {
  claim if result is some(request) { are_distinct(request.topics) }

  yours_at = try kitchen.yours_at()
  yours = kitchen.deck[yours_at].card
  at = try said.find_where(word => word is "nells" | "birdies")
  owner = try tile_owner([said[at]])
  (doubting, quoted) = (said[..at].join(" "), said[at + 1..].join(" "))
  if not Slot.all.any(slot => words.is_same_thing(quoted, yours.at(slot).told_by(owner))) {
    return none
  }

  // The words before her name have to be a doubt, and to name no tile themselves.
  request = try read_by_grammar(:doubt, words.roots(doubting), kitchen, yours_at)
  if not request.topics.is_empty() or has_inner_but(said[..at]) { return none }
  doubt_of_her_tile(owner, words.roots(quoted), kitchen, focus)
}

// Returns none unless she has a tile with those words on it now.
fn doubt_of_her_tile(teller: Sister, quoted: [Text], kitchen: Kitchen, focus: Size?) -> Request? {
  (memory, slot) = try mentions.find_tile_of(teller, kitchen.deck, focus, quoted)
  Request { verb: :doubt, topics: [Topic { memory, slot, teller, named_by: :tile }] }
}

// "Her place in the picnic" quotes no tile, even if your place is "the picnic".
fn is_kind_and_title(roots: [Text], deck: [Memory]) -> Bool {
  things = roots.filter(root => Slot.from_name(root) is none)
  things != roots and deck.any(memory => mentions.title_words(memory) == things)
}

// Returns the sister whose tile you say it is. One who is only spoken to needn't be.
fn tile_owner(said: [Text]) -> Sister? {
  owners = Sister.all.filter(sister => said.has("{sister}s"))
  if owners is [owner] { return owner }

  // As in "doubt Birdie's scarf in Nell's card".
  if owners.filter(sister => not has_phrase(said, ["in {sister}s"])) is [owner] { return owner }
  [sister] = sisters_in(said) else return none
  if has_phrase(said, ["your", "doubt {sister}", "{sister} is wrong"]) { sister } else { none }
}
