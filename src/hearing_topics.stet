// Finds the card or the tile that a line is about. A trade is stricter, as src/hearing_cards.stet
// says.
part of requests

// Returns one topic, or an empty list if the words name nothing at all. Returns none if they name
// something that isn't there.
fn find_topic(
  roots: [Text],
  seeking: Seeking,
  is_lenient: Bool,
  kitchen: Kitchen,
  focus: Size?,
) -> List<Topic>? {
  named_slot = roots.filter_map(root => Slot.from_name(root)).first()
  things = roots.filter(root => Slot.from_name(root) is none)
  if things.is_empty() {
    if named_slot is some(slot) and focus is some(memory) {
      return [Topic { memory, slot, named_by: :slot }]
    }

    return []
  }

  // In "the season in the picnic", the tile is known, so the other words are the card's name.
  sought = if named_slot is none { seeking } else { :card }
  mention = try mentions.find_card(kitchen.deck, focus, things, sought)
  if not is_lenient and not mention.unmatched.is_empty() { return none }
  memory = kitchen.deck[mention.memory]
  slot = named_slot else mentions.find_slot(memory, things)
  teller = if slot is some(found) { mentions.find_teller(memory, found, things) } else { none }
  names = words.roots(memory.names())
  named_by: Naming = if named_slot is not none {
    :slot
  } else if things.all(root => names.has(root)) {
    :card
  } else {
    :tile
  }

  [Topic { memory: mention.memory, slot, teller, named_by }]
}

// As in just "the bicycle".
fn read_name(roots: [Text], kitchen: Kitchen, focus: Size?) -> Request? {
  [topic] = try find_topic(things_in(roots, []), :card, false, kitchen, focus) else return none
  Request { verb: :name_only, topics: [topic] }
}

// They know the words on your card while it's still behind the clock.
fn is_about_keepsake(roots: [Text], kitchen: Kitchen) -> Bool {
  keepsake = kitchen.waiting_keepsake() else return false
  tiles = Slot.all.flat_map(slot => words.roots(keepsake.truth.at(slot)))
  asks_only_about(roots, words.roots(keepsake.story) + tiles)
}

// As a last resort, you may be asking about something that came up in a telling. The sister who
// holds the card tells it, whoever you ask.
fn ask_about_prose(roots: [Text], kitchen: Kitchen) -> Request? {
  if not roots.has("about") { return none }
  memory = try kitchen.deck.find_where(
    memory => memory.subject is :tale(tale, _)
      and asks_only_about(roots, words.roots("{tale.text().nell} {tale.text().birdie}"))
  )
  Request { verb: :ask, topics: [Topic { memory }] }
}

fn asks_only_about(roots: [Text], known: [Text]) -> Bool {
  asking = Verb.ask.grammar().phrases_in(roots)
  things = things_in(roots, asking + ["my"])
  not things.is_empty() and things.all(root => known.has(root))
}
