// Works out which card, and which of its tiles, some words are about.
import ./details { Detail }
import ./kitchen { Memory }
import ./sisters { Sister, Slot }
import ./words

// `memory` is a position in the deck, and `unmatched` has the words that weren't about that card.
pub data Mention { memory: Size, unmatched: List<Text> = [] }

// A word such as "bicycle" may be one card's title and another's tile.
pub type Seeking = card | tile

// Returns the card that accounts for the most words, or none if no card accounts for any. `focus`
// is the card that's being talked about.
pub fn find_card(deck: [Memory], focus: Size?, roots: [Text], seeking: Seeking) -> Mention? {
  claim if result is some(mention) {
    mention.memory < deck.size
      and mention.unmatched == roots.filter(root => not vocabulary(deck[mention.memory]).has(root))
      and mention.unmatched.size < roots.size
  }

  // The words never pick a card that has lost any of them over one that has them all.
  claim if result is some(mention) and deck.any(memory => has_now(memory, roots)) {
    has_now(deck[mention.memory], roots)
  }

  // On a full tie, the earliest card wins.
  at = try List
    .filled_by(deck.size, at => at)
    .find_max_by(at => (fit(deck[at], focus == at, roots, seeking), -at))
  known = vocabulary(deck[at])
  unmatched = roots.filter(root => not known.has(root))
  if unmatched.size == roots.size { none } else { Mention { memory: at, unmatched } }
}

// Each word is a name of the card, or on one of its tiles as a sister tells it now.
spec fn has_now(memory: Memory, roots: [Text]) -> Bool {
  every root in roots {
    words.roots(memory.names()).has(root)
      or memory.card.details.flat_map(detail => showing_words(detail)).has(root)
  }
}

// Returns two cards, if the words are just the title of one and then the title of another.
pub fn find_two_titles(deck: [Memory], roots: [Text]) -> (Size, Size)? {
  for split in 1..roots.size {
    one = deck.find_where(memory => title_words(memory) == roots[..split]) else continue
    other = deck.find_where(memory => title_words(memory) == roots[split..]) else continue
    if one != other { return (one, other) }
  }

  none
}

pub fn title_words(memory: Memory) -> List<Text> {
  words.roots(if memory.subject is :yours(_) { "mine" } else { memory.title().replace("the ", "") })
}

// Of two cards that account for as many words, the one that still has more of them comes first.
fn fit(memory: Memory, is_focus: Bool, roots: [Text], seeking: Seeking) -> (Int, Int, Int, Bool) {
  claim result.0 <= roots.size and result.1 <= roots.size
  claim has_now(memory, roots) == (result.0 == roots.size and result.1 == roots.size)

  in_name = match seeking {
    :card => shared(roots, words.roots(memory.names()))
    :tile => 0
  }

  (shared(roots, vocabulary(memory)), shared(roots, words_now(memory)), in_name, is_focus)
}

// Returns every word that the card is called by, or has ever had on it.
pub fn vocabulary(memory: Memory) -> List<Text> {
  words_now(memory) + memory.card.details.flat_map(detail => words_ever(detail))
}

fn words_now(memory: Memory) -> List<Text> {
  words.roots(memory.names()) + memory.card.details.flat_map(detail => showing_words(detail))
}

// Returns the tile that the words name. In "the Ritz in the bicycle", the card's own name only
// counts if nothing else does. "My" never counts, since any of your tiles may begin with it.
pub fn find_slot(memory: Memory, roots: [Text]) -> Slot? {
  names = words.roots(memory.names())
  others = roots.filter(root => not names.has(root))
  named = if others.is_empty() { roots.filter(root => root != "my") } else { others }
  Slot.all
    .filter(slot => shared(named, words_ever(memory.card.at(slot))) > 0)
    .max_by(
      slot => (
        shared(named, words_ever(memory.card.at(slot))),
        shared(named, showing_words(memory.card.at(slot))),
      )
    )
}

// Returns the sister whose tile has the most of these words on it now. On a tie, it's the holder.
pub fn find_teller(memory: Memory, slot: Slot, roots: [Text]) -> Sister? {
  holder = memory.card.holder
  hers = shared(roots, words.roots(memory.card.at(slot).told_by(holder)))
  twins = shared(roots, words.roots(memory.card.at(slot).told_by(holder.twin())))
  if twins > hers { holder.twin() } else if hers > 0 { holder } else { none }
}

// Returns the card and the slot in which that sister has a tile with these words on it now. If she
// has several, it's the card being talked about, or else the earliest.
pub fn find_tile_of(teller: Sister, deck: [Memory], focus: Size?, roots: [Text]) -> (Size, Slot)? {
  if focus is some(at) and quoted_slot(deck[at], teller, roots) is some(slot) { return (at, slot) }
  for at, memory in deck {
    if quoted_slot(memory, teller, roots) is some(slot) { return (at, slot) }
  }

  none
}

// The card's name and the kind of tile may stand beside her tile's words, but not in their place.
fn quoted_slot(memory: Memory, teller: Sister, roots: [Text]) -> Slot? {
  names = words.roots(memory.names())
  Slot.all.first_where(slot => {
    tile = words.roots(memory.card.at(slot).told_by(teller))
    roots.all(root => tile.has(root) or names.has(root) or root == slot.name)
      and roots.any(root => tile.has(root) and root != "my" and Slot.from_name(root) is none)
  })
}

fn showing_words(detail: Detail) -> List<Text> {
  Sister.all.flat_map(sister => words.roots(detail.told_by(sister)))
}

fn words_ever(detail: Detail) -> List<Text> {
  var texts = Set.of([detail.truth])
  for change in detail.changes { texts.add(change.to) }
  texts.keys().flat_map(text => words.roots(text))
}

fn shared(roots: [Text], known: [Text]) -> Int { roots.count(root => known.has(root)) }
