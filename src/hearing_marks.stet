// Marks the words that are names here, though they're ordinary words elsewhere: your "May" or
// "Will", and the mementos that have been found.
part of requests

// No spoken word has punctuation, so a marked one matches no small talk, no verb and no tile.
fn marked(word: Str) -> Text { "#{word}" }

fn unmarked(word: Str) -> Str { word.trim_prefix("#") }

// Returns the word to look for on the cards. Your "Will" is on yours, but a memento's name keeps
// its mark, so that it isn't found on any.
fn as_on_card(root: Str) -> Str {
  if marked_tale(root) is none { unmarked(root) } else { root }
}

// Tells "swap Will" from "will you swap?", when "Will" or "May" is on your card.
fn with_names_marked(take said: List<Text>, kitchen: Kitchen) -> List<Text> {
  keepsake = kitchen.keepsake else return said
  names = Slot.all
    .flat_map(slot => words.roots(keepsake.truth.at(slot)))
    .filter(root => root is "may" | "will")
  if names.is_empty() { return said }

  is_doubt = Verb.doubt.is_in(said)
  for at in 1..said.size {
    root = words.root(said[at])
    if not names.has(root) or said.get(at + 1) is some("i" | "we" | "you") { continue }
    if leads_to_name(said[at - 1]) or (is_doubt and said[at - 1] is "nells" | "birdies") {
      said[at] = marked(root)
    }
  }

  said
}

fn leads_to_name(word: Str) -> Bool { is_trading(word) or naming_verbs.has(words.root(word)) }

// Besides the words for trading, these may be followed by a tile.
const naming_verbs = Set.of(words.roots("""
  about ask tell show look hear describe read examine remember talk is was have
  compare lay coax settle doubt question challenge dispute believe think
  change changed moved put touched recolored recoloured altered
  """))

// A line that says "my" is left alone, since "my bell" is the one on your card.
fn with_mementos_marked(take said: List<Text>, kitchen: Kitchen) -> List<Text> {
  if kitchen.shoebox.is_empty() or has_phrase(said, ["my", "of mine", "in mine", "on mine"]) {
    return said
  }

  said.map(word => {
    root = words.root(word)
    if kitchen.shoebox.any(find => find.tale.memento == root) { marked(root) } else { copy word }
  })
}

// Returns the tale whose memento a marked word names.
fn marked_tale(word: Str) -> Tale? {
  name = unmarked(word)
  if name == word { none } else { Tale.all.first_where(tale => tale.memento == name) }
}
