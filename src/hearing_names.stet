// Tells "swap Will" from "will you swap?", when "Will" or "May" is on your card.
part of requests

// Puts each that's a name in capitals, which no spoken word has, so that it isn't small talk.
fn with_names_marked(take said: List<Text>, kitchen: Kitchen) -> List<Text> {
  keepsake = kitchen.keepsake else return said
  names = Slot.all
    .flat_map(slot => words.roots(keepsake.truth.at(slot)))
    .filter(root => root is "may" | "will")
  if names.is_empty() { return said }

  is_doubt = not Verb.doubt.grammar().phrases_in(said).is_empty()
  for at in 1..said.size {
    root = words.root(said[at])
    if not names.has(root) or said.get(at + 1) is some("i" | "we" | "you") { continue }
    if leads_to_name(said[at - 1]) or (is_doubt and said[at - 1] is "nells" | "birdies") {
      said[at] = root.upper_ascii()
    }
  }

  said
}

fn unmarked(word: Str) -> Text { word.lower_ascii() }

fn leads_to_name(word: Str) -> Bool { is_trading(word) or naming_verbs.has(words.root(word)) }

// Besides the words for trading, these may be followed by a tile.
const naming_verbs = Set.of(words.roots("""
  about ask tell show look hear describe read examine remember talk is was have
  compare lay coax settle doubt question challenge dispute believe think
  change changed moved put touched recolored recoloured altered
  """))
