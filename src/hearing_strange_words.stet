// Picks the word that they mishear, in a line that they can't follow.
part of requests

// Returns the word that they're likeliest to have tripped over: the longest that they don't know,
// or else the longest of all.
pub fn strangest_word(line: Str, kitchen: Kitchen) -> Text? {
  var known = Set.of(kitchen.deck.flat_map(memory => mentions.vocabulary(memory)))
  for verb in Verb.all {
    known.extend(verb.grammar().phrases.flat_map(phrase => words.roots(phrase)))
  }

  for find in kitchen.shoebox { known.add(find.tale.memento) }
  said = with_names_marked(words.spoken(line), kitchen)
  roots = words.roots(line)
  is_but_strange = Verb.all.any(verb => verb.trips_on_but(said) and verb.is_in(roots))
  strangest = try said.max_by(word => {
    root = words.root(word)
    is_small = is_small_talk(root) and not (is_but_strange and word == "but")
    (not is_small, not known.has(unmarked(root)), unmarked(word).size)
  })

  unmarked(strangest)
}
