// Picks the word that they mishear, in a line that they can't follow.
part of requests

const verb_roots =
  Set.of(Verb.all.flat_map(verb => verb.grammar().phrases.flat_map(phrase => words.roots(phrase))))

// Returns the word that they're likeliest to have tripped over: the longest that they don't know,
// or else the longest of all.
pub fn strangest_word(line: Str, kitchen: Kitchen) -> Text? {
  var things = Set.of(kitchen.deck.flat_map(memory => mentions.vocabulary(memory)))
  for find in kitchen.shoebox { things.add(find.tale.memento) }
  said = with_names_marked(words.spoken(line), kitchen)
  is_but_strange = said.has("but") and trips_any_verb(said, words.roots(line))
  strangest = try said.max_by(word => {
    root = words.root(word)
    is_small = is_small_talk(root) and not (is_but_strange and word == "but")
    is_known = verb_roots.has(unmarked(root)) or things.has(unmarked(root))
    (not is_small, not is_known, unmarked(word).size)
  })

  unmarked(strangest)
}

fn trips_any_verb(said: [Text], roots: [Text]) -> Bool {
  Verb.all.any(verb => verb.trips_on_but(said) and verb.is_in(roots))
}
