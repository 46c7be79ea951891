// Hears the names of the mementos that have been found.
part of requests

// No card can have this word on it, since a tile's words have no punctuation.
fn marked_name(tale: Tale) -> Text { "#{tale.memento}" }

// Marks each found memento's name, so that no verb can take it for a word on your card. A line that
// says "my" is left alone.
fn with_mementos_marked(take said: List<Text>, kitchen: Kitchen) -> List<Text> {
  if kitchen.shoebox.is_empty() or has_phrase(said, "my, of mine, in mine, on mine") { return said }
  said.map(word => {
    root = words.root(word)
    find = kitchen.shoebox.first_where(each => each.tale.memento == root) else return copy word
    marked_name(find.tale)
  })
}

fn marked_tale(word: Str) -> Tale? {
  name = try word.strip_prefix("#")
  Tale.all.first_where(tale => tale.memento == name)
}

// As in "ask about the bell", or just "the bell".
fn read_memento_question(roots: [Text]) -> Request? {
  tale = try roots.filter_map(root => marked_tale(root)).first()
  is_asked = not Verb.ask_about_memento.grammar().phrases_in(roots).is_empty()
    or roots.all(root => is_small_talk(root) or marked_tale(root) == tale)
  if is_asked { Request { verb: :ask_about_memento, memento_of: tale } } else { none }
}
