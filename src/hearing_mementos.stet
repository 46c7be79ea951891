// Hears the names of the mementos that have been found.
part of requests

// As in "ask about the bell", or just "the bell".
fn read_memento_question(roots: [Text]) -> Request? {
  tale = try roots.filter_map(root => marked_tale(root)).first()
  is_asked = Verb.ask_about_memento.is_in(roots)
    or roots.all(root => is_small_talk(root) or marked_tale(root) == tale)
  if is_asked { Request { verb: :ask_about_memento, memento_of: tale } } else { none }
}

// A memento is being shown, and not to you.
fn is_showing(roots: [Text]) -> Bool {
  at = roots.find("show") else return false
  is_to_me =
    has_phrase(roots[at..], ["me", "us"]) and not has_phrase(roots[at..], ["for me", "for us"])
  not is_to_me and roots.any(root => marked_tale(root) is not none)
}

fn read_showing(roots: [Text]) -> Request? {
  tale = try roots.filter_map(root => marked_tale(root)).first()
  grammar = Verb.show.grammar()
  expected = grammar.phrases_in(roots)
    + grammar.extra_roots()
    + [words.root(tale.name), marked(tale.memento)]
  if not roots.all(root => expected.has(root) or is_small_talk(root)) { return none }
  Request { verb: :show, memento_of: tale }
}

// Returns who a memento is shown to. An empty list means both. `said` is the line's words as they
// were spoken, since "Birdie's bell" only says whose it is.
fn shown_to(said: [Text]) -> List<Sister> {
  after = said[said.find_where(word => words.root(word) == "show") else panic("it's a showing")..]
  if has_phrase(after, ["them", "both", "two", "everyone"]) { return [] }
  if after.has("and") { return Sister.all.filter(sister => after.has(sister.name)) }

  // In "Nell, show Birdie the bell", Nell is only spoken to.
  pointed = Sister.all.filter(sister => has_phrase(after, ["show {sister}", "to {sister}"]))
  if pointed.is_empty() { Sister.all.filter(sister => said.has(sister.name)) } else { pointed }
}
