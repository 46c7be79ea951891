// Tells a line that asks for a move from one that only speaks of it.
part of requests

// A line whose intent is unclear is misheard.
type Intent = wants_it | asks_whether | asks_how | unclear

const asking_how: List<Text> = ["how do", "how can", "what is", "what does"]

// `verb` is what the line speaks of. `spoken` is its words as they were typed, and `said` has the
// names put in. The first rule that fits decides.
fn intent(verb: Verb, spoken: [Text], said: [Text], is_quoting: Bool) -> Intent {
  // "What is tomorrow?" is no more a question about going than "leave it" is going.
  if verb is :come_back | :leave and only_mentions_going(spoken) { return :unclear }

  // A question changes nothing, so a "but" in it does no harm.
  if verb.can_be_asked_about(said.map(word => words.root(word))) {
    if said.has("did") { return :asks_whether }
    if has_phrase(said, asking_how) { return :asks_how }
  }

  // In a tile that's quoted whole, "but" is only one of its words.
  if verb.trips_on_but(said) and not is_quoting { :unclear } else { :wants_it }
}

// Put in these words, it's something that "did" or "how do" only asks about. "Why did you lie?" and
// "what is the truth?" are themselves ways of coaxing.
fn Verb.can_be_asked_about(self, roots: [Text]) -> Bool {
  match self {
    :undo => true
    :doubt => roots.has("doubt")
    :coax => roots.has("coax")
    :offer => roots.has("share")
    :show => Tale.all.any(tale => roots.has(tale.memento))
    :come_back => has_phrase(roots, returning)
    :leave => not has_farewell(roots)
    else => @is_trade() or @is_treat()
  }
}

// The move might be made on the very thing that's left out, as in "pour tea for everyone but Nell".
fn Verb.trips_on_but(self, said: [Text]) -> Bool {
  (@is_trade() or @is_treat() or self is :doubt | :show) and has_inner_but(said)
}

// A "but" may leave something out, unless it comes first.
fn has_inner_but(said: [Text]) -> Bool { not said.is_empty() and said[1..].has("but") }
