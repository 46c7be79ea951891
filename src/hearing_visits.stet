// Hears lines about visits: leaving this one, starting the next, and recalling an earlier one.
part of requests

fn has_farewell(roots: [Text]) -> Bool { has_phrase(roots, farewells) }

// With a farewell, "I'll come back tomorrow" leaves instead.
fn speaks_of_coming_back(roots: [Text]) -> Bool {
  not has_farewell(roots) and Verb.come_back.grammar().rest_of(roots) is some([])
}

fn speaks_of_leaving(roots: [Text]) -> Bool {
  rest = Verb.leave.grammar().rest_of(roots) else return false
  allowed: List<Text> = if has_farewell(roots) { about_next_time(roots) } else { [] }
  rest.all(root => allowed.has(root))
}

// Returns the words with which the line may speak of another visit, if it does.
fn about_next_time(roots: [Text]) -> List<Text> {
  said = Verb.come_back.grammar().phrases_in(roots) + next_time.phrases_in(roots)
  if said.is_empty() { [] } else { said + next_time.extra_roots() }
}

// The line has the words for starting a visit or for leaving, but doesn't ask to, as with "will you
// be here tomorrow?" and "leave it". `said` is its words as they were spoken, with no marks.
fn only_mentions_going(said: [Text]) -> Bool {
  roots = without_courtesies(said).map(word => words.root(word))
  if speaks_of_coming_back(roots) {
    return not has_phrase(said, returning) and not is_phrase(said, later_days)
  }

  has_phrase(said, ["leave it", "leave that", "leave her", "leave them"])
    and not has_farewell(roots)
    and speaks_of_leaving(roots)
}

const ordinals: List<Text> = ["first", "second", "third", "fourth", "fifth"]
const cardinals: List<Text> = ["one", "two", "three", "four", "five"]

// As in "remember visit two", or "what did we do last time?", which gives no number.
fn read_recalling(roots: [Text], today: Int) -> Request? {
  // "One", "two" and "this" are small talk, so they're not among the rest.
  rest = try Verb.recall.grammar().rest_of(roots)
  counted = cardinals.find_where(word => has_phrase(roots, ["visit {word}"]))
  number: Int? = match rest.filter(root => not cardinals.has(root)) {
    [] if counted is some(at) => at + 1
    [] if not rest.is_empty() => return none
    [] => if contains_run(roots, words.roots("this visit")) { today } else { none }
    [word] => try (ordinals.find(word).map(at => at + 1) else word.to_int())
    else => return none
  }

  // "The second to last visit" isn't the second.
  if number is not none and has_phrase(roots, ["to last", "from last"]) { return none }
  Request { verb: :recall, number }
}
