// Works out what a line does while they're writing down your memory.
part of requests

pub type Reply = answer | question_again | stop | leave | come_back

// For claims alone. It checks `says_never_mind`, so the two have to stay apart.
pub spec fn has_never_mind(said: [Text]) -> Bool {
  any at in 1..said.size { said[at - 1] == "never" and said[at] == "mind" }
}

// The first rule that fits decides. Returns none for a line that they'd mishear.
pub fn understand_while_writing(line: Str, kitchen: Kitchen, focus: Size?) -> Reply? {
  claim if is_asking(line) { result != :answer }
  claim if has_never_mind(words.spoken(line)) { result is some(:stop | :leave) }

  // An answer is kept for good, so breaking off needn't be understood to its last word. It counts
  // even in a line that only tells of something, as "we had to leave" does.
  (breaking, is_telling) = (breaking_off(line), is_told(line))

  // "???" and "leave it" are neither answers nor requests.
  if breaking is none {
    said = words.spoken(line)
    if said.is_empty() or (not is_telling and only_mentions_going(said)) { return none }
  }

  // A line that tells of something isn't read as a request at all. Leaving comes before stopping.
  asked = if is_telling { none } else { understand(line, kitchen, focus)?.verb }
  if asked is some(:leave) or breaking is some(:leave) { return :leave }
  if asked is some(:never_mind) or breaking is some(:never_mind) { return :stop }

  match asked {
    some(:come_back) => :come_back
    some(:help | :hint | :ask_how) => :question_again

    // These could be answers too, as "I take it back" is.
    some(:undo) if is_bare_undo(line) => :question_again
    some(:ask_for_story | :ask_whether) if is_put_to_them(line) => :question_again

    // "Tell me a funny story" is no answer, though they can't follow it.
    _ if is_asking(line) => :question_again
    else => :answer
  }
}

// The line tells of something, as "we had to leave" and "the next day" do, and asks for nothing. A
// farewell always leaves.
pub fn is_told(line: Str) -> Bool {
  claim if result { not is_put_to_them(line) }

  said = words.spoken(line)
  if is_put_to_them(line) or has_phrase(said, farewells) { return false }
  said.first() is some("the" | "at" | "in" | "on" | "by")
    or has_phrase(said, ["was", "we were", "had", "did", "would", "she", "they"])
}

// As in "I have to go now, goodbye", "actually, never mind" and "no, stop".
pub fn breaking_off(line: Str) -> Verb? {
  claim if has_never_mind(words.spoken(line)) { result is some(:never_mind | :leave) }

  ending = last_clause(line)
  if is_phrase(ending, closing_farewells) { return :leave }
  is_stop = is_phrase(ending, ["stop"]) or says_never_mind(words.spoken(line))
  if is_stop { :never_mind } else { none }
}

fn says_never_mind(said: [Text]) -> Bool {
  claim if has_never_mind(said) { result }

  for at in 1..said.size {
    if said[at - 1] == "never" and said[at] == "mind" { return true }
  }

  said.has("nevermind")
}

// Returns the words after the last comma that any follow, or all of them if there's no such comma.
fn last_clause(line: Str) -> List<Text> {
  clauses = line.split(',').map(clause => words.spoken(clause))
  clauses.last_where(clause => not clause.is_empty()) else []
}

// The line is put to them, as "did we sing?" and "tell me a story" are, and "we did sing" and
// "Grandad would tell me a story" aren't.
pub fn is_put_to_them(line: Str) -> Bool {
  said = words.spoken(line)
  at = said.find_where(word => not preambles.has(word)) else return false
  opener = said[at]

  // "Nell did leave" isn't "Nell, did you leave?".
  is_about_her = at > 0
    and said[at - 1] is "nell" | "birdie"
    and opener is "did" | "would"
    and not has_phrase(said[at + 1..].first_items(1), [
      "i", "we", "you", "she", "they", "nell", "birdie",
    ])
  is_story_verb(opener)
    or (question_words.has(opener) and not is_about_her)
    or has_phrase(said, [
      "please", "i want", "id like", "i would like", "we would like", "id love", "i would love",
    ])
    or has_phrase(said[at..].first_items(2), [
      "another", "any", "is there", "are there", "one more",
    ])
}

const preambles =
  Set.of(words.spoken("nell birdie my dear dears ladies oh well and but so now go on"))

const question_words =
  Set.of(words.spoken("can could may shall will would do did how what why let lets"))

// The line asks to hear a story, or about a move, even if they can't follow all of it.
pub fn is_asking(line: Str) -> Bool {
  claim if result { is_put_to_them(line) }

  (said, roots) = (words.spoken(line), words.roots(line))
  is_for_story = has_phrase(roots, ["story", "memory"]) and asks_to_hear(said)
  is_for_card = has_phrase(said, ["ask", "tell me", "tell us"]) and said.has("about")
  is_about_move = (said.has("did") or has_phrase(said, asking_how))
    and Verb.all.any(verb => verb.can_be_asked_about(roots) and verb.is_in(roots))
  is_put_to_them(line) and (is_for_story or is_for_card or is_about_move)
}

// The whole line is one of the phrases that take a trade back.
pub fn is_bare_undo(line: Str) -> Bool { is_phrase(words.spoken(line), undoings) }
