// Tells "tell me a story" from "let me tell you a story". `said` is always the line's words as they
// were spoken, since plurals and possessives matter here.
part of requests

// The line asks them for a story, and doesn't offer one of yours. Unless it says outright that
// the story is for you, its last verb decides.
fn asks_to_hear(said: [Text]) -> Bool {
  if has_phrase(said, ["i remember"]) { return false }
  if has_phrase(said, ["go on"]) and means_card_in_focus(said) { return false }  // That's coaxing.
  if has_phrase(said, ["me a", "us a", "me another", "me one", "with me", "with us"]) {
    return true
  }

  at = said.find_last_where(word => is_story_verb(word)) else return has_phrase(said, [
    "please", "another", "any", "more", "about", "from", "me", "your", "yours", "is there",
  ])
  (before, after) = (said[..at], said[at + 1..])
  is_to_me = has_phrase(after, ["me", "us"])
  is_by_them = subject_is_them(before)
  match said[at] {
    "ask" => not is_to_me
    "want" | "like" | "love" | "hear" | "listen" => not is_by_them
    "describe" | "talk" => is_by_them or not has_phrase(before, myself)
    "have" => is_by_them
      or after.first() == "you"
      or has_phrase(before, ["can", "could", "may", "let", "lets"])
    // Without "me", these move a card.
    "pass" | "hand" | "deal" => is_to_me
    "give" => is_to_me or (is_by_them and after.has("a"))
    else => is_to_me or is_by_them or has_phrase(after, ["your", "yours", "nells", "birdies"])
  }
}

const story_verbs: List<Text> = [
  "ask", "want", "like", "love", "hear", "listen", "describe", "talk", "have", "got", "pass",
  "hand", "deal", "give", "offer", "tell", "share", "show", "read", "remember", "know",
]

fn is_story_verb(word: Str) -> Bool { story_verbs.has(word) }

const myself: List<Text> = ["i", "id", "ill", "me", "we", "us", "lets"]

// `before` leads up to a verb. If it names nobody, as in "share a memory", the subject is you.
fn subject_is_them(before: [Text]) -> Bool {
  them = before.find_last_where(
    word => word is "you" | "she" | "her" | "they" | "them" | "nell" | "birdie" | "sisters"
      | "twins" | "ladies"
  ) else return false
  not has_phrase(before[them..], myself)
}

// As in "tell me that story", or "a story about it".
fn means_card_in_focus(said: [Text]) -> Bool {
  has_phrase(said, ["it", "about that", "about this"])
    or (has_phrase(said, ["the", "that", "this", "your", "her", "nells", "birdies"])
      and not has_phrase(said, ["a", "an", "another", "any", "some", "one", "stories", "memories"]))
}

// If you leave the choice to them, it's the earliest card that isn't settled, or else the bicycle.
fn read_story(said: [Text], roots: [Text], kitchen: Kitchen, focus: Size?) -> Request? {
  if not asks_to_hear(said) { return none }

  // "Show me your memories" asks to see them all.
  if said.has("memories") and not said.has("one") and asks_to_look(roots) { return none }

  request = try read_by_grammar(:ask_for_story, roots, kitchen, focus)
  if not request.topics.is_empty() or means_card_in_focus(said) { return request }
  memory = kitchen.deck.find_where(memory => not memory.is_settled) else 0
  Request { ..request, topics: [Topic { memory }] }
}

// As "when I was six" does. The phrase has to open the line.
fn starts_reminiscing(roots: [Text]) -> Bool {
  Verb.reminisce.grammar().phrases_in(roots).first() is some(word) and roots.first() == word
}
