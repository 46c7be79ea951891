// Looks for phrases among a line's words. Phrases always come as a list, and each is written as
// `words.spoken` would leave it: in lower case, with no punctuation.

pub fn has_phrase(said: [Text], phrases: [Text]) -> Bool {
  phrases.any(phrase => contains_run(said, words_of(phrase)))
}

pub fn begins_with_phrase(said: [Text], phrases: [Text]) -> Bool {
  phrases.any(phrase => {
    run = words_of(phrase)
    said.first_items(run.size) == run
  })
}

// The words are one of the phrases, and no more.
pub fn is_phrase(said: [Text], phrases: [Text]) -> Bool { phrases.has(said.join(" ")) }

pub fn contains_run(said: [Text], run: [Text]) -> Bool {
  for end in run.size..=said.size {
    if said[end - run.size..end] == run { return true }
  }

  false
}

fn words_of(phrase: Str) -> List<Text> { phrase.words().map(word => "{word}") }

test "a phrase has to match word for word, and in order" {
  said = words_of("do come back soon")
  expect has_phrase(said, ["go", "come back"])
  expect not has_phrase(said, ["back come", "do back", "com"]) and not has_phrase(said, [])
  expect begins_with_phrase(said, ["do come"]) and not begins_with_phrase(said, ["come back"])
  expect is_phrase(said, ["do come back soon"]) and not is_phrase(said, ["do come"])
}
