test "a word is misheard as something that sounds like it" {
  (word, heard) = each(
    ("computer", "Compost?"),
    ("spaceship", "Spaniel?"),
    ("xyzzy", "Xylophone?"),
    ("twitter", "Mittens?"),
  )
  expect mishear(word).lines[0] is :speech(_, words) and words.starts_with(heard)
}

test "any word at all gets an answer from both sisters" (word: Text) {
  expect mishear(word).lines is [:speech(first, _), :speech(second, _)] and first != second
}
