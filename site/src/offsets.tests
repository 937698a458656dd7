fn words_at(starts: [Int]) -> Map<Span, Bool> {
  Map.of(starts, start => (Span { start, end: start + 3 }, true))
}

test "a span moves with its text, and goes if that's changed" {
  expect after_edit(words_at([0, 4, 8]), "one two six", "one seven six", 9) == words_at([0, 10])
  expect after_edit(words_at([0, 8]), "one two six", "one six", 4) == words_at([0, 4])
  expect after_edit(words_at([0]), "one", "", 0).is_empty()
}

test "pasting over the whole text keeps the spans on each side of what differs" {
  expect after_edit(words_at([0, 4, 8]), "one two six", "one three six", 13) == words_at([0, 10])
}
