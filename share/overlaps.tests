// Each span is a match whose phrase is as long as the span.
fn winning(spans: [(Size, Size)]) -> List<(Size, Size)> {
  matches = spans.map(((start, end)) => Match { phrase: 0, start, end, length: end - start })
  winners(matches).map(winner => (winner.start, winner.end))
}

test "the longest match wins, wherever it starts" {
  expect winning([(0, 2), (0, 3)]) == [(0, 3)]
  expect winning([(0, 2), (1, 5)]) == [(1, 5)]
  expect winning([(0, 5), (2, 3)]) == [(0, 5)]
}

test "the earlier match wins a tie" { expect winning([(1, 3), (0, 2)]) == [(0, 2)] }

test "a match that has lost doesn't knock out a shorter one" {
  expect winning([(0, 2), (1, 4), (3, 9)]) == [(0, 2), (3, 9)]
}

test "matches that only touch all win, in the order of the text" {
  expect winning([(2, 9), (9, 10), (0, 2)]) == [(0, 2), (2, 9), (9, 10)]
  expect winning([]) == []
}
