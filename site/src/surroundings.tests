fn near(wording: Str, text: Str) -> Surroundings {
  draft = tokens.split(text)
  start = draft.find_where(token => token.key == wording) else never
  around(draft, Match { phrase: 0, start, end: start + 1, length: wording.size })
}

fn guess(wording: Str, text: Str) -> Text {
  nearby = near(wording, text)
  nearby.phrase(nearby.likely_name())
}

test "the guess follows capitals through linking words, and stops at punctuation" {
  expect guess("manpower", "Ask the Ministry of Manpower for advice.") == "Ministry of Manpower"
  expect guess("manpower", "In May, Manpower Group. Then") == "Manpower Group"
  expect guess("manpower", "Yesterday Manpower Group, Acme and") == "Manpower Group"
  expect guess("&", "Shop at Marks & Spencer today") == "Marks & Spencer"
  expect guess("manpower", "manpower") == "manpower"
}

test "for a name, any stop or line break starts a sentence, and a label or a tab doesn't" {
  expect guess("manpower", "Call Acme Inc. Global Manpower today.") == "Manpower"
  expect guess("manpower", "We rang\nGlobal Manpower today.") == "Manpower"
  expect guess("manpower", "1) Global Manpower is hiring.") == "Global Manpower"
  expect guess("manpower", "We rang\tGlobal Manpower today.") == "Global Manpower"
}

test "a press takes in the words up to it, and a second press leaves that one out" {
  nearby = near("h", "a b c d e f g h i, j k l m n o p")
  expect nearby.words.map(word => word.text).join("") == "bcdefghijklmn"
  wide = nearby.toggled(nearby.toggled(nearby.likely_name(), 4), 8)
  expect nearby.phrase(wide) == "f g h i, j"
  expect nearby.phrase(nearby.toggled(wide, 4)) == "g h i, j"
  expect nearby.phrase(nearby.toggled(wide, 7)) == "f g h"
  expect nearby.toggled(wide, 6) == wide
}

test "only the words of the match's own paragraph are offered" {
  words = near("c", "a\n\nb’s c d\n\ne").words
  expect words.map(word => word.label()) == ["b", "’s", "c", "d"]
}
