import ../../share/conflicts
import ../../share/word_list { WordList }

fn row(avoid: Str, prefer: Str, reason: Str) -> Advice {
  Advice { avoid, prefer: [prefer], reason }
}

test "each row that can't be read is named" {
  pasted = read("a\tb\tWhy.\n\na\tb\nc\tc\tWhy.\n\td\tWhy.\ne\tf\t \n")
  expect pasted.rows == [row("a", "b", "Why.")]
  expect pasted.problems == [
    "Row 3 doesn't have three columns.",
    "Row 4 has the same wording twice.",
    "Row 5 needs two wordings of up to 120 characters.",
    "Row 6 needs a reason of up to 600 characters.",
  ]
}

test "rules that are copied out can be pasted back" {
  advice = row("+", "plus", "\"Spell\" it\nout.")
  expect read(write([Rule { id: "1", advice }])) == Pasted { rows: [advice] }
}

test "the common rules can all be read, and agree with each other" {
  pasted = read(common_rules)
  rules = pasted.rows.map(advice => Rule { id: advice.avoid, advice })
  expect pasted.problems.is_empty() and rules.size == 16
  expect conflicts.find(WordList { rules, exceptions: [] }).count() == 0
}
