import ../../share/conflicts
import ../../share/word_list { WordList }

fn row(avoid: Str, prefer: Str, reason: Str) -> Advice {
  Advice { avoid, prefer: [prefer], reason }
}

test "each row that can't be read is named" {
  pasted = read("a\tb\tWhy.\n\na\tb\nc\tc\tWhy.\n\td\tWhy.\ne\tf\t \n")
  expect pasted.rows == [row("a", "b", "Why.")]
  expect pasted.problems == [
    "Row 3 doesn't have three columns.",
    "Row 4 has the same wording twice.",
    "Row 5 needs a wording to avoid, of up to 120 characters.",
    "Row 6 needs a reason of up to 600 characters.",
  ]
}

test "further wordings follow the reason, and empty ones are skipped" {
  pasted = read("a\t\tWhy.\t \tb\t\u{a0}\tc\td\te\tf\t\ng\t\tWhy.")
  expect pasted.rows.map(it => it.prefer.join("|")) == ["b|c|d|e|f", ""]
  expect read("a\tb\tWhy.\tb\na\tb\tWhy.\ta\na\tb\tWhy.\t{"c".repeat(121)}").problems == [
    "Row 1 has the same wording twice.",
    "Row 2 has the same wording twice.",
    "Row 3 needs wordings of up to 120 characters.",
  ]
}

// A spreadsheet gives a meaning to most of these.
const awkward_cells: [Str] = ["a", "A", "=b", "'=b", "'til", "\"c\"", "c\"", "-", "+1", "@", "d, e"]

test "any list that's copied out is pasted back the same" (rows: List<(u8, List<u8>)>) {
  var listed = List<Advice>()
  for (first, rest) in rows {
    cells = Set.of(
      ([first] + rest).map(pick => Text(awkward_cells[Int(pick) % awkward_cells.size]))
    ).keys()
    prefer = cells[1..min(cells.size, 6)].map(cell => Phrase(cell))
    listed.push(Advice { avoid: cells[0], prefer, reason: "{cells[0]}\tis\nout." })
  }

  expect read(write(listed.map(advice => Rule { id: "1", advice }))) == Pasted { rows: listed }
}

test "rules that are copied out can be pasted back" {
  advice = row("+", "plus", "\"Spell\" it\nout.")
  expect read(write([Rule { id: "1", advice }])) == Pasted { rows: [advice] }
}

test "the common rules can all be read, and agree with each other" {
  pasted = read(common_rules)
  rules = pasted.rows.map(advice => Rule { id: advice.avoid, advice })
  expect pasted.problems.is_empty() and rules.size == 16
  expect conflicts.find(WordList { rules, exceptions: [] }).count() == 0
}
