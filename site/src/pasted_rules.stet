// Rules as a spreadsheet has them on the clipboard, with a row for each and three columns.
import extra/data_table/clipboard_text
import ../../share/tokens
import ../../share/word_list { Advice, Phrase, Reason, Rule }

// Something for a new list to start from.
pub const common_rules: Str = embed "common_rules.tsv"

pub data Pasted { rows: List<Advice> = [], problems: List<Text> = [] }

data Problem { text: Text }

pub fn read(text: Str) -> Pasted {
  var pasted = Pasted {}
  for i, cells in clipboard_text.read(text) {
    if cells.all(cell => cell.is_blank()) { continue }
    advice = read_row(cells) catch problem {
      pasted.problems.push("Row {i + 1} {problem.text}.")
      continue
    }

    pasted.rows.push(advice)
  }

  pasted
}

fn read_row(cells: [Text]) -> Advice {
  [avoid, prefer, reason] = cells else fail Problem { text: "doesn't have three columns" }
  if tokens.are_spelled_alike(avoid, prefer) { fail Problem { text: "has the same wording twice" } }
  Advice {
    avoid: read_phrase(avoid),
    prefer: [read_phrase(prefer)],
    reason: Reason.of(reason) else fail Problem { text: "needs a reason of up to 600 characters" },
  }
}

fn read_phrase(cell: Str) -> Phrase {
  Phrase.of(cell) else fail Problem { text: "needs two wordings of up to 120 characters" }
}

pub fn write(rules: [Rule]) -> Text {
  clipboard_text.write(rules.map(rule => cells_of(rule.advice)))
}

fn cells_of(advice: Advice) -> List<Text> {
  [advice.avoid, advice.prefer.first() else "", advice.reason]
}
