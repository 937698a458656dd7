// Rules as a spreadsheet has them on the clipboard, with a row for each. Its columns are the
// wording to avoid, the first recommended wording, the reason, and then any further wordings.
import extra/data_table/clipboard_text
import ../../share/tokens
import ../../share/word_list { Advice, Phrase, Reason, Rule, Wordings }

// Something for a new list to start from.
pub const common_rules: Str = embed "common_rules.tsv"

pub data Pasted { rows: List<Advice> = [], problems: List<Text> = [] }

data Problem { text: Text }

pub fn read(text: Str) -> Pasted {
  var pasted = Pasted {}
  for i, cells in clipboard_text.read(text) {
    if cells.all(cell => cell.is_blank()) { continue }
    advice = read_row(cells) catch problem {
      pasted.problems.push("Row {i + 1} {problem.text}.")
      continue
    }

    pasted.rows.push(advice)
  }

  pasted
}

fn read_row(cells: [Text]) -> Advice {
  [avoid, first, reason, ..] = cells else fail Problem { text: "doesn't have three columns" }
  filled = ([copy first] + cells[3..]).filter(cell => not tokens.tidy(cell).is_empty())
  advice = Advice {
    avoid: Phrase.of(avoid)
      else fail Problem { text: "needs a wording to avoid, of up to 120 characters" },
    prefer: read_wordings(filled),
    reason: Reason.of(reason) else fail Problem { text: "needs a reason of up to 600 characters" },
  }

  if advice.first_repeat() is not none { fail Problem { text: "has the same wording twice" } }
  advice
}

fn read_wordings(cells: [Text]) -> Wordings {
  wordings = cells.map(cell => {
    Phrase.of(cell) else fail Problem { text: "needs wordings of up to 120 characters" }
  })

  Wordings.of(wordings) else fail Problem { text: "has more than five recommended wordings" }
}

pub fn write(rules: [Rule]) -> Text {
  clipboard_text.write(rules.map(rule => cells_of(rule.advice)))
}

fn cells_of(advice: Advice) -> List<Text> {
  var cells: List<Text> = [advice.avoid, "", advice.reason]
  for i, wording in advice.prefer {
    if i == 0 { cells[1] = wording } else { cells.push(wording) }
  }

  cells
}
