// Cuts a checked draft into the stretches that are drawn differently.
import ../../share/report { Report }

// A finding's mark has its position in the report.
pub type Mark = plain | protected | finding(Size)

pub data Passage { mark: Mark, written: Text, corrected: Text }

pub fn of(checked: Report, kept: [Size]) -> List<Passage> {
  var marks = List.filled(checked.draft.size, Mark.plain)
  for place in checked.protected { marks[place.start..place.end].fill(:protected) }
  for i, finding in checked.findings {
    marks[finding.place.start..finding.place.end].fill(:finding(i))
  }

  corrected = checked.corrected_tokens(kept)
  var passages = List<Passage>()
  for at, token in checked.draft {
    if at == 0 or marks[at] != marks[at - 1] {
      passages.push(Passage { mark: marks[at], written: "", corrected: "" })
    }

    edit passage = passages[passages.size - 1]
    passage.written.add(token.text)
    passage.corrected.add(corrected[at])
  }

  passages
}
