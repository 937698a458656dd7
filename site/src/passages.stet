// Cuts a checked draft into the stretches that are drawn differently.
import ../../share/report { Choices, Report }
import ../../share/tokens

// A finding's mark has its position in the report, and whether it still waits for the writer. It
// takes in an article that's changed.
pub type Mark = plain | protected | finding(index: Size, is_waiting: Bool)

pub data Passage { mark: Mark, written: Text, corrected: Text }

pub fn of(checked: Report, choices: Choices) -> List<Passage> {
  // The two tabs have just her draft, and just the text that she would copy.
  claim result.flat_map(it => it.written.bytes) == tokens.text_of(checked.draft)
  claim if checked.corrected(choices) returns copied {
    result.flat_map(it => it.corrected.bytes) == copied
  }

  // Whatever is changed is marked as part of a match.
  claim every passage in result {
    passage.corrected == passage.written or passage.mark is :finding(_, _)
  }

  var marks = List.filled(checked.draft.size, Mark.plain)
  for place in checked.protected { marks[place.start..place.end].fill(:protected) }
  for i, finding in checked.findings {
    invariant every earlier in checked.findings[..i] {
      every at in earlier.marked_start(choices)..earlier.place.end { marks[at] is :finding(_, _) }
    }

    start = finding.marked_start(choices)
    marks[start..finding.place.end].fill(:finding(i, finding.still_waits(choices)))
  }

  corrected = checked.corrected_tokens(choices)
  prove every at, token in checked.draft {
    corrected[at] == token.text or marks[at] is :finding(_, _)
  }

  var passages = List<Passage>()
  for at, token in checked.draft {
    invariant passages.flat_map(it => it.written.bytes) == tokens.text_of(checked.draft[..at])
    invariant passages.flat_map(it => it.corrected.bytes)
      == corrected[..at].flat_map(it => it.bytes)
    invariant at == 0 or passages.last()?.mark == marks[at - 1]
    invariant every it in passages { it.corrected == it.written or it.mark is :finding(_, _) }

    if at == 0 or marks[at] != marks[at - 1] {
      passages.push(Passage { mark: marks[at], written: "", corrected: "" })
    }

    edit passage = passages[passages.size - 1]
    passage.written.add(token.text)
    passage.corrected.add(corrected[at])
  }

  passages
}
