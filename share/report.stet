// What a check found in a draft, and the corrected copy that follows from it.
import ./phrases { Match }
import ./tokens { Token }
import ./word_list { Rule }

// A match that the writer is shown. `offset` is where it starts in the draft, in bytes.
pub data Finding { offset: Size, place: Match, rule: Rule, written: Text, replacement: Text }

// `findings` is in the order of the draft, and `protected` has each place where an exception
// occurs.
pub data Report { draft: List<Token>, findings: List<Finding>, protected: List<Match> }

// Returns each rule that has a finding, once.
pub fn Report.rules(self) -> List<Rule> {
  Map.of(@findings, finding => (finding.rule.id, finding.rule)).values()
}

// Returns the position of the finding that has this offset in it, or at its end.
pub fn Report.finding_at(self, offset: Int) -> Size? {
  @findings.find_last_where(
    finding => finding.offset <= offset <= finding.offset + finding.written.size
  )
}

// Returns each exception that occurs, once, as the draft has it.
pub fn Report.protected_phrases(self) -> List<Text> {
  places = Map.of(@protected, place => (place.phrase, place)).values()
  places.map(place => tokens.join(@draft[place.start..place.end]))
}

// As in a word processor, a word is whatever lies between spaces.
pub fn Report.word_count(self) -> Int {
  var count = 0
  for at, token in @draft {
    if not token.is_gap() and (at == 0 or @draft[at - 1].is_gap()) { count += 1 }
  }

  count
}

// `kept` has the offsets of the findings that the writer wants left as she wrote them.
pub fn Report.corrected(self, kept: [Size] = []) -> Text { @corrected_tokens(kept).join("") }

// Returns what each of the draft's tokens becomes. A replacement stands in for its match's first
// token, and the rest become empty.
pub fn Report.corrected_tokens(self, kept: [Size]) -> List<Text> {
  claim result.size == @draft.size
  claim every at, token in @draft {
    result[at] == token.text or any finding in @findings {
      finding.place.start <= at < finding.place.end and not kept.has(finding.offset)
    }
  }

  var texts = @draft.map(token => token.text)

  // This goes backwards, since a replacement depends on what the text after it becomes.
  for finding in reverse @findings {
    if kept.has(finding.offset) { continue }
    replacement = sharing_stop(finding.replacement, texts[finding.place.end..])
    for at in finding.place.start..finding.place.end {
      texts[at] = if at == finding.place.start { replacement } else { "" }
    }
  }

  texts
}

// A full stop that comes straight after a replacement serves as its own too.
fn sharing_stop(replacement: Str, rest: [Text]) -> Text {
  stem = replacement.strip_suffix(".") else return replacement
  next = rest.first_where(text => text != "") else return replacement
  if next.starts_with(".") { stem } else { replacement }
}
