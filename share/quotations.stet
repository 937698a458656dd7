// Guesses which parts of a draft are someone else's words. README.md gives the limits.
import ./phrases { Match }
import ./punctuation { ends_in_space_or_bracket }
import ./tokens { Token }

// Says, for each token, whether it's in a quotation.
pub fn covered(draft: [Token]) -> List<Bool> {
  claim result.size == draft.size
  claim every at in 0..draft.size { result[at] == is_quoted(draft, at) }

  var quoted = List<Bool>(), is_open = false
  for at, token in draft {
    if opens(draft, at) { is_open = true }
    if token.kind == :paragraph_break { is_open = false }
    quoted.push(is_open)
    if closes(draft, at) { is_open = false }
  }

  quoted
}

pub spec fn has_some_of(draft: [Token], place: Match) -> Bool {
  any at in place.start..place.end { is_quoted(draft, at) }
}

// A quotation has its own marks in it.
spec fn is_quoted(draft: [Token], at: Int) -> Bool {
  0 <= at < draft.size and any start in 0..=at {
    opens(draft, start)
      and every it in start..at { not closes(draft, it) }
      and every it in start..=at { draft[it].kind != :paragraph_break }
  }
}

// Fewer marks open a quotation than may come before an article (punctuation.ends_in_opening_mark).
fn opens(draft: [Token], at: Int) -> Bool {
  draft[at].text.starts_with("“")
    or (draft[at].text.starts_with("\"") and ends_in_space_or_bracket(draft[..at]))
}

fn closes(draft: [Token], at: Int) -> Bool {
  draft[at].text.starts_with("”") or (draft[at].text.starts_with("\"") and not opens(draft, at))
}
