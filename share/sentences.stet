// Guesses where a sentence starts, so that a correction gets its capital. README.md gives the
// limits.
import unicode
import ./dividers { ends_paragraph }
import ./letters { is_single_letter, joins_initials }
import ./punctuation { is_blank, is_closing_bracket, is_opening_bracket }
import ./tokens { Token }

const abbreviations: [Str] = ["Inc", "Ltd", "Corp", "Co", "approx", "vs"]

// A line's end may be that of a heading or of an item in a list, or the line may only be wrapped.
// `counts_line` says which to assume.
pub fn one_starts_after(run: [Token], counts_line: Bool) -> Bool {
  for at, token in reverse run {
    if token.is_word() { return false }
    if token.key is "!" | "?"
        or (token.key == "." and not ends_abbreviation(run, at))
        or token.kind == :paragraph_break
        or token.text.has('\t')
        or ends_paragraph(token)
        or (counts_line and token.text.has('\n'))
        or (is_closing_bracket(token) and ends_in_item_label(run[..at])) {
      return true
    }
  }

  true
}

fn ends_abbreviation(run: [Token], stop: Int) -> Bool {
  word = run.get(stop - 1) else return false
  joins_initials(run, stop - 2)
    or (word.kind == :word and abbreviations.any(it => tokens.are_spelled_alike(it, word.text)))
}

// The run's last line has just a number or a single letter, perhaps after an opening bracket.
fn ends_in_item_label(run: [Token]) -> Bool {
  label = run.last() else return false
  if not is_number(label) and not is_single_letter(label) { return false }
  has_bracket = run.get(run.size - 2) is some(token) and is_opening_bracket(token)
  ends_in_line_start(run[..run.size - if has_bracket { 2 } else { 1 }])
}

fn is_number(token: Token) -> Bool {
  token.kind == :word and token.key.chars.all(char => unicode.is_digit(char) or char == '.')
}

fn ends_in_line_start(run: [Token]) -> Bool {
  for token in reverse run {
    if token.text.has('\n') or ends_paragraph(token) { return true }
    if not is_blank(token) { return false }
  }

  true
}
