// The four guesses at where a sentence starts or ends. The text can't settle that, and a mistake
// costs something different in each job, so they differ on purpose. README.md gives their limits.
// The last three columns say whether each takes that for a sentence's end.
//
//   Guess               Decides                         "Inc."                 Line break  Tab
//   starts_for_capital  a correction's first capital    no                     sometimes   yes
//   ends_for_stop       an abbreviation's full stop     before "The" and such  yes         no
//   starts_for_name     what "False alarm" suggests     yes                    yes         no
//   is_edge_for_choice  a choice's place in a revision  yes                    yes         no
import unicode
import ./dividers { ends_paragraph }
import ./letters { is_capitalized, is_single_letter, joins_initials }
import ./punctuation { is_blank, is_closing_bracket, is_opening_bracket, is_quotation_mark }
import ./tokens { Token }

// ## For a capital

const abbreviations: [Str] = ["Inc", "Ltd", "Corp", "Co", "approx", "vs"]

// Says whether a sentence starts after the run. A line's end may be that of a heading or of an item
// in a list, or the line may only be wrapped. `counts_line` says which to assume.
pub fn starts_for_capital(run: [Token], counts_line: Bool) -> Bool {
  for at, token in reverse run {
    if token.is_word() { return false }
    if token.key is "!" | "?"
        or (token.key == "." and not ends_abbreviation(run, at))
        or token.kind == :paragraph_break
        or token.text.has('\t')
        or ends_paragraph(token)
        or (counts_line and token.text.has('\n'))
        or (is_closing_bracket(token) and ends_in_item_label(run[..at])) {
      return true
    }
  }

  true
}

fn ends_abbreviation(run: [Token], stop: Int) -> Bool {
  word = run.get(stop - 1) else return false
  joins_initials(run, stop - 2)
    or (word.kind == :word and abbreviations.any(it => tokens.are_spelled_alike(it, word.text)))
}

// The run's last line has just a number or a single letter, perhaps after an opening bracket.
fn ends_in_item_label(run: [Token]) -> Bool {
  label = run.last() else return false
  if not is_number(label) and not is_single_letter(label) { return false }
  has_bracket = run.get(run.size - 2) is some(token) and is_opening_bracket(token)
  ends_in_line_start(run[..run.size - if has_bracket { 2 } else { 1 }])
}

fn is_number(token: Token) -> Bool {
  token.kind == :word and token.key.chars.all(char => unicode.is_digit(char) or char == '.')
}

fn ends_in_line_start(run: [Token]) -> Bool {
  for token in reverse run {
    if token.text.has('\n') or ends_paragraph(token) { return true }
    if not is_blank(token) { return false }
  }

  true
}

// ## For a full stop

// After an abbreviation, only these are taken to open a sentence. Another word may have its capital
// as a name, as in "Dr. Lee" or "e.g. Monday".
const opening_words = "a an and but he i if in it she that the then there these they this we you"

// Says whether an abbreviation's full stop also ends its sentence, going by what comes after it.
// `counts_end` says whether the end of the text is the end of a sentence.
pub fn ends_for_stop(rest: [Token], counts_end: Bool) -> Bool {
  for token in rest {
    if token.text.has('\n') { return true }
    if not token.is_gap() and not is_quotation_mark(token) { return is_opening_word(token) }
  }

  counts_end
}

// "I'm" is one token, where the other endings are split from their words.
fn is_opening_word(token: Token) -> Bool {
  if not is_capitalized(token.text) { return false }
  token.key == "i'm" or opening_words.split(' ').list().has(token.key)
}

// ## For a name

// Says whether a sentence starts after the run, so that a capital there is no sign of a name. A
// line's end counts too, since it may be that of a heading or of an item in a list.
pub fn starts_for_name(run: [Token]) -> Bool {
  for token in reverse run {
    if token.is_word() { return false }
    if token.key is "." | "!" | "?" or token.text.has('\n') { return true }
  }

  true
}

// ## For a choice

// Here a sentence is only text to look for in a revised draft, so it needn't be a real one. A short
// one is the likelier to be unchanged.
pub fn is_edge_for_choice(char: Char) -> Bool { char is '.' | '!' | '?' | '\n' }
