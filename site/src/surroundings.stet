// The words around a match, from which a writer selects the phrase to propose.
import ../../share/letters { is_capitalized }
import ../../share/phrases { Match }
import ../../share/sentences
import ../../share/tokens { Token }

const words_each_side = 6

// The small words that a name can have inside it, as "Ministry of Manpower" does.
const linking_words: [Str] = ["of", "for", "the", "on", "de"]

// `joint` is the space or punctuation between a word and the one before it.
pub data Word { joint: Text, text: Text, starts_sentence: Bool }

// The match counts as one word, which is at `center`.
pub data Surroundings { words: List<Word>, center: Size }

// The positions of the first and last words of a phrase.
pub data WordRange { first: Int, last: Int }

// A possessive's ending is a word of its own, and is shown with its apostrophe.
pub fn Word.label(self) -> Text {
  if @joint is "'" | "’" { @joint + @text } else { @text }
}

// This stays within the match's paragraph, as any phrase has to.
pub fn around(draft: [Token], place: Match) -> Surroundings {
  var words = List<Word>(), center: Size = 0, joint = ""
  var at =
    (draft[..place.start].find_last_where(token => token.kind == :paragraph_break) else -1) + 1
  while at < draft.size and draft[at].kind != :paragraph_break {
    end = if at == place.start { place.end } else { at + 1 }
    if at == place.start or draft[at].is_word() {
      if at == place.start { center = words.size }
      text = tokens.join(draft[at..end])
      words.push(Word { joint, text, starts_sentence: sentences.starts_for_name(draft[..at]) })
      joint = ""
    } else {
      joint.add(draft[at].text)
    }

    at = end
  }

  first = max(0, center - words_each_side)
  Surroundings {
    words: words[first..min(words.size, center + words_each_side + 1)],
    center: center - first,
  }
}

// Returns the signs between the word at `index` and the one before, unless its label has them.
// The match is shown without a label.
pub fn Surroundings.signs_before(self, index: Int) -> Text? {
  word = @words[index]
  is_in_label = index != @center and word.label() != word.text
  signs = tokens.tidy(word.joint)
  if index == 0 or is_in_label or signs.is_empty() { none } else { signs }
}

pub fn Surroundings.phrase(self, range: WordRange) -> Text {
  rest = @words[range.first + 1..range.last + 1].map(word => word.joint + word.text)
  tokens.tidy(@words[range.first].text + rest.join(""))
}

// Returns the range with the word at `index` taken in, or left out if it was in. The match itself
// always stays.
pub fn Surroundings.toggled(self, range: WordRange, index: Int) -> WordRange {
  if index < @center {
    return WordRange { ..range, first: if index < range.first { index } else { index + 1 } }
  }

  if index > @center {
    return WordRange { ..range, last: if index > range.last { index } else { index - 1 } }
  }

  range
}

// Guesses at the name that the match is part of, by following the capitals on each side of it.
pub fn Surroundings.likely_name(self) -> WordRange {
  var range = WordRange { first: @center, last: @center }
  for i in reverse 0..@center {
    if not @words[i + 1].follows_closely() or not @words[i].may_be_in_name() { break }
    if @words[i].is_proper() { range.first = i }
  }

  for i in @center + 1..@words.size {
    if not @words[i].follows_closely() or not @words[i].may_be_in_name() { break }
    if @words[i].is_proper() { range.last = i }
  }

  range
}

fn Word.follows_closely(self) -> Bool { @joint.trim() is "" | "-" | "&" and not @starts_sentence }
fn Word.is_proper(self) -> Bool { is_capitalized(@text) and not @starts_sentence }
fn Word.may_be_in_name(self) -> Bool { @is_proper() or linking_words.has(@text) }
