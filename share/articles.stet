// Makes "a" or "an" suit the correction after it. This goes by spelling, and README.md gives the
// limits.
import unicode
import ./dividers { is_divider }
import ./letters { first_char, has_small_letter, is_capitalized }
import ./phrases { Match }
import ./punctuation
import ./tokens { Token }

// Where this match's article is, if it has one. All the white space between them is one token.
pub fn position_before(place: Match) -> Int { place.start - 2 }

// The token at `at` is an article for the word that comes two tokens on, past its spaces.
pub fn is_at(draft: [Token], at: Int) -> Bool {
  claim if result {
    0 <= at < draft.size - 2 and draft[at].key is "a" | "an" and draft[at + 1].kind == :space
  }

  0 <= at < draft.size - 2
    and draft[at].key is "a" | "an"
    and draft[at + 1].kind == :space
    and not is_divider(draft[at + 1])
    and (not draft[at + 1].text.has('\n') or unicode.is_lower(first_char(draft[at + 2].text)))
    and may_have_article_after(draft[..at])
}

// After anything else, the letter is part of something longer, as in "n/a" or "type-a".
fn may_have_article_after(run: [Token]) -> Bool {
  punctuation.ends_in_space_or_bracket(run)
    or run.last()?.key == "—"
    or punctuation.ends_in_opening_mark(run)
}

// Returns what the article becomes when the match, as `written`, is corrected, or none if it stays.
pub fn suited(article: Token, written: Str, correction: Str) -> Text? {
  claim if result is some(mended) {
    if article.key == "a" { mended is "an" | "An" | "AN" } else { mended is "a" | "A" }
  }

  if not changes(article.key, initial_of(written), initial_of(correction)) { return none }
  if not is_capitalized(article.text) {
    return if article.key == "a" { "an" } else { "a" }
  }

  if article.key != "a" { return "A" }
  if has_small_letter(written) or has_small_letter(correction) { "An" } else { "AN" }
}

// A u is set apart from the other vowels, since it sounds either way, as in "user" and "update".
type Initial = vowel | u | consonant | other

table changes(article: Str, written: Initial, correction: Initial) -> Bool {
  "a"  | :consonant   | :vowel     => true
  "an" | :vowel or :u | :consonant => true
  _    | _            | _          => false
}

// This reads letters as matching does, so "é" is no "e" however it's stored, and "ﬁ" is "fi".
fn initial_of(text: Str) -> Initial {
  match first_char(unicode.name_key(text)) {
    'a' | 'e' | 'i' | 'o' => :vowel
    'u' => :u
    'b'..='z' => :consonant
    else => :other
  }
}
