// Small facts about a text's letters and capitals.
import unicode
import ./tokens { Token }

// Both of these give a space for an empty text, since that's no letter, digit or mark.
pub fn first_char(text: Str) -> Char { text.char_list().first() else ' ' }
pub fn last_char(text: Str) -> Char { text.char_list().last() else ' ' }

// A first capital comes after any apostrophe, quotation mark or bracket, as in "’Til".
fn split_opening(text: Str) -> (Str, Str) {
  unicode.split_prefix_where(
    text,
    char => char is '\'' | '‘' | '’' | '"' | '“' | '„' | '«' | '(' | '[',
  )
}

pub fn is_capitalized(text: Str) -> Bool { unicode.is_upper(first_char(split_opening(text).1)) }
pub fn begins_with_digit(text: Str) -> Bool { unicode.is_digit(first_char(split_opening(text).1)) }

pub fn has_small_letter(text: Str) -> Bool { text.chars.any(unicode.is_lower) }

pub fn is_all_capitals(text: Str) -> Bool {
  text.char_list().count(unicode.is_upper) > 1 and not has_small_letter(text)
}

// A word with a capital inside it, such as "iPhone", stays as it is.
pub fn capitalized(text: Str) -> Text {
  (opening, rest) = split_opening(text)
  word = unicode.split_prefix_where(rest, unicode.is_word_char).0
  first = word.char_list().first() else return text
  if word.chars.any(unicode.is_upper) { return text }
  "{opening}{unicode.title_char(first)}{rest[first.utf8_size()..]}"
}

pub fn is_single_letter(token: Token) -> Bool {
  token.text.chars.any(unicode.is_letter) and tokens.length(token.text) == 1
}

// The token at `at` is a stop between two single letters, as in "U.S".
pub fn joins_initials(draft: [Token], at: Int) -> Bool {
  0 < at < draft.size - 1
    and draft[at].key == "."
    and is_single_letter(draft[at - 1])
    and is_single_letter(draft[at + 1])
}
