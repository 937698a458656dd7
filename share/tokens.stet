// Splits text into the units that phrases are matched by. A phrase only ever matches whole tokens,
// so a rule for "man" leaves "manual" alone.
import unicode

pub type Kind = word | address | space | paragraph_break | sign

// `start` is a byte offset. Two tokens match if their keys are equal.
pub data Token { text: Text, start: Size, kind: Kind, key: Text }

pub fn Token.is_word(self) -> Bool { @kind is :word | :address }
pub fn Token.is_gap(self) -> Bool { @kind is :space | :paragraph_break }

// It's a word's hyphen, together with the line break that follows it.
pub fn Token.is_wrapped_hyphen(self) -> Bool { @kind == :sign and @text.has('\n') }

// The part of an email address before its @ can't be longer than this (RFC 5321).
const max_mailbox_size = 64

// Every character of the text is in exactly one of the tokens.
pub fn split(text: Str) -> List<Token> {
  claim text_of(result) == text
  claim every i, token in result { token.start == text_of(result[..i]).size }

  var chars = List<Char>(), offsets = List<Size>()
  for (offset, char) in unicode.char_indices(text) {
    invariant offsets.size == chars.size
    invariant if chars.is_empty() {
      identical(_rest, unicode.char_indices(text))
    } else {
      offsets[0] == 0
    }

    // An invisible character goes with the one before it, so it never moves a token's edges.
    if offset > 0 and is_invisible(char) { continue }
    chars.push(char)
    offsets.push(offset)
  }

  offsets.push(text.size)

  var found = List<Token>(), at = 0
  while at < chars.size {
    decreases chars.size - at
    invariant text_of(found) == text.bytes[..offsets[at]]

    (kind, size) = first_token(chars[at..], follows_word: found.last()?.kind == :word)
    piece = text[offsets[at]..offsets[at + size]]
    found.push(Token { text: piece, start: offsets[at], kind, key: key_of(kind, piece) })
    at += size
  }

  found
}

// What `join` gives, as proofs say it.
pub spec fn text_of(run: [Token]) -> [u8] { run.flat_map(token => token.text.bytes) }

pub fn join(run: [Token]) -> Text {
  claim result == text_of(run)

  run.map(token => token.text).join("")
}

// The keys that a draft has to have, one after another, to match this phrase.
pub fn keys(phrase: Str) -> List<Text> { split(tidy(phrase)).map(token => token.key) }

// Phrases that match the same text have the same key.
pub fn phrase_key(phrase: Str) -> Text { keys(phrase).join("") }

// Returns the phrase on one line, with single spaces.
pub fn tidy(phrase: Str) -> Text {
  var tidied = ""
  for token in split(trim(phrase)) {
    tidied.add(if token.is_gap() { " " } else { before_space(token.text) })
  }

  tidied
}

fn before_space(text: Str) -> Str {
  unicode.split_prefix_where(text, char => not char.is_space()).0
}

// Unlike a comparison of keys, this tells capitals apart.
pub fn are_spelled_alike(first: Str, second: Str) -> Bool { spelling(first) == spelling(second) }

// Counts a phrase's characters. Its keys won't do for that, since the key of "ß" is "ss".
pub fn length(phrase: Str) -> Int { spelling(phrase).char_count() }

fn spelling(phrase: Str) -> Text { unicode.nfc(plain(tidy(phrase))) }

fn trim(phrase: Str) -> Str { unicode.trim_where(phrase, is_gap) }

// Returns the kind of token that `rest` begins with, and how many characters it has.
fn first_token(rest: [Char], follows_word: Bool) -> (Kind, Int) {
  claim result.1 >= 1

  if rest[0].is_space() {
    size = run_size(rest, is_gap)
    return (if line_breaks(rest[..size]) > 1 { :paragraph_break } else { :space }, size)
  }

  if follows_word and is_hyphen(rest[0]) { return (:sign, 1 + wrap_size(rest[1..])) }
  if not unicode.is_word_char(rest[0]) or is_invisible(rest[0]) { return (:sign, 1) }
  if address_size(rest) is some(size) { (:address, size) } else { (:word, word_size(rest)) }
}

fn line_breaks(gap: [Char]) -> Int { gap.count(char => char == '\n') }

// Where a line is wrapped at a word's hyphen, the break stands for no space, and so it's part of
// the hyphen's token. It does stand for one in "pre- and post-war".
fn wrap_size(rest: [Char]) -> Size {
  size = run_size(rest, is_gap)
  next = rest[size..]
  is_wrap = line_breaks(rest[..size]) == 1
    and unicode.is_word_char(next.first() else ' ')
    and not ["and", "or", "to"].any(word => {
      starts_with(next, word) and (next.get(word.size) else '.').is_space()
    })

  if is_wrap { size } else { 0 }
}

fn run_size(rest: [Char], belongs: fn(Char) -> Bool) -> Int {
  rest.find_where(char => not belongs(char)) else rest.size
}

// Word processors leave characters such as soft hyphens in the text that's copied from them.
fn is_invisible(char: Char) -> Bool { unicode.is_default_ignorable(char) }

fn is_gap(char: Char) -> Bool { char.is_space() or is_invisible(char) }

fn word_size(rest: [Char]) -> Int {
  var size = 1
  while size < rest.size and continues_word(rest, size) { size += 1 }
  size
}

// "can't", "3.5" and "white_list" are each one word.
fn continues_word(chars: [Char], at: Int) -> Bool {
  next = chars.get(at + 1) else ' '
  match chars[at] {
    '\'' | '’' => unicode.is_word_char(next) and not starts_with_ending(chars[at + 1..])
    '.' | ',' | ':' => chars[at - 1].is_digit() and next.is_digit()
    '_' => unicode.is_word_char(next)
    else => unicode.is_word_char(chars[at])
  }
}

// An ending that can follow any word is split off, so that a rule for "chairman" finds
// "chairman's", and an exception for "Manpower Group" protects "Manpower Group'll". The "m" of
// "I'm" and the "t" of "can't" only go with certain words, so they stay part of those. context.stet
// lists all seven.
fn starts_with_ending(rest: [Char]) -> Bool {
  size = run_size(rest, unicode.is_word_char)
  ["s", "d", "ll", "re", "ve"].any(ending => ending.size == size and starts_with(rest, ending))
}

fn starts_with(rest: [Char], ascii_prefix: Str) -> Bool {
  for i, byte in ascii_prefix.bytes {
    if i >= rest.size or unicode.lower_char(rest[i]) != Char(byte) { return false }
  }

  true
}

// A web or email address is one token, since correcting a word inside it would break it.
fn address_size(rest: [Char]) -> Int? {
  claim if result is some(size) { size >= 1 }

  for prefix in ["http://", "https://", "www."] {
    if not starts_with(rest, prefix) { continue }
    host_end = prefix.size + host_size(rest[prefix.size..])
    is_listed = (rest.get(host_end) else ' ') is ',' | ';'
    return link_size(if is_listed { rest[..host_end] } else { rest })
  }

  mailbox_size = dotted_size(rest[..min(rest.size, max_mailbox_size)], char => {
    is_domain_char(char) or char is '_' | '+' | '&' | '\'' | '’' | '%' | '='
  })

  if rest.get(mailbox_size) != '@' { return none }
  size = mailbox_size + 1 + try domain_size(rest[mailbox_size + 1..])

  // A mailto link can go on, as with "?subject=".
  is_link = rest.get(size) == '?' and unicode.is_word_char(rest.get(size + 1) else ' ')
  if is_link { link_size(rest) } else { size }
}

// Measures a web address's domain, with any user's name before it and any port after it.
fn host_size(rest: [Char]) -> Size {
  size = dotted_size(rest, char => is_domain_char(char) or char is '_' | '@')
  if rest.get(size) != ':' { return size }
  size + 1 + run_size(rest[size + 1..], char => char.is_digit())
}

fn link_size(rest: [Char]) -> Int {
  size = run_size(rest, char => not stops_link(char))
  (rest[..size].find_last_where(may_end_link) else 0) + 1
}

pub fn stops_link(char: Char) -> Bool {
  char.is_space() or char is '"' | '“' | '”' | '<' | '>' | '—'
}

// Punctuation at the end of a link belongs to the sentence, unless it's a sign that links end in.
pub fn may_end_link(char: Char) -> Bool {
  is_domain_char(char) or char is '/' | '=' | '&' | '#' | '%' | '+'
}

// What follows a domain's last dot has no hyphen, so "a.example-based" is a domain and a word.
fn domain_size(rest: [Char]) -> Size? {
  if not unicode.is_word_char(try rest.first()) { return none }
  size = dotted_size(rest, is_domain_char)
  last_dot = rest[..size].find_last_where(char => char == '.') else return size
  last_dot + 1 + run_size(rest[last_dot + 1..], unicode.is_word_char)
}

// Like `run_size`, but the run also goes past a single dot that has more of it to follow.
fn dotted_size(rest: [Char], belongs: fn(Char) -> Bool) -> Size {
  for at, char in rest {
    if not belongs(if char == '.' { rest.get(at + 1) else ' ' } else { char }) { return at }
  }

  rest.size
}

fn is_domain_char(char: Char) -> Bool { unicode.is_word_char(char) or is_hyphen(char) }

fn is_hyphen(char: Char) -> Bool { char is '-' | '\u{2010}' | '\u{2011}' }

fn key_of(kind: Kind, text: Str) -> Text {
  match kind {
    :space => " "
    :paragraph_break => "\n"
    else => if text.is_ascii() { text.trim().lower_ascii() } else { unicode.name_key(plain(text)) }
  }
}

// Undoes the typography that a word processor adds by itself.
fn plain(text: Str) -> Text {
  var typed = ""
  for char in text.chars {
    match char {
      '‘' | '’' => typed.push('\'')
      '“' | '”' => typed.push('"')
      '\u{2010}' | '\u{2011}' => typed.push('-')
      else => if not is_invisible(char) { typed.push_char(char) }
    }
  }

  typed
}
