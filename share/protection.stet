// Finds where exceptions hold in a text. One holds wherever its phrase occurs, even with a
// footnote's number joined to its last letter, as in "Manpower Group12", and wherever a line is
// wrapped at one of its spaces.
import unicode
import ./phrases { Match, Phrases }
import ./tokens { Token }

// Whichever number a footnote has, it's compared as this one.
const any_number = "1"

pub type Exceptions {
  pub readonly plain: Phrases,
  pub readonly footnoted: List<List<Text>>,  // each phrase's keys when it has a footnote
  by_last_key: Map<Text, List<Size>>,
}
  claim every i, phrase in @footnoted {
    if phrase.last() is some(key) { @by_last_key.get(key) is some(indexes) and indexes.has(i) }
  }

pub fn Exceptions.new(texts: [Text]) -> Exceptions {
  claim result.plain.all == texts.map(text => tokens.keys(text))
  claim result.plain.lengths == texts.map(text => tokens.length(text))
  claim result.footnoted == texts.map(text => footnoted_keys(text))

  footnoted = texts.map(text => footnoted_keys(text))
  var by_last_key = Map<Text, List<Size>>()
  for i, phrase in footnoted {
    if phrase.last() is some(key) { by_last_key.get_or_insert(key, []).push(i) }
  }

  Exceptions { plain: Phrases(texts), footnoted, by_last_key }
}

// The phrase is split afresh, since "Lloyd's" is three tokens and "Lloyd's1" is one.
pub fn footnoted_keys(phrase: Str) -> List<Text> { tokens.keys(tokens.tidy(phrase) + any_number) }

// Returns none unless the key ends in a letter and then a number, such as "1" or "12,13".
fn with_any_number(key: Str) -> Text? {
  (stem, number) =
    unicode.split_suffix_where(key, char => unicode.is_digit(char) or char is '.' | ',' | ':')
  if number.is_empty() or not unicode.is_digit(try number.char_list().first()) { return none }
  if unicode.is_word_char(try stem.char_list().last()) { stem + any_number } else { none }
}

// The keys from `start` are the phrase's, apart from the number in the last one.
pub fn occurs_footnoted_at(keys: [Text], start: Int, phrase: [Text]) -> Bool {
  claim if result {
    phrase.size > 0 and 0 <= start and start + phrase.size <= keys.size
  }

  last = phrase.size - 1
  last >= 0
    and 0 <= start < keys.size - last
    and with_any_number(keys[start + last]) == phrase[last]
    and phrases.occurs_at(keys, start, phrase[..last])
}

// There are three ways: as the phrase is, with a footnote, or wrapped after a hyphen.
pub spec fn Exceptions.holds_at(self, draft: [Token], found: Match) -> Bool {
  @is_match(draft.map(token => token.key), found) or @is_wrapped_match(draft, found)
}

pub spec fn Exceptions.hold_anywhere_in(self, draft: [Token]) -> Bool {
  any found: Match { @holds_at(draft, found) }
}

// Returns every place where an exception holds and nothing else, in the order of the text.
pub fn Exceptions.places_in(self, draft: [Token]) -> List<Match> {
  claim result.is_empty() == not @hold_anywhere_in(draft)
  claim every found in result { @holds_at(draft, found) }
  claim every found: Match {
    if @holds_at(draft, found) { result.has(found) }
  }

  (@find_in(draft.map(token => token.key)) + @find_wrapped_in(draft)).sorted_by(it => it.start)
}

// ## By a text's keys

pub spec fn Exceptions.is_match(self, keys: [Text], found: Match) -> Bool {
  @plain.is_match(keys, found) or @is_footnoted_match(keys, found)
}

spec fn Exceptions.is_footnoted_match(self, keys: [Text], found: Match) -> Bool {
  @footnoted.get(found.phrase) is some(phrase)
    and found.end == found.start + phrase.size
    and @plain.lengths.get(found.phrase) == found.length
    and occurs_footnoted_at(keys, found.start, phrase)
}

// If the phrase at `index` occurs at `start` with a footnote, then one of the matches says so.
spec fn Exceptions.is_covered(
  self,
  keys: [Text],
  index: Int,
  start: Int,
  matches: [Match],
) -> Bool {
  if @footnoted.get(index) is some(phrase) and occurs_footnoted_at(keys, start, phrase) {
    any found in matches {
      found.phrase == index and found.start == start and found.end == start + phrase.size
    }
  } else {
    true
  }
}

// Returns every match and nothing else. That's all of the places in a text that has just one line.
pub fn Exceptions.find_in(self, keys: [Text]) -> List<Match> {
  claim every found in result { @is_match(keys, found) }
  claim every found: Match {
    if @is_match(keys, found) { result.has(found) }
  }

  claim every phrase in @plain.all {
    every start: Size {
      if phrase.size > 0 and phrases.occurs_at(keys, start, phrase) {
        any found in result { found.start == start and found.end == start + phrase.size }
      }
    }
  }

  claim every index, _ in @footnoted {
    every start: Size { @is_covered(keys, index, start, result) }
  }

  @plain.find_in(keys) + @find_footnoted_in(keys)
}

fn Exceptions.find_footnoted_in(self, keys: [Text]) -> List<Match> {
  claim every found in result { @is_footnoted_match(keys, found) }
  claim every index, _ in @footnoted {
    every start: Size { @is_covered(keys, index, start, result) }
  }

  var matches = List<Match>()
  for last, key in keys {
    // Each match that ends before here has been found.
    invariant every index, phrase in @footnoted {
      every start in 0..=last - phrase.size { @is_covered(keys, index, start, matches) }
    }

    numbered = with_any_number(key) else continue
    indexes = @by_last_key.get(numbered) else continue
    for done, index in indexes {
      invariant every other, phrase in @footnoted {
        every start in 0..=last - phrase.size { @is_covered(keys, other, start, matches) }
      }

      invariant every tried in indexes[..done] {
        if @footnoted.get(tried) is some(phrase) {
          @is_covered(keys, tried, last + 1 - phrase.size, matches)
        }
      }

      start = last + 1 - @footnoted[index].size
      if occurs_footnoted_at(keys, start, @footnoted[index]) {
        matches.push(Match { phrase: index, start, end: last + 1, length: @plain.lengths[index] })
      }
    }
  }

  matches
}

// ## Where a line is wrapped after a hyphen
// Such a break has no key of its own, so the keys alone can't show that it stands for a space.

pub spec fn Exceptions.is_wrapped_match(self, draft: [Token], found: Match) -> Bool {
  @wrapped_at(draft, found.start, found.phrase) == found
}

fn Exceptions.find_wrapped_in(self, draft: [Token]) -> List<Match> {
  claim every found in result { @is_wrapped_match(draft, found) }
  claim every found: Match {
    if @is_wrapped_match(draft, found) { result.has(found) }
  }

  var matches = List<Match>()
  for start, token in draft {
    // Each match that starts before here has been found.
    invariant every found: Match {
      if @is_wrapped_match(draft, found) and found.start < start { matches.has(found) }
    }

    indexes = @plain.starting_with(token.key)
    for done, index in indexes {
      invariant every found: Match {
        if @is_wrapped_match(draft, found)
            and (found.start < start
              or (found.start == start and indexes[..done].has(found.phrase))) {
          matches.has(found)
        }
      }

      if @wrapped_at(draft, start, index) is some(found) { matches.push(found) }
    }
  }

  matches
}

// Returns the match if the phrase at `index` occurs at `start`, with or without a footnote, and has
// such a break for at least one of its spaces.
pub fn Exceptions.wrapped_at(self, draft: [Token], start: Size, index: Size) -> Match? {
  claim if result is some(found) {
    found.start == start
      and found.phrase == index
      and found.end <= draft.size
      and @plain.all.get(index)?.first() == draft[start].key
  }

  phrase = try @plain.all.get(index)
  if phrase.first() != (try draft.get(start)).key { return none }
  size = try (wrapped_size(draft[start..], phrase, has_footnote: false)
    else wrapped_size(draft[start..], @footnoted[index], has_footnote: true))
  Match { phrase: index, start, end: start + size, length: @plain.lengths[index] }
}

fn wrapped_size(rest: [Token], phrase: [Text], has_footnote: Bool) -> Size? {
  claim if result is some(size) { size <= rest.size }

  var size: Size = 0
  for i, sought in phrase {
    if sought == " " and size > 0 and rest[size - 1].is_wrapped_hyphen() { continue }
    key = (try rest.get(size)).key
    is_numbered = has_footnote and i == phrase.size - 1
    if not (if is_numbered { with_any_number(key) == sought } else { key == sought }) {
      return none
    }

    size += 1
  }

  if size < phrase.size { size } else { none }
}
