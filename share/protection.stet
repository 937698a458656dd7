// Finds where exceptions hold in a text, which is given as its tokens' keys. One holds wherever its
// phrase occurs, even with a footnote's number joined to its last letter, as in "Manpower Group12".
import unicode
import ./phrases { Match, Phrases }
import ./tokens

// Whichever number a footnote has, it's compared as this one.
const any_number = "1"

pub type Exceptions {
  pub readonly plain: Phrases,
  pub readonly footnoted: List<List<Text>>,  // each phrase's keys when it has a footnote
  by_last_key: Map<Text, List<Size>>,
}
  claim every i, phrase in @footnoted {
    if phrase.last() is some(key) { @by_last_key.get(key) is some(indexes) and indexes.has(i) }
  }

pub fn Exceptions.new(texts: [Text]) -> Exceptions {
  claim result.plain.all == texts.map(text => tokens.keys(text))
  claim result.footnoted == texts.map(text => footnoted_keys(text))

  footnoted = texts.map(text => footnoted_keys(text))
  var by_last_key = Map<Text, List<Size>>()
  for i, phrase in footnoted {
    if phrase.last() is some(key) { by_last_key.get_or_insert(key, []).push(i) }
  }

  Exceptions { plain: Phrases(texts), footnoted, by_last_key }
}

// The phrase is split afresh, since "Lloyd's" is three tokens and "Lloyd's1" is one.
pub fn footnoted_keys(phrase: Str) -> List<Text> { tokens.keys(tokens.tidy(phrase) + any_number) }

// Returns none unless the key ends in a letter and then a number, such as "1" or "12,13".
fn with_any_number(key: Str) -> Text? {
  (stem, number) =
    unicode.split_suffix_where(key, char => unicode.is_digit(char) or char is '.' | ',' | ':')
  if number.is_empty() or not unicode.is_digit(try number.char_list().first()) { return none }
  if unicode.is_word_char(try stem.char_list().last()) { stem + any_number } else { none }
}

// The keys from `start` are the phrase's, apart from the number in the last one.
pub fn occurs_footnoted_at(keys: [Text], start: Int, phrase: [Text]) -> Bool {
  claim if result {
    phrase.size > 0 and 0 <= start and start + phrase.size <= keys.size
  }

  last = phrase.size - 1
  last >= 0
    and 0 <= start < keys.size - last
    and with_any_number(keys[start + last]) == phrase[last]
    and phrases.occurs_at(keys, start, phrase[..last])
}

pub spec fn Exceptions.is_match(self, keys: [Text], found: Match) -> Bool {
  @plain.is_match(keys, found) or @is_footnoted_match(keys, found)
}

spec fn Exceptions.is_footnoted_match(self, keys: [Text], found: Match) -> Bool {
  @footnoted.get(found.phrase) is some(phrase)
    and found.end == found.start + phrase.size
    and @plain.lengths.get(found.phrase) == found.length
    and occurs_footnoted_at(keys, found.start, phrase)
}

// If the phrase at `index` occurs at `start` with a footnote, then one of the matches says so.
spec fn Exceptions.is_covered(
  self,
  keys: [Text],
  index: Int,
  start: Int,
  matches: [Match],
) -> Bool {
  if @footnoted.get(index) is some(phrase) and occurs_footnoted_at(keys, start, phrase) {
    any found in matches {
      found.phrase == index and found.start == start and found.end == start + phrase.size
    }
  } else {
    true
  }
}

// Returns every match and nothing else, in the order of the text.
pub fn Exceptions.find_in(self, keys: [Text]) -> List<Match> {
  claim every found in result { @is_match(keys, found) }
  claim every found: Match {
    if @is_match(keys, found) { result.has(found) }
  }

  claim every phrase in @plain.all {
    every start: Size {
      if phrase.size > 0 and phrases.occurs_at(keys, start, phrase) {
        any found in result { found.start == start and found.end == start + phrase.size }
      }
    }
  }

  claim every index, _ in @footnoted {
    every start: Size { @is_covered(keys, index, start, result) }
  }

  (@plain.find_in(keys) + @find_footnoted_in(keys)).sorted_by(found => found.start)
}

fn Exceptions.find_footnoted_in(self, keys: [Text]) -> List<Match> {
  claim every found in result { @is_footnoted_match(keys, found) }
  claim every index, _ in @footnoted {
    every start: Size { @is_covered(keys, index, start, result) }
  }

  var matches = List<Match>()
  for last, key in keys {
    // Each match that ends before here has been found.
    invariant every index, phrase in @footnoted {
      every start in 0..=last - phrase.size { @is_covered(keys, index, start, matches) }
    }

    numbered = with_any_number(key) else continue
    indexes = @by_last_key.get(numbered) else continue
    for done, index in indexes {
      invariant every other, phrase in @footnoted {
        every start in 0..=last - phrase.size { @is_covered(keys, other, start, matches) }
      }

      invariant every tried in indexes[..done] {
        if @footnoted.get(tried) is some(phrase) {
          @is_covered(keys, tried, last + 1 - phrase.size, matches)
        }
      }

      start = last + 1 - @footnoted[index].size
      if occurs_footnoted_at(keys, start, @footnoted[index]) {
        matches.push(Match { phrase: index, start, end: last + 1, length: @plain.lengths[index] })
      }
    }
  }

  matches
}
