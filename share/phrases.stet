// Finds where any of a list of phrases occurs in a text, which is given as its tokens' keys.
import ./tokens

// The phrase at position `phrase` in its list covers the tokens from `start` up to `end`.
// `length` is the number of characters in the phrase, however the text happens to be spaced.
pub data Match { phrase: Size, start: Size, end: Size, length: Int } where start < end

pub fn Match.has(self, at: Int) -> Bool { @start <= at < @end }

pub fn Match.overlaps(self, other: Match) -> Bool {
  claim result == any at in @start..@end { other.start <= at < other.end }

  @start < other.end and other.start < @end
}

pub fn occurs_at(keys: [Text], start: Int, phrase: [Text]) -> Bool {
  claim result
    == (0 <= start
      and start + phrase.size <= keys.size
      and every i in 0..phrase.size { keys[start + i] == phrase[i] })

  0 <= start <= keys.size - phrase.size and keys[start..start + phrase.size] == phrase
}

// The phrases are indexed by their first keys, so that a long list doesn't slow a search.
pub type Phrases {
  pub readonly all: List<List<Text>>,  // each phrase's keys
  pub readonly lengths: List<Int>,
  by_first_key: Map<Text, List<Size>>,
}
  claim every i, phrase in @all {
    if phrase.size > 0 {
      @by_first_key.get(phrase[0]) is some(indexes) and indexes.has(i)
    }
  }

pub fn Phrases.new(texts: [Text]) -> Phrases {
  claim result.all == texts.map(text => tokens.keys(text))
  claim result.lengths == texts.map(text => tokens.length(text))

  all = texts.map(text => tokens.keys(text))
  var by_first_key = Map<Text, List<Size>>()
  for i, phrase in all {
    if phrase.first() is some(key) { by_first_key.get_or_insert(key, []).push(i) }
  }

  Phrases { all, lengths: texts.map(text => tokens.length(text)), by_first_key }
}

// Returns the positions of the phrases that begin with this key.
pub fn Phrases.starting_with(self, key: Str) -> [Size] {
  claim every i, phrase in @all {
    if phrase.first() == key { result.has(i) }
  }

  @by_first_key.get(key) else []
}

pub spec fn Phrases.is_match(self, keys: [Text], found: Match) -> Bool {
  @all.get(found.phrase) is some(phrase)
    and found.end == found.start + phrase.size
    and @lengths.get(found.phrase) == found.length
    and occurs_at(keys, found.start, phrase)
}

// If the phrase at `index` occurs at `start`, then one of the matches says so.
spec fn Phrases.is_covered(self, keys: [Text], index: Int, start: Int, matches: [Match]) -> Bool {
  if @all.get(index) is some(phrase) and phrase.size > 0 and occurs_at(keys, start, phrase) {
    any found in matches { found.phrase == index and found.start == start }
  } else {
    true
  }
}

// Returns every match and nothing else, including matches that overlap.
pub fn Phrases.find_in(self, keys: [Text]) -> List<Match> {
  claim every found in result { @is_match(keys, found) }
  claim every start in 0..keys.size {
    every index in 0..@all.size { @is_covered(keys, index, start, result) }
  }

  var matches = List<Match>()
  for start, key in keys {
    // Each match that starts before here has been found.
    invariant every earlier in 0..start {
      every index in 0..@all.size { @is_covered(keys, index, earlier, matches) }
    }

    indexes = @by_first_key.get(key) else continue
    for done, index in indexes {
      invariant every earlier in 0..start {
        every other in 0..@all.size { @is_covered(keys, other, earlier, matches) }
      }

      invariant every tried in indexes[..done] { @is_covered(keys, tried, start, matches) }

      phrase = @all[index]
      if occurs_at(keys, start, phrase) {
        end = start + phrase.size
        matches.push(Match { phrase: index, start, end, length: @lengths[index] })
      }
    }
  }

  matches
}

test "every match is found, even where they overlap" {
  phrases = Phrases(["!!", "!", "?.", ""])
  found = phrases.find_in(["!", "!", "!", "?"]).map(it => (it.phrase, it.start, it.end))
  expect found == [(0, 0, 2), (1, 0, 1), (0, 1, 3), (1, 1, 2), (1, 2, 3)]
}
