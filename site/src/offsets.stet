// Follows places in a text as it's edited.
import unicode
import ../../share/sentences { is_edge_for_choice }

// The bytes from `start` up to `end`.
pub data Span { start: Int, end: Int }

fn Span.moved(self, distance: Int) -> Span {
  Span { start: @start + distance, end: @end + distance }
}

// How many bytes an edit left alone at each end of the text. Its Undo leaves the same ones.
pub data Untouched { head: Int, tail: Int }

// The texts can't settle where an edit was made if a letter repeats. So this goes by `caret`, where
// it ended, and by what was `selected` before it, if it replaced that.
pub fn untouched_by(before: Str, after: Str, selected: (Int, Int)?, caret: Int) -> Untouched {
  shorter = min(before.size, after.size)
  tail = common_end(before, after, min(shorter, after.size - caret))
  head = common_start(before, after, shorter - tail)
  if selected is some((start, end)) and start < end and end == before.size - tail {
    return Untouched { head: min(head, start), tail }
  }

  Untouched { head, tail }
}

// Moves each entry to where its span is once `before` has become `after`, or drops it.
pub fn after_edit<T: Copy>(
  marked: Map<Span, T>,
  before: Str,
  after: Str,
  untouched: Untouched,
) -> Map<Span, T> {
  shorter = min(before.size, after.size)
  forward = Revision {
    before,
    after,
    untouched,
    same_start: common_start(before, after, shorter - untouched.tail),
    same_end: common_end(before, after, shorter - untouched.head),
  }

  backward = Revision { ..forward, before: after, after: before }
  Map.of_pairs(marked.filter_map((span, mark) => {
    place = try forward.place_of(span)

    // Otherwise that place is likelier to be another match's.
    if backward.place_of(place) == span { (place, mark) } else { none }
  }))
}

// An edit may put back some of what it replaced, so the texts are alike for `same_start` bytes at
// their starts and `same_end` at their ends. Those two can overlap.
data Revision { before: Str, after: Str, untouched: Untouched, same_start: Int, same_end: Int }

fn Revision.place_of(self, span: Span) -> Span? {
  shifted = span.moved(@after.size - @before.size)
  if span.end <= @untouched.head { return span }
  if span.start >= @before.size - @untouched.tail { return shifted }
  if @place_by_sentence(span) is some(place) { return place }

  is_in_end = span.start >= @before.size - @same_end
  if span.end <= @same_start and not (is_in_end and @same_end > @same_start) { return span }
  if is_in_end { shifted } else { none }
}

// This is a guess, and README.md gives its limits.
fn Revision.place_by_sentence(self, span: Span) -> Span? {
  lead = unicode.split_suffix_where(@before[..span.start], char => not is_edge_for_choice(char)).1
  rest = unicode.split_prefix_where(@before[span.end..], char => not is_edge_for_choice(char)).0
  start = span.start - past_spaces(lead).size
  sentence = @before[start..span.end + up_to_spaces(rest).size]
  if only_start(@before, sentence) is none { return none }
  span.moved(try only_start(@after, sentence) - start)
}

// Returns none unless this occurs just once as a whole sentence.
fn only_start(text: Str, sentence: Str) -> Int? {
  var found: Int? = none, at = 0
  while text.bytes[at..].find_bytes(sentence) is some(distance) {
    at += distance
    (lead, rest) = (up_to_spaces(text[..at]), past_spaces(text[at + sentence.size..]))
    if (lead.is_empty() or is_edge_for_choice(Char(lead[lead.size - 1])))
        and (rest.is_empty() or is_edge_for_choice(Char(rest[0]))) {
      if found is not none { return none }
      found = at
    }

    at += 1
  }

  found
}

fn past_spaces(text: Str) -> Str { unicode.split_prefix_where(text, is_space).1 }
fn up_to_spaces(text: Str) -> Str { unicode.split_suffix_where(text, is_space).0 }
fn is_space(char: Char) -> Bool { char.is_space() and char != '\n' }

fn common_start(first: Str, second: Str, limit: Int) -> Int {
  var size = 0
  while size < limit and first[size] == second[size] { size += 1 }
  size
}

fn common_end(first: Str, second: Str, limit: Int) -> Int {
  var size = 0
  while size < limit and first[first.size - 1 - size] == second[second.size - 1 - size] {
    size += 1
  }

  size
}
