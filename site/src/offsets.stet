// Follows places in a text as it's edited.

// The bytes from `start` up to `end`.
pub data Span { start: Int, end: Int }

// Moves each entry to where its span is once `before` has become `after`. Those that the edit
// reached into are dropped. `caret` is where the edit ended, which the texts can't settle if a
// letter repeats.
pub fn after_edit<T: Copy>(
  marked: Map<Span, T>,
  before: Str,
  after: Str,
  caret: Int,
) -> Map<Span, T> {
  shorter = min(before.size, after.size)
  past_caret = common_end(before, after, min(shorter, after.size - caret))
  same_start = common_start(before, after, shorter - past_caret)
  same_end = common_end(before, after, shorter - same_start)
  growth = after.size - before.size

  Map.of_pairs(marked.filter_map((span, mark) => {
    if span.end <= same_start { return some((span, mark)) }
    if span.start < before.size - same_end { return none }
    (Span { start: span.start + growth, end: span.end + growth }, mark)
  }))
}

fn common_start(first: Str, second: Str, limit: Int) -> Int {
  var size = 0
  while size < limit and first[size] == second[size] { size += 1 }
  size
}

fn common_end(first: Str, second: Str, limit: Int) -> Int {
  var size = 0
  while size < limit and first[first.size - 1 - size] == second[second.size - 1 - size] {
    size += 1
  }

  size
}
