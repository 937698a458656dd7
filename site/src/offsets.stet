// Follows places in a text as it's edited.

// Returns where these offsets are once `before` has become `after`. Those in the part that changed
// are dropped.
pub fn after_edit(offsets: [Size], before: Str, after: Str) -> List<Size> {
  shorter = min(before.size, after.size)
  var same_start = 0, same_end = 0
  while same_start < shorter and before[same_start] == after[same_start] { same_start += 1 }
  while same_start + same_end < shorter
      and before[before.size - 1 - same_end] == after[after.size - 1 - same_end] {
    same_end += 1
  }

  offsets.filter_map(offset => {
    if offset < same_start { return some(offset) }
    if offset < before.size - same_end { return none }
    Size.of(offset + after.size - before.size)
  })
}

expect after_edit([0, 4, 8], "one two six", "one seven six") == [0, 10]
expect after_edit([0, 8], "one two six", "one six") == [0, 4]
expect after_edit([0], "one", "") == []
