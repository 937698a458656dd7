import ./offsets { Span }

// The model is a browser's field, in which each letter knows whether it's the chosen one. They all
// look alike, so only the edits themselves can tell where that one has got to.
type Move =
  | replace(is_before: Bool, at: u8, removed: u8, added: u8, is_selected: Bool, joins_step: Bool)
  | undo
  | redo

data Letters { before: Int, after: Int }

fn Letters.text(self) -> Text { "a".repeat(@before + 1 + @after) }

fn Letters.marked(self) -> Map<Span, Bool> {
  Map.of_pairs([(Span { start: @before, end: @before + 1 }, true)])
}

test "a choice stays with its match through any edits on its two sides, and any Undo or Redo" (
  moves: List<Move>,
) {
  var edits = History(), steps: List<Letters> = [Letters { before: 2, after: 2 }], current = 0
  var run: List<Text> = []  // the texts that the last step has been through
  edits.record(steps[0].text(), all_replaced)
  for move in moves {
    was = copy steps[current]
    untouched = match move {
      :undo | :redo => {
        next = current + if move == :undo { -1 } else { 1 }
        now = steps.get(next) else continue
        current = next
        run.clear()
        edits.retrace(now.text(), if move == :undo { :undo } else { :redo })
      }
      :replace(is_before, at, removed, added, is_selected, joins_step) => {
        (first, room) = if is_before { (0, was.before) } else { (was.before + 1, was.after) }
        start = first + Int(at) % (room + 1)
        end = min(first + room, start + Int(removed) % 3)
        size = if is_selected or start == end { Int(added) % 3 } else { 0 }
        growth = size - (end - start)
        now = if is_before {
          Letters { ..was, before: was.before + growth }
        } else {
          Letters { ..was, after: was.after + growth }
        }

        // As with a run of keystrokes, one Undo may take back several edits on the same side. If
        // they came back to a text, no page could tell which of the two the browser had gone to.
        is_joined = joins_step
          and not run.is_empty()
          and not run.has(now.text())
          and if is_before {
            steps[current - 1].after == was.after
          } else {
            steps[current - 1].before == was.before
          }

        if not is_joined {
          current += 1
          run = [was.text()]
        }

        run.push(now.text())
        steps.truncate(current)
        steps.push(now)

        selected = if is_selected { (start, end) } else { (end, end) }
        typed = offsets.untouched_by(was.text(), now.text(), selected, start + size)
        edits.record(now.text(), typed)
        typed
      }
    }

    expect offsets.after_edit(was.marked(), was.text(), steps[current].text(), untouched)
      == steps[current].marked()
  }
}

test "an Undo to a text that was never seen may have changed anything" {
  var edits = History()
  edits.record("one", Untouched { head: 0, tail: 0 })
  edits.record("one two", Untouched { head: 3, tail: 0 })
  expect edits.retrace("one six", :undo) == all_replaced
}

test "edits that cancel out aren't taken for part of the step before them" {
  var edits = History()
  edits.record("aaa", all_replaced)
  edits.record("aaaa", Untouched { head: 0, tail: 3 })
  for text in ["aaa", "aaaa"] { edits.record(text, Untouched { head: 3, tail: 0 }) }
  expect edits.retrace("aaaa", :undo) == Untouched { head: 4, tail: 4 }
  expect edits.retrace("aaa", :undo) == Untouched { head: 0, tail: 3 }

  edits.record("aaaa", Untouched { head: 0, tail: 3 })
  for text in ["aaaab", "aaaa", "aaaac"] { edits.record(text, Untouched { head: 4, tail: 0 }) }
  expect edits.retrace("aaaa", :undo) == Untouched { head: 4, tail: 0 }
  expect edits.retrace("aaa", :undo) == Untouched { head: 0, tail: 3 }
}
