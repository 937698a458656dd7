// Tells the dots of a typed ellipsis from a full stop.
import ./tokens { Token }

// The token at `at` is the first of exactly three dots.
pub fn starts_at(draft: [Token], at: Int) -> Bool {
  every it in at..at + 3 { is_dot(draft, it) }
    and not is_dot(draft, at - 1)
    and not is_dot(draft, at + 3)
}

// The dots may be spaced, as in ". . .".
pub fn ends_in_three_dots(run: [Token]) -> Bool {
  marks = run.filter(token => not token.is_gap())
  every at in marks.size - 3..marks.size { is_dot(marks, at) }
}

fn is_dot(run: [Token], at: Int) -> Bool { run.get(at)?.key == "." }
