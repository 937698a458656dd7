// Remembers where each edit to a text was made. The browser doesn't say where an Undo or a Redo
// was, and it may leave the caret at either end of one.
import fnv
import ./offsets { Untouched }

pub type Direction = undo | redo

// `untouched` is about the edit that led here from the version before.
data Version { fingerprint: (Int, u32), untouched: Untouched }

const all_replaced = Untouched { head: 0, tail: 0 }

// The text is the version at `current`, and the later ones have been undone.
pub type History { versions: List<Version>, current: Int }

pub fn History.new() -> History {
  History {
    versions: [Version { fingerprint: fingerprint(""), untouched: all_replaced }],
    current: 0,
  }
}

pub fn History.record(edit self, text: Str, untouched: Untouched) {
  @current += 1
  @versions.truncate(@current)
  @versions.push(Version { fingerprint: fingerprint(text), untouched })
}

// Goes to the nearest other version that has this text, which may be several edits away. Returns
// what they all left alone.
pub fn History.retrace(edit self, text: Str, direction: Direction) -> Untouched {
  (sought, nothing_replaced) = (fingerprint(text), Untouched { head: text.size, tail: text.size })
  var at = @current, untouched = nothing_replaced
  while at == @current or @versions[at].fingerprint != sought {
    next = if direction == :undo { at - 1 } else { at + 1 }
    version = @versions.get(next) else {
      @record(text, all_replaced)
      return all_replaced
    }

    // Edits that cancel out are no part of this step.
    untouched = if version.fingerprint == @versions[@current].fingerprint {
      nothing_replaced
    } else {
      in_both(untouched, @versions[max(at, next)].untouched)
    }

    at = next
  }

  @current = at
  untouched
}

fn in_both(first: Untouched, second: Untouched) -> Untouched {
  Untouched { head: min(first.head, second.head), tail: min(first.tail, second.tail) }
}

fn fingerprint(text: Str) -> (Int, u32) { (text.size, fnv.hash_32(text)) }
