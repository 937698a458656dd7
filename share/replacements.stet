// Fits a rule's recommended wording into the place of a match.
import unicode
import ./ellipses
import ./letters { capitalized, first_char, is_all_capitals, is_capitalized, last_char }
import ./phrases { Match }
import ./sentences
import ./tokens { Token }

// What's being checked: a writer's prose, or a phrase on its own, such as a recommended wording.
pub type Source = prose | phrase

// A rule's wording to avoid, and one of those that it recommends.
pub data Swap { avoid: Str, prefer: Str }

// Returns what to write in the match's place, or none if that's what is there already. That happens
// with a rule that only changes capitals, since matching ignores those, and with one that only
// drops a full stop, where the sentence or an ellipsis needs it.
// `touching` has the offers for the match that ends where this one starts, if there is one.
pub fn fitted(swap: Swap, draft: [Token], place: Match, source: Source, touching: [Text]) -> Text? {
  require place.end <= draft.size

  // Whatever is put in is this rule's recommended wording.
  claim if result is some(replacement) { is_fitting_of(replacement, swap.prefer) }

  // A match is only passed over if it already reads that way. In a phrase, no stop is allowed for.
  claim if is_as_advised(swap, draft, place) { result is none }
  claim if result is none {
    is_as_advised(swap, draft, place)
      or (source == :prose and reads_as_advised(swap, draft, place, "."))
  }

  (before, after) = (draft[..place.start], draft[place.end..])
  written = tokens.join(draft[place.start..place.end])
  var wording = with_capitals(swap, written, before)
  if tokens.are_spelled_alike(wording, written) { return none }

  drops_stop = draft[place.end - 1].key == "." and not wording.ends_with(".")
  if ellipses.starts_at(draft, place.end - 1) {
    if tokens.are_spelled_alike("{wording}.", written) { return none }
    if drops_stop { wording.add(".") }
  } else if drops_stop
      and not ellipses.ends_in_three_dots(draft[place.start..place.end])
      and sentences.ends_for_stop(after, counts_end: source == :prose) {
    if not tokens.are_spelled_alike("{wording}.", written) {
      wording.add(".")
    } else if source == :prose {
      return none  // A phrase is still reported, so that editors see every rule that it breaks.
    }
  }

  // A word that replaces a sign needs room, as when "5%" becomes "5 per cent".
  follows_word = before.last()?.is_word() == true
    or touching.any(offer => unicode.is_word_char(last_char(offer)))
  opening = gap(follows_word, first_char(wording))
  closing = gap(after.first()?.is_word() == true, last_char(wording))
  "{opening}{wording}{closing}"
}

// It differs from `prefer` at most by its capitals, a full stop, and a space on each side.
pub spec fn is_fitting_of(replacement: Str, prefer: Str) -> Bool {
  any wording: Text {
    is_casing_of(wording, prefer)
      and (is_spaced(replacement, wording) or is_spaced(replacement, wording + "."))
  }
}

spec fn is_casing_of(wording: Str, prefer: Str) -> Bool {
  wording == prefer or wording == capitalized(prefer) or wording == unicode.upper(prefer)
}

spec fn is_spaced(text: [u8], core: [u8]) -> Bool {
  text == core or text == " " + core or text == core + " " or text == " " + core + " "
}

// The match is the recommended wording already, apart from any first dot of an ellipsis.
pub spec fn is_as_advised(swap: Swap, draft: [Token], place: Match) -> Bool {
  reads_as_advised(swap, draft, place, "")
    or (ellipses.starts_at(draft, place.end - 1) and reads_as_advised(swap, draft, place, "."))
}

// The match is spelled as the recommended wording would be in its place, followed by `ending`.
// Only claims use this. It isn't a spec function, since it builds text.
pub fn reads_as_advised(swap: Swap, draft: [Token], place: Match, ending: Str) -> Bool {
  if place.end > draft.size { return false }
  written = tokens.join(draft[place.start..place.end])
  tokens.are_spelled_alike(with_capitals(swap, written, draft[..place.start]) + ending, written)
}

fn gap(touches_word: Bool, edge: Char) -> Literal {
  if touches_word and unicode.is_word_char(edge) { " " } else { "" }
}

// Capitals that the writer added are carried over. Those that are in the rule's own wording, as in
// "ASAP", are carried over only to start a sentence. A digit can't show one, so there it's added.
fn with_capitals(swap: Swap, written: Str, before: [Token]) -> Text {
  claim is_casing_of(result, swap.prefer)

  if is_all_capitals(written) and not is_all_capitals(swap.avoid) {
    return unicode.upper(swap.prefer)
  }

  needs_capital = if is_capitalized(written) {
    not is_capitalized(swap.avoid)
      or sentences.starts_for_capital(before, counts_line: letters.has_small_letter(written))
  } else {
    letters.begins_with_digit(written) and sentences.starts_for_capital(before, counts_line: false)
  }

  if needs_capital { capitalized(swap.prefer) } else { swap.prefer }
}
