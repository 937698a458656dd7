// Fits a rule's recommended wording into the place of a match.
import unicode
import ./ellipses
import ./letters { capitalized, first_char, is_all_capitals, is_capitalized, last_char }
import ./phrases { Match }
import ./sentences
import ./tokens { Token }

// What's being checked: a writer's prose, or a phrase on its own, such as a recommended wording.
pub type Source = prose | phrase

// A rule's wording to avoid, and one of those that it recommends.
pub data Swap { avoid: Str, prefer: Str }

// Returns what to write in the match's place, or none if that's what is there already. That happens
// with a rule that only changes capitals, since matching ignores those, and with one that only
// drops a full stop, where the sentence or an ellipsis needs it.
// `touching` has the offers for the match that ends where this one starts, if there is one.
pub fn fitted(swap: Swap, draft: [Token], place: Match, source: Source, touching: [Text]) -> Text? {
  require place.end <= draft.size

  // Whatever is put in is this rule's recommended wording.
  claim if result is some(replacement) { is_fitting_of(replacement, swap.prefer) }

  // A match is only passed over if it already reads that way. In a phrase, no stop is allowed for.
  claim if is_as_advised(swap, draft, place) { result is none }
  claim if result is none {
    is_as_advised(swap, draft, place)
      or (source == :prose and reads_as_advised(swap, draft, place, "."))
  }

  (before, after) = (draft[..place.start], draft[place.end..])
  written = tokens.join(draft[place.start..place.end])
  cased = with_capitals(swap, written, before)
  if tokens.are_spelled_alike(cased, written) { return none }

  stopped = if ellipses.starts_at(draft, place.end - 1) {
    try with_first_dot(cased, written)
  } else {
    try with_full_stop(cased, written, draft[place.start..place.end], after, source)
  }

  with_spaces(stopped, before, after, touching)
}

// Capitals that the writer added are carried over. Those that are in the rule's own wording, as in
// "ASAP", are carried over only to start a sentence. A digit can't show one, so there it's added.
fn with_capitals(swap: Swap, written: Str, before: [Token]) -> Text {
  claim is_casing_of(result, swap.prefer)

  if is_all_capitals(written) and not is_all_capitals(swap.avoid) {
    return unicode.upper(swap.prefer)
  }

  needs_capital = if is_capitalized(written) {
    not is_capitalized(swap.avoid)
      or sentences.starts_for_capital(before, counts_line: letters.has_small_letter(written))
  } else {
    letters.begins_with_digit(written) and sentences.starts_for_capital(before, counts_line: false)
  }

  if needs_capital { capitalized(swap.prefer) } else { swap.prefer }
}

// For a match that ends in the first dot of an ellipsis, which has to stay. Returns none if that
// dot is all that the wording would change.
fn with_first_dot(take wording: Text, written: Str) -> Text? {
  if is_written_with_stop(wording, written) { return none }
  if wording.ends_with(".") { wording } else { "{wording}." }
}

// Puts back an abbreviation's stop if it also ends the sentence. Returns none if that's what she
// wrote, though a phrase is still reported, so that editors see every rule that it breaks.
fn with_full_stop(
  take wording: Text,
  written: Str,
  matched: [Token],
  after: [Token],
  source: Source,
) -> Text? {
  needs_stop = matched.last()?.key == "."
    and not wording.ends_with(".")
    and not ellipses.ends_in_three_dots(matched)
    and sentences.ends_for_stop(after, counts_end: source == :prose)

  if not needs_stop { return wording }
  if not is_written_with_stop(wording, written) { return "{wording}." }
  if source == :prose { none } else { wording }
}

fn is_written_with_stop(wording: Str, written: Str) -> Bool {
  tokens.are_spelled_alike("{wording}.", written)
}

// A word that replaces a sign needs room, as when "5%" becomes "5 per cent".
fn with_spaces(wording: Str, before: [Token], after: [Token], touching: [Text]) -> Text {
  follows_word = before.last()?.is_word() == true
    or touching.any(offer => unicode.is_word_char(last_char(offer)))
  opening = gap(follows_word, first_char(wording))
  closing = gap(after.first()?.is_word() == true, last_char(wording))
  "{opening}{wording}{closing}"
}

fn gap(touches_word: Bool, edge: Char) -> Literal {
  if touches_word and unicode.is_word_char(edge) { " " } else { "" }
}

// ## What the claims say

// It differs from `prefer` at most by its capitals, a full stop, and a space on each side.
pub spec fn is_fitting_of(replacement: Str, prefer: Str) -> Bool {
  any wording: Text {
    is_casing_of(wording, prefer)
      and (is_spaced(replacement, wording) or is_spaced(replacement, wording + "."))
  }
}

spec fn is_casing_of(wording: Str, prefer: Str) -> Bool {
  wording == prefer or wording == capitalized(prefer) or wording == unicode.upper(prefer)
}

spec fn is_spaced(text: [u8], core: [u8]) -> Bool {
  text == core or text == " " + core or text == core + " " or text == " " + core + " "
}

// The match is the recommended wording already, apart from any first dot of an ellipsis.
pub spec fn is_as_advised(swap: Swap, draft: [Token], place: Match) -> Bool {
  reads_as_advised(swap, draft, place, "")
    or (ellipses.starts_at(draft, place.end - 1) and reads_as_advised(swap, draft, place, "."))
}

// The match is spelled as the recommended wording would be in its place, followed by `ending`.
// Only claims use this. It isn't a spec function, since it builds text.
pub fn reads_as_advised(swap: Swap, draft: [Token], place: Match, ending: Str) -> Bool {
  if place.end > draft.size { return false }
  written = tokens.join(draft[place.start..place.end])
  tokens.are_spelled_alike(with_capitals(swap, written, draft[..place.start]) + ending, written)
}
