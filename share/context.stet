// Judges a rule's match by the text that it lies in, since having the same keys isn't enough.
import unicode
import ./addresses
import ./articles
import ./dividers { is_divider }
import ./ellipses
import ./letters { is_capitalized, joins_initials }
import ./phrases { Match }
import ./punctuation { is_closing_bracket }
import ./tokens { Token }

pub type Context { pub readonly draft: [Token], continues_address: List<Bool> }

pub fn Context.new(draft: [Token]) -> Context {
  Context { draft, continues_address: addresses.continuations(draft) }
}

// `wording` is the rule's, which occurs at this place.
pub fn Context.allows(self, place: Match, wording: Str) -> Bool {
  not @draft[place.start..place.end].any(is_divider)
    and not crosses_heading(@draft, place, wording)
    and not is_joined_ending(@draft, place.start)
    and not cuts_initials(@draft, place)
    and not @cuts_address(place)
    and not starts_inside_ellipsis(@draft, place)
}

// An address's path may end in "(a", which is then no word of its own.
pub fn Context.has_article_at(self, at: Int) -> Bool {
  articles.is_at(@draft, at) and not @continues_address[at]
}

fn Context.cuts_address(self, place: Match) -> Bool {
  @continues_address[place.start] or @continues_address.get(place.end) == true
}

// A line in the match begins with a capital that the wording doesn't have there, so the line above
// it is taken for a heading.
fn crosses_heading(draft: [Token], place: Match, wording: Str) -> Bool {
  for at in place.start + 1..place.end {
    if ends_line(draft[..at]) and is_capitalized(tokens.join(draft[at..place.end])) {
      rest_of_wording = tokens.join(tokens.split(tokens.tidy(wording))[at - place.start..])
      if not is_capitalized(rest_of_wording) { return true }
    }
  }

  false
}

// A line that's wrapped at a word's hyphen goes on, even where the break stands for a space.
fn ends_line(run: [Token]) -> Bool {
  if run is [.., word, hyphen, _] and word.kind == :word and hyphen.key == "-" { return false }
  run.last() is some(gap) and gap.kind == :space and gap.text.has('\n')
}

// These are the five that tokens.stet splits from a word, and "m" and "t", which it doesn't. Those
// two are still tokens of their own after a sign, or where the apostrophe is a ‘, as in "can‘t".
const endings: [Str] = ["s", "d", "ll", "re", "ve", "m", "t"]

// The token at `at` is an ending, such as the "re" of "we're". The word before its apostrophe may
// end in signs, as "U.S." does.
fn is_joined_ending(draft: [Token], at: Int) -> Bool {
  draft.get(at - 1)?.key == "'"
    and endings.has(unicode.split_prefix_where(draft[at].key, unicode.is_word_char).0)
    and draft[..at - 1].last_where(token => not may_end_name(token))?.is_word() == true
}

fn may_end_name(token: Token) -> Bool {
  token.key is "." | "!" | "?" | "\"" | "%" | "+" | "#"
    or is_closing_bracket(token)
    or token.text is "®" | "™"
}

// The match has some of the single letters that are joined by stops, and not the rest.
fn cuts_initials(draft: [Token], place: Match) -> Bool {
  [place.start - 1, place.start, place.end - 1, place.end].any(stop => {
    joins_initials(draft, stop) and place.has(stop - 1) != place.has(stop + 1)
  })
}

// Such a match could take the dots that an abbreviation before it has to leave.
fn starts_inside_ellipsis(draft: [Token], place: Match) -> Bool {
  ellipses.starts_at(draft, place.start - 1) or ellipses.starts_at(draft, place.start - 2)
}
