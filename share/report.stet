// What a check found in a draft, and the corrected copy that follows from it.
import ./articles
import ./ellipses
import ./phrases { Match }
import ./tokens { Token }
import ./word_list { Rule }

// A match that the writer is shown. `offset` is where it starts in the draft, in bytes. `offers`
// has each of the rule's recommended wordings, fitted to that place. `article` is an "a" or "an"
// that comes straight before it, and that its correction may change.
pub data Finding {
  offset: Size,
  place: Match,
  rule: Rule,
  written: Text,
  offers: List<Text>,
  is_quoted: Bool,
  article: Token?,
}

// The writer keeps a match as she wrote it, or picks the offer at this position.
pub type Choice = kept | picked(Size)

// By each finding's offset.
pub type Choices = Map<Size, Choice>

// No one correction is always right here, so it's for the writer to decide.
pub fn Finding.waits(self) -> Bool { @is_quoted or @offers.size != 1 }

pub fn Finding.still_waits(self, choices: Choices) -> Bool { @waits() and not choices.has(@offset) }

// Returns none if the match stays as it was written.
pub fn Finding.replacement(self, choices: Choices) -> Text? {
  match choices.get(@offset) {
    some(:kept) => none
    some(:picked(index)) => @offers[index]
    none => if @waits() { none } else { @offers[0] }
  }
}

// Returns none if the match has no article, or that stays as it was written.
pub fn Finding.new_article(self, choices: Choices) -> Text? {
  articles.suited(try @article, @written, try @replacement(choices))
}

// Where its article is, if it has one, with one token of white space between them. The claims use
// this, and the code uses articles.position_before, so that a slip in either fails a proof.
pub spec fn Finding.article_position(self) -> Int { @place.start - 2 }

// The first token that its correction could change.
spec fn Finding.first(self) -> Int {
  if @article is none { @place.start } else { @article_position() }
}

// Neither the match nor its article is among the tokens from `start` up to `end`.
pub spec fn Finding.is_clear_of(self, start: Int, end: Int) -> Bool {
  (@place.end <= start or end <= @place.start)
    and (@article is none or not (start <= @article_position() < end))
}

// The position of the match's first token, or of its article while that's changed.
pub fn Finding.marked_start(self, choices: Choices) -> Int {
  if @new_article(choices) is none { @place.start } else { articles.position_before(@place) }
}

pub type Report {
  pub readonly draft: List<Token>,
  pub readonly findings: List<Finding>,
  pub readonly protected: List<Match>,  // each place where an exception occurs
}
  claim are_in_order(@findings, @draft.size)

// The findings lie within a draft of this many tokens, one after another, with their articles.
pub spec fn are_in_order(findings: [Finding], token_count: Int) -> Bool {
  every later in 0..findings.size {
    0 <= findings[later].first()
      and findings[later].place.end <= token_count
      and every earlier in 0..later { findings[earlier].place.end <= findings[later].first() }
  }
}

pub fn Report.new(
  take draft: List<Token>,
  take findings: List<Finding>,
  take protected: List<Match>,
) -> Report {
  proved require are_in_order(findings, draft.size)

  Report { draft, findings, protected }
}

// Returns each rule that has a finding, once.
pub fn Report.rules(self) -> List<Rule> {
  claim every finding in @findings {
    any rule in result { rule.id == finding.rule.id }
  }

  claim every rule in result {
    any finding in @findings { finding.rule == rule }
  }

  Map.of(@findings, finding => (finding.rule.id, finding.rule)).values()
}

// Returns the position of the finding that has this offset in its mark, or at its end.
pub fn Report.finding_at(self, offset: Int, choices: Choices) -> Size? {
  @findings.find_last_where(finding => {
    offset <= finding.offset + finding.written.size
      and @draft[finding.marked_start(choices)].start <= offset
  })
}

// Returns each exception that occurs, once, as the draft has it.
pub fn Report.protected_phrases(self) -> List<Text> {
  claim result.is_empty() == @protected.is_empty()

  places = Map.of(@protected, place => (place.phrase, place)).values()
  places.map(place => tokens.join(@draft[place.start..place.end]))
}

// As in a word processor, a word is whatever lies between spaces.
pub fn Report.word_count(self) -> Int {
  var count = 0
  for at, token in @draft {
    if not token.is_gap() and (at == 0 or @draft[at - 1].is_gap()) { count += 1 }
  }

  count
}

pub fn Report.waiting_count(self, choices: Choices) -> Int {
  @findings.count(finding => finding.still_waits(choices))
}

pub fn Report.corrected(self, choices: Choices = Map()) -> Text {
  claim result == joined(@corrected_tokens(choices))

  @corrected_tokens(choices).join("")
}

// Returns what each of the draft's tokens becomes. A replacement stands in for its match's first
// token, and the rest become empty.
pub fn Report.corrected_tokens(self, choices: Choices) -> List<Text> {
  claim result.size == @draft.size
  claim every at, token in @draft {
    result[at] == token.text or any finding in @findings {
      (finding.place.start <= at < finding.place.end and finding.replacement(choices) is not none)
        or (at == finding.article_position() and finding.new_article(choices) is not none)
    }
  }

  claim every finding in @findings {
    if finding.new_article(choices) is some(article) {
      result[finding.article_position()] == article
    }
  }

  claim every finding in @findings {
    if finding.replacement(choices) is some(wording) {
      is_replaced(@draft, finding.place, wording, result)
    }
  }

  var texts = @draft.map(token => token.text)

  // This goes backwards, since a replacement depends on what the text after it becomes.
  for finding in reverse @findings {
    wording = finding.replacement(choices) else continue
    replacement = if ellipses.starts_at(@draft, finding.place.end - 1) {
      wording
    } else {
      sharing_stop(wording, texts[finding.place.end..])
    }

    for at in finding.place.start..finding.place.end {
      texts[at] = if at == finding.place.start { replacement } else { "" }
    }

    if finding.new_article(choices) is some(article) {
      texts[articles.position_before(finding.place)] = article
    }
  }

  texts
}

// The match's tokens have become this replacement, and nothing more. If the match had the
// first dot of an ellipsis, the other two don't serve for that one.
pub spec fn is_replaced(draft: [Token], place: Match, replacement: Str, texts: [Text]) -> Bool {
  place.end <= texts.size
    and if ellipses.starts_at(draft, place.end - 1) {
      texts[place.start] == replacement
    } else {
      stands_for(texts[place.start], replacement, texts[place.end..])
    }
    and every at in place.start + 1..place.end { texts[at] == "" }
}

// `text` is the whole replacement, but for a last full stop that the rest of the copy begins with.
spec fn stands_for(text: Str, replacement: Str, rest: [Text]) -> Bool {
  if replacement.ends_with(".") and joined(rest).starts_with(".") {
    text + "." == replacement
  } else {
    text == replacement
  }
}

// A full stop that comes straight after a replacement serves as its own too.
fn sharing_stop(replacement: Str, rest: [Text]) -> Text {
  claim stands_for(result, replacement, rest)

  stem = replacement.strip_suffix(".") else return replacement
  next = rest.first_where(text => text != "") else return replacement
  if next.starts_with(".") { stem } else { replacement }
}

// The tokens from `start` up to `end` have the same bytes in `text` and in the corrected copy,
// where they come between what becomes of the tokens on each side.
pub spec fn Report.leaves_alone(self, text: Str, choices: Choices, start: Int, end: Int) -> Bool {
  0 <= start <= end <= @draft.size
    and if @corrected_tokens(choices) returns texts and @corrected(choices) returns copied {
      stretch = tokens.text_of(@draft[start..end])
      text == tokens.text_of(@draft[..start]) + stretch + tokens.text_of(@draft[end..])
        and copied == joined(texts[..start]) + stretch + joined(texts[end..])
    }
}

// Any stretch of the text that's clear of the matches and their changed articles, or has only
// matches that are kept or still wait, is copied as it is.
pub proof fn only_matches_change(
  checked: Report,
  text: Str,
  choices: Choices,
  start: Int,
  end: Int,
) {
  require tokens.text_of(checked.draft) == text

  spec is_clear = every finding in checked.findings {
    finding.replacement(choices) is none
      or (max(start, finding.place.start) >= min(end, finding.place.end)
        and (finding.new_article(choices) is none
          or not (start <= finding.article_position() < end)))
  }

  claim if 0 <= start <= end <= checked.draft.size and is_clear {
    checked.leaves_alone(text, choices, start, end)
  }

  if 0 <= start <= end <= checked.draft.size
      and is_clear
      and checked.corrected_tokens(choices) returns texts {
    prove every at in start..end { texts[at] == checked.draft[at].text }
    prove joined(texts[start..end]) == tokens.text_of(checked.draft[start..end])
    prove joined(texts) == joined(texts[..start]) + joined(texts[start..end]) + joined(texts[end..])
  }
}

spec fn joined(texts: [Text]) -> [u8] { texts.flat_map(text => text.bytes) }
