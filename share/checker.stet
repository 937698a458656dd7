// Checks a draft against the word list. This runs in the writer's browser, so that her draft never
// has to leave it.
import ./articles
import ./context { Context }
import ./dividers { is_divider }
import ./overlaps
import ./phrases { Match, Phrases }
import ./protection { Exceptions }
import ./quotations
import ./replacements { Source, Swap }
import ./report { Choices, Finding, Report }
import ./tokens { Token }
import ./word_list { Rule, WordList }

pub type Checker {
  rules: List<Rule>,
  wordings: Phrases,                    // each rule's wording to avoid
  recommended: List<List<List<Text>>>,  // for each rule, its recommended wordings' keys
  exceptions: Exceptions,
}
  // A match's position in these lists is its rule's.
  claim @wordings.all == @rules.map(rule => tokens.keys(rule.advice.avoid))
  claim @wordings.lengths == @rules.map(rule => tokens.length(rule.advice.avoid))
  claim @recommended == @rules.map(rule => rule.advice.prefer.map(it => tokens.keys(it)))

pub fn Checker.new(list: WordList) -> Checker {
  claim result.rules == list.rules
  claim result.wordings.all == list.rules.map(rule => tokens.keys(rule.advice.avoid))
  claim result.exceptions.plain.all == list.exceptions.map(it => tokens.keys(it.phrase))
  claim result.exceptions.footnoted
    == list.exceptions.map(it => protection.footnoted_keys(it.phrase))

  Checker {
    rules: list.rules,
    wordings: Phrases(list.rules.map(rule => Text(rule.advice.avoid))),
    recommended: list.rules.map(rule => rule.advice.prefer.map(it => tokens.keys(it))),
    exceptions: Exceptions(list.exceptions.map(exception => Text(exception.phrase))),
  }
}

pub fn Checker.check(self, text: Str, source: Source = :prose) -> Report {
  claim tokens.text_of(result.draft) == text

  // No finding touches an exception, with or without a footnote, and nor does its article.
  claim every phrase in @exceptions.plain.all {
    every start: Size {
      if phrases.occurs_at(result.draft.map(token => token.key), start, phrase)
          and phrase.size > 0 {
        every finding in result.findings { finding.is_clear_of(start, start + phrase.size) }
      }
    }
  }

  claim every phrase in @exceptions.footnoted {
    every start: Size {
      if protection.occurs_footnoted_at(result.draft.map(token => token.key), start, phrase) {
        every finding in result.findings { finding.is_clear_of(start, start + phrase.size) }
      }
    }
  }

  claim every found: Match {
    if @exceptions.is_wrapped_match(result.draft, found) {
      every finding in result.findings { finding.is_clear_of(found.start, found.end) }
    }
  }

  claim result.protected.is_empty() == not @has_exception_in(text)

  // The findings are the winning matches, apart from those that already read as their rules advise.
  spec draft_keys = result.draft.map(token => token.key)
  spec won = @winning_matches(Context(result.draft), draft_keys, result.protected)
  claim result.draft == tokens.split(text)
    and result.protected == @exceptions.places_in(result.draft)
  claim @are_winners(Context(result.draft), draft_keys, won)
  claim every finding in result.findings {
    won.has(finding.place) and @is_right(result.draft, finding)
  }

  claim every place in won {
    result.findings.any(finding => finding.place == place)
      or @needs_no_change(result.draft, place, source)
  }

  claim every finding in result.findings {
    has_its_article(Context(result.draft), finding, result.protected, result.findings)
  }

  draft = tokens.split(text)
  keys = draft.map(token => token.key)
  protected = @exceptions.places_in(draft)
  setting = Context(draft)
  findings = @findings_at(setting, @winning_matches(setting, keys, protected), protected, source)
  Report(draft, findings, protected)
}

fn Checker.findings_at(
  self,
  setting: Context,
  winners: [Match],
  protected: [Match],
  source: Source,
) -> List<Finding> {
  proved require every later in 0..winners.size {
    every earlier in 0..later { winners[earlier].end <= winners[later].start }
  }

  claim report.are_in_order(result, setting.draft.size)
  claim every finding in result {
    winners.has(finding.place)
      and @is_right(setting.draft, finding)
      and has_its_article(setting, finding, protected, result)
  }

  claim every place in winners {
    result.any(finding => finding.place == place) or @needs_no_change(setting.draft, place, source)
  }

  draft = setting.draft
  quoted = quotations.covered(draft)
  var findings = List<Finding>()
  for done, place in winners {
    invariant report.are_in_order(findings, draft.size)
    invariant every finding in findings { winners[..done].has(finding.place) }
    invariant every finding in findings { @is_right(draft, finding) }
    invariant every finding in findings { has_its_article(setting, finding, protected, findings) }
    invariant every earlier in winners[..done] {
      findings.any(finding => finding.place == earlier) or @needs_no_change(draft, earlier, source)
    }

    is_quoted = quoted[place.start..place.end].has(true)
    article = free_article(setting, place, protected, findings)
    if @finding(draft, place, is_quoted, article, source, findings) is some(finding) {
      findings.push(finding)
    }
  }

  findings
}

// An exception is never altered, and another match only becomes its own wording. So an article
// that's in either isn't this match's to change.
fn free_article(setting: Context, place: Match, protected: [Match], earlier: [Finding]) -> Token? {
  at = place.start - 2
  is_free = setting.has_article_at(at)
    and (earlier.last()?.place.end else 0) <= at
    and not protected.any(it => it.has(at))

  if is_free { setting.draft[at] } else { none }
}

// Returns none if the match already reads as one of its rule's wordings would.
fn Checker.finding(
  self,
  draft: [Token],
  place: Match,
  is_quoted: Bool,
  take article: Token?,
  source: Source,
  earlier: [Finding],
) -> Finding? {
  proved require is_quoted == quotations.has_some_of(draft, place)

  claim if result is some(found) {
    found.place == place and found.article == article and @is_right(draft, found)
  } else {
    @needs_no_change(draft, place, source)
  }

  rule = @rules[place.phrase]
  touching: [Text] = if earlier.last() is some(last) and last.place.end == place.start {
    last.offers
  } else {
    []
  }

  var offers = List<Text>()
  for prefer in rule.advice.prefer {
    swap = Swap { avoid: rule.advice.avoid, prefer }
    offers.push(try replacements.fitted(swap, draft, place, source, touching))
  }

  written = tokens.join(draft[place.start..place.end])
  Finding { offset: draft[place.start].start, place, rule, written, offers, is_quoted, article }
}

// The finding has its match's own rule and text, and offers each of that rule's wordings, in
// order. None of them is there already.
spec fn Checker.is_right(self, draft: [Token], finding: Finding) -> Bool {
  Finding { offset, place, rule, written, offers, is_quoted, .. } = finding
  @rules.get(place.phrase) == rule
    and place.end <= draft.size
    and offset == draft[place.start].start
    and written == tokens.text_of(draft[place.start..place.end])
    and is_quoted == quotations.has_some_of(draft, place)
    and offers.size == rule.advice.prefer.size
    and every i, prefer in rule.advice.prefer {
      replacements.is_fitting_of(offers[i], prefer)
        and not replacements.is_as_advised(Swap { avoid: rule.advice.avoid, prefer }, draft, place)
    }
}

// The finding has the article before its match, unless that's in an exception, or another match has
// it or the spaces after it.
spec fn has_its_article(
  setting: Context,
  finding: Finding,
  protected: [Match],
  findings: [Finding],
) -> Bool {
  at = finding.place.start - 2
  is_taken = any place in protected { place.has(at) }
    or any other in findings { other.place.has(at) or other.place.has(at + 1) }

  if setting.has_article_at(at) and not is_taken {
    finding.article == setting.draft[at]
  } else {
    finding.article is none
  }
}

spec fn Checker.needs_no_change(self, draft: [Token], place: Match, source: Source) -> Bool {
  @rules.get(place.phrase) is some(rule) and any prefer in rule.advice.prefer {
    swap = Swap { avoid: rule.advice.avoid, prefer }
    replacements.is_as_advised(swap, draft, place)
      or (source == :prose and replacements.reads_as_advised(swap, draft, place, "."))
  }
}

pub spec fn Checker.has_exception_in(self, text: Str) -> Bool {
  @exceptions.hold_anywhere_in(tokens.split(text))
}

// Returns the rules that could never apply if this phrase were an exception.
pub fn Checker.rules_containing(self, phrase: Str) -> List<Rule> {
  sought = Exceptions([phrase])
  var found = List<Rule>()
  for i, wording in @wordings.all {
    if not sought.find_in(wording).is_empty() { found.push(@rules[i]) }
  }

  found
}

// ## Which matches win

// A rule's wording occurs here, clear of every exception, not inside its own advice, and in a place
// that allows it.
spec fn Checker.takes_part(self, setting: Context, keys: [Text], found: Match) -> Bool {
  @wordings.is_match(keys, found)
    and every other: Match {
      not (@exceptions.holds_at(setting.draft, other) and found.overlaps(other))
    }
    and not @has_own_advice_around(keys, found)
    and @suits_context(setting, found)
}

// One of the rule's recommended wordings is longer than the match, and occurs around it.
spec fn Checker.has_own_advice_around(self, keys: [Text], found: Match) -> Bool {
  @recommended.get(found.phrase) is some(wordings)
    and any advised in wordings { occurs_around(keys, found, advised) }
}

spec fn occurs_around(keys: [Text], found: Match, advised: [Text]) -> Bool {
  advised.size > found.end - found.start and any start in 0..=found.start {
    found.end <= start + advised.size and phrases.occurs_at(keys, start, advised)
  }
}

// The winners take part and don't overlap, and every other match that takes part has lost to one.
spec fn Checker.are_winners(self, setting: Context, keys: [Text], winners: [Match]) -> Bool {
  every later in 0..winners.size {
    @takes_part(setting, keys, winners[later])
      and every earlier in 0..later { winners[earlier].end <= winners[later].start }
  }
    and every found: Match {
      if @takes_part(setting, keys, found) {
        any winner in winners { overlaps.prevails(winner, found) }
      }
    }
}

fn Checker.winning_matches(
  self,
  setting: Context,
  keys: [Text],
  protected: [Match],
) -> List<Match> {
  // Each winner is a rule's wording, clear of every exception and of the other winners.
  claim every winner in result {
    @wordings.is_match(keys, winner)
      and not protected.any(it => winner.overlaps(it))
      and not @has_own_advice_around(keys, winner)
      and @suits_context(setting, winner)
  }

  claim every later in 0..result.size {
    every earlier in 0..later { result[earlier].end <= result[later].start }
  }

  // A match only loses to one that's longer, or as long and no later.
  claim every found: Match {
    if @wordings.is_match(keys, found)
        and not protected.any(it => found.overlaps(it))
        and not @has_own_advice_around(keys, found)
        and @suits_context(setting, found) {
      any winner in result { overlaps.prevails(winner, found) }
    }
  }

  overlaps.winners(@wordings.find_in(keys).filter(found => {
    @is_contender(keys, protected, found) and @suits_context(setting, found)
  }))
}

fn Checker.suits_context(self, setting: Context, found: Match) -> Bool {
  setting.allows(found, @rules[found.phrase].advice.avoid)
}

fn Checker.is_contender(self, keys: [Text], protected: [Match], found: Match) -> Bool {
  not protected.any(it => found.overlaps(it)) and not @is_inside_own_advice(keys, found)
}

// Without this, a rule that turns "Covid" into "Covid-19" would turn that into "Covid-19-19".
fn Checker.is_inside_own_advice(self, keys: [Text], found: Match) -> Bool {
  claim result == @has_own_advice_around(keys, found)

  wordings = @recommended.get(found.phrase) else return false
  wordings.any(advised => is_inside(keys, found, advised))
}

fn is_inside(keys: [Text], found: Match, advised: [Text]) -> Bool {
  claim result == occurs_around(keys, found, advised)

  extra = advised.size - (found.end - found.start)
  if extra <= 0 { return false }
  for lead in 0..=extra {
    if phrases.occurs_at(keys, found.start - lead, advised) { return true }
  }

  false
}

// ## What a writer can rely on

// If a match is longer than all that overlap it, she's shown it with its own rule, unless it needs
// no change. Either way she's shown none of the others.
pub proof fn longest_phrase_wins(checker: Checker, text: Str, longest: Match) {
  claim if checker.check(text) returns checked
      and checker.is_longest(
        Context(checked.draft),
        checked.draft.map(token => token.key),
        longest,
      ) {
    is_shown = any finding in checked.findings { finding.place == longest }
    (is_shown or checker.needs_no_change(checked.draft, longest, :prose))
      and every finding in checked.findings {
        if finding.place.overlaps(longest) {
          finding.place == longest and checker.rules.get(longest.phrase) == finding.rule
        }
      }
  }
}

spec fn Checker.is_longest(self, setting: Context, keys: [Text], found: Match) -> Bool {
  @takes_part(setting, keys, found) and every other: Match {
    if @takes_part(setting, keys, other) and other.overlaps(found) {
      other == found or other.length < found.length
    }
  }
}

// Wherever an exception's phrase occurs in a draft, the corrected copy has those tokens just as
// they were written, whatever the rules are and whatever the writer has picked or kept.
pub proof fn exceptions_are_never_altered(
  list: WordList,
  text: Str,
  choices: Choices,
  index: Size,
  start: Size,
) {
  require index < list.exceptions.size

  claim if tokens.keys(list.exceptions[index].phrase) returns phrase
      and Checker(list) returns checker
      and checker.check(text) returns checked
      and checked.corrected_tokens(choices) returns corrected
      and phrases.occurs_at(checked.draft.map(token => token.key), start, phrase) {
    every at in start..start + phrase.size { corrected[at] == checked.draft[at].text }
      and checked.leaves_alone(text, choices, start, start + phrase.size)
  }

  if tokens.keys(list.exceptions[index].phrase) returns phrase
      and Checker(list) returns checker
      and checker.check(text) returns checked {
    report.only_matches_change(checked, text, choices, start, start + phrase.size)
  }
}

// The same holds where it has a footnote's number.
pub proof fn footnoted_exceptions_are_never_altered(
  list: WordList,
  text: Str,
  choices: Choices,
  index: Size,
  start: Size,
) {
  require index < list.exceptions.size

  claim if protection.footnoted_keys(list.exceptions[index].phrase) returns phrase
      and Checker(list) returns checker
      and checker.check(text) returns checked
      and checked.corrected_tokens(choices) returns corrected
      and protection.occurs_footnoted_at(checked.draft.map(token => token.key), start, phrase) {
    every at in start..start + phrase.size { corrected[at] == checked.draft[at].text }
      and checked.leaves_alone(text, choices, start, start + phrase.size)
  }

  if protection.footnoted_keys(list.exceptions[index].phrase) returns phrase
      and Checker(list) returns checker
      and checker.check(text) returns checked {
    report.only_matches_change(checked, text, choices, start, start + phrase.size)
  }
}

// And it holds where a line is wrapped at a space that follows one of its hyphens.
pub proof fn wrapped_exceptions_are_never_altered(
  checker: Checker,
  text: Str,
  choices: Choices,
  place: Match,
) {
  claim if checker.check(text) returns checked
      and checked.corrected_tokens(choices) returns corrected
      and checker.exceptions.is_wrapped_match(checked.draft, place) {
    every at in place.start..place.end { corrected[at] == checked.draft[at].text }
      and checked.leaves_alone(text, choices, place.start, place.end)
  }

  if checker.check(text) returns checked {
    report.only_matches_change(checked, text, choices, place.start, place.end)
  }
}

// If a match's rule has several wordings or none, or any of it is in a quotation, then it's copied
// just as she wrote it, unless she has picked a wording for it.
pub proof fn waiting_matches_are_left_alone(
  checker: Checker,
  text: Str,
  choices: Choices,
  finding: Finding,
) {
  claim if checker.check(text) returns checked
      and checked.findings.has(finding)
      and is_for_the_writer(checked.draft, finding)
      and choices.get(finding.offset) is not some(:picked(_)) {
    checked.leaves_alone(text, choices, finding.place.start, finding.place.end)
  }

  if checker.check(text) returns checked {
    report.only_matches_change(checked, text, choices, finding.place.start, finding.place.end)
  }
}

spec fn is_for_the_writer(draft: [Token], finding: Finding) -> Bool {
  finding.rule.advice.prefer.size != 1 or quotations.has_some_of(draft, finding.place)
}

// A match becomes the wording that she picked. One that isn't hers to decide becomes its rule's
// only wording, unless she keeps it.
pub proof fn matches_become_their_wordings(
  checker: Checker,
  text: Str,
  choices: Choices,
  finding: Finding,
  index: Size,
) {
  claim if checker.check(text) returns checked
      and checked.corrected_tokens(choices) returns corrected
      and checked.findings.has(finding)
      and finding.rule.advice.prefer.get(index) is some(wording)
      and (choices.get(finding.offset) == :picked(index)
        or not (choices.has(finding.offset) or is_for_the_writer(checked.draft, finding))) {
    replacements.is_fitting_of(finding.offers[index], wording)
      and report.is_replaced(checked.draft, finding.place, finding.offers[index], corrected)
  }
}

// Outside the matches, only an "a" or an "an" ever changes, and only into the other one. Just
// spaces lie between it and a match that's corrected.
pub proof fn articles_change_only_with_their_corrections(
  checker: Checker,
  text: Str,
  choices: Choices,
  at: Size,
) {
  claim if checker.check(text) returns checked
      and checked.corrected_tokens(choices) returns corrected
      and checked.draft.get(at) is some(token)
      and corrected[at] != token.text
      and not checked.findings.any(finding => finding.place.has(at)) {
    ((token.key == "a" and corrected[at] is "an" | "An" | "AN")
        or (token.key == "an" and corrected[at] is "a" | "A"))
      and checked.draft[at + 1].kind == :space
      and any finding in checked.findings {
        finding.place.start == at + 2 and finding.replacement(choices) is not none
      }
  }
}

// A match's article is suited to whichever wording the match becomes, unless it's in an exception
// or another match.
pub proof fn articles_suit_their_corrections(
  checker: Checker,
  text: Str,
  choices: Choices,
  finding: Finding,
) {
  spec at = finding.place.start - 2
  claim if checker.check(text) returns checked
      and checked.corrected_tokens(choices) returns corrected
      and checked.findings.has(finding)
      and finding.replacement(choices) is some(wording)
      and Context(checked.draft).has_article_at(at)
      and not checked.protected.any(place => place.has(at))
      and not checked.findings.any(other => other.place.has(at) or other.place.has(at + 1))
      and articles.suited(checked.draft[at], finding.written, wording) returns suited {
    corrected[at] == (suited else checked.draft[at].text)
  }
}

// Nothing that parts two cells or paragraphs is in a match, or between a match and its article.
pub proof fn matches_stay_in_their_cells(checker: Checker, text: Str, finding: Finding, at: Size) {
  claim if checker.check(text) returns checked
      and checked.findings.has(finding)
      and (finding.place.has(at)
        or (finding.article is not none and at == finding.place.start - 1)) {
    not is_divider(checked.draft[at])
  }
}

// A writer who is shown no match, or who keeps them all, gets back exactly what she pasted.
pub proof fn unchanged_if_all_are_kept(checker: Checker, text: Str, choices: Choices) {
  claim if checker.check(text) returns checked
      and checked.corrected(choices) returns corrected
      and checked.findings.all(finding => choices.get(finding.offset) == :kept) {
    corrected == text
  }

  if checker.check(text) returns checked {
    report.only_matches_change(checked, text, choices, 0, checked.draft.size)
  }
}

// Checking a text as a phrase finds all that checking it as prose does, so editors miss nothing
// that a writer would be shown.
pub proof fn phrase_has_findings_of_prose(checker: Checker, text: Str) {
  claim if checker.check(text, source: :prose) returns prose
      and checker.check(text, source: :phrase) returns phrase {
    every shown in prose.findings {
      any finding in phrase.findings { finding.place == shown.place and finding.rule == shown.rule }
    }
  }
}
