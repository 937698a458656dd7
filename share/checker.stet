// Checks a draft against the word list. This runs in the writer's browser, so that her draft never
// has to leave it. winners.stet chooses among the matches, and guarantees.stet has the proofs.
import ./articles
import ./context { Context }
import ./dividers { is_divider }
import ./overlaps
import ./phrases { Match, Phrases }
import ./protection { Exceptions }
import ./quotations
import ./replacements { Source, Swap }
import ./report { Choices, Finding, Report }
import ./tokens { Token }
import ./word_list { Rule, WordList }

part guarantees, winners

pub type Checker {
  rules: List<Rule>,
  wordings: Phrases,                    // each rule's wording to avoid
  recommended: List<List<List<Text>>>,  // for each rule, its recommended wordings' keys
  exceptions: Exceptions,
}
  // A match's position in these lists is its rule's.
  claim @wordings.all == @rules.map(rule => tokens.keys(rule.advice.avoid))
  claim @wordings.lengths == @rules.map(rule => tokens.length(rule.advice.avoid))
  claim @recommended == @rules.map(rule => rule.advice.prefer.map(it => tokens.keys(it)))

pub fn Checker.new(list: WordList) -> Checker {
  claim result.rules == list.rules
  claim result.wordings.all == list.rules.map(rule => tokens.keys(rule.advice.avoid))
  claim result.exceptions.plain.all == list.exceptions.map(it => tokens.keys(it.phrase))
  claim result.exceptions.plain.lengths == list.exceptions.map(it => tokens.length(it.phrase))
  claim result.exceptions.footnoted
    == list.exceptions.map(it => protection.footnoted_keys(it.phrase))

  Checker {
    rules: list.rules,
    wordings: Phrases(list.rules.map(rule => Text(rule.advice.avoid))),
    recommended: list.rules.map(rule => rule.advice.prefer.map(it => tokens.keys(it))),
    exceptions: Exceptions(list.exceptions.map(exception => Text(exception.phrase))),
  }
}

pub fn Checker.check(self, text: Str, source: Source = :prose) -> Report {
  claim tokens.text_of(result.draft) == text

  // No finding touches an exception, and nor does its article.
  claim every place: Match {
    if @exceptions.holds_at(result.draft, place) {
      every finding in result.findings { finding.is_clear_of(place.start, place.end) }
    }
  }

  claim result.protected.is_empty() == not @has_exception_in(text)

  // The findings are the winning matches, apart from those that already read as their rules advise.
  spec draft_keys = result.draft.map(token => token.key)
  spec won = @winning_matches(Context(result.draft), draft_keys, result.protected)
  claim result.draft == tokens.split(text)
    and result.protected == @exceptions.places_in(result.draft)
  claim @are_winners(Context(result.draft), draft_keys, won)
  claim every finding in result.findings {
    won.has(finding.place) and @is_right(result.draft, finding)
  }

  claim every place in won {
    result.findings.any(finding => finding.place == place)
      or @needs_no_change(result.draft, place, source)
  }

  claim every finding in result.findings {
    has_its_article(Context(result.draft), finding, result.protected, result.findings)
  }

  draft = tokens.split(text)
  keys = draft.map(token => token.key)
  protected = @exceptions.places_in(draft)
  context = Context(draft)
  findings = @findings_at(context, @winning_matches(context, keys, protected), protected, source)
  Report(draft, findings, protected)
}

fn Checker.findings_at(
  self,
  context: Context,
  winners: [Match],
  protected: [Match],
  source: Source,
) -> List<Finding> {
  proved require every later in 0..winners.size {
    every earlier in 0..later { winners[earlier].end <= winners[later].start }
  }

  claim report.are_in_order(result, context.draft.size)
  claim every finding in result {
    winners.has(finding.place)
      and @is_right(context.draft, finding)
      and has_its_article(context, finding, protected, result)
  }

  claim every place in winners {
    result.any(finding => finding.place == place) or @needs_no_change(context.draft, place, source)
  }

  draft = context.draft
  quoted = quotations.covered(draft)
  var findings = List<Finding>()
  for done, place in winners {
    invariant report.are_in_order(findings, draft.size)
    invariant every finding in findings { winners[..done].has(finding.place) }
    invariant every finding in findings { @is_right(draft, finding) }
    invariant every finding in findings { has_its_article(context, finding, protected, findings) }
    invariant every earlier in winners[..done] {
      findings.any(finding => finding.place == earlier) or @needs_no_change(draft, earlier, source)
    }

    is_quoted = quoted[place.start..place.end].has(true)
    article = free_article(context, place, protected, findings)
    if @finding(draft, place, is_quoted, article, source, findings) is some(finding) {
      findings.push(finding)
    }
  }

  findings
}

// An exception is never altered, and another match only becomes its own wording. So an article
// that's in either isn't this match's to change.
fn free_article(context: Context, place: Match, protected: [Match], earlier: [Finding]) -> Token? {
  at = articles.position_before(place)
  is_free = context.has_article_at(at)
    and (earlier.last()?.place.end else 0) <= at
    and not protected.any(it => it.has(at))

  if is_free { context.draft[at] } else { none }
}

// Returns none if the match already reads as one of its rule's wordings would.
fn Checker.finding(
  self,
  draft: [Token],
  place: Match,
  is_quoted: Bool,
  take article: Token?,
  source: Source,
  earlier: [Finding],
) -> Finding? {
  proved require is_quoted == quotations.has_some_of(draft, place)

  claim if result is some(found) {
    found.place == place and found.article == article and @is_right(draft, found)
  } else {
    @needs_no_change(draft, place, source)
  }

  rule = @rules[place.phrase]
  touching: [Text] = if earlier.last() is some(last) and last.place.end == place.start {
    last.offers
  } else {
    []
  }

  var offers = List<Text>()
  for prefer in rule.advice.prefer {
    swap = Swap { avoid: rule.advice.avoid, prefer }
    offers.push(try replacements.fitted(swap, draft, place, source, touching))
  }

  written = tokens.join(draft[place.start..place.end])
  Finding { offset: draft[place.start].start, place, rule, written, offers, is_quoted, article }
}

// Returns the rules that could never apply if this phrase were an exception.
pub fn Checker.rules_containing(self, phrase: Str) -> List<Rule> {
  sought = Exceptions([phrase])
  var found = List<Rule>()
  for i, wording in @wordings.all {
    if not sought.find_in(wording).is_empty() { found.push(@rules[i]) }
  }

  found
}

// ## What the claims say

// The finding has its match's own rule and text, and offers each of that rule's wordings, in
// order. None of them is there already.
spec fn Checker.is_right(self, draft: [Token], finding: Finding) -> Bool {
  Finding { offset, place, rule, written, offers, is_quoted, .. } = finding
  @rules.get(place.phrase) == rule
    and place.end <= draft.size
    and offset == draft[place.start].start
    and written == tokens.text_of(draft[place.start..place.end])
    and is_quoted == quotations.has_some_of(draft, place)
    and offers.size == rule.advice.prefer.size
    and every i, prefer in rule.advice.prefer {
      replacements.is_fitting_of(offers[i], prefer)
        and not replacements.is_as_advised(Swap { avoid: rule.advice.avoid, prefer }, draft, place)
    }
}

// The finding has the article before its match, unless that's in an exception, or another match has
// it or the spaces after it.
spec fn has_its_article(
  context: Context,
  finding: Finding,
  protected: [Match],
  findings: [Finding],
) -> Bool {
  at = finding.article_position()
  is_taken = any place in protected { place.has(at) }
    or any other in findings { other.place.has(at) or other.place.has(at + 1) }

  if context.has_article_at(at) and not is_taken {
    finding.article == context.draft[at]
  } else {
    finding.article is none
  }
}

spec fn Checker.needs_no_change(self, draft: [Token], place: Match, source: Source) -> Bool {
  @rules.get(place.phrase) is some(rule) and any prefer in rule.advice.prefer {
    swap = Swap { avoid: rule.advice.avoid, prefer }
    replacements.is_as_advised(swap, draft, place)
      or (source == :prose and replacements.reads_as_advised(swap, draft, place, "."))
  }
}

pub spec fn Checker.has_exception_in(self, text: Str) -> Bool {
  @exceptions.hold_anywhere_in(tokens.split(text))
}
