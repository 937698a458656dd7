// Checks a draft against the word list. This runs in the writer's browser, so that her draft never
// has to leave it.
import ./overlaps
import ./phrases { Match, Phrases }
import ./replacements { Source }
import ./report { Finding, Report }
import ./tokens
import ./word_list { Rule, WordList }

pub type Checker {
  rules: List<Rule>,
  wordings: Phrases,              // each rule's wording to avoid
  recommended: List<List<Text>>,  // the keys of each rule's recommended wording
  exceptions: Phrases,
}

pub fn Checker.new(list: WordList) -> Checker {
  claim result.wordings.all == list.rules.map(rule => tokens.keys(rule.advice.avoid))
  claim result.exceptions.all == list.exceptions.map(exception => tokens.keys(exception.phrase))

  Checker {
    rules: list.rules,
    wordings: Phrases(list.rules.map(rule => Text(rule.advice.avoid))),
    recommended: list.rules.map(rule => tokens.keys(rule.advice.prefer)),
    exceptions: Phrases(list.exceptions.map(exception => Text(exception.phrase))),
  }
}

pub fn Checker.check(self, text: Str, source: Source = :prose) -> Report {
  claim tokens.text_of(result.draft) == text
  claim every phrase in @exceptions.all {
    every start: Size {
      if phrases.occurs_at(result.draft.map(token => token.key), start, phrase)
          and phrase.size > 0 {
        every finding in result.findings {
          finding.place.end <= start or start + phrase.size <= finding.place.start
        }
      }
    }
  }

  draft = tokens.split(text)
  keys = draft.map(token => token.key)
  protected = @exceptions.find_in(keys)
  var findings = List<Finding>()
  winners = @winning_matches(keys, protected)
  for done, place in winners {
    invariant report.are_in_order(findings, draft.size)
    invariant every finding in findings { winners[..done].has(finding.place) }

    rule = @rules[place.phrase]
    replacement = replacements.fitted(rule.advice, draft, place, source) else continue
    written = tokens.join(draft[place.start..place.end])
    findings.push(Finding { offset: draft[place.start].start, place, rule, written, replacement })
  }

  Report(draft, findings, protected)
}

// Returns the rules that could never apply if this phrase were an exception.
pub fn Checker.rules_containing(self, phrase: Str) -> List<Rule> {
  sought = Phrases([phrase])
  var found = List<Rule>()
  for i, wording in @wordings.all {
    if not sought.find_in(wording).is_empty() { found.push(@rules[i]) }
  }

  found
}

fn Checker.winning_matches(self, keys: [Text], protected: [Match]) -> List<Match> {
  // Each winner is a rule's wording, clear of every exception and of the other winners.
  claim every winner in result {
    @wordings.is_match(keys, winner) and not protected.any(it => winner.overlaps(it))
  }

  claim every later in 0..result.size {
    every earlier in 0..later { result[earlier].end <= result[later].start }
  }

  // A match only loses to one that's at least as long.
  claim every found: Match {
    if @wordings.is_match(keys, found) and @is_contender(keys, protected, found) {
      any winner in result { winner.overlaps(found) and winner.length >= found.length }
    }
  }

  overlaps.winners(@wordings.find_in(keys).filter(found => @is_contender(keys, protected, found)))
}

fn Checker.is_contender(self, keys: [Text], protected: [Match], found: Match) -> Bool {
  not protected.any(it => found.overlaps(it)) and not @is_inside_own_advice(keys, found)
}

// Without this, a rule that turns "Covid" into "Covid-19" would turn that into "Covid-19-19".
fn Checker.is_inside_own_advice(self, keys: [Text], found: Match) -> Bool {
  advised = @recommended.get(found.phrase) else return false
  extra = advised.size - (found.end - found.start)
  if extra <= 0 { return false }
  for lead in 0..=extra {
    if phrases.occurs_at(keys, found.start - lead, advised) { return true }
  }

  false
}

// Wherever an exception's phrase occurs in a draft, the corrected copy has those tokens just as
// they were written, whatever the rules are and whichever matches the writer has chosen to keep.
pub proof fn exceptions_are_never_altered(
  list: WordList,
  text: Str,
  kept: [Size],
  index: Size,
  start: Size,
) {
  require index < list.exceptions.size

  claim if tokens.keys(list.exceptions[index].phrase) returns phrase
      and Checker(list) returns checker
      and checker.check(text) returns checked
      and checked.corrected_tokens(kept) returns corrected
      and phrases.occurs_at(checked.draft.map(token => token.key), start, phrase) {
    every at in start..start + phrase.size { corrected[at] == checked.draft[at].text }
      and checked.leaves_alone(text, kept, start, start + phrase.size)
  }

  if tokens.keys(list.exceptions[index].phrase) returns phrase
      and Checker(list) returns checker
      and checker.check(text) returns checked {
    report.only_matches_change(checked, text, kept, start, start + phrase.size)
  }
}

// A writer who is shown no match, or who keeps them all, gets back exactly what she pasted.
pub proof fn unchanged_if_all_are_kept(checker: Checker, text: Str, kept: [Size]) {
  claim if checker.check(text) returns checked
      and checked.corrected(kept) returns corrected
      and checked.findings.all(finding => kept.has(finding.offset)) {
    corrected == text
  }

  if checker.check(text) returns checked {
    report.only_matches_change(checked, text, kept, 0, checked.draft.size)
  }
}
