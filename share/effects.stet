// What the word list does to a phrase that a writer uses: a recommended wording, a proposal or an
// exception.
import ./checker { Checker }
import ./report { Report }
import ./word_list { Rule, max_phrase_length }

// The `rules` flag the phrase, and it's corrected to `becomes`, apart from any match that `waits`.
pub data Effect { rules: List<Rule>, becomes: Text, waits: Bool }

pub fn of(checker: Checker, phrase: Str) -> Effect {
  spec expected = checker.check(in_use(phrase), source: :phrase)
  claim are_just_the_rules_of(result.rules, expected)
  claim result.rules.is_empty() == expected.findings.is_empty()

  checked = checker.check(in_use(phrase), source: :phrase)
  Effect {
    rules: checked.rules(),
    becomes: checked.corrected()[opening.size..],
    waits: checked.findings.any(finding => finding.waits()),
  }
}

// A rule about capitals allows one at the start of a sentence, so a phrase is tried after another
// word. That word is too long to be part of any phrase.
const opening = "x".repeat(max_phrase_length + 1) + " "

pub fn in_use(phrase: Str) -> Text {
  claim result == opening + phrase

  opening + phrase
}

pub spec fn are_just_the_rules_of(rules: [Rule], checked: Report) -> Bool {
  every finding in checked.findings { rules.any(rule => rule.id == finding.rule.id) }
    and every rule in rules { checked.findings.any(finding => finding.rule == rule) }
}
