// Finds where the word list works against itself.
import ./checker { Checker }
import ./word_list { Rule, WordList, max_phrase_length }

// A writer who followed `rule` would be flagged by the `tripped` rules, and told to write
// `becomes`.
pub data Trip { rule: Rule, tripped: List<Rule>, becomes: Text }

// The rule can never apply, since its wording has these exceptions in it.
pub data Blocked { rule: Rule, exceptions: List<Text> }

pub data Conflicts { trips: List<Trip>, blocked: List<Blocked> }

pub fn Conflicts.count(self) -> Int { @trips.size + @blocked.size }

// This uses the writers' own checker, so a conflict is what a writer could run into.
pub fn find(list: WordList) -> Conflicts {
  checker = Checker(list)
  Conflicts {
    trips: list.rules.filter_map(rule => trip(checker, rule)),
    blocked: list.rules.filter_map(rule => blocked(checker, rule)),
  }
}

// Returns the trips that `rule` would be on either side of, if it were saved to the list.
pub fn trips_involving(rule: Rule, list: WordList) -> List<Trip> {
  rules = list.rules.filter(other => other.id != rule.id) + [rule]
  checker = Checker(WordList { rules, exceptions: list.exceptions })
  trips = rules.filter_map(it => trip(checker, it))
  trips.filter(found => found.rule == rule or found.tripped.has(rule))
}

fn trip(checker: Checker, rule: Rule) -> Trip? {
  // A rule about capitals allows one at the start of a sentence, so the wording is tried after
  // another word. That word is too long to be part of any phrase.
  opening = "x".repeat(max_phrase_length + 1) + " "
  checked = checker.check(opening + rule.advice.prefer, source: :phrase)
  if checked.findings.is_empty() { return none }
  Trip { rule, tripped: checked.rules(), becomes: checked.corrected()[opening.size..] }
}

fn blocked(checker: Checker, rule: Rule) -> Blocked? {
  exceptions = checker.check(rule.advice.avoid, source: :phrase).protected_phrases()
  if exceptions.is_empty() { none } else { Blocked { rule, exceptions } }
}
