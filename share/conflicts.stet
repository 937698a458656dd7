// Finds where the word list works against itself.
import ./checker { Checker }
import ./effects { in_use }
import ./report { Report }
import ./word_list { Phrase, Rule, WordList }

// A writer who took this `wording` of the `rule` would be flagged by the `tripped` rules, and told
// to write `becomes`, apart from any match that `waits`.
pub data Trip { rule: Rule, wording: Phrase, tripped: List<Rule>, becomes: Text, waits: Bool }

// The rule can never apply, since its wording has these exceptions in it.
pub data Blocked { rule: Rule, exceptions: List<Text> }

pub data Conflicts { trips: List<Trip>, blocked: List<Blocked> }

// A rule is taken once, however many of its wordings trip.
pub fn Conflicts.count(self) -> Int { Set.of(@trips.map(it => it.rule.id)).size + @blocked.size }

// This uses the writers' own checker, so a conflict is what a writer could run into.
pub fn find(list: WordList) -> Conflicts {
  // A recommended wording is listed if it trips any rule, with each that it trips and no other.
  claim every rule in list.rules {
    every wording in rule.advice.prefer {
      Checker(list).check(in_use(wording), source: :phrase).findings.is_empty()
        or result.trips.any(found => found.rule == rule and found.wording == wording)
    }
  }

  claim every found in result.trips {
    list.rules.has(found.rule)
      and found.rule.advice.prefer.has(found.wording)
      and found.has_just_the_rules_of(Checker(list).check(in_use(found.wording), source: :phrase))
  }

  // A rule is listed as blocked just if an exception occurs in its wording.
  claim every rule: Rule {
    result.blocked.any(found => found.rule == rule)
      == (list.rules.has(rule) and Checker(list).has_exception_in(rule.advice.avoid))
  }

  checker = Checker(list)
  Conflicts {
    trips: list.rules.flat_map(rule => trips_of(checker, rule)),
    blocked: list.rules.filter_map(rule => blocked(checker, rule)),
  }
}

// Returns the trips that `rule` would be on either side of, if it were saved to the list.
pub fn trips_involving(rule: Rule, list: WordList) -> List<Trip> {
  rules = list.rules.filter(other => other.id != rule.id) + [rule]
  checker = Checker(WordList { rules, exceptions: list.exceptions })
  trips = rules.flat_map(it => trips_of(checker, it))
  trips.filter(found => found.rule == rule or found.tripped.has(rule))
}

spec fn Trip.has_just_the_rules_of(self, checked: Report) -> Bool {
  not @tripped.is_empty() and effects.are_just_the_rules_of(@tripped, checked)
}

fn trips_of(checker: Checker, rule: Rule) -> List<Trip> {
  claim every wording in rule.advice.prefer {
    checker.check(in_use(wording), source: :phrase).findings.is_empty()
      or result.any(found => found.rule == rule and found.wording == wording)
  }

  rule.advice.prefer.filter_map(wording => trip(checker, rule, wording))
}

fn trip(checker: Checker, rule: Rule, wording: Phrase) -> Trip? {
  spec expected = checker.check(in_use(wording), source: :phrase)
  claim if result is some(found) {
    found.rule == rule and found.wording == wording and found.has_just_the_rules_of(expected)
  } else {
    expected.findings.is_empty()
  }

  effect = effects.of(checker, wording)
  if effect.rules.is_empty() { return none }
  Trip { rule, wording, tripped: effect.rules, becomes: effect.becomes, waits: effect.waits }
}

fn blocked(checker: Checker, rule: Rule) -> Blocked? {
  claim (result is not none) == checker.has_exception_in(rule.advice.avoid)
  claim if result is some(found) { found.rule == rule }

  exceptions = checker.check(rule.advice.avoid, source: :phrase).protected_phrases()
  if exceptions.is_empty() { none } else { Blocked { rule, exceptions } }
}

// Whatever a writer is shown when she writes a recommended wording, the editors are shown too.
pub proof fn editors_see_what_a_writer_would(list: WordList, rule: Rule, wording: Phrase) {
  require list.rules.has(rule) and rule.advice.prefer.has(wording)

  claim if Checker(list) returns writers
      and writers.check(in_use(wording)) returns checked
      and writers.check(in_use(wording), source: :phrase) returns _
      and find(list) returns conflicts {
    every finding in checked.findings {
      any found in conflicts.trips {
        found.rule == rule
          and found.wording == wording
          and found.tripped.any(it => it.id == finding.rule.id)
      }
    }
  }

  if Checker(list) returns writers {
    checker.phrase_has_findings_of_prose(writers, in_use(wording))
    if writers.check(in_use(wording), source: :phrase) returns phrase
        and find(list) returns conflicts {
      prove phrase.findings.is_empty() or any found in conflicts.trips {
        found.rule == rule and found.wording == wording and found.has_just_the_rules_of(phrase)
      }
    }
  }
}
