import ./checker { list_of }
import ./report { Choice }
import ./word_list { max_wordings }

fn trips(rules: [Str], exceptions: [Str] = []) -> List<Text> {
  find(list_of(rules, exceptions)).trips.map(found => {
    outcome = if found.waits { "{found.becomes} (waits)" } else { found.becomes }
    "{found.rule.id} trips {found.tripped.map(rule => rule.id).join(", ")}: {outcome}"
  })
}

test "a rule is listed with every rule that its recommended wording trips" {
  expect trips(["manpower>human resources", "human>people", "resources>means", "hum>buzz"])
    == ["manpower trips human, resources: people means"]
}

test "rules that send a writer in a circle are each listed" {
  expect trips(["begin>start", "start>begin"])
    == ["begin trips start: begin", "start trips begin: start"]
}

test "only the longest of the rules that overlap is tripped" {
  expect trips(["so as to>in order to", "order>calm", "in order to>to"])
    == ["so as to trips in order to: to"]
}

test "an exception settles a conflict" {
  expect trips(["HR>Human Resources", "resources>means"], ["human resources"]) == []
}

test "it's no conflict if a recommended wording only trips a rule with the words around it" {
  expect trips(["previous>prior", "prior to>before"]) == []
}

test "a recommended contraction doesn't trip a rule for its ending" {
  expect trips(["re>about", "we are>we're"]) == []
}

test "a rule doesn't trip itself" {
  expect trips(["Covid>Covid-19", "Github>GitHub", "NATO>Nato"]) == []
}

test "a rule about capitals is tripped only by the wrong capitals" {
  expect trips(["Web>web", "homepage>Web page", "URL>web address"])
    == ["homepage trips Web: web page"]
}

test "a rule that drops a full stop is tripped even where a sentence would keep the stop" {
  (before, after) = (each("", "the ", "“"), each("", "”", " Lee", " He", " A. Lee"))
  outcome = if before == "“" { "“Dr.{after} (waits)" } else { "{before}Dr{after}" }
  expect trips(["Dr.>Dr", "Doctor>{before}Dr.{after}"]) == ["Doctor trips Dr.: {outcome}"]
}

test "a sentence can end inside a recommended wording, but doesn't end with it" {
  expect trips(["etc.>and so on", "RSVP>reply, etc. Then come, etc."])
    == ["RSVP trips etc.: reply, and so on. Then come, and so on"]
}

test "a recommended wording keeps its ellipsis, and trips no rule that would only take a dot of it" {
  expect trips(["etc.>and so on", "Dr.>Dr", "RSVP>reply, etc...", "Doc>Dr..."])
    == ["RSVP trips etc.: reply, and so on..."]
}

test "each wording that trips is listed, even if its match waits, and its rule is counted once" {
  found = find(list_of([
    "previous>former|prior|obviously older|“biweekly”",
    "prior>earlier",
    "obviously>",
    "biweekly>twice a week|every two weeks",
  ]))

  expect found.trips.map(it => "{it.wording} trips {it.tripped[0].id}")
    == ["prior trips prior", "obviously older trips obviously", "“biweekly” trips biweekly"]
  expect found.trips.map(it => it.waits) == [false, true, true] and found.count() == 1
}

test "a rule is blocked by an exception inside its wording, and not by one around it" {
  found = find(list_of(["in order to>to", "order>calm"], ["in order"])).blocked
  expect found.map(it => (it.rule.id, it.exceptions.join(", "))) == [("in order to", "in order")]
}

test "so is one whose wording is an exception with a number on it" {
  found = find(list_of(["Covid19>Covid-19"], ["Covid"])).blocked
  expect found.map(it => it.rule.id) == ["Covid19"]
}

test "a rule that both trips another and is never flagged counts once for each" {
  expect find(list_of(["in order to>so as to", "so>thus"], ["in order"])).count() == 2
}

// ## Generated word lists
// Their phrases are made of so few pieces that rules often trip each other. The pieces have the
// capitals, stops and signs that make a check depend on the text around a match.

table Piece   | text: Str {
  web         | "web"
  capital_web | "Web"
  shouted_web | "WEB"
  doctor      | "Dr"
  stopped     | "Dr."
  opener      | "He"
  sign        | "&"
  quoted      | "“Web,”"  // With its comma, no other wording becomes this one by being quoted.
}

type Wording = (Piece, Piece?)
data Sample { rules: List<(Wording, List<Wording>)>, exception: Wording? }

fn spelled(wording: Wording) -> Text {
  if wording.1 is some(second) { "{wording.0.text} {second.text}" } else { wording.0.text }
}

// This leaves out the rules that the server would refuse.
fn Sample.list(self) -> WordList {
  var lines = Map<Text, Text>()
  for (avoid, prefer) in @rules {
    wordings = Set.of(prefer.filter(it => it != avoid).map(spelled)).keys()
    recommended = wordings[..min(wordings.size, max_wordings)].join("|")
    lines[spelled(avoid).lower_ascii()] = "{spelled(avoid)}>{recommended}"
  }

  (rules, exceptions) = (lines.values(), [@exception].filter_map(it => it.map(spelled)))
  list_of(rules.map(it => it[..]), exceptions.map(it => it[..]))
}

fn tripped_ids(found: Conflicts, rule: Rule, wording: Str) -> List<Text> {
  listed = found.trips.filter(it => it.rule == rule and it.wording == wording)
  listed.flat_map(it => it.tripped.map(other => other.id))
}

fn expect_every_flag_is_known(list: WordList) {
  (writers, found) = (Checker(list), find(list))
  for (rule, wording) in list.rules.flat_map(rule => rule.advice.prefer.map(it => (rule, it))) {
    known = tripped_ids(found, rule, wording)
    for before in ["", "Ask ", "Go! ", "list\n", "say “"] {
      for after in ["", " now", " Lee", " Then go", "” We go", "\nnext"] {
        checked = writers.check("{before}{wording}{after}")
        for finding in checked.findings { expect known.has(finding.rule.id) }
      }
    }
  }
}

test "wherever a writer puts a recommended wording, editors know of each rule that flags it" (
  sample: Sample,
) {
  expect_every_flag_is_known(sample.list())
}

// A generated list seldom has a rule that only changes capitals, so this tries all the pairs.
test "wherever she puts it, that holds for any two rules of one word" {
  pairs = Piece.all.flat_map(avoid => Piece.all.map(prefer => (avoid, prefer)))
  rules: List<(Wording, List<Wording>)> =
    pairs.map(((avoid, prefer)) => ((avoid, none), [(prefer, none)]))
  for i, first in rules {
    for second in rules[..i] {
      expect_every_flag_is_known(Sample { rules: [first, second], exception: none }.list())
    }
  }
}

test "a writer who follows a rule that has no conflict isn't flagged again" (sample: Sample) {
  list = sample.list()
  (writers, found) = (Checker(list), find(list))
  for rule in list.rules {
    if found.trips.any(it => it.rule == rule) or found.blocked.any(it => it.rule == rule) {
      continue
    }

    for before in ["", "Ask ", "Go! "] {
      checked = writers.check("{before}{rule.advice.avoid} now")
      for pick in 0..rule.advice.prefer.size {
        corrected = checked.corrected(Map.of_pairs([(before.size, Choice.picked(pick))]))
        expect writers.check(corrected).findings.is_empty()
      }
    }
  }
}

test "the form warns of just the trips that are listed once its rule is saved" (sample: Sample) {
  list = sample.list()
  listed = find(list).trips
  for rule in list.rules {
    others = list.rules.filter(it => it.id != rule.id)
    earlier = Rule { ..list_of(["He>Dr. Web"]).rules[0], id: rule.id }
    expected =
      listed.filter(it => it.rule.id == rule.id or it.tripped.any(other => other.id == rule.id))
    for saved in [others + [earlier], copy others] {
      warned = trips_involving(rule, WordList { ..list, rules: saved })
      expect warned.sorted_by(it => it.rule.id[..]) == expected.sorted_by(it => it.rule.id[..])
    }
  }
}
