import ./checker { Checker, accept_all, accepted, correct, in_house_style, keeping, list_of }
import ./report { Choice }

// ## Full stops

const abbreviations: [Str] = ["etc.>and so on", "e.g.>for example", "Dr.>Dr", "USA>U.S.", "pm>p.m."]

fn styled(text: Str) -> Text { accept_all(text, abbreviations) }

test "a sentence that ends in an abbreviation keeps its full stop" {
  expect styled("Bring pens, paper, etc. Then sign in.")
    == "Bring pens, paper, and so on. Then sign in."
  expect styled("Bring pens, etc. Then bring ink, etc.")
    == "Bring pens, and so on. Then bring ink, and so on."
  expect styled("BRING PENS, ETC. THEN SIGN IN.") == "BRING PENS, AND SO ON. THEN SIGN IN."
  expect styled("She said, “Bring pens, etc.” We did.")
    == "She said, “Bring pens, and so on.” We did."
  expect styled("She said, “Bring pens, etc.”\nNobody did.")
    == "She said, “Bring pens, and so on.”\nNobody did."
}

test "elsewhere the stop goes with the abbreviation, even where a sentence did end" {
  expect styled("Pens, etc. are free (ink, etc.). Ask Dr. Lee, e.g. Monday.")
    == "Pens, and so on are free (ink, and so on). Ask Dr Lee, for example Monday."
  expect styled("Bring pens, etc. Visitors sign in.") == "Bring pens, and so on Visitors sign in."
}

test "there's no match if keeping the stop leaves what she wrote" {
  expect Checker(list_of(abbreviations)).check("Ask the Dr. She knows.").findings.is_empty()
  expect styled("Ask the dr. She knows.") == "Ask the Dr. She knows."
}

test "an exception protects an abbreviation, even if it leaves out the stop" {
  expect correct("Visit Gifts Etc. We sell pens, etc. It's near.", abbreviations, ["Gifts Etc"])
    == "Visit Gifts Etc. We sell pens, and so on. It's near."
}

test "the draft's full stop serves for a recommended abbreviation too" {
  expect styled("It is made in the USA. We close at 5 pm.")
    == "It is made in the U.S. We close at 5 p.m."

  draft = "Is it 5 pm? At 5 pm, we close in the USA. We open at 1 pm."
  checked = Checker(list_of(abbreviations)).check(draft)
  expect checked.corrected() == "Is it 5 p.m.? At 5 p.m., we close in the U.S. We open at 1 p.m."
  expect checked.corrected(keeping([checked.findings[2].offset]))
    == "Is it 5 p.m.? At 5 p.m., we close in the USA. We open at 1 p.m."
}

test "a draft of 100,000 words has all of its stops right" {
  draft = "Ask Dr. Lee for pens, etc. They’re from the USA. ".repeat(10_000)
  expect styled(draft) == "Ask Dr Lee for pens, and so on. They’re from the U.S. ".repeat(10_000)
}

// ## What follows the stop

const listed_words = "A An And But He I If In It She That The Then There These They This We You"

test "the stop stays before a line's end or an opening word, past any spaces and quotation marks" {
  between = each(" ", "\u{a0}\t", "” ", "’” “‘", "\" '", " » « ", "“ „", "› ‚", " \u{200b}")
  var followers: List<Text> = ["", "\n", "\nnobody", "\r\nnobody", "\n\nnobody", "I'm", "I’M"]
  for word in unicode.words(listed_words) {
    for ending in ["", " can", ",", "-", "'s", "’ll", "'d", "’re", "'ve"] {
      followers.extend(["{word}{ending}", unicode.upper("{word}{ending}")])
    }
  }

  for next in followers {
    expect styled("ink, etc.{between}{next}") == "ink, and so on.{between}{next}"
  }
}

test "a tab or U+2029 starts a sentence for a capital, but only a line break keeps the stop" {
  draft = "Pens, etc.\tASAP\nInk, etc.\u{2029}ASAP\nTape, etc.\nASAP"
  expect correct(draft, ["etc.>and so on", "ASAP>soon"])
    == "Pens, and so on\tSoon\nInk, and so on\u{2029}Soon\nTape, and so on.\nSoon"
}

test "an invisible character straight after the stop is part of the match, and doesn't hide it" {
  expect styled("ink, etc.\u{200b} Then") == "ink, and so on. Then"
}

test "the stop goes before anything else" {
  between = each(" ", "” ", " ‘")
  var followers: List<Text> = ["Monday", "5", ")", ")\n", "(The", "— The", "A'Court", "Its"]
  for word in unicode.words(listed_words) {
    followers.extend([unicode.lower(word), "{word}x", "{word}é", "{word}4", "{word}@a.example"])
  }

  for next in followers {
    expect styled("ink, etc.{between}{next}") == "ink, and so on{between}{next}"
  }
}

// The stop after a match may be in an exception, or be removed or supplied by another match.
test "an abbreviation ends in one stop, whatever becomes of the text after it" {
  checker = Checker(list_of(["USA>U.S.", ". But>, but", ". Hence>. So", "!>.", "..>."], [". Net"]))
  after = each(". But no", ". Hence no", ". Net", "!", "!!", "..", "...", "?", " .", "”.", "")
  (keeps_first, keeps_next) = (each(false, true), each(false, true))
  rest = checker.check(after).corrected(keeping(if keeps_next { [0] } else { [] }))
  first = if keeps_first { "USA" } else if rest.starts_with(".") { "U.S" } else { "U.S." }

  var kept = List<Size>()
  if keeps_first { kept.push(0) }
  if keeps_next { kept.push(3) }
  expect checker.check("USA{after}").corrected(keeping(kept)) == "{first}{rest}"
}

// ## Ellipses

test "an ellipsis neither gains a dot nor loses one" {
  expect in_house_style("Wait... Then bring pens, etc... or ink...")
    == "Wait… Then bring pens, and so on... or ink…"
  expect correct("etc... Then", ["etc.>and so on"]) == "and so on... Then"
  expect correct("USA...", ["USA>U.S."]) == "U.S..."
}

test "a match that ends in three dots gets no stop, whatever follows it" {
  (dots, next) = (each("...", "....", ". . .", "so..."), each("", " Then", "” We", "\nso", " so"))
  expect correct("Wait {dots}{next}", ["{dots}>…"]) == "Wait …{next}"
}

test "no other rule takes the rest of an ellipsis that begins with a match's stop" {
  other = each("..>.", "..>…", ". But>, but")
  expect correct("etc... But", ["etc.>and so on", other]) == "and so on... But"
}

test "two dots or four are no ellipsis" {
  expect styled("etc.. Then etc.... Then") == "and so on. Then and so on... Then"
}

// ## The same prose, written both ways
// Correcting a draft should give what its writer would have typed if she had known the rules.

table Term | avoided: Str | preferred: Str {
  utilize  | "utilize"    | "use"
  etc      | "etc."       | "and so on"
  doctor   | "Dr."        | "Dr"
  britain  | "U.K."       | "UK"
  circa    | "approx."    | "c."
  america  | "USA"        | "U.S."
  evening  | "pm"         | "p.m."
  company  | "Ltd"        | "Ltd."
}

table Quotes | opening: Str | closing: Str {
  unquoted   | ""           | ""
  straight   | "'"          | "'"
  curly      | "“"          | "”"
}

data Mention { term: Term, is_kept: Bool }

data Sentence {
  starts_line: Bool,
  quotes: Quotes,
  earlier: List<Mention>,
  last: Mention,
  trails_off: Bool,
}

// Returns the prose, in which each sentence ends in one dot or three, and where its kept terms are.
fn typed(sentences: [Sentence], knows_rules: Bool) -> (Text, List<Size>) {
  var text = "", kept = List<Size>()
  for sentence in sentences {
    opening = sentence.quotes.opening
    text.add(if sentence.starts_line { "\n{opening}Visitors say" } else { " {opening}We say" })
    for mention in sentence.earlier + [sentence.last] {
      text.add(" ")
      if mention.is_kept { kept.push(text.size) }
      follows_rule = knows_rules and not mention.is_kept
      text.add(if follows_rule { mention.term.preferred } else { mention.term.avoided })
    }

    if not text.ends_with(".") { text.add(".") }
    if sentence.trails_off { text.add("..") }
    text.add(sentence.quotes.closing)
  }

  (text, kept)
}

test "each sentence keeps its one full stop or its three dots, whichever matches she keeps" (
  sentences: List<Sentence>,
) {
  rules = Term.all.map(term => "{term.avoided}>{term.preferred}")
  (draft, kept) = typed(sentences, knows_rules: false)
  checked = Checker(list_of(rules.map(it => it[..]))).check(draft)
  expect accepted(checked, kept) == typed(sentences, knows_rules: true).0
  expect checked.corrected(keeping(checked.findings.map(finding => finding.offset))) == draft
  expect checked.findings.all(finding => not finding.offers.has(finding.written))
}

test "a picked wording is fitted just as it would be if it were its rule's only one" (
  sentences: List<Sentence>,
) {
  rules = Term.all.map(term => "{term.avoided}>misc.|{term.preferred}|other")
  (draft, kept) = typed(sentences, knows_rules: false)
  checked = Checker(list_of(rules.map(it => it[..]))).check(draft)
  picked = checked.findings.filter(it => not kept.has(it.offset))
  expect checked.corrected(Map.of(picked, it => (it.offset, Choice.picked(1))))
    == typed(sentences, knows_rules: true).0
  expect checked.corrected() == draft
}

// ## Spaces

test "a word that replaces a sign gets the spaces that it needs" {
  expect correct("R&D, salt & 5%.", ["&>and", "%>per cent"]) == "R and D, salt and 5 per cent."
  expect correct("up 20%+", ["%>per cent", "+>plus"]) == "up 20 per cent plus"
}

test "two picked words never run together, whichever offers they are" {
  checked = Checker(list_of(["%>pc.|per cent", "+>plus|or more"])).check("5%+")
  (first, second): (Size, Size) = (each(0, 1), each(0, 1))
  choices = Map.of_pairs([(Size(1), Choice.picked(first)), (2, :picked(second))])
  expect checked.corrected(choices)
    == "5 {["pc.", "per cent"][first]} {["plus", "or more"][second]}"
}

test "a word that replaces a sign is still a word in the copy, with no space doubled" {
  checker = Checker(list_of(["&>and", "%>percent", "+>plus", "w/>with", "R>research"]))
  middle = each("&", "%", "+") + each("", "&", "%", "+")
  for before in ["", "5", "R", "a ", "(", "w/", "a@b.example"] {
    for after in ["", "5", "R", " a", ")", "www.b.example"] {
      checked = checker.check(before + middle + after)

      // She keeps whichever match is at this offset, if any is.
      for kept in 0..=before.size + middle.size + 1 {
        corrected = checked.corrected(keeping([kept]))
        advised =
          checked.findings.filter(it => it.offset != kept).map(it => Text(it.rule.advice.prefer[0]))
        expect tokens.keys(corrected).filter(key => advised.has(key)) == advised
        expect not corrected.contains("  ")
      }
    }
  }
}
