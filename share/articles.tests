import ./checker { Checker, accept_all, correct, keeping, list_of }
import ./effects
import ./report { Choice }

const rules: [Str] = [
  "prior>earlier",
  "whitelist>allowlist",
  "additional>further",
  "e-mail>email",
  "customer>user",
  "&>and",
  "impact>effect|result",
]

fn mended(text: Str) -> Text { accept_all(text, rules) }

test "an article suits its correction, and keeps its capitals" {
  expect mended("A prior plan failed. An additional one (a whitelist) won. A PRIOR CLAIM")
    == "An earlier plan failed. A further one (an allowlist) won. AN EARLIER CLAIM"
  expect mended("a PRIOR, A Prior, AN ADDITIONAL, aN additional")
    == "an EARLIER, An Earlier, A FURTHER, a further"
  expect correct("A CEO, A BOSS", ["CEO>executive", "boss>exec"]) == "An executive, AN EXEC"
  expect correct("A boss, A Q", ["boss>EO", "Q>IQ"]) == "An EO, AN IQ"
}

test "an article stays before a u, a sign or a word that isn't corrected, as does another a" {
  draft =
    "Send a customer an e-mail about a & b, a apple, the data whitelist and the n/a whitelist."
  expect mended(draft)
    == "Send a user an email about a and b, a apple, the data allowlist and the n/a allowlist."
}

test "a line may break after an article only once, and only before a small letter" {
  expect mended("We had a\nprior claim.") == "We had an\nearlier claim."
  expect mended("We had a\n\nprior claim.") == "We had a\n\nearlier claim."
  expect mended("We had a\nPrior claim.") == "We had a\nEarlier claim."
  expect mended("a \r\n\tprior, a\u{a0} Prior") == "an \r\n\tearlier, an\u{a0} Earlier"
}

test "nothing but spaces may lie between an article and its match" {
  between = each(", ", "-", "-\n", " “", " (", " big ", ". ", "” ", " — ")
  expect mended("a{between}prior") == "a{between}earlier"
}

test "an article follows a line's start, a space, an em dash, or a mark that opens" {
  starts: [Str] = ["", "\u{feff}", "so\n", "so\n\n", "so\u{a0}", "so—", "so(", "[", "\{", "<"]
  marks: [Str] = ["“", "so ‘", "„", "‚", "«", "‹", "\"", "so '", "said:\"", "so—\"'", "(\u{200b}"]
  for before in starts + marks { expect mended("{before}a prior") == "{before}an earlier" }

  signs: [Str] = ["n/", "type-", "type-\n", "so–", "so.", "so,", "1", "é", "_", ")", "@"]
  closers: [Str] = ["so”", "so ’", "»", "12\"", "\"so,\"", "(so)'", "l'"]
  for before in signs + closers { expect mended("{before}a prior") == "{before}a earlier" }
}

test "more marks lead in to an article than open a quotation" {
  checked =
    Checker(list_of(rules)).check(`He said—"a prior claim", «a prior claim» and ("a prior claim").`)
  expect checked.findings.map(it => it.waits()) == [false, false, true]
  expect checked.corrected()
    == `He said—"an earlier claim", «an earlier claim» and ("a prior claim").`
}

test "every pair of first letters goes by the rule, in either case" {
  (consonants, letters) = ("bcdfghjklmnpqrstvwxyz", "abcdefghijklmnopqrstuvwxyz".char_list())
  initials = letters.map(it => "{it}") + ["é", "e\u{301}", "ç", "ж", "8", "“", "$"]
  for (old_first, new_first) in initials.flat_map(first => initials.map(it => (copy first, it))) {
    gains = consonants.contains(old_first) and "aeio".contains(new_first)
    loses = "aeiou".contains(old_first) and consonants.contains(new_first)
    (a, an) = (if gains { "an" } else { "a" }, if loses { "a" } else { "an" })
    rule = "{old_first}1>{new_first}2"
    expect accept_all("a {old_first}1, an {old_first}1", [rule]).lower_ascii()
      == "{a} {new_first}2, {an} {new_first}2"

    (old_word, new_word) = (unicode.upper("{old_first}xx"), unicode.upper("{new_first}yy"))
    expect accept_all("a {old_word}, an {old_word}", ["{old_word}>{new_word}"])
      == "{a} {new_word}, {an} {new_word}"
  }
}

test "spelling misleads it just as README.md says" {
  for (text, rule, expected) in [
    ("a single", "single>one-off", "an one-off"),
    ("an interval", "interval>hour", "a hour"),
    ("a patch", "patch>update", "a update"),
    ("an operator", "operator>user", "an user"),
    ("an hour", "hour>period", "an period"),
    ("a user", "user>operator", "a operator"),
  ] {
    expect correct(text, [rule]) == expected
  }
}

test "a ligature and an invisible character make no difference" {
  expect correct("a ﬁnal, a\u{200b} f\u{ad}inal", ["final>end"]) == "an end, an end"
}

test "an article in an exception is never altered" {
  (before, exception) = each(("Plan A", "plan a"), ("a", "a"), ("Vice-\nPlan A", "Vice- Plan A"))
  expect correct("{before} whitelist", rules, [exception]) == "{before} allowlist"
  expect correct("Plan A, a whitelist", rules, ["Plan A"]) == "Plan A, an allowlist"
}

test "an article in another match is that match's, whether it's corrected, kept or waits" {
  for (wordings, first) in [("a", "a"), ("one", "one"), ("a|one", "such a"), ("", "such a")] {
    checked = Checker(list_of(rules + ["such a>{wordings}"])).check("such a prior claim")
    expect checked.corrected() == "{first} earlier claim"
    expect checked.corrected(keeping([0])) == "such a earlier claim"
  }
}

test "an article may come straight after another match, or be in one that has lost" {
  expect correct("so—a prior", rules + ["—>:"]) == "so:an earlier"
  expect correct("a prior claim", ["a prior>one", "prior claim>old claim"]) == "an old claim"
}

test "the end of an address is no article" {
  address = each("acme.org/x(a", "www.acme.org/x(a")
  expect mended("{address} prior") == "{address} earlier"
}

test "editors are told of the article that a writer would get" {
  expect effects.of(Checker(list_of(rules)), "A prior plan").becomes == "An earlier plan"
}

// ## The same prose, written both ways
// Correcting a draft should give what its writer would have typed if she had known the rules.

table Noun   | avoided: Str    | preferred: Str {
  prior      | "a prior"       | "an earlier"
  additional | "an additional" | "a further"
  email      | "an e-mail"     | "an email"
  customer   | "a customer"    | "a user"
  impact     | "an impact"     | "a result"
  unflagged  | "a apple"       | "a apple"
}

table Joint | text: Str {
  space     | " "
  line      | "\n"
  paragraph | "\n\n"
  dash      | "—"
  bracket   | " ("
  quote     | " “"
  unquote   | "” "
}

data Mention { joint: Joint, noun: Noun, is_wrapped: Bool, is_kept: Bool }

fn Mention.typed(self, knows_rules: Bool) -> Text {
  words = if knows_rules and not @is_kept { @noun.preferred } else { @noun.avoided }
  @joint.text + words.replace(" ", if @is_wrapped { "\n" } else { " " })
}

test "each article goes with its match, whichever she keeps or picks" (mentions: List<Mention>) {
  draft = mentions.map(it => it.typed(knows_rules: false)).join("")
  checked = Checker(list_of(rules)).check(draft)
  flagged = mentions.filter(it => it.noun != :unflagged)
  expect checked.findings.size == flagged.size

  var choices = Map<Size, Choice>()
  for i, finding in checked.findings {
    if flagged[i].is_kept {
      choices[finding.offset] = :kept
    } else if finding.waits() {
      choices[finding.offset] = :picked(finding.offers.size - 1)
    }
  }

  expect checked.corrected(choices) == mentions.map(it => it.typed(knows_rules: true)).join("")
  expect checked.corrected(keeping(checked.findings.map(it => it.offset))) == draft
}

test "a draft of 100,000 words has all of its articles right, and its exceptions" {
  draft = "We had a prior plan, so send an additional whitelist. ".repeat(10_000)
  expect correct("Plan A whitelist. {draft}", rules, ["Plan A"])
    == "Plan A allowlist. " + "We had an earlier plan, so send a further allowlist. ".repeat(10_000)
}
