import ./checker { Checker, accept_all, correct, house_rules, in_house_style, list_of }

// ## Line breaks

test "a heading isn't run into its paragraph, but a wrapped line still matches" {
  expect in_house_style("The night prior\nTo begin, sign in prior\nto lunch.")
    == "The night earlier\nTo begin, sign in before lunch."
  expect in_house_style("Ask Manpower\nGroup by E-\nMail.") == "Ask Manpower\nGroup by Email."
}

// A word has a capital, or not, in the rule's wording and in the draft. `gap` comes before it
// there.
data Word { is_capital_in_rule: Bool, is_capital_in_draft: Bool, is_quoted: Bool, gap: Gap }

table Gap  | text: Str | is_break: Bool {
  space    | " "       | false
  line     | "\n"      | true
  indented | " \r\n\t" | true
}

fn Word.spelled(self, is_capital: Bool) -> Text {
  letters = if is_capital { "Été" } else { "été" }
  if @is_quoted { "“{letters}”" } else { letters }
}

test "a rule matches across its line breaks unless one has a new capital, and an exception always" (
  first: Word,
  second: Word,
  third: Word?,
) {
  words = [some(first), some(second), third].filter_map(it => it)
  wording = "go" + words.map(it => " {it.spelled(it.is_capital_in_rule)}").join("")
  text = "go" + words.map(it => it.gap.text + it.spelled(it.is_capital_in_draft)).join("")
  is_heading =
    words.any(it => it.gap.is_break and it.is_capital_in_draft and not it.is_capital_in_rule)

  rules: [Str] = ["{wording}>all", "go>1", "été>2"]
  by_words = "1" + words.map(it => it.gap.text + if it.is_quoted { "“2”" } else { "2" }).join("")
  expect accept_all("So\n{text}\nThen", rules)
    == "So\n{if is_heading { by_words } else { "all" }}\nThen"
  expect Checker(list_of(rules, [wording])).check(text).findings.is_empty()
}

test "a line that ends at a word's hyphen is no heading" {
  expect correct("PRE-\nAND POST-\nWAR", ["pre- and post-war>modern"]) == "MODERN"
  expect correct("pre -\nAnd", ["pre - and>x"]) == "pre -\nAnd"
}

// ## Cells and paragraphs

test "a pasted table keeps its columns, and each cell its capital" {
  draft = "Item\tPrior\tTo date\nA\tPrior approval\tInternet\nB\tManpower\tGroup"
  checked = Checker(list_of(house_rules + ["Internet>internet"], ["Manpower Group"])).check(draft)
  expect checked.corrected() == draft.replace("Prior", "Earlier") and checked.findings.size == 2
}

test "paragraphs aren't run together, but an indented line still goes on" {
  gap = each("\u{2029}", "\u{c}")
  expect in_house_style("It was prior{gap}To begin, we had a{gap}prior claim.")
    == "It was earlier{gap}To begin, we had a{gap}earlier claim."
  expect in_house_style("We had a\n\tprior claim prior\n\tto lunch.")
    == "We had an\n\tearlier claim before lunch."
}

table Blank | text: Str {
  space     | " "
  no_break  | "\u{a0}"
  invisible | " \u{200b}"
  line      | "\n"
  tab       | "\t"
  form_feed | "\u{c}"
  paragraph | "\u{2029}"
}

type Blanks = (Blank, Blank?, Blank?, Blank?)

// Returns the text, and whether it parts two cells or paragraphs.
fn white_space(drawn: Blanks) -> (Text, Bool) {
  var text = "", parts = false, is_indent = false
  for blank in [some(drawn.0), drawn.1, drawn.2, drawn.3].filter_map(it => it) {
    text.add(blank.text)
    if blank == :line { is_indent = true }
    if blank is :form_feed | :paragraph or (blank == :tab and not is_indent) { parts = true }
  }

  (text, parts)
}

test "each cell or paragraph is corrected as if it were alone, and an exception holds across them" (
  drawn: Blanks,
) {
  (gap, parts) = white_space(drawn)
  if gap.count("\n") > 1 { return }  // Not even an exception holds across a blank line.

  rules: [Str] = ["prior to>before", "prior>earlier", "to>till", "e-mail>email", "mail>post"]
  for (left, right, joined) in [("prior", "to", "before"), ("a", "prior", "an{gap}earlier")] {
    apart = correct(left, rules) + gap + correct(right, rules)
    text = "{left}{gap}{right}"
    expect correct(text, rules) == if parts { apart } else { joined }
    expect correct(text, rules, ["{left} {right}"]) == text
  }

  // A line that's wrapped at a hyphen has its white space in the hyphen's token.
  if gap.has('\n') {
    expect correct("e-{gap}mail", rules) == if parts { "e-{gap}post" } else { "email" }
    expect correct("e-{gap}mail", rules, ["e-mail"]) == "e-{gap}mail"
    if parts { expect correct("e-{gap}mail", ["->–"]).contains(gap) }
  }
}

// ## Contractions

test "a rule doesn't match the end of a contraction, unless it has the apostrophe" {
  draft = "We're late, and THEY’RE sorry. We've written re the chairman's claim."
  expect correct(draft, ["re>about", "'ve>have", "chairman>chair"])
    == "We're late, and THEY’RE sorry. We have written about the chair's claim."
}

test "a rule finds its word before 'll or 'd, but not before 'm or 't" {
  checker = Checker(list_of(["I>we", "can>may"]))
  checked = checker.check("I'll go, and I'm glad that I'd asked, but I can't stay.")
  expect checked.findings.size == 3
  expect checked.corrected() == "We'll go, and I'm glad that we'd asked, but we can't stay."
}

const stems: [Str] = [
  "we", "Été", "1990", "he'd", "co-op", "hr@a.example", "U.S.", "Yahoo!", "C++", "“Jaws”",
  "(Acme Inc.)",
]

test "whatever word an ending is joined to, no match begins with it, and an exception still holds" {
  (ending, mark) = (each("s", "d", "ll", "re", "ve", "m", "t"), each("'", "’", "‘", "’\u{ad}"))
  rules: [Str] = ["{ending}>x", "{ending} so>y", "so>thus"]
  for stem in stems.filter(it => ending != "d" or it != "he'd") {
    for word in ["{stem}{mark}{ending}", "{stem}{mark}{ending.upper_ascii()}"] {
      expect correct("{word} so {ending}", rules) == "{word} thus x"
      expect correct("{word} so", rules, ["{word} so"]) == "{word} so"
      expect accept_all("{word} so", ["{word}>new"]).lower_ascii() == "new so"
    }
  }
}

test "a word is still matched after a single mark that opens a quotation" {
  (before, mark) = (each("", "so ", "so\n", "so (", "so—", "so:", "so,", "so \""), each("'", "‘"))
  expect accept_all("{before}{mark}re it’", ["re>about"]) == "{before}{mark}about it’"
}

// ## Initials

test "initials aren't cut up" {
  expect in_house_style("The U.S.S.R., the U.S.A and the R.U.S. met U.S. envoys at U.S.-led talks.")
    == "The U.S.S.R., the U.S.A and the R.U.S. met US envoys at US-led talks."
}

// No two of these are alike, so a stretch of them occurs only once.
const initials: [Str] = ["U", "é", "O\u{301}", "ß", "Ж\u{ad}"]

test "of all the rules for a stretch of initials, just those with all the letters or none match" {
  count = each(2..=initials.size)
  (before, after) = (each("The ", "anti-", "end.", "1."), each(" led", "-led", "Army", "1", ".x"))
  pieces = initials[..count].flat_map(letter => [letter, "."])
  text = "{before}{pieces.join("")}{after}"
  for start in 0..pieces.size {
    for end in start + 1..=pieces.size {
      matched = pieces[start..end].count(piece => piece != ".")
      checked = Checker(list_of(["{pieces[start..end].join("")}>new"])).check(text)
      expect checked.findings.is_empty() == (0 < matched < count)
    }
  }
}

test "initials that are spaced, or that a rule is too short for, hide no other match" {
  expect correct("J. U.S. Lee", ["U.S.>US"]) == "J. US Lee"
  expect correct("the old U.S.A.", ["old U.S.>x", "old>former"]) == "the former U.S.A."
  expect correct("the old U.S.A. team", ["old U.S.A. team>side"]) == "the side"
}

// ## Addresses

test "an address isn't broken, though it has no www" {
  text = "See manpower.com, manpower-jobs.co.uk, acme.org/manpower or Manpower Group.com."
  expect in_house_style(text) == text
  expect in_house_style("We lack manpower.Come soon.") == "We lack staff.Come soon."
  expect correct("See twitter.com.", house_rules + ["twitter.com>x.com"]) == "See x.com."
}

type Ending = com | org | net | gov | edu | co | io

table Label  | text: Str {
  word       | "acme"
  capital    | "Acme"
  accented   | "été"
  digits     | "24h"
  underlined | "my_site"
}

table Link    | text: Str {
  dot         | "."
  hyphen      | "-"
  hyphens     | "--"
  nonbreaking | "\u{2011}"
  wrapped     | "-\n"
}

table Tail | text: Str {
  nothing  | ""
  country  | ".uk"
  further  | "-my.example"
  root     | "/"
  page     | "/a-b/c.html"
  list     | "/a,b;c"
  search   | "/?a=(b)&c="
}

table Setting | before: Str | after: Str {
  alone       | ""          | ""
  sentence    | "See "      | ". So"
  bracketed   | "or:("      | ")—so"
  quoted      | "or/“"      | "”so"
}

data Address { lead: (Label, Link)?, name: Label, ending: Ending, tail: Tail }

fn Address.text(self) -> Text {
  lead = @lead.map(((label, link)) => label.text + link.text) else ""
  "{lead}{@name.text}.{@ending.name}{@tail.text}"
}

// Returns where each phrase that could be picked out of the text starts and ends.
fn stretches(text: Str) -> List<(Size, Int)> {
  parts = tokens.split(text).filter(token => not token.is_gap())
  pairs = parts.flat_map(first => parts.map(last => (first.start, last.start + last.text.size)))
  pairs.filter(((start, end)) => start < end)
}

test "of all the rules for a stretch of text, just those with all of its address or none match" (
  address: Address,
  setting: Setting,
) {
  text = setting.before + address.text() + setting.after
  (first, last) = (setting.before.size, text.size - setting.after.size)
  for (start, end) in stretches(text) {
    found = Checker(list_of(["{text[start..end]}>new"])).check(text).findings
    expect found.any(it => it.offset == start) == not (first < start < last or first < end < last)
  }
}

// If an address were one token, the exception's words would no longer be found.
test "an exception still protects a name that runs into an address" (address: Address) {
  rules: [Str] = ["big>small", "firm>company"]
  starting = "Big Firm-{address.text()}"
  expect correct(starting, rules, ["Big Firm"]) == starting
  ending = "{address.text()}/Big Firm"
  expect correct(ending, rules, ["Big Firm"]) == ending
}

test "an address ends with its domain unless a slash follows, and needs its ending in small letters" {
  ending = each(Ending.all).name
  for joint in [",", ";", ":", "-", "--", "...", "?", "’s ", "/ ", "-a/"] {
    expect in_house_style("acme.{ending}{joint}manpower").ends_with("staff")
  }

  for rest in [
    ".{ending.upper_ascii()}",
    ".{ending}x",
    "-{ending}",
    ". {ending}",
    "..{ending}",
    ".uk",
  ] {
    expect in_house_style("manpower{rest}") == "staff{rest}"
  }
}
