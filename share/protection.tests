import ./checker { Checker, correct, in_house_style, list_of }

// ## What an exception protects

test "an exception protects its own words, and not the same word elsewhere" {
  text = "MANPOWER\n group’s manpower"
  expect correct(text, ["manpower>staff"], ["Manpower Group"]) == "MANPOWER\n group’s staff"
}

test "an exception still protects a name that has an ending" {
  text = "Manpower Group{each("’s", "'ll", "'d", "'VE", "'re", "’", "-owned", "²")}"
  expect correct(text, ["manpower>staff"], ["Manpower Group"]) == text
}

test "an exception still protects a name that has a soft hyphen in it" {
  text = each("O’Re\u{ad}gan Manpower", "O’\u{ad}Regan Manpower")
  expect correct(text, ["manpower>staff"], ["O'Regan Manpower"]) == text
}

test "an exception protects the very text that it was copied from" {
  text = "Manpower Gr\u{feff}oup"
  expect correct(text, ["manpower>staff"], [text]) == text
}

test "an exception still protects a name that's written up against an address" {
  text = each("hr@a.example,Acme Manpower Group", "Acme Manpower Group...hr@a.example")
  expect correct(text, ["manpower>staff"], ["Acme Manpower Group"]) == text
}

test "an exception holds against a longer rule, which then doesn't hide a shorter one" {
  rules: [Str] = ["due to the fact that>because", "due to>owing to"]
  expect correct("due to the Fact that", rules, ["The Fact"]) == "owing to the Fact that"
}

test "exceptions that overlap each protect all of their words" {
  expect correct("a b c d", ["a>x", "c>x", "d>x"], ["a b", "b c"]) == "a b c x"
}

// ## Wrapped lines

test "an exception still protects a name that's wrapped at its hyphen" {
  text = "the Vice-\nChairman Fund"
  expect correct(text, ["chairman>chair"], ["Vice-Chairman Fund"]) == text
}

test "an exception holds where a line is wrapped at its space, even after a hyphen" {
  checker = Checker(list_of(["chairman>chair"], ["www.acme.example,Vice- Chairman"]))
  checked = checker.check("www.acme.example,Vice-\nChairman")
  expect checked.findings.is_empty()
  expect checked.protected_phrases() == ["www.acme.example,Vice-\nChairman"]
}

test "a space after an exception's hyphen isn't optional, and a rule's is still no line break" {
  for gap in ["", "\n\n"] {
    expect correct("Vice-{gap}Chairman", ["chairman>chair"], ["Vice- Chairman"])
      == "Vice-{gap}Chair"
  }

  expect correct("Vice-\nChairmen", ["vice>deputy"], ["Vice- Chairman"]) == "Deputy-\nChairmen"
  expect correct("vice-\nchairman", ["vice- chairman>deputy"]) == "vice-\nchairman"
}

// What comes between two of an exception's words, and how a draft may wrap a line there.
table Joining   | in_phrase: Str | in_draft: Str {
  space         | " "            | " "
  wrapped_space | " "            | "\n"
  hyphen        | "-"            | "-"
  split_word    | "-"            | "-\n"
  spaced_hyphen | "- "           | "- "
  wrapped       | "- "           | "-\n"
  indented      | "- "           | "\u{2011}\u{ad}\u{a0}\r\n\t"
}

// No hyphen comes straight before the mailbox, where it would be inside the address.
table Part | text: Str {
  name     | "Acme"
  accented | "Été"
  owner    | "Acme's"
  listed   | "www.a.example,Acme"
  mailbox  | "Acme,hr@a.example;Acme"
}

test "an exception holds however many of its lines are wrapped, with or without a footnote" (
  first: Part,
  rest: List<(Joining, Part)>,
  has_footnote: Bool,
) {
  parts = rest[..min(rest.size, 4)]  // One more could make it too long to be a phrase.
  phrase = first.text + parts.map(((joining, part)) => joining.in_phrase + part.text).join("")
  written = first.text + parts.map(((joining, part)) => joining.in_draft + part.text).join("")
  text = "{written}{if has_footnote { "12,13" } else { "" }}"
  expect correct("so {text} so", ["so>thus", "acme>firm", "été>summer", "->–"], [phrase])
    == "thus {text} thus"
}

// ## Footnotes

test "an exception still protects a name that has a footnote's number" {
  expect in_house_style("Manpower Group1 and Manpower Group12,13 need manpower.")
    == "Manpower Group1 and Manpower Group12,13 need staff."
  expect in_house_style("Manpower Groups, Manpower Group1a, Manpower 20001, manpower1")
    == "Staff Groups, Staff Group1a, Staff 20001, manpower1"
}

// Each of these ends in a letter, though in another kind of token.
const last_words: [Str] = [
  "Group",
  "Café",
  "Cafe\u{301}",
  "Straße",
  "B2B",
  "X",
  "Co-op",
  "O’Shea",
  "Lloyd's",
  "We’ll",
  "U.S.A",
  "A1 Group",
  "hr@a.example",
  "www.a.example/jobs",
]

type Joint = comma | stop | colon

fn number(first: u16, more: [(Joint, u8)]) -> Text {
  "{first}{more.map(((joint, digits)) => "{[",", ".", ":"][Int(joint)]}{digits}").join("")}"
}

test "any number may be joined to an exception that ends in a letter, and nothing else may" (
  first: u16,
  more: List<(Joint, u8)>,
) {
  note = number(first, more)
  for last in last_words {
    checker = Checker(list_of(["acme>firm"], ["Acme {last}"]))
    for after in ["", ".", ", and", "—so", ")", "\nThen"] {
      for joined in [note, "\u{200b}{note}", "٣"] {
        expect checker.check("acme, Acme {last}{joined}{after}").corrected()
          == "firm, Acme {last}{joined}{after}"
      }
    }

    for joined in ["x", "x{note}", "{first}x"] {
      expect checker.check("Acme {last}{joined}").corrected() == "Firm {last}{joined}"
    }
  }

  for (phrase, text) in [
    ("Acme 20", "Acme 20{note}"),
    ("Acme A1", "Acme A1{note}"),
    ("Acme B Group", "Acme B{note} Group{note}"),
    ("Acme Group", "Acme Group_{note}"),
    ("B Acme", "{note}B Acme"),
  ] {
    expect correct(text, ["acme>firm"], [phrase]) == text.replace("Acme", "Firm")
  }
}

test "no rule alters an exception's last word, even one that has the number in its wording" {
  (phrase, rule) = (each("Group", "Acme Group"), each("group1>x", "acme group1>x", "group1 is>x"))
  expect correct("Acme Group1 is", [rule], [phrase]) == "Acme Group1 is"
  expect Checker(list_of([rule])).rules_containing("Group").size == 1
}
