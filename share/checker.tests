import ./report { Choice }
import ./word_list { Advice, Exception, Phrase, Wordings }

pub fn wordings_in(text: Str) -> Wordings {
  if text == "" { [] } else { text.split('|').list().map(wording => Phrase(wording)) }
}

// Each rule is written as "avoid>prefer", "avoid>this|that" or "avoid>", and its id is the wording
// to avoid.
pub fn list_of(rules: [Str], exceptions: [Str] = []) -> WordList {
  WordList {
    rules: rules.map(line => {
      (avoid, prefer) = line.cut('>')
      Rule {
        id: avoid,
        advice: Advice { avoid, prefer: wordings_in(prefer else never), reason: "It's plainer." },
      }
    }),
    exceptions: exceptions.map(phrase => Exception {
      id: phrase,
      phrase,
      editor: "Edie",
      approved_at: Moment.epoch(),
    }),
  }
}

pub fn correct(text: Str, rules: [Str], exceptions: [Str] = []) -> Text {
  Checker(list_of(rules, exceptions)).check(text).corrected()
}

pub fn keeping(offsets: [Size]) -> Choices { Map.of(offsets, offset => (offset, Choice.kept)) }

// Returns the copy once she has picked the first offer for each match that isn't `kept`.
pub fn accepted(checked: Report, kept: [Size] = []) -> Text {
  var choices = keeping(kept)
  for finding in checked.findings {
    if finding.still_waits(choices) { choices[finding.offset] = :picked(0) }
  }

  checked.corrected(choices)
}

pub fn accept_all(text: Str, rules: [Str]) -> Text { accepted(Checker(list_of(rules)).check(text)) }

pub const house_rules: [Str] = [
  "manpower>staff",
  "prior to>before",
  "prior>earlier",
  "e-mail>email",
  "U.S.>US",
  "...>…",
  "etc.>and so on",
]

pub fn in_house_style(text: Str) -> Text {
  correct(text, house_rules, ["Manpower Group", "Acme Manpower", "Manpower 2000"])
}

test "a rule matches whole words, however they're spaced" {
  expect correct("a manual for the man's men", ["man>person"]) == "a manual for the person's men"
  expect correct("é  prior\n to\tnoon ", ["prior to>before"]) == "é  before\tnoon "
  expect correct("prior\n\nto", ["prior to>before"]) == "prior\n\nto"
  expect correct("man@a.example www.a.example/man", ["man>x"]) == "man@a.example www.a.example/man"
  expect correct("", ["man>person"]) == "" and correct("man", []) == "man"
}

test "a correction doesn't break an address" {
  text = each("Mail r&d@a.example", "chairman.o’brien@a.example", "See https://a.example/jobs/ now")
  expect correct(text, ["&>and", "chairman>chair", "/>or"]) == text
}

test "an exception still protects a name that's written up against an address" {
  text = each("hr@a.example,Acme Manpower Group", "Acme Manpower Group...hr@a.example")
  expect correct(text, ["manpower>staff"], ["Acme Manpower Group"]) == text
}

test "a comma ends a web address after its domain, and not in its path" {
  expect in_house_style("www.acme.example,Acme Manpower,manpower")
    == "www.acme.example,Acme Manpower,staff"
  expect in_house_style("https://acme.example/a,manpower") == "https://acme.example/a,manpower"
}

test "the longest phrase wins, whichever rule was added first" {
  rules: [Str] = each(["order>sequence", "in order to>to"], ["in order to>to", "order>sequence"])
  expect correct("in order to keep order", rules) == "to keep sequence"
}

test "a phrase's length is in characters, and the draft's spacing doesn't add to it" {
  expect correct("a          b c lengthy", ["a b c>x", "c lengthy>y"]) == "a          b y"
  expect correct("ééé b cccc", ["ééé b>x", "b cccc>y"]) == "ééé y"
}

test "a letter counts once in a phrase's length, however it's stored or matched" {
  letter = each("ß", "ﬁ", "İ", "é", "e\u{301}", "e\u{ad}")
  expect correct("a{letter} b ccc", ["a{letter} b>x", "b ccc>y"]) == "a{letter} y"
  expect correct("a{letter} b cc", ["a{letter} b>x", "b cc>y"]) == "x cc"
}

test "an exception protects its own words, and not the same word elsewhere" {
  text = "MANPOWER\n group’s manpower"
  expect correct(text, ["manpower>staff"], ["Manpower Group"]) == "MANPOWER\n group’s staff"
}

test "an exception still protects a name that has an ending" {
  text = "Manpower Group{each("’s", "'ll", "'d", "'VE", "'re", "’", "-owned", "²")}"
  expect correct(text, ["manpower>staff"], ["Manpower Group"]) == text
}

test "an exception still protects a name that has a footnote's number" {
  expect in_house_style("Manpower Group1 and Manpower Group12,13 need manpower.")
    == "Manpower Group1 and Manpower Group12,13 need staff."
  expect in_house_style("Manpower Groups, Manpower Group1a, Manpower 20001, manpower1")
    == "Staff Groups, Staff Group1a, Staff 20001, manpower1"
}

test "an exception still protects a name that has a soft hyphen in it" {
  text = each("O’Re\u{ad}gan Manpower", "O’\u{ad}Regan Manpower")
  expect correct(text, ["manpower>staff"], ["O'Regan Manpower"]) == text
}

test "an exception still protects a name that's wrapped at its hyphen" {
  text = "the Vice-\nChairman Fund"
  expect correct(text, ["chairman>chair"], ["Vice-Chairman Fund"]) == text
}

test "an exception holds where a line is wrapped at its space, even after a hyphen" {
  checker = Checker(list_of(["chairman>chair"], ["www.acme.example,Vice- Chairman"]))
  checked = checker.check("www.acme.example,Vice-\nChairman")
  expect checked.findings.is_empty()
  expect checked.protected_phrases() == ["www.acme.example,Vice-\nChairman"]
}

test "a space after an exception's hyphen isn't optional, and a rule's is still no line break" {
  for gap in ["", "\n\n"] {
    expect correct("Vice-{gap}Chairman", ["chairman>chair"], ["Vice- Chairman"])
      == "Vice-{gap}Chair"
  }

  expect correct("Vice-\nChairmen", ["vice>deputy"], ["Vice- Chairman"]) == "Deputy-\nChairmen"
  expect correct("vice-\nchairman", ["vice- chairman>deputy"]) == "vice-\nchairman"
}

// What comes between two of an exception's words, and how a draft may wrap a line there.
table Joining   | in_phrase: Str | in_draft: Str {
  space         | " "            | " "
  wrapped_space | " "            | "\n"
  hyphen        | "-"            | "-"
  split_word    | "-"            | "-\n"
  spaced_hyphen | "- "           | "- "
  wrapped       | "- "           | "-\n"
  indented      | "- "           | "\u{2011}\u{ad}\u{a0}\r\n\t"
}

// No hyphen comes straight before the mailbox, where it would be inside the address.
table Part | text: Str {
  name     | "Acme"
  accented | "Été"
  owner    | "Acme's"
  listed   | "www.a.example,Acme"
  mailbox  | "Acme,hr@a.example;Acme"
}

test "an exception holds however many of its lines are wrapped, with or without a footnote" (
  first: Part,
  rest: List<(Joining, Part)>,
  has_footnote: Bool,
) {
  parts = rest[..min(rest.size, 4)]  // One more could make it too long to be a phrase.
  phrase = first.text + parts.map(((joining, part)) => joining.in_phrase + part.text).join("")
  written = first.text + parts.map(((joining, part)) => joining.in_draft + part.text).join("")
  text = "{written}{if has_footnote { "12,13" } else { "" }}"
  expect correct("so {text} so", ["so>thus", "acme>firm", "été>summer", "->–"], [phrase])
    == "thus {text} thus"
}

test "an exception protects the very text that it was copied from" {
  text = "Manpower Gr\u{feff}oup"
  expect correct(text, ["manpower>staff"], [text]) == text
}

test "an exception holds against a longer rule, which then doesn't hide a shorter one" {
  rules: [Str] = ["due to the fact that>because", "due to>owing to"]
  expect correct("due to the Fact that", rules, ["The Fact"]) == "owing to the Fact that"
}

test "exceptions that overlap each protect all of their words" {
  expect correct("a b c d", ["a>x", "c>x", "d>x"], ["a b", "b c"]) == "a b c x"
}

test "a correction isn't corrected again" { expect correct("a b", ["a>b", "b>a"]) == "b a" }

test "a correction keeps the capitals that the writer added" {
  expect correct("Utilize it. UTILIZE IT.", ["utilize>use"]) == "Use it. USE IT."
  expect correct("Top people", ["top>élite"]) == "Élite people"
  expect correct("Apple phone", ["apple phone>iPhone"]) == "iPhone"
  expect accept_all("Do it ASAP. “ASAP?”", ["ASAP>soon"]) == "Do it soon. “Soon?”"
}

test "a sentence keeps its capital, even with an apostrophe before it or a name after a hyphen" {
  expect correct("Sub-Saharan trade", ["Sub-Saharan>sub-Saharan"]) == "Sub-Saharan trade"
  expect correct("Third country goods", ["third country>non-EU"]) == "Non-EU goods"
  expect correct("’Til then", ["'til>until"]) == "Until then"
}

test "a rule that's written in capitals matches small letters too" {
  expect correct("let us go", ["US>U.S."]) == "let U.S. go"
}

test "a rule about capitals only reports what it would change" {
  checker = Checker(list_of(["Internet>internet", "Github>GitHub"]))
  checked = checker.check("Internet use: the Internet, the internet, GitHub, github")
  expect checked.findings.map(finding => finding.offset) == [18, 50]
  expect checked.corrected() == "Internet use: the internet, the internet, GitHub, GitHub"
}

test "a word that replaces a sign gets the spaces that it needs" {
  expect correct("R&D, salt & 5%.", ["&>and", "%>per cent"]) == "R and D, salt and 5 per cent."
  expect correct("up 20%+", ["%>per cent", "+>plus"]) == "up 20 per cent plus"
}

test "a rule leaves its own recommended wording alone" {
  expect correct("Covid and Covid-19", ["Covid>Covid-19"]) == "Covid-19 and Covid-19"
  expect correct("in Gambia, the Gambia", ["Gambia>the Gambia"]) == "in the Gambia, the Gambia"
}

test "a rule leaves each of its wordings alone, wherever that is in the order" {
  prefer = each("Covid-19|long Covid|covid", "covid|long Covid|Covid-19")
  checked = Checker(list_of(["Covid>{prefer}"])).check("Covid, Covid-19, long Covid, covid, Covid")
  expect checked.findings.map(finding => finding.offset) == [36]
  expect Checker(list_of(["Dr.>Doctor|Dr"])).check("Ask the Dr. She knows.").findings.is_empty()
}

test "a match that the writer keeps stays as it was written" {
  expect Checker(list_of(["a>x"])).check("a a a").corrected(keeping([2])) == "x a x"
}

test "a match waits if any of it is in a quotation, and is then only changed by a pick" {
  checker = Checker(list_of(["say “so>reply “thus", "so” now>thus” then", "go>leave"]))
  checked = checker.check("go say “so, go, so” now go")
  expect checked.findings.map(finding => finding.waits()) == [false, true, true, true, false]
  expect checked.corrected() == "leave say “so, go, so” now leave"
  expect accepted(checked) == "leave reply “thus, leave, thus” then leave"
}

test "a quotation goes on past U+2029, as far as a blank line" {
  opening = "“We lack manpower\u{2029}Our manpower grew.\n\n"
  checked = Checker(list_of(house_rules)).check("{opening}His manpower fell.")
  expect checked.findings.map(finding => finding.waits()) == [true, true, false]
  expect checked.corrected() == "{opening}His staff fell."
}

// ## A slow, plain model
// Its words are single letters, of which there are so few that phrases often overlap. One of them
// is an article, and the others are consonants.

type Letter = a | b | c
type Letters = (Letter, Letter?, Letter?)

fn spaced(letters: Str) -> Text { letters.bytes.map(letter => "{Char(letter)}").join(" ") }

fn word(letters: Letters) -> Text {
  "{letters.0.name}{letters.1?.name else ""}{letters.2?.name else ""}"
}

// `write` is given a winner's rule and its position, and returns none if it stays as it is.
fn model(text: Str, wordings: [Text], exceptions: [Text], write: fn(Int, Int) -> Text?) -> Text {
  var words = text.bytes.map(letter => "{Char(letter)}"), is_taken = List.filled(text.size, false)
  for phrase in exceptions {
    for at in 0..text.size {
      if text[at..].starts_with(phrase) { is_taken[at..at + phrase.size].fill(true) }
    }
  }

  var wants_an = List.filled(text.size, false)
  for size in [3, 2, 1] {
    for at in 0..text.size {
      number =
        wordings.find_where(it => it.size == size and text[at..].starts_with(it)) else continue
      if is_taken[at..at + size].has(true) { continue }
      is_taken[at..at + size].fill(true)
      replacement = write(number, at) else continue
      words[at..at + size].fill("")
      words[at] = replacement
      wants_an[at] = text[at] != 'a' and "aeio".has(replacement[0])
    }
  }

  for at in 1..text.size {
    if wants_an[at] and text[at - 1] == 'a' and not is_taken[at - 1] { words[at - 1] = "an" }
  }

  words.filter(it => it != "").join(" ")
}

test "the corrected copy is the model's" (
  draft: List<Letters>,
  avoided: List<Letters>,
  excepted: Letters?,
  also_excepted: Letters?,
) {
  text = draft.map(word).join("")
  wordings = Set.of(avoided.map(word)).keys()
  exceptions = [excepted, also_excepted].filter_map(it => it.map(word))
  rules = List.filled_by(wordings.size, i => "{spaced(wordings[i])}>{i}")
  phrases = exceptions.map(it => spaced(it))
  expect correct(spaced(text), rules.map(it => it[..]), phrases.map(it => it[..]))
    == model(text, wordings, exceptions, (number, _) => some("{number}"))
}

fn offered(number: Int, offer: Int) -> Text { "{["o", "x", "e", "u", ""][offer]}{number}x{offer}" }

type Move = leave | keep | pick(u8)

// A rule has as many wordings as its number leaves over from six, and `moves` go round the draft.
test "so it is with any number of wordings, in a quotation or not, and whatever she picks" (
  draft: List<Letters>,
  avoided: List<Letters>,
  excepted: Letters?,
  is_quoted: Bool,
  moves: (Move, Move, Move),
) {
  text = draft.map(word).join("")
  wordings = Set.of(avoided.map(word)).keys()
  exceptions = [excepted].filter_map(it => it.map(word))
  rules = List.filled_by(wordings.size, i => {
    "{spaced(wordings[i])}>{List.filled_by(i % 6, offer => offered(i, offer)).join("|")}"
  })

  phrases = exceptions.map(it => spaced(it))
  opening = if is_quoted { "“" } else { "" }
  checked = Checker(list_of(rules.map(it => it[..]), phrases.map(it => it[..])))
    .check(opening + spaced(text))

  cycle = [moves.0, moves.1, moves.2]
  var choices: Choices = Map()
  for finding in checked.findings {
    match cycle[(finding.offset - opening.size) / 2 % 3] {
      :keep => choices[finding.offset] = :kept
      :pick(offer) if not finding.offers.is_empty() =>
        choices[finding.offset] = :picked(Int(offer) % finding.offers.size)
      else => {}
    }
  }

  expected = model(text, wordings, exceptions, (number, at) => match cycle[at % 3] {
    :pick(offer) if number % 6 > 0 => some(offered(number, Int(offer) % (number % 6)))
    :leave if number % 6 == 1 and not is_quoted => some(offered(number, 0))
    else => none
  })

  expect checked.corrected(choices) == opening + expected
}

// ## Footnotes

// Each of these ends in a letter, though in another kind of token.
const last_words: [Str] = [
  "Group",
  "Café",
  "Cafe\u{301}",
  "Straße",
  "B2B",
  "X",
  "Co-op",
  "O’Shea",
  "Lloyd's",
  "We’ll",
  "U.S.A",
  "A1 Group",
  "hr@a.example",
  "www.a.example/jobs",
]

type Joint = comma | stop | colon

fn number(first: u16, more: [(Joint, u8)]) -> Text {
  "{first}{more.map(((joint, digits)) => "{[",", ".", ":"][Int(joint)]}{digits}").join("")}"
}

test "any number may be joined to an exception that ends in a letter, and nothing else may" (
  first: u16,
  more: List<(Joint, u8)>,
) {
  note = number(first, more)
  for last in last_words {
    checker = Checker(list_of(["acme>firm"], ["Acme {last}"]))
    for after in ["", ".", ", and", "—so", ")", "\nThen"] {
      for joined in [note, "\u{200b}{note}", "٣"] {
        expect checker.check("acme, Acme {last}{joined}{after}").corrected()
          == "firm, Acme {last}{joined}{after}"
      }
    }

    for joined in ["x", "x{note}", "{first}x"] {
      expect checker.check("Acme {last}{joined}").corrected() == "Firm {last}{joined}"
    }
  }

  for (phrase, text) in [
    ("Acme 20", "Acme 20{note}"),
    ("Acme A1", "Acme A1{note}"),
    ("Acme B Group", "Acme B{note} Group{note}"),
    ("Acme Group", "Acme Group_{note}"),
    ("B Acme", "{note}B Acme"),
  ] {
    expect correct(text, ["acme>firm"], [phrase]) == text.replace("Acme", "Firm")
  }
}

test "no rule alters an exception's last word, even one that has the number in its wording" {
  (phrase, rule) = (each("Group", "Acme Group"), each("group1>x", "acme group1>x", "group1 is>x"))
  expect correct("Acme Group1 is", [rule], [phrase]) == "Acme Group1 is"
  expect Checker(list_of([rule])).rules_containing("Group").size == 1
}
