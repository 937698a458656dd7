import ./report { Choice }
import ./word_list { Advice, Exception, Phrase, Wordings }

// ## Helpers, which the other tests use too

pub fn wordings_in(text: Str) -> Wordings {
  if text == "" { [] } else { text.split('|').list().map(wording => Phrase(wording)) }
}

// Each rule is written as "avoid>prefer", "avoid>this|that" or "avoid>", and its id is the wording
// to avoid.
pub fn list_of(rules: [Str], exceptions: [Str] = []) -> WordList {
  WordList {
    rules: rules.map(line => {
      (avoid, prefer) = line.cut('>')
      Rule {
        id: avoid,
        advice: Advice { avoid, prefer: wordings_in(prefer else never), reason: "It's plainer." },
      }
    }),
    exceptions: exceptions.map(phrase => Exception {
      id: phrase,
      phrase,
      editor: "Edie",
      approved_at: Moment.epoch(),
    }),
  }
}

pub fn correct(text: Str, rules: [Str], exceptions: [Str] = []) -> Text {
  Checker(list_of(rules, exceptions)).check(text).corrected()
}

pub fn keeping(offsets: [Size]) -> Choices { Map.of(offsets, offset => (offset, Choice.kept)) }

// Returns the copy once she has picked the first offer for each match that isn't `kept`.
pub fn accepted(checked: Report, kept: [Size] = []) -> Text {
  var choices = keeping(kept)
  for finding in checked.findings {
    if finding.still_waits(choices) { choices[finding.offset] = :picked(0) }
  }

  checked.corrected(choices)
}

pub fn accept_all(text: Str, rules: [Str]) -> Text { accepted(Checker(list_of(rules)).check(text)) }

pub const house_rules: [Str] = [
  "manpower>staff",
  "prior to>before",
  "prior>earlier",
  "e-mail>email",
  "U.S.>US",
  "...>…",
  "etc.>and so on",
]

pub fn in_house_style(text: Str) -> Text {
  correct(text, house_rules, ["Manpower Group", "Acme Manpower", "Manpower 2000"])
}

// ## Matches

test "a rule matches whole words, however they're spaced" {
  expect correct("a manual for the man's men", ["man>person"]) == "a manual for the person's men"
  expect correct("é  prior\n to\tnoon ", ["prior to>before"]) == "é  before\tnoon "
  expect correct("prior\n\nto", ["prior to>before"]) == "prior\n\nto"
  expect correct("man@a.example www.a.example/man", ["man>x"]) == "man@a.example www.a.example/man"
  expect correct("", ["man>person"]) == "" and correct("man", []) == "man"
}

test "a correction doesn't break an address" {
  text = each("Mail r&d@a.example", "chairman.o’brien@a.example", "See https://a.example/jobs/ now")
  expect correct(text, ["&>and", "chairman>chair", "/>or"]) == text
}

test "a comma ends a web address after its domain, and not in its path" {
  expect in_house_style("www.acme.example,Acme Manpower,manpower")
    == "www.acme.example,Acme Manpower,staff"
  expect in_house_style("https://acme.example/a,manpower") == "https://acme.example/a,manpower"
}

test "a correction isn't corrected again" { expect correct("a b", ["a>b", "b>a"]) == "b a" }

// ## Matches that she keeps, or that wait

test "a match that the writer keeps stays as it was written" {
  expect Checker(list_of(["a>x"])).check("a a a").corrected(keeping([2])) == "x a x"
}

test "a match waits if any of it is in a quotation, and is then only changed by a pick" {
  checker = Checker(list_of(["say “so>reply “thus", "so” now>thus” then", "go>leave"]))
  checked = checker.check("go say “so, go, so” now go")
  expect checked.findings.map(finding => finding.waits()) == [false, true, true, true, false]
  expect checked.corrected() == "leave say “so, go, so” now leave"
  expect accepted(checked) == "leave reply “thus, leave, thus” then leave"
}

test "a quotation goes on past U+2029, as far as a blank line" {
  opening = "“We lack manpower\u{2029}Our manpower grew.\n\n"
  checked = Checker(list_of(house_rules)).check("{opening}His manpower fell.")
  expect checked.findings.map(finding => finding.waits()) == [true, true, false]
  expect checked.corrected() == "{opening}His staff fell."
}

// ## A slow, plain model
// Its words are single letters, of which there are so few that phrases often overlap. One of them
// is an article, and the others are consonants.

type Letter = a | b | c
type Letters = (Letter, Letter?, Letter?)

fn spaced(letters: Str) -> Text { letters.bytes.map(letter => "{Char(letter)}").join(" ") }

fn word(letters: Letters) -> Text {
  "{letters.0.name}{letters.1?.name else ""}{letters.2?.name else ""}"
}

// A draft and a word list, with one letter for each word.
data Sample { text: Text, wordings: List<Text>, exceptions: List<Text> }

fn Sample.new(draft: [Letters], avoided: [Letters], excepted: [Letters?]) -> Sample {
  Sample {
    text: draft.map(word).join(""),
    wordings: Set.of(avoided.map(word)).keys(),
    exceptions: excepted.filter_map(it => it.map(word)),
  }
}

// What the real checker finds. `prefer` is given a rule's number, and returns its wordings.
fn Sample.checked(self, opening: Str, prefer: fn(Int) -> Text) -> Report {
  rules = List.filled_by(@wordings.size, i => "{spaced(@wordings[i])}>{prefer(i)}")
  approved = @exceptions.map(it => spaced(it))
  Checker(list_of(rules.map(it => it[..]), approved.map(it => it[..])))
    .check(opening + spaced(@text))
}

// `write` is given a winner's rule and its position, and returns none if it stays as it is.
fn model(sample: Sample, write: fn(Int, Int) -> Text?) -> Text {
  Sample { text, wordings, exceptions } = sample
  var words = text.bytes.map(letter => "{Char(letter)}"), is_taken = List.filled(text.size, false)
  for phrase in exceptions {
    for at in 0..text.size {
      if text[at..].starts_with(phrase) { is_taken[at..at + phrase.size].fill(true) }
    }
  }

  var wants_an = List.filled(text.size, false)
  for size in [3, 2, 1] {
    for at in 0..text.size {
      number =
        wordings.find_where(it => it.size == size and text[at..].starts_with(it)) else continue
      if is_taken[at..at + size].has(true) { continue }
      is_taken[at..at + size].fill(true)
      replacement = write(number, at) else continue
      words[at..at + size].fill("")
      words[at] = replacement
      wants_an[at] = text[at] != 'a' and "aeio".has(replacement[0])
    }
  }

  for at in 1..text.size {
    if wants_an[at] and text[at - 1] == 'a' and not is_taken[at - 1] { words[at - 1] = "an" }
  }

  words.filter(it => it != "").join(" ")
}

test "the corrected copy is the model's" (
  draft: List<Letters>,
  avoided: List<Letters>,
  excepted: Letters?,
  also_excepted: Letters?,
) {
  sample = Sample(draft, avoided, [excepted, also_excepted])
  expect sample.checked("", number => "{number}").corrected()
    == model(sample, (number, _) => some("{number}"))
}

fn offered(number: Int, offer: Int) -> Text { "{["o", "x", "e", "u", ""][offer]}{number}x{offer}" }

type Move = leave | keep | pick(u8)

// A rule has as many wordings as its number leaves over from six, and `moves` go round the draft.
test "so it is with any number of wordings, in a quotation or not, and whatever she picks" (
  draft: List<Letters>,
  avoided: List<Letters>,
  excepted: Letters?,
  is_quoted: Bool,
  moves: (Move, Move, Move),
) {
  sample = Sample(draft, avoided, [excepted])
  opening = if is_quoted { "“" } else { "" }
  checked = sample.checked(opening, number => {
    List.filled_by(number % 6, offer => offered(number, offer)).join("|")
  })

  cycle = [moves.0, moves.1, moves.2]
  var choices: Choices = Map()
  for finding in checked.findings {
    match cycle[(finding.offset - opening.size) / 2 % 3] {
      :keep => choices[finding.offset] = :kept
      :pick(offer) if not finding.offers.is_empty() =>
        choices[finding.offset] = :picked(Int(offer) % finding.offers.size)
      else => {}
    }
  }

  expected = model(sample, (number, at) => match cycle[at % 3] {
    :pick(offer) if number % 6 > 0 => some(offered(number, Int(offer) % (number % 6)))
    :leave if number % 6 == 1 and not is_quoted => some(offered(number, 0))
    else => none
  })

  expect checked.corrected(choices) == opening + expected
}
