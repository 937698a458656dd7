// When a correction gets a capital. The claims use letters.capitalized themselves, so only these
// tests would notice if it changed a wording.
import ./checker { Checker, accept_all, correct, list_of }

// ## The writer's capitals, and the rule's

test "a correction keeps the capitals that the writer added" {
  expect correct("Utilize it. UTILIZE IT.", ["utilize>use"]) == "Use it. USE IT."
  expect correct("Top people", ["top>élite"]) == "Élite people"
  expect correct("Apple phone", ["apple phone>iPhone"]) == "iPhone"
  expect accept_all("Do it ASAP. “ASAP?”", ["ASAP>soon"]) == "Do it soon. “Soon?”"
}

test "a sentence keeps its capital, even with an apostrophe before it or a name after a hyphen" {
  expect correct("Sub-Saharan trade", ["Sub-Saharan>sub-Saharan"]) == "Sub-Saharan trade"
  expect correct("Third country goods", ["third country>non-EU"]) == "Non-EU goods"
  expect correct("’Til then", ["'til>until"]) == "Until then"
}

test "a rule that's written in capitals matches small letters too" {
  expect correct("let us go", ["US>U.S."]) == "let U.S. go"
}

test "a rule about capitals only reports what it would change" {
  checker = Checker(list_of(["Internet>internet", "Github>GitHub"]))
  checked = checker.check("Internet use: the Internet, the internet, GitHub, github")
  expect checked.findings.map(finding => finding.offset) == [18, 50]
  expect checked.corrected() == "Internet use: the internet, the internet, GitHub, GitHub"
}

// Each wording as it is in the middle of a sentence, and at the start of one.
const casings: [(Str, Str)] = [
  ("use", "Use"),
  ("élite few", "Élite few"),
  ("the Gambia", "The Gambia"),
  ("non-EU", "Non-EU"),
  ("sub\u{2011}Saharan", "Sub\u{2011}Saharan"),
  ("post/DX", "Post/DX"),
  ("d’Arcy", "D’Arcy"),
  ("’til", "’Til"),
  ("“smart” meters", "“Smart” meters"),
  ("(re)build", "(Re)build"),
  ("p.m. trains", "P.m. trains"),
]

test "a correction begins a sentence just as its writer would have" {
  never_capitalized: [Str] = ["iPhone", "“eBay”", "mRNA-based", ".org sites", "3 days", "& co", "“"]
  (avoid, opening_avoid) = each(casings)
  for (prefer, opening_prefer) in casings + never_capitalized.map(it => (it, it)) {
    // Where the two are the same wording, the rule is about its capital.
    rule = "{if prefer == avoid { opening_avoid } else { avoid }}>{prefer}"
    expect accept_all("{opening_avoid} go, so {avoid} go! {opening_avoid} go", [rule])
      == "{opening_prefer} go, so {prefer} go! {opening_prefer} go"
  }
}

// ## Where a sentence starts

const capital_rules: [Str] = [
  "ASAP>as soon as possible",
  "Internet>internet",
  "1st>first",
  "manpower>staff",
]

fn cased(text: Str) -> Text { accept_all(text, capital_rules) }

test "an abbreviation's stop or a wrapped line gives no capital, but the writer's own stays" {
  expect cased(
    "Call Acme Inc. ASAP, or by 5 p.m. ASAP. The U.S. Internet market needs it\nASAP. ASAP is best."
  )
    == "Call Acme Inc. as soon as possible, or by 5 p.m. as soon as possible. The U.S. internet market needs it\nas soon as possible. As soon as possible is best."
  expect cased("Ask Acme Inc. Manpower is short.") == "Ask Acme Inc. Staff is short."
}

test "a list's item begins with a capital, and so does a sentence that began with a digit" {
  opening = "Network outage\nInternet access is down.\n1) Internet use fell.\n"
  expect cased("{opening}(b) ASAP, we said (see 2) ASAP.")
    == "{opening}(b) As soon as possible, we said (see 2) as soon as possible."
  expect cased("We won. 1st prize went to the\n1st team\n\n1st place")
    == "We won. First prize went to the\nfirst team\n\nFirst place"
}

test "the guess goes wrong just as README.md says" {
  expect cased("at 5 p.m. Internet use fell") == "at 5 p.m. internet use fell"
  expect cased("on Jan. 1st, says J. ASAP (see\n2) ASAP")
    == "on Jan. First, says J. As soon as possible (see\n2) As soon as possible"
}

// ## The same prose, written both ways

// What a correction begins, if it comes straight after one of the leads below.
type Opening = sentence | line | nothing

table Lead         | text: Str            | opens: Opening {
  word             | " so "               | :nothing
  comma            | " so, "              | :nothing
  stop             | " so. "              | :sentence
  question         | " so?” "             | :sentence
  one_letter       | " plan B. "          | :sentence
  initials         | " 5 p.m. "           | :nothing
  long_initials    | " the É.U.A. "       | :nothing
  closed_initials  | " (the U.S.) "       | :nothing
  stopped_initials | " (the U.S.). "      | :sentence
  asked_initials   | " the U.S.? "        | :sentence
  inc              | " Acme Inc. "        | :nothing
  ltd              | " Acme Ltd. "        | :nothing
  corp             | " Acme Co\u{ad}rp. " | :nothing
  co               | " Lee & Co. "        | :nothing
  approx           | " approx. "          | :nothing
  versus           | " us vs. "           | :nothing
  shouted          | " ACME INC. "        | :sentence
  respelled        | " Approx. "          | :sentence
  longer           | " Costco. "          | :sentence
  wrapped          | " so\n"              | :line
  wrapped_inc      | " Acme Inc.\r\n"     | :line
  bullet           | " so\n• "            | :line
  stopped_line     | " so.\n"             | :sentence
  blank_line       | " Acme Inc.\n \n"    | :sentence
  cell             | " Acme Inc.\t"       | :sentence
  indent           | " so\n\t"            | :sentence
  form_feed        | " so\u{c}"           | :sentence
  paragraph        | " so\u{2029}"        | :sentence
  number           | " so\n12) "          | :sentence
  section          | " so\n  [1.2] "      | :sentence
  letter           | " so\n(é) "          | :sentence
  paragraph_number | " so\u{2029}3) "     | :sentence
  inner_number     | " (see 2) "          | :nothing
  inner_letter     | " so (a) "           | :nothing
  bracketed_word   | " so\n(iv) "         | :nothing
  ordinal          | " so\n2nd) "         | :nothing
  bare_number      | " so\n12 "           | :nothing
}

// Each as she wrote it, and as it's corrected after each kind of lead.
table Wording | written: Str | at_sentence: Str | at_line: Str | inside: Str {
  proper      | "Web site"   | "Website"        | "Website"    | "website"
  shouted     | "ASAP"       | "Soon"           | "soon"       | "soon"
  ordinal     | "1st"        | "First"          | "first"      | "first"
  mixed       | "3D print"   | "Model"          | "model"      | "model"
  decade      | "’90s"       | "Nineties"       | "nineties"   | "nineties"
  small       | "utilize"    | "use"            | "use"        | "use"
  hers        | "Utilize"    | "Use"            | "Use"        | "Use"
  all_hers    | "1ST"        | "FIRST"          | "FIRST"      | "FIRST"
}

test "each correction has a capital just where its writer would have put one" (
  first: Wording,
  rest: List<(Lead, Wording)>,
) {
  rules: [Str] = [
    "Web site>website", "ASAP>soon", "1st>first", "3D print>model", "'90s>nineties", "utilize>use",
  ]
  for start in ["", "\u{feff}(a) ", "\n“"] {
    var draft = start + first.written, expected = start + first.at_sentence
    for (lead, wording) in rest {
      draft.add(lead.text + wording.written)
      expected.add(
        lead.text + match lead.opens {
          :sentence => wording.at_sentence
          :line => wording.at_line
          :nothing => wording.inside
        }
      )
    }

    expect accept_all(draft, rules) == expected
  }
}
