fn parts(text: Str) -> Text { split(text).map(token => token.text).join("|") }

test "words, spaces and signs are tokens of their own" {
  expect parts("") == ""
  expect parts("An  e-mail, (café)!") == "An|  |e|-|mail|,| |(|café|)|!"
}

test "a contraction, a number or an identifier is one word, and a possessive isn't" {
  expect parts("can't o’clock O'Shea") == "can't| |o’clock| |O'Shea"
  expect parts("chair's chairs' 'chair'") == "chair|'|s| |chairs|'| |'|chair|'"
  expect parts("1,000.5 at 9:30.") == "1,000.5| |at| |9:30|."
  expect parts("white_list _very_") == "white_list| |_|very|_"
}

test "an address is one token, without the punctuation that follows it" {
  expect parts("(HTTPS://a.example/white-list).") == "(|HTTPS://a.example/white-list|)|."
  expect parts("www.a.example—or") == "www.a.example|—|or"
  expect parts("mailto:a@b.example?cc=c&body=d?") == "mailto|:|a@b.example?cc=c&body=d|?"
  expect parts("vice.chairman@a.example, @home") == "vice.chairman@a.example|,| |@|home"
}

fn expect_only_address(before: Str, address: Str, after: Str) {
  expect parts(before + address + after) == "{parts(before)}|{address}|{parts(after)}"
}

test "any email address is one token, and the text around it is split as it would be alone" {
  joint = each("", ".", "-", "\u{2011}", "_", "+", "&", "'", "’", "%", "=")
  domain = each("my-host", "a.example", "mail.a-b.example", "xn--bcher-kva.example", "é.example")
  for before in ["Ask ", "Ask:", "Ask...", "Ask–", "Ask/", "(", "‘", "<"] {
    for after in [
      " Acme", ",Acme", ";Acme", "/Acme", "–Acme", "...Acme", "|Acme", ")Acme", "’s", ".",
    ] {
      expect_only_address(before, "ann{joint}lee@{domain}", after)
    }
  }

  for after in ["--Acme", "-based"] { expect_only_address(" ", "a{joint}b@a-b.example", after) }
}

test "so is any web address" {
  start = each("http://a.example", "https://a.example", "www.a.example")
  path = each("", "/", "/a/", "/a,b", "/a–b", "/?a=1&b=", "/?a=1&", "/#", "/100%", "/c++", "/a-")
  for after in [
    " Acme", "—Acme", "\"Acme", "”Acme", ">Acme", ".", "...", ",", ").", "?", "_", "*",
  ] {
    expect_only_address("See ", start + path, after)
  }
}

test "a comma or a semicolon ends any web address at its domain, and none once it's past that" {
  start = each("http://", "HTTPS://", "www.", "https://www.", "https://ann@")
  domain = each("host", "a.example", "my_a.b-c.example", "é.example", "10.0.0.1", "a.example:8080")
  for mark in [",", ";"] {
    for next in ["Acme Group", "5", "(Acme)", "a/b", "www.b.example/c,d", "hr@b.example"] {
      expect_only_address("See ", start + domain, mark + next)
    }

    for path in ["/", "/a", "/a.example", "?a=b", "#a", "/?to=http://b.example"] {
      expect_only_address("See ", "{start}{domain}{path}{mark}Acme", " Group")
    }
  }
}

test "capitals, spacing and typography make no difference to a phrase's key" {
  expect phrase_key(" In\u{a0}ORDER \r\n to ") == "in order to"
  expect phrase_key("Workman’s e\u{2011}mail") == "workman's e-mail"
  expect phrase_key("\u{200b}man\u{ad}power") == "manpower"
  expect phrase_key("CAFE\u{301}") == "café"
}

test "accents, hyphens and paragraph breaks do" {
  expect phrase_key("résumé") != phrase_key("resume")
  expect phrase_key("e-mail") != phrase_key("e mail")
  expect split("prior\n\nto").map(token => token.key) != keys("prior to")
}

expect tidy(" Manpower \n\n Group\u{a0}") == "Manpower Group"

test "the tokens put together are the text, and each knows where it starts" (text: Text) {
  found = split(text)
  expect join(found) == text
  for i, token in found {
    expect token.start == join(found[..i]).size and token.text != ""
  }
}

// Random text seldom has the characters that the tokens' edges depend on, so this is made of them.
const awkward_pieces: [Str] = [
  "a",
  "É",
  "s",
  "ll",
  "1",
  " ",
  "\n",
  "\u{a0}",
  "\u{200b}",
  "\u{301}",
  "'",
  "’",
  ".",
  "_",
  "-",
  "@",
  "www.",
  "😀",
]

fn awkward_text(picks: [u8]) -> Text {
  picks.map(pick => awkward_pieces[Int(pick) % awkward_pieces.size]).join("")
}

test "awkward text is split without loss, and tidying it keeps its key" (picks: List<u8>) {
  text = awkward_text(picks)
  expect join(split(text)) == text
  expect phrase_key(tidy(text)) == phrase_key(text) and tidy(text).char_count() <= text.char_count()
}

// An invisible character at the very start is a token of its own, with an empty key.
fn visible_keys(text: Str) -> List<Text> {
  split(text).map(token => token.key).filter(key => key != "")
}

// The proofs protect an exception wherever its keys occur, so they rely on this.
test "a text has the same keys, however a word processor has dressed it" (
  before: List<u8>,
  after: List<u8>,
) {
  text = awkward_text(before + after)
  expected = visible_keys(text)
  for invisible in ["\u{ad}", "\u{200b}", "\u{200d}", "\u{feff}"] {
    expect visible_keys("{awkward_text(before)}{invisible}{awkward_text(after)}") == expected
  }

  expect visible_keys(unicode.upper(text)) == expected
  expect visible_keys(text.replace("'", "’")) == expected
  expect visible_keys(text.replace(" ", "\u{a0}\t")) == expected
}

test "a phrase that's copied from a paragraph has the keys that it had there" (
  before: List<u8>,
  after: List<u8>,
) {
  for inside in ["", "\u{ad}", "\u{200b}", "\u{feff}", "a-\nb"] {
    text = "a{awkward_text(before)}{inside}{awkward_text(after)}z"
    expect phrase_key(text) == visible_keys(text).join("").replace("\n", " ")
  }
}

test "a phrase has the same keys, wherever a line is wrapped in it" {
  phrase = each("Vice-Chairman Fund", "rock-and-roll", "Covid-19", "pre- and post-war", "a - b")
  line_end = each("\n", "\r\n", " \n  ")
  for at in 0..phrase.size - 1 {
    if phrase[at] is not (' ' | '-') { continue }
    wrapped = "{phrase[..at + 1].trim()}{line_end}{phrase[at + 1..].trim()}"
    expect visible_keys(wrapped) == keys(phrase) and tidy(wrapped) == phrase
    expect visible_keys(wrapped.replace("\n", "\n\n")).has("\n")
  }
}
