// Returns the text with a star for each character that isn't in a quotation.
fn masked(text: Str) -> Text {
  draft = tokens.split(text)
  var shown = ""
  for at, is_in in covered(draft) {
    shown.add(if is_in { draft[at].text } else { "*".repeat(draft[at].text.char_count()) })
  }

  shown
}

test "a quotation runs from its opening mark through its closing one, of either kind" {
  expect masked(`a “b” c "d" e “f" g "h” i`) == `**“b”***"d"***“f"***"h”**`
  expect masked("“a\nb” c") == "“a\nb”**"
}

test "a straight mark only opens at a line's start, or after a space or an opening bracket" {
  before = each("", "a\n", "a\t", "a\u{a0}", "a \u{200b}", "\u{feff}", "a(", "[", "\{", "<")
  expect masked("{before}\"b\" c") == "{"*".repeat(before.char_count())}\"b\"**"
  for other in ["12", "a:", "a—", "a)", "‘", "www.a.example/"] {
    expect not masked("{other}\"b c").has('b')
  }
}

test "one that isn't closed ends at a blank line or the draft's end" {
  expect masked("a “b\n \nc” d \"e f") == "**“b********\"e f"
}

test "single marks don't count, and quotations don't nest" {
  expect masked("‘a’ 'b'") == "*******"
  expect masked("“a ‘b’ “c” d” e") == "“a ‘b’ “c”*****"
}

// ## A slow, plain model
// It reads characters, so it also shows that no mark is lost inside a longer token.

const pieces: [Str] = ["“", "”", "\"", "\"", " ", "\n", "(", "a", "-", "’", "www.a.b/", "a@b.c"]

fn model(text: Str) -> Text {
  text.split_text("\n\n").list().map(paragraph => model_paragraph(paragraph)).join("**")
}

fn model_paragraph(paragraph: Str) -> Text {
  var shown = "", is_open = false, previous: Char = ' '
  for char in paragraph.chars {
    is_placed = previous is ' ' | '\n' | '('
    if char == '“' or (char == '"' and is_placed) { is_open = true }
    shown.push_char(if is_open { char } else { '*' })
    if char == '”' or (char == '"' and not is_placed) { is_open = false }
    previous = char
  }

  shown
}

// Gaps are left out of the comparison, since a blank line may have spaces in it and around it.
test "the quotations are the model's" (picks: List<u8>) {
  var text = picks.map(pick => pieces[Int(pick) % pieces.size]).join("")
  while text.contains("\n ") { text = text.replace("\n ", "\n") }
  (found, expected) = (masked(text).char_list(), model(text).char_list())
  for i, char in text.char_list() { expect char.is_space() or found[i] == expected[i] }
}
