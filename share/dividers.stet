// Finds what parts a table's cells, or paragraphs that have no line break between them. These keep
// a space's key, so that an exception still holds across them.
import ./tokens { Token }

// A tab doesn't count here if it indents a line, and so comes after the token's line break.
pub fn is_divider(token: Token) -> Bool {
  token.text.cut('\n').0.has('\t') or ends_paragraph(token)
}

pub fn ends_paragraph(token: Token) -> Bool {
  token.text.has('\u{c}') or token.text.contains("\u{2029}")
}
