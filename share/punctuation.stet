// Small facts about the spaces and signs between words. A curly quotation mark has a straight one's
// key, so whatever has to tell the two apart goes by a token's text.
import ./letters { first_char }
import ./tokens { Token }

// An empty key is that of an invisible character at the draft's start.
pub fn is_blank(token: Token) -> Bool { token.is_gap() or token.key == "" }

pub fn is_opening_bracket(token: Token) -> Bool { token.key is "(" | "[" | "\{" }
pub fn is_closing_bracket(token: Token) -> Bool { token.key is ")" | "]" | "}" }

pub fn is_quotation_mark(token: Token) -> Bool {
  token.key is "\"" | "'" | "«" | "»" | "‹" | "›" | "„" | "‚"
}

// The run is empty, or ends in a space or a bracket that opens, which here may be an angle bracket.
pub fn ends_in_space_or_bracket(run: [Token]) -> Bool {
  last = run.last() else return true
  is_blank(last) or is_opening_bracket(last) or last.key == "<"
}

// The run ends in any kind of opening quotation mark. A straight one is taken to open, unless it
// comes straight after a phrase.
pub fn ends_in_opening_mark(run: [Token]) -> Bool {
  last = run.last() else return false
  match first_char(last.text) {
    '“' | '‘' | '„' | '‚' | '«' | '‹' => true
    '"' | '\'' => not ends_phrase(run[..run.size - 1])
    else => false
  }
}

fn ends_phrase(run: [Token]) -> Bool {
  last = run.last() else return false
  last.is_word() or last.key is "." | "," | "!" | "?" or is_closing_bracket(last)
}
