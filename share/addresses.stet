// Finds the web addresses that don't say that they are, such as "acme.org/jobs". Unlike the others,
// each stays several tokens, so that an exception can begin or end inside one.
import unicode
import ./tokens { Token }

const endings: [Str] = ["com", "org", "net", "gov", "edu", "co", "io"]

// Says, for each token, whether it's in the same address as the token before it.
pub fn continuations(draft: [Token]) -> List<Bool> {
  var continues = List.filled(draft.size, false), at = 0
  while at < draft.size {
    decreases draft.size - at

    joined = draft[at..at + joined_size(draft[at..])]
    if domain_size(joined) is some(domain) {
      end = at + domain + path_size(draft[at + domain..])
      continues[at + 1..end].fill(true)
      at = end
    } else {
      at += joined.size
    }
  }

  continues
}

// Counts the first token, and if it's a word, all that's joined to it by dots or hyphens.
fn joined_size(rest: [Token]) -> Size {
  if rest[0].kind != :word { return 1 }
  for at, token in rest {
    is_joining_dot = token.key == "." and rest.get(at + 1)?.kind == :word
    if token.kind != :word and token.key != "-" and not is_joining_dot { return at }
  }

  rest.size
}

// As in an email address, a domain ends with the word after its last dot.
fn domain_size(joined: [Token]) -> Size? {
  var size: Size = 0, has_ending = false
  for at in 1..joined.size {
    if joined[at - 1].key != "." { continue }
    size = at + 1
    if is_ending(joined[at]) { has_ending = true }
  }

  if has_ending { size } else { none }
}

fn is_ending(word: Token) -> Bool {
  endings.has(word.key) and not word.text.chars.any(unicode.is_upper)
}

fn path_size(rest: [Token]) -> Size {
  if rest.first()?.key != "/" { return 0 }
  size = rest.find_where(token => token.text.chars.any(tokens.stops_link)) else rest.size
  last = rest[..size].find_last_where(token => token.text.chars.any(tokens.may_end_link))
  (last else panic("a slash may end a link")) + 1
}
