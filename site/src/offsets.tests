fn words_at(starts: [Int]) -> Map<Span, Bool> {
  Map.of(starts, start => (Span { start, end: start + 3 }, true))
}

fn edited(marked: Map<Span, Bool>, before: Str, after: Str, caret: Int) -> Map<Span, Bool> {
  after_edit(marked, before, after, untouched_by(before, after, none, caret))
}

test "a span moves with its text, and goes if that's changed" {
  expect edited(words_at([0, 4, 8]), "one two six", "one seven six", 9) == words_at([0, 10])
  expect edited(words_at([0, 8]), "one two six", "one six", 4) == words_at([0, 4])
  expect edited(words_at([0]), "one", "", 0).is_empty()
}

test "pasting over the whole text keeps the spans on each side of what differs" {
  expect edited(words_at([0, 4, 8]), "one two six", "one three six", 13) == words_at([0, 10])
}

// ## A revision that's pasted over the whole draft

fn pasted_over<T: Copy>(marked: Map<Span, T>, before: Str, after: Str) -> Map<Span, T> {
  after_edit(marked, before, after, untouched_by(before, after, (0, before.size), after.size))
}

// Some of these have another inside them, and one has stops in its match.
table Sentence | lead: Str   | matched: Str | rest: Str {
  hired        | "We hired " | "Acme"       | ""
  hired_again  | "We hired " | "Acme"       | " again"
  bare         | ""          | "Acme"       | ""
  short        | ""          | "Acme"       | " is short"
  dotted       | "Été, the " | "U.S."       | " branch"
}

table Ending | text: Str {
  stop       | ". "
  cry        | "!"
  question   | " ?\u{a0}\t"
  line       | "\n"
}

// In a longer draft, few sentences would occur just once.
type Few = ((Sentence, Ending), (Sentence, Ending)?, (Sentence, Ending)?)

fn listed(few: Few) -> List<(Sentence, Ending)> { [some(few.0), few.1, few.2].filter_map(it => it) }

// Returns the text, and where each sentence's match is.
fn written(opening: Str, sentences: [(Sentence, Ending)], closing: Str) -> (Text, List<Span>) {
  var text = Text(opening), spans = List<Span>()
  for (sentence, ending) in sentences {
    start = text.size + sentence.lead.size
    spans.push(Span { start, end: start + sentence.matched.size })
    text.add("{sentence.lead}{sentence.matched}{sentence.rest}{ending.text}")
  }

  (text + closing, spans)
}

test "if both ends change, just the choices whose sentences occur once in each draft go with them" (
  drafts: (Few, Few),
) {
  (first, revised) = (listed(drafts.0), listed(drafts.1))
  (before, old_spans) = written("Hi. ", first, "Bye")
  (after, new_spans) = written("Well. ", revised, "Thanks")
  var expected = Map<Span, Sentence>()
  for at, (sentence, _) in revised {
    if first.count(it => it.0 == sentence) == 1 and revised.count(it => it.0 == sentence) == 1 {
      expected[new_spans[at]] = sentence
    }
  }

  marked = Map.of_pairs(List.filled_by(first.size, at => (old_spans[at], first[at].0)))
  expect pasted_over(marked, before, after) == expected
}

test "even if the ends are alike, a sentence that occurs once in each draft has its own choice" (
  drafts: (Few, Few),
) {
  (first, revised) = (listed(drafts.0), listed(drafts.1))
  ((before, old_spans), (after, new_spans)) = (written("", first, ""), written("", revised, ""))
  for chosen, (sentence, _) in first {
    followed = pasted_over(Map.of_pairs([(old_spans[chosen], true)]), before, after)
    for at, (other, _) in revised {
      if first.count(it => it.0 == other) == 1 and revised.count(it => it.0 == other) == 1 {
        expect followed.has(new_spans[at]) == (other == sentence)
      }
    }
  }
}

// The chosen match is the "Acme" that follows a "*".
fn pasted(before: Str, after: Str) -> Text {
  start = before.find('*') else never
  marked = Map.of_pairs([(Span { start, end: start + 4 }, true)])
  span = pasted_over(marked, before.replace("*", ""), after).keys().first() else return after
  "{after[..span.start]}*{after[span.start..]}"
}

test "where its sentence has changed, a choice stays if one side hasn't, with the likelier match" {
  for (before, expected) in [
    ("We hired *Acme. Bye.", "We hired *Acme again. Thanks."),
    ("Yesterday we hired *Acme.", "Yesterday we hired All of *Acme."),
    ("*Acme, we said", "Acme, or *Acme, we said"),
    ("Acme is big, and *Acme is short.", "*Acme is short."),
    ("*Acme is big, and Acme is short.", "Acme is short."),
    ("We hired *Acme.", "We hired *Acme. We hired Acme."),
  ] {
    expect pasted(before, expected.replace("*", "")) == expected
  }
}

test "a choice doesn't pass to a match that the edit left alone, though it now has that sentence" {
  (before, marked) = ("one. So one.", words_at([0]))
  expect after_edit(marked, before, "one.", untouched_by(before, "one.", (0, 8), 0)).is_empty()
}
