// What a writer can rely on, proved from the claims on a check and on its report.
part of checker

// If a match is longer than all that overlap it, she's shown it with its own rule, unless it needs
// no change. Either way she's shown none of the others.
pub proof fn longest_phrase_wins(checker: Checker, text: Str, longest: Match) {
  claim if checker.check(text) returns checked
      and checker.is_longest(
        Context(checked.draft),
        checked.draft.map(token => token.key),
        longest,
      ) {
    is_shown = any finding in checked.findings { finding.place == longest }
    (is_shown or checker.needs_no_change(checked.draft, longest, :prose))
      and every finding in checked.findings {
        if finding.place.overlaps(longest) {
          finding.place == longest and checker.rules.get(longest.phrase) == finding.rule
        }
      }
  }
}

spec fn Checker.is_longest(self, context: Context, keys: [Text], found: Match) -> Bool {
  @takes_part(context, keys, found) and every other: Match {
    if @takes_part(context, keys, other) and other.overlaps(found) {
      other == found or other.length < found.length
    }
  }
}

// Wherever an exception holds in a draft, the corrected copy has those tokens just as they were
// written, whatever the rules are and whatever the writer has picked or kept.
pub proof fn exceptions_are_never_altered(
  checker: Checker,
  text: Str,
  choices: Choices,
  place: Match,
) {
  claim if checker.check(text) returns checked
      and checked.corrected_tokens(choices) returns corrected
      and checker.exceptions.holds_at(checked.draft, place) {
    every at in place.start..place.end { corrected[at] == checked.draft[at].text }
      and checked.leaves_alone(text, choices, place.start, place.end)
  }

  if checker.check(text) returns checked {
    report.only_matches_change(checked, text, choices, place.start, place.end)
  }
}

// Each exception in the list does hold wherever its phrase occurs, with a footnote's number or
// without. Otherwise the proof above could be about no place at all.
pub proof fn listed_exceptions_hold(list: WordList, draft: [Token], place: Match) {
  require place.phrase < list.exceptions.size

  spec phrase = list.exceptions[place.phrase].phrase
  spec keys = draft.map(token => token.key)
  spec size = place.end - place.start
  claim if Checker(list) returns checker
      and tokens.keys(phrase) returns plain
      and protection.footnoted_keys(phrase) returns footnoted
      and place.length == tokens.length(phrase) {
    is_plain = size == plain.size and phrases.occurs_at(keys, place.start, plain)
    is_footnoted =
      size == footnoted.size and protection.occurs_footnoted_at(keys, place.start, footnoted)
    if is_plain or is_footnoted { checker.exceptions.holds_at(draft, place) }
  }
}

// If a match's rule has several wordings or none, or any of it is in a quotation, then it's copied
// just as she wrote it, unless she has picked a wording for it.
pub proof fn waiting_matches_are_left_alone(
  checker: Checker,
  text: Str,
  choices: Choices,
  finding: Finding,
) {
  claim if checker.check(text) returns checked
      and checked.findings.has(finding)
      and is_for_the_writer(checked.draft, finding)
      and choices.get(finding.offset) is not some(:picked(_)) {
    checked.leaves_alone(text, choices, finding.place.start, finding.place.end)
  }

  if checker.check(text) returns checked {
    report.only_matches_change(checked, text, choices, finding.place.start, finding.place.end)
  }
}

spec fn is_for_the_writer(draft: [Token], finding: Finding) -> Bool {
  finding.rule.advice.prefer.size != 1 or quotations.has_some_of(draft, finding.place)
}

// A match becomes the wording that she picked. One that isn't hers to decide becomes its rule's
// only wording, unless she keeps it.
pub proof fn matches_become_their_wordings(
  checker: Checker,
  text: Str,
  choices: Choices,
  finding: Finding,
  index: Size,
) {
  claim if checker.check(text) returns checked
      and checked.corrected_tokens(choices) returns corrected
      and checked.findings.has(finding)
      and finding.rule.advice.prefer.get(index) is some(wording)
      and (choices.get(finding.offset) == :picked(index)
        or not (choices.has(finding.offset) or is_for_the_writer(checked.draft, finding))) {
    replacements.is_fitting_of(finding.offers[index], wording)
      and report.is_replaced(checked.draft, finding.place, finding.offers[index], corrected)
  }

  if checker.check(text) returns checked and checked.findings.has(finding) {
    prove checker.is_right(checked.draft, finding)
  }
}

// Outside the matches, only an "a" or an "an" ever changes, and only into the other one. Just
// spaces lie between it and a match that's corrected.
pub proof fn articles_change_only_with_their_corrections(
  checker: Checker,
  text: Str,
  choices: Choices,
  at: Size,
) {
  claim if checker.check(text) returns checked
      and checked.corrected_tokens(choices) returns corrected
      and checked.draft.get(at) is some(token)
      and corrected[at] != token.text
      and not checked.findings.any(finding => finding.place.has(at)) {
    ((token.key == "a" and corrected[at] is "an" | "An" | "AN")
        or (token.key == "an" and corrected[at] is "a" | "A"))
      and checked.draft[at + 1].kind == :space
      and any finding in checked.findings {
        at == finding.article_position() and finding.replacement(choices) is not none
      }
  }
}

// A match's article is suited to whichever wording the match becomes, unless it's in an exception
// or another match.
pub proof fn articles_suit_their_corrections(
  checker: Checker,
  text: Str,
  choices: Choices,
  finding: Finding,
) {
  spec at = finding.article_position()
  claim if checker.check(text) returns checked
      and checked.corrected_tokens(choices) returns corrected
      and checked.findings.has(finding)
      and finding.replacement(choices) is some(wording)
      and Context(checked.draft).has_article_at(at)
      and not checked.protected.any(place => place.has(at))
      and not checked.findings.any(other => other.place.has(at) or other.place.has(at + 1))
      and articles.suited(checked.draft[at], finding.written, wording) returns suited {
    corrected[at] == (suited else checked.draft[at].text)
  }
}

// Nothing that parts two cells or paragraphs is in a match, or between a match and its article.
pub proof fn matches_stay_in_their_cells(checker: Checker, text: Str, finding: Finding, at: Size) {
  claim if checker.check(text) returns checked
      and checked.findings.has(finding)
      and (finding.place.has(at)
        or (finding.article is not none
          and finding.article_position() < at < finding.place.start)) {
    not is_divider(checked.draft[at])
  }
}

// A writer who is shown no match, or who keeps them all, gets back exactly what she pasted.
pub proof fn unchanged_if_all_are_kept(checker: Checker, text: Str, choices: Choices) {
  claim if checker.check(text) returns checked
      and checked.corrected(choices) returns corrected
      and checked.findings.all(finding => choices.get(finding.offset) == :kept) {
    corrected == text
  }

  if checker.check(text) returns checked {
    report.only_matches_change(checked, text, choices, 0, checked.draft.size)
  }
}

// Checking a text as a phrase finds all that checking it as prose does, so editors miss nothing
// that a writer would be shown.
pub proof fn phrase_has_findings_of_prose(checker: Checker, text: Str) {
  claim if checker.check(text, source: :prose) returns prose
      and checker.check(text, source: :phrase) returns phrase {
    every shown in prose.findings {
      any finding in phrase.findings { finding.place == shown.place and finding.rule == shown.rule }
    }
  }
}
