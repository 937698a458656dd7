// The word list as everyone sees it, and the limits on what may be typed into it. A form shows the
// message that follows each `where`.
import fields
import ./tokens

pub const max_phrase_length = 120
pub const max_wordings = 5

pub type Phrase = Text
  where it.char_count() <= max_phrase_length and not tokens.phrase_key(it).is_blank(),
    "Enter a word or a phrase of up to 120 characters."

pub type Reason = Text
  where not it.is_blank() and it.char_count() <= 600, "Give a reason, in up to 600 characters."

// A writer's note on a proposal, or an editor's reply. Either may be empty.
pub type Remark = Text where it.char_count() <= 300, "Keep this to 300 characters."

pub type Wordings = List<Phrase> where it.size <= max_wordings, "Recommend up to five wordings."

// What an editor records: a wording to avoid, what may be written in its place, and why. If it
// recommends nothing, it only advises.
pub data Advice { avoid: Phrase, prefer: Wordings, reason: Reason }

pub fn Advice.tidied(self) -> Advice {
  Advice {
    avoid: tokens.tidy(@avoid),
    prefer: @prefer.map(wording => Phrase(tokens.tidy(wording))),
    reason: @reason.trim(),
  }
}

// Returns the position of a recommended wording that's spelled like the one to avoid, or like an
// earlier one.
pub fn Advice.first_repeat(self) -> Size? {
  for i, wording in @prefer {
    if tokens.are_spelled_alike(wording, @avoid)
        or @prefer[..i].any(earlier => tokens.are_spelled_alike(wording, earlier)) {
      return i
    }
  }

  none
}

// A recommended wording that an edit brought into its rule. It gets a new id each time, so a pick
// doesn't come back with its wording, even on a page that never saw that go.
pub data Addition { wording: Text, id: Text }

pub data Rule { key id: Text, advice: Advice, additions: List<Addition> = [] }

// Tells each recommended wording from any other, of this rule or another. One with no Addition has
// been there since the rule was made, or since before additions were saved. The rule's id and its
// own spelling will do for that one, since it gets an Addition if it ever goes and comes back.
pub fn Rule.wording_ids(self) -> List<Text> {
  @advice.prefer.map(wording => {
    @additions.first_where(it => it.wording == wording)?.id else "{@id} {wording}"
  })
}

// Returns the rule's additions once it's edited to give this advice. A wording that stays keeps its
// id, wherever it moves.
pub fn Rule.additions_after(self, edited: Advice, new_id: fn() -> Text) -> List<Addition> {
  var additions = @additions.filter(it => edited.prefer.any(wording => wording == it.wording))
  for wording in edited.prefer {
    if not @advice.prefer.has(wording) { additions.push(Addition { wording, id: new_id() }) }
  }

  additions
}

// A phrase that an editor has approved, and that no rule may alter.
pub data Exception { key id: Text, phrase: Phrase, editor: Text, approved_at: Moment }

// This is all that a check depends on, apart from the draft.
pub data WordList { rules: List<Rule>, exceptions: List<Exception> }

pub Advice is fields.Fields
pub Addition is fields.Fields
pub Rule is fields.Fields
pub Exception is fields.Fields
