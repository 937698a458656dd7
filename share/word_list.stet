// The word list as everyone sees it, and the limits on what may be typed into it. A form shows the
// message that follows each `where`.

pub type Phrase = Text
  where not it.is_blank() and it.char_count() <= 120,
    "Enter a word or a phrase of up to 120 characters."

pub type Reason = Text
  where not it.is_blank() and it.char_count() <= 600, "Give a reason, in up to 600 characters."

// What an editor records: a wording to avoid, what to write in its place, and why.
pub data Advice { avoid: Phrase, prefer: Phrase, reason: Reason }

pub data Rule { key id: Text, advice: Advice }
