// The approved exceptions. Everyone reads them, and editors change them.
import calls { Seen }
import server/backend { Staff, Tx }
import ../share/tokens
import ../share/word_list { Exception, Phrase }
import ./access
import ./state { SavedException, State }

// An editor needn't wait for a false alarm to protect a name.
export mutation add(editor: Staff, edit db: State, edit tx: Tx, phrase: Phrase) {
  check_is_new(db, phrase)
  save(edit db, phrase, editor, tx.now)
}

export mutation remove(editor: Staff, edit db: State, seen: Seen<Exception>) {
  seen.check_unchanged(access.exception(db, editor, seen.value.id))
  db.exceptions.remove(seen.value.id)
}

pub fn check_is_new(db: State, phrase: Str) {
  if db.has_exception(phrase) {
    fail calls.invalid("That phrase is already an exception.", field: "phrase")
  }
}

fn save(edit db: State, phrase: Phrase, editor: Staff, now: Moment) {
  saved = SavedException { phrase: tokens.tidy(phrase), editor_id: editor.id, approved_at: now }
  db.exceptions.put(tokens.phrase_key(phrase), saved)
}
