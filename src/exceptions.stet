// The approved exceptions. Everyone reads them, and editors change them.
import calls { Seen }
import server/backend { Staff, Tx }
import ../share/tokens
import ../share/word_list { Exception, Phrase }
import ./access
import ./proposals
import ./state { SavedException, State }

// An editor needn't wait for a false alarm to protect a name.
export mutation add(editor: Staff, edit db: State, edit tx: Tx, phrase: Phrase) {
  claim if succeeds {
    db.exceptions.row(tokens.phrase_key(phrase))?.phrase == tokens.tidy(phrase)
      and db.exceptions.differs_only_at(old db.exceptions, tokens.phrase_key(phrase))
      and identical(db.rules, old db.rules)
      and db.has_only_decided(old db, tokens.phrase_key(phrase))
  }

  id = tokens.phrase_key(phrase)
  check_is_new(db, id)
  approve(edit db, id, tokens.tidy(phrase), editor, tx.now)
}

export mutation remove(_: Staff, edit db: State, seen: Seen<Exception>) {
  claim db.exceptions.differs_only_at(old db.exceptions, seen.value.id)
  claim identical(db.rules, old db.rules) and identical(db.proposals, old db.proposals)

  seen.check_unchanged(access.exception(db, seen.value.id))
  db.exceptions.remove(seen.value.id)
}

pub fn check_is_new(db: State, id: Str) {
  if db.exceptions.has(id) {
    fail calls.invalid("That phrase is already an exception.", field: "phrase")
  }
}

// Makes the phrase an exception, which also answers everyone who is waiting for it.
pub fn approve(edit db: State, id: Str, phrase: Phrase, editor: Staff, now: Moment) {
  saved = SavedException { phrase, editor_id: editor.id, approved_at: now }
  db.exceptions.put(id, saved)
  proposals.approve_all_for(edit db, id, editor, now)
}
