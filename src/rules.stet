// The rules of the house style. Everyone reads them, and editors change them.
import calls { Edit, Seen }
import server/backend { Staff, Tx, User }
import ../share/tokens
import ../share/word_list { Advice, Rule }
import ./access
import ./account
import ./state { SavedRule, State }

export query list(_: User, db: State) -> List<Rule> { access.rules(db) }

pub data LastEdit { editor: Text, at: Moment }

export query last_edit(_: Staff, db: State, id: Text) -> LastEdit {
  saved = access.rule(db, id)
  LastEdit { editor: account.name_of(db, saved.editor_id), at: saved.edited_at }
}

export mutation add(editor: Staff, edit db: State, edit tx: Tx, typed: Advice) -> Text {
  claim db.differs_only_in_rules(old db)

  insert(editor, edit db, edit tx, typed)
}

// Returns how many were added. A wording that already has a rule keeps it.
export mutation add_many(editor: Staff, edit db: State, edit tx: Tx, rows: List<Advice>) -> Int {
  claim db.differs_only_in_rules(old db)

  var added = 0
  for typed in rows {
    if rule_for(db, typed.avoid) is not none { continue }
    _ = insert(editor, edit db, edit tx, typed)
    added += 1
  }

  added
}

fn insert(editor: Staff, edit db: State, edit tx: Tx, typed: Advice) -> Text {
  id = tx.new_id()
  advice = checked(db, id, typed)
  db.rules.insert(id, SavedRule { advice, editor_id: editor.id, edited_at: tx.now })
  id
}

export mutation update(
  editor: Staff,
  edit db: State,
  edit tx: Tx,
  id: Text,
  change: Edit<Advice>,
) -> Advice {
  claim db.differs_only_in_rules(old db) and db.rules.differs_only_at(old db.rules, id)

  saved = access.rule(db, id)
  advice = checked(db, id, change.over(saved.advice))
  if advice != saved.advice {
    additions = access.shown_rule(id, saved).additions_after(advice, () => tx.new_id())
    db.rules.put(id, SavedRule { advice, editor_id: editor.id, edited_at: tx.now, additions })
  }

  advice
}

export mutation remove(_: Staff, edit db: State, seen: Seen<Rule>) {
  claim db.differs_only_in_rules(old db) and db.rules.differs_only_at(old db.rules, seen.value.id)

  id = seen.value.id
  seen.check_unchanged(access.shown_rule(id, access.rule(db, id)))
  db.rules.remove(id)
}

// Returns the advice as it should be saved in the rule with this id, or says what's wrong with it.
fn checked(db: State, id: Str, typed: Advice) -> Advice {
  advice = typed.tidied()
  if advice.first_repeat() is some(i) {
    message = if tokens.are_spelled_alike(advice.prefer[i], advice.avoid) {
      "That's the same as the wording to avoid."
    } else {
      "That wording is already recommended."
    }

    fail calls.invalid(message, field: "prefer[{i}]")
  }

  if rule_for(db, advice.avoid) is some((other_id, other)) and other_id != id {
    fail calls.invalid("There's already a rule for “{other.advice.avoid}”.", field: "avoid")
  }

  advice
}

fn rule_for(db: State, wording: Str) -> (Text, SavedRule)? {
  db.rules.find(it => it.wording, tokens.phrase_key(wording))
}
