// The rules of the house style. Everyone reads them, and editors change them.
import calls
import server/backend { Staff, Tx, User }
import ../share/tokens
import ../share/word_list { Advice, Rule }
import ./access
import ./state { SavedRule, State }

export query list(user: User, db: State) -> List<Rule> { access.rules(db, user) }

export mutation add(editor: Staff, edit db: State, edit tx: Tx, typed: Advice) -> Text {
  id = tx.new_id()
  advice = checked(db, id, typed)
  db.rules.insert(id, SavedRule { advice, editor_id: editor.id, edited_at: tx.now })
  id
}

// Returns the advice as it should be saved in the rule with this id, or says what's wrong with it.
fn checked(db: State, id: Str, typed: Advice) -> Advice {
  advice = typed.tidied()
  if advice.prefer == advice.avoid {
    fail calls.invalid("That's the same as the wording to avoid.", field: "prefer")
  }

  same_wording = db.rules.find(it => it.wording, tokens.phrase_key(advice.avoid))
  if same_wording is some((other_id, other)) and other_id != id {
    fail calls.invalid("There's already a rule for “{other.advice.avoid}”.", field: "avoid")
  }

  advice
}
