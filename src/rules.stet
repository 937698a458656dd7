// The rules of the house style. Everyone reads them, and editors change them.
import server/backend { Staff, Tx, User }
import ../share/word_list { Advice, Rule }
import ./access
import ./state { SavedRule, State }

export query list(user: User, db: State) -> List<Rule> { access.rules(db, user) }

export mutation add(editor: Staff, edit db: State, edit tx: Tx, advice: Advice) -> Text {
  id = tx.new_id()
  db.rules.insert(id, SavedRule { advice, editor_id: editor.id, edited_at: tx.now })
  id
}
