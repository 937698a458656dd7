// Who may see what. Queries get their rows from these functions, and don't test the user
// themselves. An export that takes `Staff` is only for editors and admins.
import calls
import server/backend { Staff, User }
import ../share/word_list { Rule }
import ./roles { Role }
import ./state { SavedRule, State }

pub fn is_editor(user: User) -> Bool { user.role >= Role.editor.rank() }
pub fn is_admin(user: User) -> Bool { user.role >= Role.admin.rank() }

// Everyone who is signed in may read the rules.
pub fn rules(db: State, _reader: User) -> List<Rule> {
  db.rules.all().map(row => Rule { id: row.key(), advice: row.value().advice })
}

pub fn rule(db: State, _editor: Staff, id: Str) -> SavedRule {
  db.rules.get(id) else fail calls.not_found("That rule has been removed.")
}
