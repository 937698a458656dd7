// Who may see what. Queries get their rows from these functions, and don't test the user
// themselves. An export that takes `Staff` is only for editors and admins.
import calls
import server/backend { Staff, User }
import ../share/word_list { Exception, Rule }
import ./account
import ./roles { Role }
import ./state { SavedException, SavedRule, State }

pub fn is_editor(user: User) -> Bool { user.role >= Role.editor.rank() }
pub fn is_admin(user: User) -> Bool { user.role >= Role.admin.rank() }

// ## The word list
// Everyone who is signed in may read all of it.

pub fn rules(db: State, _reader: User) -> List<Rule> {
  db.rules.all().map(row => Rule { id: row.key(), advice: row.value().advice })
}

pub fn rule(db: State, _editor: Staff, id: Str) -> SavedRule {
  db.rules.get(id) else fail calls.not_found("That rule has been removed.")
}

pub fn exceptions(db: State, _reader: User) -> List<Exception> {
  db.exceptions.all().map(row => shown_exception(db, row.key(), row.value()))
}

pub fn exception(db: State, _editor: Staff, id: Str) -> Exception {
  saved = db.exceptions.get(id) else fail calls.not_found("That exception has been removed.")
  shown_exception(db, id, saved)
}

fn shown_exception(db: State, id: Str, saved: SavedException) -> Exception {
  editor = account.name_of(db, saved.editor_id)
  Exception { id, phrase: saved.phrase, editor, approved_at: saved.approved_at }
}
