// Who may see what. Queries get their rows from these functions, and don't test the user
// themselves. An export that takes `Staff` is only for editors and admins.
import calls
import server/backend { Staff, User }
import server/private_rows { Private }
import ../share/word_list { Exception, Rule, WordList }
import ./account
import ./roles { Role }
import ./state { SavedException, SavedProposal, SavedRule, State }

pub fn is_editor(user: User) -> Bool { user.role >= Role.editor.rank() }
pub fn is_admin(user: User) -> Bool { user.role >= Role.admin.rank() }

// ## The word list
// Everyone who is signed in may read all of it.

pub fn current_list(db: State) -> WordList {
  claim is_saved_list(db, result)

  WordList { rules: rules(db), exceptions: exceptions(db) }
}

// The list has each saved rule and each approved exception, once, and nothing else.
pub spec fn is_saved_list(db: State, list: WordList) -> Bool {
  are_saved_rules(db, list.rules) and are_saved_exceptions(db, list.exceptions)
}

spec fn are_saved_rules(db: State, listed: [Rule]) -> Bool {
  rows = db.rules.entries()
  listed.size == rows.size
    and every i, it in listed { it.id == rows[i].0 and it.advice == rows[i].1.advice }
}

spec fn are_saved_exceptions(db: State, listed: [Exception]) -> Bool {
  rows = db.exceptions.entries()
  listed.size == rows.size
    and every i, it in listed { it.id == rows[i].0 and it.phrase == rows[i].1.phrase }
}

pub fn rules(db: State) -> List<Rule> {
  claim are_saved_rules(db, result)

  db.rules.all().to_list().map(((id, saved)) => shown_rule(id, saved))
}

pub fn shown_rule(id: Str, saved: SavedRule) -> Rule {
  Rule { id, advice: saved.advice, additions: saved.additions }
}

pub fn rule(db: State, id: Str) -> SavedRule {
  db.rules.get(id) else fail calls.not_found("That rule has been removed.")
}

fn exceptions(db: State) -> List<Exception> {
  claim are_saved_exceptions(db, result)

  db.exceptions.all().to_list().map(((id, saved)) => shown_exception(db, id, saved))
}

pub fn exception(db: State, id: Str) -> Exception {
  saved = db.exceptions.get(id) else fail calls.not_found("That exception has been removed.")
  shown_exception(db, id, saved)
}

fn shown_exception(db: State, id: Str, saved: SavedException) -> Exception {
  editor = account.name_of(db, saved.editor_id)
  Exception { id, phrase: saved.phrase, editor, approved_at: saved.approved_at }
}

// ## Proposals
// A writer sees her own, and an editor sees them all.

pub data OpenedProposal { id: Text, writer_id: Text, saved: SavedProposal }

// Returns none if the proposal is someone else's.
pub fn open_own(user: User, id: Str, stored: Private<SavedProposal>) -> OpenedProposal? {
  claim (result is not none) == (stored.owner == user.id)

  OpenedProposal {
    id,
    writer_id: stored.owner,
    saved: try stored.read(private_rows.read_as(user.id)),
  }
}

// The newest comes first.
pub fn own_proposals(db: State, user: User) -> List<OpenedProposal> {
  rows = db.proposals.all_with_key(it => it.writer, user.id).reversed().to_list()
  rows.filter_map(((id, stored)) => open_own(user, id, stored))
}

// Someone else's proposal gets the same answer as one that doesn't exist.
pub fn own_proposal(db: State, user: User, id: Str) -> OpenedProposal {
  stored = db.proposals.get(id) else fail withdrawn()
  open_own(user, id, stored) else fail withdrawn()
}

// Only an editor's call comes with a `Staff`.
pub fn open_as_editor(_editor: Staff, id: Str, stored: Private<SavedProposal>) -> OpenedProposal {
  saved = stored.read(private_rows.read_as(stored.owner)) else panic("a row's owner can read it")
  OpenedProposal { id, writer_id: stored.owner, saved }
}

pub fn proposal(db: State, editor: Staff, id: Str) -> OpenedProposal {
  open_as_editor(editor, id, db.proposals.get(id) else fail withdrawn())
}

// The one that has waited longest comes first.
pub fn waiting_proposals(db: State, editor: Staff) -> List<OpenedProposal> {
  ids = db.proposals.all_by(it => it.waiting_since).keys()
  ids.map(id => proposal(db, editor, id))
}

// The latest decision comes first.
pub fn decided_proposals(db: State, editor: Staff, count: Size) -> List<OpenedProposal> {
  ids = db.proposals.all_by(it => it.decided_at).reversed().limit(count).keys()
  ids.map(id => proposal(db, editor, id))
}

fn withdrawn() -> calls.CallError { calls.not_found("That proposal has been withdrawn.") }
