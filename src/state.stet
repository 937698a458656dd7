// What the server saves, and the rules that it follows. Rows are held in memory, and each change is
// synced to a log on disk before the reply is sent.
import server/members
import server/saved_state
import server/store
import ../share/tokens
import ../share/word_list { Advice, Phrase }
import ./roles { Role }

// A form shows the message that follows each `where`.
pub type UserName = Text
  where not it.is_blank() and it.char_count() <= 100, "Enter a name of up to 100 characters."

// `editor_id` and `edited_at` are those of the latest change.
pub data SavedRule { advice: Advice, editor_id: Text, edited_at: Moment }

pub data RuleIndexes { wording: store.Index<Text> }

pub RuleIndexes is store.Indexes<Text, SavedRule> {
  fn add_keys(edit self, _id: Text, rule: SavedRule) {
    @wording.add_unique(tokens.phrase_key(rule.advice.avoid))
  }
}

pub data SavedException { phrase: Phrase, editor_id: Text, approved_at: Moment }

pub type State {
  // By user id. Show these to others, and not email addresses.
  pub names: store.Table<Text, UserName> = store.Table(),
  pub rules: store.Table<Text, SavedRule, store.InMemory, RuleIndexes> = store.Table(),  // by id
  // By `tokens.phrase_key`, so no phrase is here twice. Only approved exceptions are here.
  pub exceptions: store.Table<Text, SavedException> = store.Table(),
}

pub State is store.Tables

pub fn State.has_exception(self, phrase: Str) -> Bool { @exceptions.has(tokens.phrase_key(phrase)) }

pub const database = saved_state.Database<State>.new()

// Users sign in with an email address that they've shown is theirs. Their session is in a cookie.
pub const store_options: saved_state.Options = saved_state.Options {
  members: members.Options {
    token_transport: :cookie,
    names: :confirmed_emails,
    // So that an admin who leaves can be removed by another. Any admin can then demote or disable
    // the rest, so say that in your README.
    top_role: Role.admin.rank(),
  },
}

pub State is saved_state.Stored {
  keeps_members = true
  keeps_jobs = true
  staff_role = Role.editor.rank()  // The lowest rank for an export that takes `Staff`.

  // This runs after every change, whichever mutation, job or sign-up made it. If a rule is broken,
  // nothing is saved. Each `proved require` shows that no mutation can break that rule.
  fn rules(before: State, after: State, edit tx: saved_state.Tx) {
    State { names, rules, exceptions } = after
    is_editor = tx.role >= Role.editor.rank()

    only_own_name = names.all_changes(before.names, (user_id, _, _) => user_id == tx.user_id)
    tx.guard_rule("only an editor sets someone else's name", only_own_name or is_editor)

    rules_by_editor = rules.all_changes(before.rules, (_, _, _) => is_editor)
    kept_rules = tx.keeps_rule("only an editor changes the rules", rules_by_editor)
    proved require kept_rules

    exceptions_by_editor = exceptions.all_changes(before.exceptions, (_, _, _) => is_editor)
    kept_exceptions = tx.keeps_rule("only an editor changes the exceptions", exceptions_by_editor)
    proved require kept_exceptions
  }
}
