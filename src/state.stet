// What the server saves, and the rules that it follows. Rows are held in memory, and each change is
// synced to a log on disk before the reply is sent.
import server/members
import server/private_rows { Private }
import server/saved_state
import server/store
import ../share/tokens
import ../share/word_list { Addition, Advice, Phrase, Reason, Remark }
import ./roles { Role }

// A form shows the message that follows each `where`.
pub type UserName = Text
  where not it.is_blank() and it.char_count() <= 100, "Enter a name of up to 100 characters."

// `editor_id` and `edited_at` are those of the latest change.
pub data SavedRule {
  advice: Advice,
  editor_id: Text,
  edited_at: Moment,
  additions: List<Addition> = [],
}

pub SavedRule is store.Row {
  version = 2

  fn upgrade(take old: SavedRuleV1) -> SavedRule {
    AdviceV1 { avoid, prefer, reason } = old.advice
    SavedRule {
      advice: Advice { avoid, prefer: [prefer], reason },
      editor_id: old.editor_id,
      edited_at: old.edited_at,
    }
  }
}

// A rule as it was saved when each had just one recommended wording.
data SavedRuleV1 { advice: AdviceV1, editor_id: Text, edited_at: Moment }
data AdviceV1 { avoid: Phrase, prefer: Phrase, reason: Reason }

pub SavedRuleV1 is store.Row

pub data RuleIndexes { wording: store.Index<Text> }

pub RuleIndexes is store.Indexes<Text, SavedRule> {
  fn add_keys(edit self, _id: Text, rule: SavedRule) {
    @wording.add_unique(tokens.phrase_key(rule.advice.avoid))
  }
}

pub data SavedException { phrase: Phrase, editor_id: Text, approved_at: Moment }

// What a writer asked for. `exception_id` is the phrase's key, under which it's saved if it's
// approved. The rule's `wording` is copied, so that this still makes sense if that rule is edited
// or removed.
pub data Request {
  phrase: Phrase,
  exception_id: Text,
  wording: Phrase,
  note: Remark,
  proposed_at: Moment,
}

pub type Verdict = approved | declined
pub data SavedDecision { verdict: Verdict, reply: Remark, editor_id: Text, at: Moment }

// A proposal is waiting until it has a decision.
pub data SavedProposal { request: Request, decision: SavedDecision? }

pub data ProposalIndexes {
  writer: store.Index<Text>,
  waiting_since: store.Index<Moment>,
  decided_at: store.Index<Moment>,
}

pub ProposalIndexes is store.Indexes<Text, Private<SavedProposal>> {
  fn add_keys(edit self, _id: Text, stored: Private<SavedProposal>) {
    @writer.add(stored.owner)
    proposal = stored.read_for_index(@decided_at)
    match proposal.decision {
      some(decision) => @decided_at.add(decision.at)
      none => @waiting_since.add(proposal.request.proposed_at)
    }
  }
}

pub type State {
  // By user id. Writers are shown these, and never each other's email addresses.
  pub names: store.Table<Text, UserName> = store.Table(),
  pub rules: store.Table<Text, SavedRule, store.InMemory, RuleIndexes> = store.Table(),  // by id
  // By `tokens.phrase_key`, so no phrase is here twice. Only approved exceptions are here.
  pub exceptions: store.Table<Text, SavedException> = store.Table(),
  // By id. Each is private to its writer and the editors, since its phrase comes from her draft.
  pub proposals: store.Table<Text, Private<SavedProposal>, store.InMemory, ProposalIndexes> =
    store.Table(),
}

pub State is store.Tables

pub const database = saved_state.Database<State>.new()

// Users sign in with an email address that they've shown is theirs. Their session is in a cookie.
pub const store_options: saved_state.Options = saved_state.Options {
  members: members.Options {
    token_transport: :cookie,
    names: :confirmed_emails,
    // So that an admin who leaves can be removed by another. Any admin can then demote or disable
    // the rest.
    top_role: Role.admin.rank(),
  },
}

pub State is saved_state.Stored {
  keeps_members = true
  keeps_jobs = true
  staff_role = Role.editor.rank()  // The lowest rank for an export that takes `Staff`.

  // This runs after every change, whichever mutation, job or sign-up made it. If a rule is broken,
  // nothing is saved. Each `proved require` shows that no mutation can break that rule.
  fn rules(before: State, after: State, edit tx: saved_state.Tx) {
    State { names, rules, exceptions, proposals } = after
    is_editor = tx.role >= Role.editor.rank()

    only_own_name = names.all_changes(before.names, (user_id, _, _) => user_id == tx.user_id)
    tx.guard_rule("only an editor sets someone else's name", only_own_name or is_editor)

    rules_by_editor = rules.all_changes(before.rules, (_, _, _) => is_editor)
    kept_rules = tx.keeps_rule("only an editor changes the rules", rules_by_editor)
    proved require kept_rules

    exceptions_by_editor = exceptions.all_changes(before.exceptions, (_, _, _) => is_editor)
    kept_exceptions = tx.keeps_rule("only an editor changes the exceptions", exceptions_by_editor)
    proved require kept_exceptions

    by_its_writer = proposals.all_changes(
      before.proposals,
      (_, old_row, new_row) => match (old_row, new_row) {
        (none, some(row)) | (some(row), none) =>
          row.owner == tx.user_id and contents(row).decision is none
        else => true
      },
    )
    kept_writers = tx.keeps_rule(
      "only its writer makes or withdraws a proposal, and only undecided",
      by_its_writer,
    )
    proved require kept_writers

    same_request = proposals.all_changes(before.proposals, (_, old_row, new_row) => {
      (some(was), some(now)) = (old_row, new_row) else return true
      was.owner == now.owner and contents(was).request == contents(now).request
    })

    kept_requests = tx.keeps_rule("nobody rewords a proposal", same_request)
    proved require kept_requests

    decided_once = proposals.all_changes(before.proposals, (_, old_row, new_row) => {
      (some(was), some(_)) = (old_row, new_row) else return true
      is_editor and contents(was).decision is none
    })

    kept_decisions = tx.keeps_rule("a proposal is decided once, by an editor", decided_once)
    proved require kept_decisions

    takes_effect = proposals.all_changes(before.proposals, (_, _, new_row) => {
      proposal = contents(new_row else return true)
      proposal.decision?.verdict != :approved or exceptions.has(proposal.request.exception_id)
    })

    kept_approvals = tx.keeps_rule("an approved proposal becomes an exception", takes_effect)
    proved require kept_approvals
  }
}

// Only the rules above use this, and they show nothing to anyone.
fn contents(stored: Private<SavedProposal>) -> SavedProposal {
  stored.read(private_rows.read_as(stored.owner)) else panic("a row's owner can read it")
}

// What the proposal with this id asks for.
pub spec fn State.request(self, id: Str) -> Request? {
  if @proposals.row(id) is some(stored) { contents(stored).request } else { none }
}

pub spec fn State.differs_only_in_rules(self, earlier: State) -> Bool {
  identical(@names, earlier.names)
    and identical(@exceptions, earlier.exceptions)
    and identical(@proposals, earlier.proposals)
}

// Whether the only change since `earlier` is that some proposals of this exception were decided.
pub spec fn State.only_answers(self, earlier: State, exception_id: Str) -> Bool {
  identical(@names, earlier.names)
    and identical(@rules, earlier.rules)
    and identical(@exceptions, earlier.exceptions)
    and @has_only_decided(earlier, exception_id)
}

// The same, of the proposals alone.
pub spec fn State.has_only_decided(self, earlier: State, exception_id: Str) -> Bool {
  every id: Text {
    identical(@proposals.row(id), earlier.proposals.row(id))
      or (earlier.proposals.row(id) is some(waiting)
        and @proposals.row(id) is some(decided)
        and is_answer_to(decided, waiting, exception_id))
  }
}

// Whether `decided` is `waiting` with a decision added, and asks for this exception.
spec fn is_answer_to(
  decided: Private<SavedProposal>,
  waiting: Private<SavedProposal>,
  exception_id: Str,
) -> Bool {
  decided.owner == waiting.owner
    and identical(contents(decided).request, contents(waiting).request)
    and contents(waiting).decision is none
    and contents(decided).decision is not none
    and contents(decided).request.exception_id == exception_id
}
