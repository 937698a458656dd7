// The exceptions that writers propose, and the editors' decisions on them.
import calls { Seen }
import server/backend { Tx, User }
import server/private_rows { Private }
import ../share/phrases
import ../share/tokens
import ../share/word_list { Phrase, Remark }
import ./access { OpenedProposal }
import ./account
import ./exceptions
import ./state { Request, SavedDecision, SavedProposal, State }

// This keeps one account from burying the editors' queue.
const max_waiting_per_writer = 50

pub type Verdict = state.Verdict
pub data Decision { verdict: Verdict, reply: Text, editor: Text, at: Moment }

pub data Proposal {
  key id: Text,
  phrase: Text,
  wording: Text,
  note: Text,
  writer: Text,
  proposed_at: Moment,
  decision: Decision?,
}

fn shown(db: State, opened: OpenedProposal) -> Proposal {
  Request { phrase, wording, note, proposed_at } = opened.saved.request
  decision = opened.saved.decision.map(it => Decision {
    verdict: it.verdict,
    reply: it.reply,
    editor: account.name_of(db, it.editor_id),
    at: it.at,
  })

  writer = account.name_of(db, opened.writer_id)
  Proposal { id: opened.id, phrase, wording, note, writer, proposed_at, decision }
}

// ## For writers

export query mine(user: User, db: State) -> List<Proposal> {
  access.own_proposals(db, user).map(opened => shown(db, opened))
}

export mutation propose(
  user: User,
  edit db: State,
  edit tx: Tx,
  rule_id: Text,
  phrase: Phrase,
  note: Remark,
) {
  wording = access.rule(db, rule_id).advice.avoid
  check_is_longer_phrase(phrase, wording)
  exceptions.check_is_new(db, phrase)
  check_may_wait(db, user, phrase)
  request = Request { phrase: tokens.tidy(phrase), wording, note: note.trim(), proposed_at: tx.now }
  db.proposals.insert(tx.new_id(), Private(tx.user_id, SavedProposal { request, decision: none }))
}

// The wording alone would switch its rule off, which isn't what an exception is for.
fn check_is_longer_phrase(phrase: Str, wording: Str) {
  (keys, wording_keys) = (tokens.keys(phrase), tokens.keys(wording))
  if keys.size <= wording_keys.size or phrases.Phrases([wording_keys]).find_in(keys).is_empty() {
    fail calls.invalid("Give a longer phrase that has “{wording}” in it.", field: "phrase")
  }
}

// This looks only at her own proposals, so a refusal tells her nothing about anyone else's.
fn check_may_wait(db: State, user: User, phrase: Str) {
  undecided = access.own_proposals(db, user).filter(opened => opened.saved.decision is none)
  if undecided.any(opened => opened.saved.is_for(phrase)) {
    fail calls.invalid(
      "You've already proposed that, and it's waiting for an editor.",
      field: "phrase",
    )
  }

  if undecided.size >= max_waiting_per_writer {
    fail calls.invalid(
      "You have {undecided.size} proposals waiting. Withdraw one, or wait for an editor."
    )
  }
}

export mutation withdraw(user: User, edit db: State, seen: Seen<Proposal>) {
  opened = access.own_proposal(db, user, seen.value.id)
  check_is_waiting(db, opened, seen)
  db.proposals.remove(opened.id)
}

fn check_is_waiting(db: State, opened: OpenedProposal, seen: Seen<Proposal>) {
  if opened.saved.decision is some(decision) {
    editor = account.name_of(db, decision.editor_id)
    fail calls.invalid("{editor} has already {decision.verdict.name} that proposal.")
  }

  seen.check_unchanged(shown(db, opened))
}
