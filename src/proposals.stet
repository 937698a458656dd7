// The exceptions that writers propose, and the editors' decisions on them.
import calls { Seen }
import server/backend { Staff, Tx, User }
import server/private_rows { Private }
import ../share/phrases
import ../share/tokens
import ../share/word_list { Phrase, Remark }
import ./access { OpenedProposal }
import ./account
import ./exceptions
import ./state { Request, SavedDecision, SavedProposal, State }

// This keeps one account from burying the editors' queue.
const max_waiting_per_writer = 50

const recent_decision_count = 20

pub type Verdict = state.Verdict
pub data Decision { verdict: Verdict, reply: Text, editor: Text, at: Moment }

// `is_in_force` says whether the phrase is an exception now. One that was approved may have been
// removed since.
pub data Proposal {
  key id: Text,
  phrase: Text,
  wording: Text,
  note: Text,
  writer: Text,
  proposed_at: Moment,
  decision: Decision?,
  is_in_force: Bool,
}

fn shown(db: State, opened: OpenedProposal) -> Proposal {
  Request { phrase, exception_id, wording, note, proposed_at } = opened.saved.request
  decision = opened.saved.decision.map(it => Decision {
    verdict: it.verdict,
    reply: it.reply,
    editor: account.name_of(db, it.editor_id),
    at: it.at,
  })

  writer = account.name_of(db, opened.writer_id)
  is_in_force = db.exceptions.has(exception_id)
  Proposal { id: opened.id, phrase, wording, note, writer, proposed_at, decision, is_in_force }
}

// ## For writers

export query mine(user: User, db: State) -> List<Proposal> {
  access.own_proposals(db, user).map(opened => shown(db, opened))
}

export mutation propose(
  user: User,
  edit db: State,
  edit tx: Tx,
  rule_id: Text,
  phrase: Phrase,
  note: Remark,
) {
  // Nobody's results change, since a check depends only on these two tables.
  claim identical(db.rules, old db.rules) and identical(db.exceptions, old db.exceptions)

  // All that's saved of her text is the phrase, under its own key, and the note.
  claim if succeeds {
    any id: Text {
      db.proposals.differs_only_at(old db.proposals, id)
        and db.request(id) is some(saved)
        and saved.phrase == tokens.tidy(phrase)
        and saved.exception_id == tokens.phrase_key(phrase)
        and saved.note == note.trim()
    }
  }

  wording = access.rule(db, rule_id).advice.avoid
  check_is_longer_phrase(phrase, wording)
  exception_id = tokens.phrase_key(phrase)
  exceptions.check_is_new(db, exception_id)
  check_may_wait(db, user, exception_id)
  request = Request {
    phrase: tokens.tidy(phrase),
    exception_id,
    wording,
    note: note.trim(),
    proposed_at: tx.now,
  }

  db.proposals.insert(tx.new_id(), Private(tx.user_id, SavedProposal { request, decision: none }))
}

// The wording alone would switch its rule off, which isn't what an exception is for.
fn check_is_longer_phrase(phrase: Str, wording: Str) {
  (keys, wording_keys) = (tokens.keys(phrase), tokens.keys(wording))
  if keys.size <= wording_keys.size or phrases.Phrases([wording]).find_in(keys).is_empty() {
    fail calls.invalid("Give a longer phrase that has “{wording}” in it.", field: "phrase")
  }
}

// This looks only at her own proposals, so a refusal tells her nothing about anyone else's.
fn check_may_wait(db: State, user: User, exception_id: Str) {
  undecided = access.own_proposals(db, user).filter(opened => opened.saved.decision is none)
  if undecided.any(opened => opened.saved.request.exception_id == exception_id) {
    fail calls.invalid(
      "You've already proposed that, and it's waiting for an editor.",
      field: "phrase",
    )
  }

  if undecided.size >= max_waiting_per_writer {
    fail calls.invalid(
      "You have {undecided.size} proposals waiting. Withdraw one, or wait for an editor."
    )
  }
}

export mutation withdraw(user: User, edit db: State, seen: Seen<Proposal>) {
  claim identical(db.rules, old db.rules) and identical(db.exceptions, old db.exceptions)

  opened = access.own_proposal(db, user, seen.value.id)
  check_is_waiting(db, opened, seen)
  db.proposals.remove(opened.id)
}

fn check_is_waiting(db: State, opened: OpenedProposal, seen: Seen<Proposal>) {
  if opened.saved.decision is some(decision) {
    editor = account.name_of(db, decision.editor_id)
    fail calls.invalid("{editor} has already {decision.verdict.name} that proposal.")
  }

  seen.check_unchanged(shown(db, opened))
}

// ## For editors

pub data Queue { waiting: List<Proposal>, recently_decided: List<Proposal> }

export query queue(editor: Staff, db: State) -> Queue {
  decided = access.decided_proposals(db, editor, recent_decision_count)
  Queue {
    waiting: access.waiting_proposals(db, editor).map(opened => shown(db, opened)),
    recently_decided: decided.map(opened => shown(db, opened)),
  }
}

export mutation decide(
  editor: Staff,
  edit db: State,
  edit tx: Tx,
  seen: Seen<Proposal>,
  verdict: Verdict,
  reply: Remark,
) {
  claim if verdict == :declined {
    identical(db.rules, old db.rules) and identical(db.exceptions, old db.exceptions)
  }

  // Approving makes an exception of the phrase that was proposed, and of nothing else.
  claim if succeeds and verdict == :approved {
    (old db).request(seen.value.id) is some(asked)
      and db.exceptions.row(asked.exception_id)?.phrase == asked.phrase
      and db.exceptions.differs_only_at(old db.exceptions, asked.exception_id)
      and identical(db.rules, old db.rules)
  }

  // No proposal changes, except that some of that phrase are decided.
  claim if succeeds {
    (old db).request(seen.value.id) is some(asked)
      and db.has_only_decided(old db, asked.exception_id)
  }

  opened = access.proposal(db, editor, seen.value.id)
  check_is_waiting(db, opened, seen)
  decision = SavedDecision { verdict, reply: reply.trim(), editor_id: editor.id, at: tx.now }
  record(edit db, opened, decision)
  if verdict == :approved {
    request = opened.saved.request
    exceptions.approve(edit db, request.exception_id, request.phrase, editor, tx.now)
  }
}

// Writers can't see each other's proposals, so several may have asked for the same phrase.
pub fn approve_all_for(edit db: State, exception_id: Str, editor: Staff, now: Moment) {
  claim db.only_answers(old db, exception_id)

  decision = SavedDecision { verdict: :approved, reply: "", editor_id: editor.id, at: now }
  for id in access.waiting_proposals(db, editor).map(it => it.id) {
    invariant db.only_answers(old db, exception_id)

    // Reading the row afresh shows the prover that no decision is overwritten.
    opened = access.proposal(db, editor, id)
    if opened.saved.decision is none and opened.saved.request.exception_id == exception_id {
      record(edit db, opened, decision)
    }
  }
}

fn record(edit db: State, opened: OpenedProposal, decision: SavedDecision) {
  decided = SavedProposal { ..opened.saved, decision }
  db.proposals.put(opened.id, Private(opened.writer_id, decided))
}
