// These tests break each rule in `State.rules` on purpose. The mutations never do, so nothing else
// would notice if a rule were weakened or removed.
import ./rules { advice }

fn saved_rule(avoid: Str) -> SavedRule {
  SavedRule { advice: advice(avoid, "staff"), editor_id: "edie", edited_at: Moment.epoch() }
}

fn add_exception(edit db: State, phrase: Phrase) {
  saved = SavedException { phrase, editor_id: "edie", approved_at: Moment.epoch() }
  db.exceptions.put(tokens.phrase_key(phrase), saved)
}

fn proposal(writer_id: Str, phrase: Phrase, verdict: Verdict? = none) -> Private<SavedProposal> {
  at = Moment.epoch()
  request = Request {
    phrase,
    exception_id: tokens.phrase_key(phrase),
    wording: "manpower",
    note: "",
    proposed_at: at,
  }

  decision = verdict.map(it => SavedDecision { verdict: it, reply: "", editor_id: "edie", at })
  Private(writer_id, SavedProposal { request, decision })
}

fn sample_state() -> State {
  var sample = State {}
  sample.rules.insert("1", saved_rule("manpower"))
  add_exception(edit sample, "Manpower Group")
  sample.proposals.insert("waiting", proposal("wren", "Manpower Ltd"))
  sample.proposals.insert("decided", proposal("wren", "Manpower Group", :approved))
  sample
}

// Returns whether the rules let this user make this edit. Edie is an editor, and the rest write.
fn is_allowed(user_id: Str, make_edit: fn(edit State)) -> Bool {
  role: Role = if user_id == "edie" { :editor } else { :writer }
  before = sample_state()
  var after = copy before, tx = saved_state.fake_tx(user_id, Moment.epoch(), role.rank())
  make_edit(edit after)
  saved_state.run_rules(before, after, edit tx)
  tx.broken_rule is none
}

test "only an editor sets someone else's name" {
  expect is_allowed(each("wren", "edie"), db => db.names.put("wren", "Wren"))
  expect not is_allowed("will", db => db.names.put("wren", "Wren"))
}

test "only an editor changes the rules" {
  user_id = each("edie", "wren", "")
  is_editor = user_id == "edie"
  expect is_allowed(user_id, db => db.rules.put(each("1", "2"), saved_rule("crew"))) == is_editor
  expect is_allowed(user_id, db => db.rules.remove("1")) == is_editor
}

test "only an editor changes the exceptions" {
  user_id = each("edie", "wren", "")
  is_editor = user_id == "edie"
  expect is_allowed(user_id, db => add_exception(edit db, "Manpower Ltd")) == is_editor
  expect is_allowed(user_id, db => db.exceptions.remove("manpower group")) == is_editor
}

test "only its writer makes or withdraws a proposal, and only undecided" {
  expect is_allowed("wren", db => db.proposals.put("new", proposal("wren", "More manpower")))
  expect is_allowed("wren", db => db.proposals.remove("waiting"))
  expect not is_allowed("wren", db => db.proposals.remove("decided"))
  expect not is_allowed(
    "wren",
    db => db.proposals.put("new", proposal("wren", "Manpower Group", :approved)),
  )

  other = each("will", "edie")
  expect not is_allowed(other, db => db.proposals.put("new", proposal("wren", "More manpower")))
  expect not is_allowed(other, db => db.proposals.remove("waiting"))
}

test "nobody rewords a proposal" {
  changed = each(proposal("wren", "More manpower"), proposal("will", "Manpower Ltd"))
  expect not is_allowed(each("wren", "edie"), db => db.proposals.put("waiting", changed))
}

test "a proposal is decided once, by an editor" {
  declined = proposal("wren", "Manpower Ltd", :declined)
  expect is_allowed("edie", db => db.proposals.put("waiting", declined))
  expect not is_allowed("wren", db => db.proposals.put("waiting", declined))

  reversed = proposal("wren", "Manpower Group", :declined)
  expect not is_allowed("edie", db => db.proposals.put("decided", reversed))
}

test "an approved proposal becomes an exception" {
  is_added = each(false, true)
  expect is_added == is_allowed("edie", db => {
    db.proposals.put("waiting", proposal("wren", "Manpower Ltd", :approved))
    if is_added { add_exception(edit db, "Manpower Ltd") }
  })
}

test "a rule that was saved with one wording keeps it" {
  (editor_id, edited_at) = ("edie", Moment.epoch())
  earlier = AdviceV1 { avoid: "manpower", prefer: "staff", reason: "Say staff." }
  expect SavedRule.upgrade(SavedRuleV1 { advice: earlier, editor_id, edited_at })
    == saved_rule("manpower")
}
