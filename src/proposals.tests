import server/scenarios { TestClient }
import ../share/word_list { Rule }
import ./account { joined, signed_in }
import ./checking
import ./main { play }
import ./rules { add_rule }

with scenarios

pub fn proposed(writer: TestClient, rule: Rule, phrase: Phrase) -> Seen<Proposal> {
  writer.send(Server.proposals.propose(rule.id, phrase, "It's a name."))
  Seen.of(writer.send(Server.proposals.mine())[0])
}

// Returns an editor, the rule that she has added, and a writer.
fn set_up() -> (TestClient, Rule, TestClient) {
  editor = signed_in("admin")
  (editor, add_rule(editor, "manpower", "staff"), joined("wren"))
}

test "a proposal changes nobody's word list, even if an editor makes it" {
  play(() => {
    (editor, rule, wren) = set_up()
    before = wren.send(Server.checking.current_list())
    _ = (proposed(wren, rule, "Manpower Group"), proposed(editor, rule, "Manpower Ltd"))
    for reader in [wren, editor] { expect reader.send(Server.checking.current_list()) == before }
  })
}

test "a proposal has to be a longer phrase around the wording, and a new one" {
  play(() => {
    (editor, rule, wren) = set_up()
    for phrase in [" MANPOWER ", "Acme Group", "Manpowered Group"] {
      expect proposed(wren, rule, phrase) fails e
        and e.message == "Give a longer phrase that has “manpower” in it."
    }

    editor.send(Server.exceptions.add("Manpower Ltd"))
    expect proposed(wren, rule, "manpower ltd") fails e
      and e.message.contains("already an exception")
    _ = proposed(wren, rule, "Manpower Group")
    expect proposed(wren, rule, "manpower  group") fails e
      and e.message.contains("already proposed")

    editor.send(Server.rules.remove(Seen.of(rule)))
    expect proposed(wren, rule, "Manpower Inc") fails e
      and e.message == "That rule has been removed."
  })
}

test "only its writer can withdraw a proposal, and another writer can't see it" {
  play(() => {
    (editor, rule, wren) = set_up()
    (seen, will) = (proposed(wren, rule, "Manpower Group"), joined("will"))
    expect will.send(Server.proposals.mine()).is_empty()
    for other in [will, editor] {
      expect other.send(Server.proposals.withdraw(seen)) fails e and e.kind is :not_found
    }

    wren.send(Server.proposals.withdraw(seen))
    expect wren.send(Server.proposals.mine()).is_empty()
  })
}

test "a writer can have 50 proposals waiting, whatever the others have" {
  play(() => {
    (_, rule, wren) = set_up()
    for number in 1..=50 { _ = proposed(wren, rule, "Manpower {number}") }
    expect proposed(wren, rule, "Manpower 51") fails e
      and e.message.contains("50 proposals waiting")
    _ = proposed(joined("will"), rule, "Manpower 1")
  })
}
