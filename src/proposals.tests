import tasks
import test_tabs { css }
import unicode
import server/scenarios { TestClient, becomes_true, wait, kill, start }
import ../share/word_list { Rule }
import ./account { joined, signed_in }
import ./check_helpers { corrected_copy, heading, open_draft }
import ./checking
import ./exceptions { approved_phrases }
import ./main { play }
import ./people { invited }
import ./rules { add_rule }

with scenarios

pub fn proposed(writer: TestClient, rule: Rule, phrase: Phrase) -> Seen<Proposal> {
  writer.send(Server.proposals.propose(rule.id, phrase, "It's a name."))
  Seen.of(writer.send(Server.proposals.mine())[0])
}

// Returns an editor, the rule that she has added, and a writer.
fn set_up() -> (TestClient, Rule, TestClient) {
  editor = signed_in("admin")
  (editor, add_rule(editor, "manpower", "staff"), joined("wren"))
}

test "a proposal changes nobody's word list, even if an editor makes it" {
  play(() => {
    (editor, rule, wren) = set_up()
    before = wren.send(Server.checking.current_list())
    _ = (proposed(wren, rule, "Manpower Group"), proposed(editor, rule, "Manpower Ltd"))
    for reader in [wren, editor] { expect reader.send(Server.checking.current_list()) == before }
  })
}

test "a proposal has to be a longer phrase around the wording, and a new one" {
  play(() => {
    (editor, rule, wren) = set_up()
    for phrase in [" MANPOWER ", "Acme Group", "Manpowered Group"] {
      expect proposed(wren, rule, phrase) fails e
        and e.message == "Give a longer phrase that has “manpower” in it."
    }

    editor.send(Server.exceptions.add("Manpower Ltd"))
    expect proposed(wren, rule, "manpower ltd") fails e
      and e.message.contains("already an exception")
    _ = proposed(wren, rule, "Manpower Group")
    expect proposed(wren, rule, "manpower  group") fails e
      and e.message.contains("already proposed")

    editor.send(Server.rules.remove(Seen.of(rule)))
    expect proposed(wren, rule, "Manpower Inc") fails e
      and e.message == "That rule has been removed."
  })
}

test "only its writer can withdraw a proposal, and another writer can't see it" {
  play(() => {
    (editor, rule, wren) = set_up()
    (seen, will) = (proposed(wren, rule, "Manpower Group"), joined("will"))
    expect will.send(Server.proposals.mine()).is_empty()
    for other in [will, editor] {
      expect other.send(Server.proposals.withdraw(seen)) fails e and e.kind is :not_found
    }

    wren.send(Server.proposals.withdraw(seen))
    expect wren.send(Server.proposals.mine()).is_empty()
  })
}

test "a writer can have 50 proposals waiting, whatever the others have" {
  play(() => {
    (editor, rule, wren) = set_up()
    for number in 1..=50 { _ = proposed(wren, rule, "Manpower {number}") }
    expect proposed(wren, rule, "Manpower 51") fails e
      and e.message.contains("50 proposals waiting")
    _ = proposed(joined("will"), rule, "Manpower 1")

    // One that has been decided no longer counts.
    latest = Seen.of(wren.send(Server.proposals.mine())[0])
    editor.send(Server.proposals.decide(latest, :declined, ""))
    _ = proposed(wren, rule, "Manpower 51")
  })
}

// ## Deciding

fn verdicts(writer: TestClient) -> List<Verdict?> {
  writer.send(Server.proposals.mine()).map(proposal => proposal.decision?.verdict)
}

test "only an editor's approval makes an exception, and it lasts through a restart" {
  play(() => {
    (editor, rule, wren) = set_up()
    (name, jargon) = (proposed(wren, rule, "Manpower Group"), proposed(wren, rule, "more manpower"))
    approving = Server.proposals.decide(name, :approved, "")
    expect wren.send(approving) fails e and e.kind is :forbidden
    expect wren.send(Server.proposals.queue()) fails e and e.kind is :forbidden
    editor.send(Server.proposals.decide(jargon, :declined, ""))
    expect approved_phrases(wren).is_empty()

    editor.send(approving)
    kill()
    start([])
    expect approved_phrases(wren) == ["Manpower Group"]
    expect verdicts(wren) == [some(:declined), some(:approved)]
  })
}

test "editors see the latest 20 decisions" {
  play(() => {
    (editor, rule, wren) = set_up()
    sent = List.filled_by(22, i => proposed(wren, rule, "Manpower {i}"))
    for seen in reverse sent { editor.send(Server.proposals.decide(seen, :declined, "")) }
    expect editor.send(Server.proposals.queue()).recently_decided.map(it => it.phrase)
      == List.filled_by(20, i => "Manpower {i}")
  })
}

// The access test can't try this, since it has no id of hers to use.
test "an editor who is demoted can only withdraw her own, and one who is disabled can't do that" {
  play(() => {
    (admin, rule, _) = set_up()
    (edie, id) = invited("edie", :editor)
    (seen, is_disabled) = (proposed(edie, rule, "Manpower Group"), each(false, true))
    admin.send(
      if is_disabled {
        Server.people.set_disabled(id, true)
      } else {
        Server.people.set_role(id, :writer)
      }
    )

    replies = [
      edie.post_call(Server.proposals.queue()),
      edie.post_call(Server.proposals.decide(seen, :approved, "")),
      edie.post_call(Server.proposals.withdraw(seen)),
    ]

    expect replies.map(reply => reply.status())
      == if is_disabled { [401, 401, 401] } else { [403, 403, 200] }
  })
}

test "a proposal can't be decided or withdrawn from a screen that's out of date" {
  play(() => {
    (editor, rule, wren) = set_up()
    (first, second) = (proposed(wren, rule, "Manpower Group"), proposed(wren, rule, "Manpower Ltd"))
    wren.send(Server.proposals.withdraw(first))
    expect editor.send(Server.proposals.decide(first, :approved, "")) fails e
      and e.message == "That proposal has been withdrawn."

    editor.send(Server.proposals.decide(second, :declined, ""))
    expect wren.send(Server.proposals.withdraw(second)) fails e
      and e.message == "Admin has already declined that proposal."
    expect approved_phrases(wren).is_empty()
  })
}

test "when two editors disagree and the writer withdraws, all at once, just one of them succeeds" {
  play(() => {
    (editor, rule, wren) = set_up()
    (seen, (edie, _)) = (proposed(wren, rule, "Manpower Group"), invited("edie", :editor))
    simulate(only: [], () => {
      replies = tasks.map_index(3, i => match i {
        0 => editor.post_call(Server.proposals.decide(seen, :approved, ""))
        1 => edie.post_call(Server.proposals.decide(seen, :declined, ""))
        else => wren.post_call(Server.proposals.withdraw(seen))
      })

      expect replies.count(reply => reply.status() == 200) == 1
      is_approved = replies[0].status() == 200
      expect (approved_phrases(wren) == ["Manpower Group"]) == is_approved
      expect (verdicts(wren) == [some(:approved)]) == is_approved
    })
  })
}

test "a new exception answers everyone who is waiting for that phrase, and nobody else" {
  play(() => {
    (editor, rule, wren) = set_up()
    will = joined("will")
    editor.send(Server.proposals.decide(proposed(will, rule, "Manpower Group"), :declined, ""))
    _ = (proposed(will, rule, "manpower group"), proposed(will, rule, "Manpower Ltd"))
    seen = proposed(wren, rule, "Manpower Group")
    editor.send(
      each(
        Server.proposals.decide(seen, :approved, "Thanks, Wren."),
        Server.exceptions.add("Manpower Group"),
      )
    )

    expect verdicts(wren) == [some(:approved)]
    expect verdicts(will) == [none, some(:approved), some(:declined)]
    expect will.send(Server.proposals.mine())[1].decision?.reply == ""
  })
}

test "an approval is saved whole and once, even if the server crashes or its disk fails" {
  play(() => {
    (editor, rule, wren) = set_up()
    approving = Server.proposals.decide(proposed(wren, rule, "Manpower Group"), :approved, "")
    same_call = editor.with_header("idempotency-key", "approval")
    _ = simulate(() => same_call.post_call(approving))
    expect approved_phrases(wren).is_empty() == (verdicts(wren) == [none])
    same_call.send(approving)
    expect approved_phrases(wren) == ["Manpower Group"]
  })
}

// ## Through the page

test "a writer reports a false alarm, and her results change only when it's approved"
    with test_tabs {
  play(() => {
    (editor, _, wren) = set_up()
    tab = open_draft(wren, "We buy Manpower Group plc for its manpower.")
    tab.click("False alarm, match 1")
    expect tab.value("Phrase") == "Manpower Group"
    tab.click("plc")
    tab.type("Note for the editors (optional)", "A company.")
    tab.set_network(each(:ok, :lost_reply(1)))
    tab.click("Send to the editors")
    wait(45s)
    expect tab.texts(css(".note .badge")) == ["Exception proposed"]
      and tab.is_visible("False alarm, match 2")
    expect corrected_copy(tab) == "We buy Staff Group plc for its staff."

    [sent] = editor.send(Server.proposals.queue()).waiting else never
    expect (sent.phrase, sent.note, sent.writer) == ("Manpower Group plc", "A company.", "wren")
    editor.send(Server.proposals.decide(Seen.of(sent), :approved, ""))
    expect becomes_true(15s, () => heading(tab) == "1 match")
    expect corrected_copy(tab) == "We buy Manpower Group plc for its staff."
  })
}

test "README.md's example goes from the common rules to an approved exception" with test_tabs {
  play(() => {
    office = signed_in("admin").open_tab("/")
    for button in ["Word list", "Start from some common rules", "Add 16 rules"] {
      office.click(button)
    }

    tab = open_draft(joined("wren"), "Prior to the merger, Manpower Group was short of manpower.")
    expect heading(tab) == "3 matches"
    expect corrected_copy(tab) == "Before the merger, Staff Group was short of staff."
    tab.click("False alarm, match 2")
    expect tab.value("Phrase") == "Manpower Group"
    tab.click("Send to the editors")
    wait(15s)
    expect corrected_copy(tab) == "Before the merger, Staff Group was short of staff."

    office.click(css("nav [href='/review']"))
    office.click("Approve Manpower Group")
    expect becomes_true(15s, () => heading(tab) == "2 matches")
    expect corrected_copy(tab) == "Before the merger, Manpower Group was short of staff."
  })
}

test "the word picker shows the signs between the words" with test_tabs {
  play(() => {
    _ = add_rule(signed_in("admin"), "etc.", "and so on")
    tab = open_draft(joined("wren"), "Gifts, etc. bought AT&T today")
    tab.click("False alarm, match 1")
    expect tab.texts(css(".words > *")) == ["Gifts", ",", "etc.", "bought", "AT", "&", "T", "today"]
    tab.click("Gifts")
    tab.click("T")
    expect tab.value("Phrase") == "Gifts, etc. bought AT&T"
  })
}

test "the word picker reads as her text does, apart from its spaces" with test_tabs {
  play(() => {
    _ = add_rule(signed_in("admin"), "%", "per cent")
    tab = joined("wren").open_tab("/")
    for joint in [
      " ", "\n", ", ", "&", "-", " — ", "'", "’", "’ ", " ‘", ".”\n(", " <😀> ", "...",
    ] {
      // "s" is there since an apostrophe before it makes a possessive.
      text = ["one", "s", "two", "%", "s", "three", "s"].join(joint)
      tab.type("Draft", text)
      tab.click("False alarm, match 1")
      shown = tab.texts(css(".words")).join("")
      expect unicode.words(shown).join("") == unicode.words(text).join("")
      tab.click("Cancel")
    }
  })
}

test "she's told if her phrase is only the wording, and can type a longer one" with test_tabs {
  play(() => {
    (_, _, wren) = set_up()
    tab = open_draft(wren, "A manpower agency")
    tab.click("False alarm, match 1")
    tab.click("Send to the editors")
    expect tab.is_visible("Give a longer phrase that has “manpower” in it.")
    tab.type("Phrase", "manpower agency")
    tab.click("Send to the editors")
    expect wren.send(Server.proposals.mine()).map(it => it.phrase) == ["manpower agency"]
  })
}

test "a writer sees what became of each proposal, and withdraws one" with test_tabs {
  play(() => {
    (editor, rule, wren) = set_up()
    tab = wren.open_tab("/proposals")
    expect tab.is_visible("You haven't proposed anything")
    seen = ["A", "B", "C", "D"].map(letter => proposed(wren, rule, "Manpower {letter}"))
    for i in 0..2 { editor.send(Server.proposals.decide(seen[i], :approved, "")) }
    editor.send(Server.proposals.decide(seen[2], :declined, "That isn't a name."))
    editor.send(
      Server.exceptions.remove(Seen.of(editor.send(Server.checking.current_list()).exceptions[0]))
    )

    tab.reload()
    expect tab.texts(css("li .wording")) == ["Manpower D", "Manpower C", "Manpower B", "Manpower A"]
    expect tab.texts(css("li .badge"))
      == ["Waiting", "Declined", "Approved", "Approved, since removed"]
    expect tab.is_visible("That isn't a name.") and tab.count(css("li button")) == 1
    expect tab.texts(css("li:nth-child(2) .byline")).map(line => Text(line.cut(',').0))
      == ["Proposed by wren", "Decided by Admin"]
    expect open_draft(wren, "Manpower C and Manpower D").count(css(".note .badge")) == 1
    expect open_draft(wren, "Manpower C1 and Manpower D2").count(css(".note .badge")) == 1

    tab.click("Withdraw Manpower D")
    expect tab.texts(css("li .wording")) == ["Manpower C", "Manpower B", "Manpower A"]
  })
}
