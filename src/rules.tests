import tasks
import test_tabs { BrowserTab, css }
import server/scenarios { TestClient, anonymous, becomes_true, kill, start }
import ../share/checker { wordings_in }
import ../share/word_list { Wordings }
import ./account { joined, signed_in }
import ./main { play }
import ./people { invited }

with scenarios

// Several recommended wordings are written as "before|until", and none as "".
pub fn advice(avoid: Str, prefer: Str) -> Advice {
  Advice { avoid, prefer: wordings_in(prefer), reason: "Say {prefer}." }
}

pub fn add_rule(editor: TestClient, avoid: Str, prefer: Str) -> Rule {
  Rule { id: editor.send(Server.rules.add(advice(avoid, prefer))), advice: advice(avoid, prefer) }
}

test "only an editor adds a rule, and only someone who is signed in reads it" {
  play(() => {
    (editor, writer) = (signed_in("admin"), joined("wren"))
    adding = Server.rules.add(advice("utilize", "use"))
    expect writer.send(adding) fails e and e.kind is :forbidden
    _ = editor.send(adding)
    expect writer.send(Server.rules.list()).map(rule => rule.advice) == [advice("utilize", "use")]
    expect anonymous().send(Server.rules.list()) fails e and e.kind is :signed_out
  })
}

test "a rule is added once, even if it's sent again after the server is killed" {
  play(() => {
    editor = signed_in("admin")
    same_call = editor.with_header("idempotency-key", "k1")
    id = same_call.send(Server.rules.add(advice("utilize", "use")))
    kill()
    start([])
    expect same_call.send(Server.rules.add(advice("utilize", "use"))) == id
    expect editor.send(Server.rules.list()).size == 1
  })
}

test "of several editors who add the same wording at once, one succeeds and the rest are told" {
  play(() => {
    editors = ["ann", "bo", "cy"].map(name => invited(name, :editor).0)
    spellings = ["prior to", "Prior To", " prior\n\nto "]
    replies = tasks.map_index(3, i => {
      editors[i].post_call(Server.rules.add(advice(spellings[i], "before")))
    })

    expect replies.count(reply => reply.contains("There's already a rule for")) == 2
    expect editors[0].send(Server.rules.list()).size == 1
  })
}

test "a rule has to change something, if only a capital" {
  play(() => {
    editor = signed_in("admin")
    expect editor.send(Server.rules.add(advice("web", " web "))) fails e
      and e.message == "That's the same as the wording to avoid."
    _ = editor.send(Server.rules.add(advice("Web", "web")))
  })
}

test "a rule has up to five wordings, in the editor's order, and none of them twice" {
  play(() => {
    editor = signed_in("admin")
    for (prefer, message) in [
      ("former|earlier|former", "That wording is already recommended."),
      ("it's past| it’s  past", "That wording is already recommended."),
      ("former|previous", "That's the same as the wording to avoid."),
    ] {
      expect editor.send(Server.rules.add(advice("previous", prefer))) fails e
        and e.message == message
    }

    _ = (add_rule(editor, "previous", "e|d| c|b|B"), add_rule(editor, "very", ""))
    expect editor.send(Server.rules.list()).map(rule => rule.advice.prefer.join("|"))
      == ["e|d|c|b|B", ""]
    expect Wordings.of(["a", "b", "c", "d", "e", "f"]) is none
  })
}

test "a rule isn't edited or removed by a writer, or from a screen that's out of date" {
  play(() => {
    (editor, writer) = (signed_in("admin"), joined("wren"))
    rule = add_rule(editor, "manpower", "staff")
    editing = Server.rules.update(rule.id, Edit.of(rule.advice, advice("manpower", "people")))
    removing = Server.rules.remove(Seen.of(rule))
    expect writer.send(editing) fails e and e.kind is :forbidden
    expect writer.send(removing) fails e and e.kind is :forbidden

    _ = editor.send(Server.rules.update(rule.id, Edit.of(rule.advice, advice("manpower", "crew"))))
    expect editor.send(editing) fails e and e.code == "changed_elsewhere"
    expect editor.send(removing) fails e and e.code == "changed_elsewhere"
  })
}

// ## Through the page

test "an editor adds, edits and removes a rule" with test_tabs {
  play(() => {
    editor = signed_in("admin")
    _ = add_rule(editor, "whilst", "while")
    tab = editor.open_tab("/rules")
    tab.click("Add a rule")
    tab.type("Wording to avoid", "utilize")
    tab.type("Write in its place", "employ")
    tab.type("Reason", "It's shorter.")
    tab.click("Save rule")
    expect tab.texts(css("td .wording")) == ["utilize", "employ", "whilst", "while"]

    tab.click("Edit utilize")
    expect tab.has_text(css("dialog"), "Last changed by Admin")
    tab.type("Wording to avoid", "Whilst")
    tab.click("Save rule")
    expect tab.is_visible("There's already a rule for “whilst”.")
    tab.type("Wording to avoid", "utilize")
    tab.type("Write in its place", "use")
    tab.click("Save rule")

    tab.click("Remove whilst")
    tab.click("Remove rule")
    expect tab.texts(css("td .wording")) == ["utilize", "use"] and tab.is_visible("It's shorter.")
    tab.click("Remove utilize")
    tab.click("Remove rule")
    expect tab.is_visible("There are no rules yet")
  })
}

// Fills in the form for a new rule, and leaves it unsaved.
pub fn type_rule(tab: BrowserTab, avoid: Str, prefer: [Str]) {
  tab.click("Add a rule")
  tab.type("Wording to avoid", avoid)
  for i, wording in prefer {
    if i > 0 { tab.click("Add a wording") }
    tab.type(if i == 0 { "Write in its place" } else { "Or write (wording {i + 1})" }, wording)
  }

  tab.type("Reason", "Say which.")
}

test "an editor gives a rule several wordings, and reorders and removes them" with test_tabs {
  play(() => {
    tab = signed_in("admin").open_tab("/rules")
    type_rule(tab, "impact", ["affect", "", "effect", "hit", "sway"])
    expect not tab.is_visible("Add a wording")
    tab.click("Save rule")
    expect tab.texts(css("td .prefer")) == ["affect", "effect", "hit", "sway"]

    tab.click("Edit impact")
    tab.click("Move up wording 4")
    tab.click("Remove wording 1")
    tab.click("Save rule")
    expect tab.texts(css("td .prefer")) == ["effect", "sway", "hit"]

    tab.click("Edit impact")
    for _ in 0..2 { tab.click("Remove wording 2") }
    tab.type("Write in its place", " ")
    tab.click("Save rule")
    expect tab.count(css("td .prefer")) == 0 and tab.is_visible("Advice only")
  })
}

test "a new rule only advises if its wording is left empty, and is refused if it has one twice"
    with test_tabs {
  play(() => {
    editor = signed_in("admin")
    tab = editor.open_tab("/rules")
    type_rule(tab, "very", [])
    tab.click("Save rule")
    type_rule(tab, "previous", ["former", "former"])
    tab.click("Save rule")
    expect tab.texts(css(".wording-row .field-error")) == ["That wording is already recommended."]
    expect editor.send(Server.rules.list()).map(it => it.advice)
      == [Advice { avoid: "very", prefer: [], reason: "Say which." }]
  })
}

test "an editor's form doesn't undo a wording that another has added meanwhile" with test_tabs {
  play(() => {
    (editor, (edie, _)) = (signed_in("admin"), invited("edie", :editor))
    rule = add_rule(editor, "impact", "affect|effect")
    tab = editor.open_tab("/rules")
    tab.click("Edit impact")
    tab.type("Reason", "Say which.")
    longer = Advice { ..rule.advice, prefer: ["affect", "effect", "sway"] }
    _ = edie.send(Server.rules.update(rule.id, Edit.of(rule.advice, longer)))
    for _ in 0..2 { tab.click("Save rule") }
    expect editor.send(Server.rules.list())[0].advice == Advice { ..longer, reason: "Say which." }
  })
}

test "a writer follows the list and searches it, but gets no buttons" with test_tabs {
  play(() => {
    (editor, tab) = (signed_in("admin"), joined("wren").open_tab("/rules"))
    expect tab.is_visible("There are no rules yet")
    _ = (add_rule(editor, "whilst", "while"), add_rule(editor, "utilize", "use"))
    expect becomes_true(15s, () => tab.count(css("td .wording")) == 4)
    tab.type("Search the rules", "whil")
    expect becomes_true(2s, () => tab.texts(css("td .wording")) == ["whilst", "while"])
    expect not tab.is_visible("Add a rule") and not tab.is_visible("Edit whilst")
  })
}

test "an editor pastes rules from a spreadsheet, and copies the list back out" with test_tabs {
  play(() => {
    editor = signed_in("admin")
    _ = add_rule(editor, "whilst", "while")
    tab = editor.open_tab("/rules")
    tab.click("Add several")
    tab.type("Rows", "amongst")
    expect tab.is_visible("Row 1 doesn't have three columns.") and tab.is_disabled("Add 0 rules")
    tab.paste("Rows", "\tamong\tShorter.\nWhilst\tas\tOld.\nAMONGST\tamid\tTwice.")
    tab.click("Add 3 rules")
    expect tab.is_visible("Added 1 rule, and skipped 2 whose wording already had one.")
    tab.click("Copy for a spreadsheet")
    expect tab.copied()?.trim() == "amongst\tamong\tShorter.\r\nwhilst\twhile\tSay while."
  })
}

test "a pasted row may have several wordings or none, and the list is searched by each"
    with test_tabs {
  play(() => {
    editor = signed_in("admin")
    tab = editor.open_tab("/rules")
    rows = "impact\taffect\tSay which.\teffect\t\nvery\t\tCut it if you can.\t\t"
    tab.click("Add several")
    tab.type("Rows", "{rows}\nbig\ta\tWhy.\tb\tc\td\te\tf")
    expect tab.is_visible("Row 3 has more than five recommended wordings.")
    expect tab.is_disabled("Add 2 rules")
    tab.type("Rows", rows)
    tab.click("Add 2 rules")
    expect editor.send(Server.rules.list()).map(it => it.advice.prefer.join("|"))
      == ["affect|effect", ""]

    tab.click("Copy for a spreadsheet")
    expect tab.copied()?.trim()
      == "impact\taffect\tSay which.\teffect\r\nvery\t\tCut it if you can."
    tab.type("Search the rules", "effect")
    expect becomes_true(2s, () => tab.texts(css("td .wording")) == ["impact", "affect", "effect"])
  })
}

test "a new list can start from the common rules" with test_tabs {
  play(() => {
    tab = signed_in("admin").open_tab("/rules")
    tab.click("Start from some common rules")
    tab.click("Add 16 rules")
    expect tab.count(css("td .avoid")) == 16
  })
}

test "the list breaks a word only if it's wider than its column" with test_tabs {
  play(() => {
    (editor, too_wide) = (signed_in("admin"), "long".repeat(15))
    _ = add_rule(editor, "previous", "former|prior|obviously older")
    _ = add_rule(editor, "facilitate", "help|ease|enable|simplify|encourage")
    _ = add_rule(editor, "lengthy", "big|{too_wide}")

    // A box can't show where a phrase breaks, so this has "obviously" alone in the same place.
    _ = add_rule(editor, "past", "former|prior|obviously")
    tab = editor.open_tab("/rules")
    for width in [1280, 1000, 390] {
      tab.resize(width, 800)
      boxes = tab.bounding_boxes(css("td .wording"))
      for i, wording in tab.texts(css("td .wording")) {
        is_broken = boxes[i].height > 1.5 * boxes[0].height
        if not wording.has(' ') { expect is_broken == (wording == too_wide) }
      }

      expect not tab.overflows_horizontally(css("td:has(.wording)"))
    }
  })
}
