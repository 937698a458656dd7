// Scenes of what a writer is shown for her draft. choices.tests and privacy.tests have the rest of
// that screen's.
import test_tabs { css }
import server/scenarios { becomes_true }
import ./account { joined }
import ./check_helpers {
  article_rules, corrected_copy, editor_with, heading, mixed_rules, notes, open_draft, sample_draft,
  sample_rules,
}
import ./exceptions
import ./main { play }
import ./proposals
import ./rules { add_rule, advice }

with scenarios, test_tabs

// ## Matches and the corrected copy

test "a writer sees each match with its reason, and a corrected copy" {
  play(() => {
    _ = editor_with(sample_rules, ["manpower group"])
    tab = open_draft(joined("wren"))
    expect tab.texts(css("mark")) == ["In order to", "order", "manpower"]
    expect notes(tab) == ["In order to → To", "order → calm", "manpower → staff"]
    expect tab.texts(css(".note .reason")) == ["Say to.", "Say calm.", "Say staff."]
    expect heading(tab) == "3 matches" and tab.texts(css(".word-count")) == ["9 words"]
    expect tab.texts(css(".note-number")) == ["1", "2", "3"]
    expect tab.attribute(css("mark", text: "manpower"), "data-number") == "3"
    expect tab.texts(css(".protected")) == ["Manpower Group"]
    expect tab.is_visible("Left alone as approved: Manpower Group")

    tab.click("Corrected copy")
    expect tab.texts(css(".corrected")) == ["To keep calm, Manpower Group needs staff."]
    expect tab.texts(css(".corrected ins")) == ["To", "calm", "staff"]
    expect corrected_copy(tab) == "To keep calm, Manpower Group needs staff."
  })
}

test "the tab and the copied text have the same full stops, and keeping a match restores hers" {
  play(() => {
    _ = editor_with(["etc.>and so on", "USA>U.S.", "Dr.>Dr"])
    draft = "Ask the Dr. She has pens, etc. They are from the USA."
    tab = open_draft(joined("wren"), draft)
    expect tab.texts(css("mark")) == ["etc.", "USA"]
    expect notes(tab) == ["etc. → and so on.", "USA → U.S."]

    tab.click("Corrected copy")
    corrected = "Ask the Dr. She has pens, and so on. They are from the U.S."
    expect tab.texts(css(".corrected")) == [corrected] and corrected_copy(tab) == corrected

    tab.click("Keep as written, match 1")
    tab.click("Keep as written, match 2")
    expect tab.texts(css(".corrected")) == [draft] and corrected_copy(tab) == draft
  })
}

test "an open draft follows the word list, and says when there's nothing to report" {
  play(() => {
    tab = open_draft(joined("wren"), "We need manpower.")
    expect tab.is_visible("There are no rules yet")
    _ = editor_with(sample_rules)
    expect becomes_true(15s, () => heading(tab) == "1 match")
    tab.type("Draft", "We need staff.")
    expect tab.is_visible("Your draft was checked against 3 rules.")
  })
}

test "putting the caret in a match picks out its note" {
  play(() => {
    _ = editor_with(sample_rules)
    tab = open_draft(joined("wren"), "“Éé” order, manpower and more")
    (mark, field) = (tab.bounding_box(css("#mark-1")), tab.bounding_box("Draft"))
    tab.point_at("Draft", mark.x - field.x + 15.0, mark.y - field.y + 10.0)
    tab.pointer_down()
    tab.pointer_up()
    expect tab.texts(css(".note.selected .change")) == ["manpower → staff"]
    tab.click("order → calm")
    expect tab.texts(css("mark.selected")) == ["order"]
  })
}

// ## Matches that wait

test "a match with several wordings or none waits for her, and she may change her mind" {
  play(() => {
    _ = editor_with(mixed_rules)
    tab = open_draft(joined("wren"), "Biweekly, the desk obviously needs manpower.")
    expect heading(tab) == "3 matches, 2 waiting"
    expect corrected_copy(tab) == "Biweekly, the desk obviously needs staff."
    expect tab.is_visible("The corrected copy is on your clipboard. 2 matches still wait for you.")
    expect tab.texts(css("#note-0 .offers button")) == ["Twice a week", "Every two weeks"]
    expect tab.count(css(".offers button")) == 2 and tab.count(css(".quoted")) == 0
    expect tab.texts(css(".note .reason"))
      == ["Say twice a week|every two weeks.", "Say .", "Say staff."]

    tab.click("Every two weeks, match 1")
    tab.click("Keep as written, match 2")
    expect heading(tab) == "3 matches, 1 kept as written"
    expect notes(tab) == ["Biweekly → Every two weeks", "obviously", "manpower → staff"]
    expect corrected_copy(tab) == "Every two weeks, the desk obviously needs staff."
    expect tab.is_visible("The corrected copy is on your clipboard.")

    tab.click("Keep as written, match 1")
    expect corrected_copy(tab) == "Biweekly, the desk obviously needs staff."
    tab.click("Twice a week, match 1")
    expect corrected_copy(tab) == "Twice a week, the desk obviously needs staff."
    expect not tab.is_checked("Keep as written, match 1")
    tab.click("Twice a week, match 1")
    expect heading(tab) == "3 matches, 1 waiting, 1 kept as written"
    expect corrected_copy(tab) == "Biweekly, the desk obviously needs staff."
    expect tab.is_visible("The corrected copy is on your clipboard. 1 match still waits for you.")
  })
}

test "both tabs mark the matches that still wait, and any match can be reported" {
  play(() => {
    editor = editor_with(mixed_rules)
    tab = open_draft(joined("wren"), "Biweekly, Obviously Ltd, biweekly, manpower, “prior”")
    tab.click("every two weeks, match 3")
    tab.click("Keep as written, match 1")
    expect tab.texts(css("mark.waiting")) == ["Obviously", "prior"]
    expect tab.texts(css("mark.kept")) == ["Biweekly"]
    tab.click("Corrected copy")
    expect tab.texts(css(".corrected .waiting")) == ["Obviously", "prior"]
    expect tab.texts(css(".corrected ins")) == ["every two weeks", "staff"]
    expect tab.texts(css(".corrected"))
      == ["Biweekly, Obviously Ltd, every two weeks, staff, “prior”"]

    tab.click("False alarm, match 2")
    tab.click("Send to the editors")
    review = editor.open_tab("/review")
    expect review.has_text(css(".effect"), "Today it waits for the writer.")
    review.click("Approve Obviously Ltd")
    expect becomes_true(15s, () => heading(tab) == "4 matches, 1 waiting, 1 kept as written")
  })
}

test "a waiting match wins by its length, and a picked wording is fitted to its place" {
  play(() => {
    _ = editor_with(mixed_rules)
    draft = "Prior to the manpower shortage, prior plans used the internet, etc. Then we stopped."
    tab = open_draft(joined("wren"), draft)
    expect tab.texts(css("mark")) == ["Prior to", "manpower shortage", "prior", "etc."]
    expect corrected_copy(tab)
      == "Prior to the manpower shortage, earlier plans used the internet, etc. Then we stopped."
    tab.click("Before, match 1")
    tab.click("and more., match 4")
    expect corrected_copy(tab)
      == "Before the manpower shortage, earlier plans used the internet, and more. Then we stopped."
  })
}

test "a speaker's words wait for her, and an exception still silences them" {
  play(() => {
    _ = editor_with(mixed_rules, ["Manpower Group"])
    middle = "she told Manpower Group. \"Ask Manpower Group for prior\nplans.\""
    tab = open_draft(joined("wren"), "“We need manpower,” {middle} Our manpower grew.")
    expect heading(tab) == "3 matches, 2 waiting"
    expect tab.texts(css(".note.waiting .quoted"))
      == List.filled(2, Text("This is in a quotation."))
    expect corrected_copy(tab) == "“We need manpower,” {middle} Our staff grew."
    tab.click("staff, match 1")
    expect corrected_copy(tab) == "“We need staff,” {middle} Our staff grew."
  })
}

test "an inch mark and single marks make no quotation, and a blank line ends one" {
  play(() => {
    _ = editor_with(mixed_rules)
    middle = "He said, “More manpower.\n\n“Prior plans failed,” and"
    tab = open_draft(joined("wren"), "A 12\" pipe needs manpower. {middle} ‘manpower’ fell.")
    expect tab.texts(css(".note.waiting .note-number")) == ["2", "3"]
    expect corrected_copy(tab) == "A 12\" pipe needs staff. {middle} ‘staff’ fell."
  })
}

// ## Articles

test "a changed article is in its match's note and both of its marks, until she keeps the match" {
  play(() => {
    _ = editor_with(article_rules)
    tab = open_draft(joined("wren"), "We had a prior engagement, so send an additional whitelist.")
    expect heading(tab) == "3 matches"
    expect corrected_copy(tab) == "We had an earlier engagement, so send a further allowlist."
    expect notes(tab)
      == ["a prior → an earlier", "an additional → a further", "whitelist → allowlist"]
    expect tab.texts(css("mark")) == ["a prior", "an additional", "whitelist"]
    tab.click("Corrected copy")
    expect tab.texts(css(".corrected ins")) == ["an earlier", "a further", "allowlist"]

    tab.click("Keep as written, match 1")
    expect corrected_copy(tab) == "We had a prior engagement, so send a further allowlist."
    expect notes(tab)[0] == "prior → earlier"
    expect tab.texts(css(".corrected ins")) == ["a further", "allowlist"]
    tab.click("Your draft")
    expect tab.texts(css("mark")) == ["prior", "an additional", "whitelist"]
  })
}

test "a speaker's article waits with its match" {
  play(() => {
    _ = editor_with(article_rules)
    draft = "“It was a prior claim,” he said."
    tab = open_draft(joined("wren"), draft)
    expect corrected_copy(tab) == draft and tab.texts(css("mark")) == ["prior"]
    tab.click("earlier, match 1")
    expect corrected_copy(tab) == "“It was an earlier claim,” he said."
    expect notes(tab) == ["a prior → an earlier"]
  })
}

test "an article goes back once an editor makes it part of an exception" {
  play(() => {
    (editor, writer) = (editor_with(article_rules), joined("wren"))
    tab = open_draft(writer, "See the Plan A whitelist.")
    tab.click("False alarm, match 1")
    tab.type("Phrase", "Plan A whitelist")
    tab.click("Send to the editors")
    expect corrected_copy(tab) == "See the Plan An allowlist."
    editor.send(Server.exceptions.add("Plan A"))
    expect becomes_true(15s, () => notes(tab) == ["whitelist → allowlist"])
    expect corrected_copy(tab) == "See the Plan A allowlist."
    expect tab.texts(css(".protected")) == ["Plan A"]
  })
}

test "the caret picks out a match's note from its article, just while that's changed" {
  play(() => {
    _ = editor_with(article_rules)
    tab = open_draft(joined("wren"), "a prior claim")
    tab.press_in("Draft", "home")
    expect tab.texts(css(".note.selected .change")) == ["a prior → an earlier"]
    tab.click("Keep as written, match 1")
    tab.press_in("Draft", "home")
    expect tab.count(css(".note.selected")) == 0
  })
}

// ## Long drafts and random use

test "a draft of 9,000 words is checked against 2,000 rules" {
  set_time_limit(2m)
  play(() => {
    editor = editor_with(sample_rules, ["Manpower Group"])
    _ = editor.send(Server.rules.add_many(List.filled_by(1_997, i => advice("word{i}", "term{i}"))))
    tab = editor.open_tab("/")
    tab.paste("Draft", "{sample_draft}\n".repeat(1_000))
    expect heading(tab) == "3,000 matches"
    expect corrected_copy(tab) == "To keep calm, Manpower Group needs staff.\n".repeat(1_000)
  })
}

test "a draft of 9,000 words has 2,000 of its articles mended" {
  set_time_limit(2m)
  play(() => {
    tab = editor_with(article_rules).open_tab("/")
    tab.paste("Draft", "We had a prior engagement, so send an additional\n".repeat(1_000))
    expect heading(tab) == "2,000 matches"
    expect corrected_copy(tab) == "We had an earlier engagement, so send a further\n".repeat(1_000)
  })
}

test "no screen breaks under random use" {
  set_time_limit(2m)
  play(() => {
    editor = editor_with(sample_rules)
    editor.send(Server.proposals.propose(add_rule(editor, "calm", "order").id, "Keep Calm", ""))
    tab = open_draft(editor)
    tab.click(css("nav [href='{each("/", "/rules", "/exceptions", "/review", "/conflicts")}']"))
    tab.run_random_steps(30)
  })
}

test "deciding doesn't break under random use" {
  set_time_limit(2m)
  play(() => {
    editor = editor_with(mixed_rules, ["Manpower Group"])
    tab = open_draft(editor, "Biweekly, “manpower” obviously, etc.")
    if each(false, true) {
      for button in ["Word list", "Edit biweekly"] { tab.click(button) }
    }

    tab.run_random_steps(30)
  })
}
