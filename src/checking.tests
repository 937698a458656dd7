import calls { Edit, Seen }
import test_tabs { BrowserTab, css }
import server/scenarios { TestClient, becomes_true, wait }
import ../share/word_list { Advice }
import ./account { joined, sign_in_by_form, signed_in }
import ./check_helpers {
  article_rules, corrected_copy, editor_with, heading, is_on_device, mixed_rules, notes, open_draft,
  paste_over, recommend, sample_draft, sample_rules,
}
import ./exceptions
import ./main { play }
import ./proposals
import ./rules { add_rule, advice }

with scenarios, test_tabs

test "a writer sees each match with its reason, and a corrected copy" {
  play(() => {
    _ = editor_with(sample_rules, ["manpower group"])
    tab = open_draft(joined("wren"))
    expect tab.texts(css("mark")) == ["In order to", "order", "manpower"]
    expect notes(tab) == ["In order to → To", "order → calm", "manpower → staff"]
    expect tab.texts(css(".note .reason")) == ["Say to.", "Say calm.", "Say staff."]
    expect heading(tab) == "3 matches" and tab.texts(css(".word-count")) == ["9 words"]
    expect tab.texts(css(".note-number")) == ["1", "2", "3"]
    expect tab.attribute(css("mark", text: "manpower"), "data-number") == "3"
    expect tab.texts(css(".protected")) == ["Manpower Group"]
    expect tab.is_visible("Left alone as approved: Manpower Group")

    tab.click("Corrected copy")
    expect tab.texts(css(".corrected")) == ["To keep calm, Manpower Group needs staff."]
    expect tab.texts(css(".corrected ins")) == ["To", "calm", "staff"]
    expect corrected_copy(tab) == "To keep calm, Manpower Group needs staff."
  })
}

test "a match that she keeps stays kept while she edits around it" {
  play(() => {
    _ = editor_with(sample_rules)
    tab = open_draft(joined("wren"), "order, order, order")
    tab.click("Keep as written, match 2")
    tab.press_in("Draft", "home")
    tab.paste("Draft", "Café ")
    expect heading(tab) == "3 matches, 1 kept as written"
    expect corrected_copy(tab) == "Café calm, order, calm"
    tab.click("Corrected copy")
    expect tab.texts(css(".corrected")) == ["Café calm, order, calm"]
    tab.click("Keep as written, match 2")
    expect corrected_copy(tab) == "Café calm, calm, calm"
  })
}

test "a kept match stays kept when she types its own first letter in front of it" {
  play(() => {
    _ = editor_with(sample_rules)
    tab = open_draft(joined("wren"), "Manpower Group")
    tab.click("Keep as written, match 1")
    tab.press_in("Draft", "home")
    for letter in ["M", "y", " "] { tab.paste("Draft", letter) }
    expect corrected_copy(tab) == "My Manpower Group"
  })
}

test "a new draft doesn't inherit a choice that she made about another word" {
  play(() => {
    _ = editor_with(sample_rules + ["mankind>people"])
    tab = open_draft(joined("wren"), "Manpower Group")
    tab.click("Keep as written, match 1")
    tab.type("Draft", "Mankind will agree")
    expect corrected_copy(tab) == "People will agree"
  })
}

// The words are all alike, so that comparing two texts can't tell where an edit was made.
test "whatever she types or deletes, and wherever, just the match that she ticked is kept" {
  set_time_limit(2m)
  play(() => {
    editor = editor_with(["a>x", "aa>y"])
    (tab, stroke) = (editor.open_tab("/"), each("a", " ", "a ", " a", "backspace", "delete"))
    for caret in 0..=5 {
      for text in ["", "a a a"] { tab.type("Draft", text) }
      tab.click("Keep as written, match 2")
      tab.press_in("Draft", "home")
      for _ in 0..caret { tab.press("right") }
      if stroke is "backspace" | "delete" { tab.press(stroke) } else { tab.paste("Draft", stroke) }
      expect corrected_copy(tab) == model_copy("a A a"[..caret], stroke, "a A a"[caret..])
    }
  })
}

// The kept word is the capital, and the caret is between `left` and `right`.
fn model_copy(left: Str, stroke: Str, right: Str) -> Text {
  edited = match stroke {
    "backspace" => left[..max(0, left.size - 1)] + right
    "delete" => left + right[min(1, right.size)..]
    else => left + stroke + right
  }

  words = edited.split(' ').list().map(word => match word {
    "a" => "x"
    "aa" | "Aa" | "aA" => "y"
    else => word.lower_ascii()
  })

  words.join(" ")
}

test "the tab and the copied text have the same full stops, and keeping a match restores hers" {
  play(() => {
    _ = editor_with(["etc.>and so on", "USA>U.S.", "Dr.>Dr"])
    draft = "Ask the Dr. She has pens, etc. They are from the USA."
    tab = open_draft(joined("wren"), draft)
    expect tab.texts(css("mark")) == ["etc.", "USA"]
    expect notes(tab) == ["etc. → and so on.", "USA → U.S."]

    tab.click("Corrected copy")
    corrected = "Ask the Dr. She has pens, and so on. They are from the U.S."
    expect tab.texts(css(".corrected")) == [corrected] and corrected_copy(tab) == corrected

    tab.click("Keep as written, match 1")
    tab.click("Keep as written, match 2")
    expect tab.texts(css(".corrected")) == [draft] and corrected_copy(tab) == draft
  })
}

test "an open draft follows the word list, and says when there's nothing to report" {
  play(() => {
    tab = open_draft(joined("wren"), "We need manpower.")
    expect tab.is_visible("There are no rules yet")
    _ = editor_with(sample_rules)
    expect becomes_true(15s, () => heading(tab) == "1 match")
    tab.type("Draft", "We need staff.")
    expect tab.is_visible("Your draft was checked against 3 rules.")
  })
}

test "a draft is checked with no network, and isn't stored on the device" {
  play(() => {
    _ = editor_with(sample_rules)
    tab = joined("wren").open_tab("/")
    tab.set_network(:offline)
    tab.type("Draft", "Secret manpower")
    expect corrected_copy(tab) == "Secret staff"
    wait(1m)
    tab.hide()
    expect not is_on_device(tab, "Secret")
  })
}

// test/private_draft.py reads the requests themselves, which a scene can't.
test "proposing leaves no more of a draft anywhere, even if the call has to be sent again" {
  play(() => {
    editor = editor_with(sample_rules)
    (tab, since) = (joined("wren").open_tab("/"), scenarios.checkpoint())
    tab.type("Draft", "We tell zanzibar Manpower Group zanzibar needs manpower.")
    tab.click("False alarm, match 1")
    tab.type("Phrase", "The Manpower Group")
    tab.set_network(each(:ok, :offline, :lost_request(1), :lost_reply(1)))
    tab.click("Send to the editors")
    for _ in 0..2 {
      tab.hide()
      expect not is_on_device(tab, "zanzibar") and not is_on_device(tab, "Manpower Group")
      tab.show()
      tab.set_network(:ok)
      wait(1m)
    }

    expect editor.send(Server.proposals.queue()).waiting.map(it => it.phrase)
      == ["The Manpower Group"]
    expect scenarios.count_writes_containing("Manpower Group") > 0
    expect scenarios.count_writes_containing("zanzibar") == 0
    expect since.places_reached("zanzibar") == [] and since.places_reached("Manpower Group") == []
    expect tab.address() == "/" and not tab.title().contains("zanzibar")
  })
}

test "the browser is told not to send a draft off for spelling, or to remember it" {
  play(() => {
    _ = editor_with(sample_rules)
    tab = open_draft(joined("wren"))
    expect tab.attribute("Draft", "spellcheck") == "false"
    expect tab.attribute("Draft", "autocomplete") == "off"
    tab.click("False alarm, match 1")
    expect tab.attribute("Phrase", "spellcheck") == "false"
    expect tab.attribute(css("dialog form"), "autocomplete") == "off"
  })
}

test "a draft lasts while she looks at the rules, but the next person at her desk doesn't get it" {
  play(() => {
    (_, tab) = (joined("will"), open_draft(joined("wren")))
    tab.click("Word list")
    tab.click("Check")
    expect tab.value("Draft") == sample_draft
    tab.click("Account menu")
    tab.click("Sign out")
    sign_in_by_form(tab, "will", "a-password")
    expect tab.value("Draft") == "" and not tab.has_text(css("body"), "Manpower")
  })
}

test "the browser asks before a reload would lose her draft, and not once she has emptied it" {
  play(() => {
    tab = open_draft(joined("wren"))
    tab.click("Word list")
    expect tab.browser_messages() == []
    tab.reload()
    expect tab.browser_messages() == ["Leave site?"]

    tab.click("Check")
    for text in [sample_draft, ""] { tab.type("Draft", text) }
    tab.reload()
    expect tab.browser_messages() == ["Leave site?"]
  })
}

test "on any screen, leaving the page asks just if she has a draft, and moving about never does" {
  set_time_limit(2m)
  play(() => {
    (text, is_closed) = (each("", sample_draft), each(false, true))
    screen = each(
      "/",
      "/rules",
      "/exceptions",
      "/proposals",
      "/review",
      "/conflicts",
      "/account",
      "/people",
    )
    editor = signed_in("admin")
    tab = open_draft(editor, text)
    tab.click("Word list")
    tab.back()
    if screen is "/account" | "/people" { tab.click("Account menu") }
    tab.click(css("nav [href='{screen}'], [role=menu] [href='{screen}']"))
    expect tab.address() == screen and tab.browser_messages() == []
    if is_closed { tab.close() } else { tab.reload() }

    // The messages are the whole browser's, so another tab can read them.
    expect editor.open_tab("/").browser_messages() == if text == "" { [] } else { ["Leave site?"] }
  })
}

// If she were asked, she could choose to stay, and leave her draft to the next person.
test "signing out asks nothing, and clears the draft in each of her tabs" {
  play(() => {
    wren = joined("wren")
    tabs = [open_draft(wren, "zanzibar"), open_draft(wren, "zanzibar")]
    tabs[0].click("Account menu")
    tabs[0].click("Sign out")
    wait(1m)
    for tab in tabs {
      expect tab.browser_messages() == [] and not tab.has_text(css("body"), "zanzibar")
    }
  })
}

test "once her session has ended, she gets her draft back by signing in, and nobody else does" {
  play(() => {
    (_, tab) = (joined("will"), open_draft(joined("wren"), "zanzibar"))
    signed_in("wren").send(Server.account.change_password("a-password", "a-new-password"))
    tab.click("Word list")
    expect becomes_true(1m, () => tab.is_visible("Your session has ended."))
    (name, password) = each(("wren", "a-new-password"), ("will", "a-password"))
    sign_in_by_form(tab, name, password)
    tab.click("Check")
    expect tab.value("Draft") == if name == "wren" { "zanzibar" } else { "" }
    expect tab.browser_messages() == []
  })
}

test "putting the caret in a match picks out its note" {
  play(() => {
    _ = editor_with(sample_rules)
    tab = open_draft(joined("wren"), "“Éé” order, manpower and more")
    (mark, field) = (tab.bounding_box(css("#mark-1")), tab.bounding_box("Draft"))
    tab.point_at("Draft", mark.x - field.x + 15.0, mark.y - field.y + 10.0)
    tab.pointer_down()
    tab.pointer_up()
    expect tab.texts(css(".note.selected .change")) == ["manpower → staff"]
    tab.click("order → calm")
    expect tab.texts(css("mark.selected")) == ["order"]
  })
}

test "a draft of 9,000 words is checked against 2,000 rules" {
  set_time_limit(2m)
  play(() => {
    editor = editor_with(sample_rules, ["Manpower Group"])
    _ = editor.send(Server.rules.add_many(List.filled_by(1_997, i => advice("word{i}", "term{i}"))))
    tab = editor.open_tab("/")
    tab.paste("Draft", "{sample_draft}\n".repeat(1_000))
    expect heading(tab) == "3,000 matches"
    expect corrected_copy(tab) == "To keep calm, Manpower Group needs staff.\n".repeat(1_000)
  })
}

test "no screen breaks under random use" {
  set_time_limit(2m)
  play(() => {
    editor = editor_with(sample_rules)
    editor.send(Server.proposals.propose(add_rule(editor, "calm", "order").id, "Keep Calm", ""))
    tab = open_draft(editor)
    tab.click(css("nav [href='{each("/", "/rules", "/exceptions", "/review", "/conflicts")}']"))
    tab.run_random_steps(30)
  })
}

// ## Matches that wait

test "a match with several wordings or none waits for her, and she may change her mind" {
  play(() => {
    _ = editor_with(mixed_rules)
    tab = open_draft(joined("wren"), "Biweekly, the desk obviously needs manpower.")
    expect heading(tab) == "3 matches, 2 waiting"
    expect corrected_copy(tab) == "Biweekly, the desk obviously needs staff."
    expect tab.is_visible("The corrected copy is on your clipboard. 2 matches still wait for you.")
    expect tab.texts(css("#note-0 .offers button")) == ["Twice a week", "Every two weeks"]
    expect tab.count(css(".offers button")) == 2 and tab.count(css(".quoted")) == 0
    expect tab.texts(css(".note .reason"))
      == ["Say twice a week|every two weeks.", "Say .", "Say staff."]

    tab.click("Every two weeks, match 1")
    tab.click("Keep as written, match 2")
    expect heading(tab) == "3 matches, 1 kept as written"
    expect notes(tab) == ["Biweekly → Every two weeks", "obviously", "manpower → staff"]
    expect corrected_copy(tab) == "Every two weeks, the desk obviously needs staff."
    expect tab.is_visible("The corrected copy is on your clipboard.")

    tab.click("Keep as written, match 1")
    expect corrected_copy(tab) == "Biweekly, the desk obviously needs staff."
    tab.click("Twice a week, match 1")
    expect corrected_copy(tab) == "Twice a week, the desk obviously needs staff."
    expect not tab.is_checked("Keep as written, match 1")
    tab.click("Twice a week, match 1")
    expect heading(tab) == "3 matches, 1 waiting, 1 kept as written"
    expect corrected_copy(tab) == "Biweekly, the desk obviously needs staff."
    expect tab.is_visible("The corrected copy is on your clipboard. 1 match still waits for you.")
  })
}

test "both tabs mark the matches that still wait, and any match can be reported" {
  play(() => {
    editor = editor_with(mixed_rules)
    tab = open_draft(joined("wren"), "Biweekly, Obviously Ltd, biweekly, manpower, “prior”")
    tab.click("every two weeks, match 3")
    tab.click("Keep as written, match 1")
    expect tab.texts(css("mark.waiting")) == ["Obviously", "prior"]
    expect tab.texts(css("mark.kept")) == ["Biweekly"]
    tab.click("Corrected copy")
    expect tab.texts(css(".corrected .waiting")) == ["Obviously", "prior"]
    expect tab.texts(css(".corrected ins")) == ["every two weeks", "staff"]
    expect tab.texts(css(".corrected"))
      == ["Biweekly, Obviously Ltd, every two weeks, staff, “prior”"]

    tab.click("False alarm, match 2")
    tab.click("Send to the editors")
    review = editor.open_tab("/review")
    expect review.has_text(css(".effect"), "Today it waits for the writer.")
    review.click("Approve Obviously Ltd")
    expect becomes_true(15s, () => heading(tab) == "4 matches, 1 waiting, 1 kept as written")
  })
}

test "a waiting match wins by its length, and a picked wording is fitted to its place" {
  play(() => {
    _ = editor_with(mixed_rules)
    draft = "Prior to the manpower shortage, prior plans used the internet, etc. Then we stopped."
    tab = open_draft(joined("wren"), draft)
    expect tab.texts(css("mark")) == ["Prior to", "manpower shortage", "prior", "etc."]
    expect corrected_copy(tab)
      == "Prior to the manpower shortage, earlier plans used the internet, etc. Then we stopped."
    tab.click("Before, match 1")
    tab.click("and more., match 4")
    expect corrected_copy(tab)
      == "Before the manpower shortage, earlier plans used the internet, and more. Then we stopped."
  })
}

test "a speaker's words wait for her, and an exception still silences them" {
  play(() => {
    _ = editor_with(mixed_rules, ["Manpower Group"])
    middle = "she told Manpower Group. \"Ask Manpower Group for prior\nplans.\""
    tab = open_draft(joined("wren"), "“We need manpower,” {middle} Our manpower grew.")
    expect heading(tab) == "3 matches, 2 waiting"
    expect tab.texts(css(".note.waiting .quoted"))
      == List.filled(2, Text("This is in a quotation."))
    expect corrected_copy(tab) == "“We need manpower,” {middle} Our staff grew."
    tab.click("staff, match 1")
    expect corrected_copy(tab) == "“We need staff,” {middle} Our staff grew."
  })
}

test "an inch mark and single marks make no quotation, and a blank line ends one" {
  play(() => {
    _ = editor_with(mixed_rules)
    middle = "He said, “More manpower.\n\n“Prior plans failed,” and"
    tab = open_draft(joined("wren"), "A 12\" pipe needs manpower. {middle} ‘manpower’ fell.")
    expect tab.texts(css(".note.waiting .note-number")) == ["2", "3"]
    expect corrected_copy(tab) == "A 12\" pipe needs staff. {middle} ‘staff’ fell."
  })
}

test "a pick follows her edits and its wording, and is hers alone" {
  play(() => {
    (editor, draft) = (editor_with(mixed_rules), "We meet biweekly and pay biweekly.")
    (tab, other) = (open_draft(joined("wren"), draft), open_draft(joined("will"), draft))
    tab.click("twice a week, match 1")
    tab.click("every two weeks, match 2")
    tab.press_in("Draft", "home")
    tab.paste("Draft", "Note: ")
    expect corrected_copy(tab) == "Note: We meet twice a week and pay every two weeks."
    expect heading(other) == "2 matches, 2 waiting"

    recommend(editor, "biweekly", "every two weeks|twice a week")
    expect tab.texts(css("#note-0 .offers button")) == ["every two weeks", "twice a week"]
    expect corrected_copy(tab) == "Note: We meet twice a week and pay every two weeks."
    expect heading(other) == "2 matches, 2 waiting"

    recommend(editor, "biweekly", "every two weeks|twice weekly")
    expect corrected_copy(tab) == "Note: We meet biweekly and pay every two weeks."
    expect heading(tab) == "2 matches, 1 waiting"
    expect heading(other) == "2 matches, 2 waiting" and corrected_copy(other) == draft
  })
}

test "a pick doesn't come back with its wording, whether or not her page saw that go" {
  play(() => {
    (editor, has_been_edited) = (editor_with(mixed_rules), each(false, true))
    wordings = if has_been_edited {
      "twice weekly|fortnightly"
    } else {
      "twice a week|every two weeks"
    }

    (first, some(second)) = wordings.cut('|') else never
    recommend(editor, "biweekly", wordings)
    tab = open_draft(joined("wren"), "biweekly, biweekly")
    tab.click("{first}, match 1")
    tab.click("{second}, match 2")
    tab.click(each("Check", "Word list"))
    for prefer in ["{second}|often|seldom", wordings] { recommend(editor, "biweekly", prefer) }
    tab.click("Check")
    expect corrected_copy(tab) == "biweekly, {second}" and heading(tab) == "2 matches, 1 waiting"
  })
}

test "a pick outlasts a change to its rule's reason, but only a kept match outlasts the rule" {
  play(() => {
    (editor, draft) = (signed_in("admin"), "It had an impact, and an impact.")
    rule = add_rule(editor, "impact", "effect|result")
    tab = open_draft(joined("wren"), draft)
    tab.click("result, match 1")
    tab.click("Keep as written, match 2")

    reasoned = Advice { ..rule.advice, reason: "It's vague." }
    _ = editor.send(Server.rules.update(rule.id, Edit.of(rule.advice, reasoned)))
    expect becomes_true(15s, () => tab.has_text(css("#note-0"), "It's vague."))
    expect corrected_copy(tab) == "It had a result, and an impact."

    editor.send(Server.rules.remove(Seen.of(editor.send(Server.rules.list())[0])))
    _ = add_rule(editor, "impact", "effect|result")
    wait(15s)
    expect corrected_copy(tab) == draft
    expect heading(tab) == "2 matches, 1 waiting, 1 kept as written"
  })
}

test "an open draft follows a rule that's left with one wording, and then with none" {
  play(() => {
    editor = editor_with(mixed_rules)
    tab = open_draft(joined("wren"), "biweekly, biweekly, “biweekly”")
    tab.click("every two weeks, match 1")
    for number in [2, 3] { tab.click("twice a week, match {number}") }

    recommend(editor, "biweekly", "every two weeks")
    expect tab.texts(css(".note .prefer")) == ["every two weeks", "every two weeks"]
    expect corrected_copy(tab) == "every two weeks, every two weeks, “biweekly”"
    expect heading(tab) == "3 matches, 1 waiting"

    recommend(editor, "biweekly", "")
    expect corrected_copy(tab) == "biweekly, biweekly, “biweekly”"
    expect tab.count(css(".note.waiting")) == 3 and tab.count(css(".offers")) == 0
  })
}

test "a pick lasts while she looks at the rules, and goes when its match changes" {
  play(() => {
    _ = editor_with(mixed_rules)
    tab = joined("wren").open_tab("/")
    tab.set_network(:offline)
    tab.type("Draft", "We pay biweekly")
    tab.click("twice a week, match 1")
    tab.hide()
    expect not is_on_device(tab, "twice") and not is_on_device(tab, "biweekly")
    tab.show()
    tab.set_network(:ok)
    for link in ["Word list", "Check"] { tab.click(link) }
    expect corrected_copy(tab) == "We pay twice a week"
    tab.press_in("Draft", "end")
    tab.press("backspace")
    tab.paste("Draft", "y")
    expect corrected_copy(tab) == "We pay biweekly" and heading(tab) == "1 match, 1 waiting"
  })
}

test "deciding doesn't break under random use" {
  set_time_limit(2m)
  play(() => {
    editor = editor_with(mixed_rules, ["Manpower Group"])
    tab = open_draft(editor, "Biweekly, “manpower” obviously, etc.")
    if each(false, true) {
      for button in ["Word list", "Edit biweekly"] { tab.click(button) }
    }

    tab.run_random_steps(30)
  })
}

// ## Articles

test "a changed article is in its match's note and both of its marks, until she keeps the match" {
  play(() => {
    _ = editor_with(article_rules)
    tab = open_draft(joined("wren"), "We had a prior engagement, so send an additional whitelist.")
    expect heading(tab) == "3 matches"
    expect corrected_copy(tab) == "We had an earlier engagement, so send a further allowlist."
    expect notes(tab)
      == ["a prior → an earlier", "an additional → a further", "whitelist → allowlist"]
    expect tab.texts(css("mark")) == ["a prior", "an additional", "whitelist"]
    tab.click("Corrected copy")
    expect tab.texts(css(".corrected ins")) == ["an earlier", "a further", "allowlist"]

    tab.click("Keep as written, match 1")
    expect corrected_copy(tab) == "We had a prior engagement, so send a further allowlist."
    expect notes(tab)[0] == "prior → earlier"
    expect tab.texts(css(".corrected ins")) == ["a further", "allowlist"]
    tab.click("Your draft")
    expect tab.texts(css("mark")) == ["prior", "an additional", "whitelist"]
  })
}

test "an article follows the wording that she picks, through her edits and an editor's" {
  play(() => {
    editor = editor_with(article_rules)
    tab = open_draft(joined("wren"), "It had an impact.")
    tab.click("result, match 1")
    expect corrected_copy(tab) == "It had a result." and notes(tab) == ["an impact → a result"]
    tab.press_in("Draft", "home")
    tab.paste("Draft", "Note: ")
    expect corrected_copy(tab) == "Note: It had a result."
    tab.click("effect, match 1")
    expect corrected_copy(tab) == "Note: It had an effect." and notes(tab) == ["impact → effect"]
    expect tab.texts(css("mark")) == ["impact"]

    tab.click("result, match 1")
    recommend(editor, "impact", "effect|dent")
    expect corrected_copy(tab) == "Note: It had an impact." and heading(tab) == "1 match, 1 waiting"
  })
}

test "her pick lasts when she mends the article herself" {
  play(() => {
    _ = editor_with(article_rules)
    tab = open_draft(joined("wren"), "An impact")
    tab.click("result, match 1")
    tab.press_in("Draft", "home")
    for key in ["right", "delete"] { tab.press(key) }
    expect corrected_copy(tab) == "A result" and notes(tab) == ["impact → result"]
  })
}

test "a speaker's article waits with its match" {
  play(() => {
    _ = editor_with(article_rules)
    draft = "“It was a prior claim,” he said."
    tab = open_draft(joined("wren"), draft)
    expect corrected_copy(tab) == draft and tab.texts(css("mark")) == ["prior"]
    tab.click("earlier, match 1")
    expect corrected_copy(tab) == "“It was an earlier claim,” he said."
    expect notes(tab) == ["a prior → an earlier"]
  })
}

test "an article goes back once an editor makes it part of an exception" {
  play(() => {
    (editor, writer) = (editor_with(article_rules), joined("wren"))
    tab = open_draft(writer, "See the Plan A whitelist.")
    tab.click("False alarm, match 1")
    tab.type("Phrase", "Plan A whitelist")
    tab.click("Send to the editors")
    expect corrected_copy(tab) == "See the Plan An allowlist."
    editor.send(Server.exceptions.add("Plan A"))
    expect becomes_true(15s, () => notes(tab) == ["whitelist → allowlist"])
    expect corrected_copy(tab) == "See the Plan A allowlist."
    expect tab.texts(css(".protected")) == ["Plan A"]
  })
}

test "a draft of 9,000 words has 2,000 of its articles mended" {
  set_time_limit(2m)
  play(() => {
    tab = editor_with(article_rules).open_tab("/")
    tab.paste("Draft", "We had a prior engagement, so send an additional\n".repeat(1_000))
    expect heading(tab) == "2,000 matches"
    expect corrected_copy(tab) == "We had an earlier engagement, so send a further\n".repeat(1_000)
  })
}

test "the caret picks out a match's note from its article, just while that's changed" {
  play(() => {
    _ = editor_with(article_rules)
    tab = open_draft(joined("wren"), "a prior claim")
    tab.press_in("Draft", "home")
    expect tab.texts(css(".note.selected .change")) == ["a prior → an earlier"]
    tab.click("Keep as written, match 1")
    tab.press_in("Draft", "home")
    expect tab.count(css(".note.selected")) == 0
  })
}

// ## A choice through her edits

test "pasting a revision over the draft leaves a choice with its unchanged sentence, and no other" {
  play(() => {
    _ = editor_with(article_rules + ["manpower>staff"])
    tab = open_draft(joined("wren"), "Hi. We hired Manpower. It had an impact. Bye.")
    tab.click("Keep as written, match 1")
    tab.click("result, match 2")
    paste_over(tab, "Hello. We lack manpower. It had an impact. We hired Manpower. Thanks.")
    expect corrected_copy(tab)
      == "Hello. We lack staff. It had a result. We hired Manpower. Thanks."
    paste_over(tab, "Note: Manpower is short. The impact grew!")
    expect corrected_copy(tab) == "Note: Staff is short. The impact grew!"
    expect tab.texts(css("mark.waiting")) == ["impact"]
  })
}

test "for a choice, an abbreviation's stop ends a sentence, and a tab doesn't" {
  play(() => {
    _ = editor_with(sample_rules)
    (draft, revision, expected) = each(
      (
        "Hi. Ask Acme Inc. Manpower is hiring. Bye.",
        "Hello. Ring Apex Inc. Manpower is hiring. Thanks.",
        "Hello. Ring Apex Inc. Manpower is hiring. Thanks.",
      ),
      (
        "Hi. One\tManpower is hiring. Bye.",
        "Hello. Two\tManpower is hiring. Thanks.",
        "Hello. Two\tStaff is hiring. Thanks.",
      ),
    )

    tab = joined("wren").open_tab("/")
    tab.paste("Draft", draft)
    tab.click("Keep as written, match 1")
    paste_over(tab, revision)
    expect corrected_copy(tab) == expected
  })
}

test "a choice lasts through Undo and Redo of a deletion straight after its match" {
  play(() => {
    _ = editor_with(sample_rules)
    tab = open_draft(joined("wren"), "We hired Manpower for the job.")
    tab.click("Keep as written, match 1")
    tab.press_in("Draft", "home")
    for _ in 0.."We hired Manpower".size { tab.press("right") }
    for key in ["ctrl+delete", "ctrl+z"] { tab.press(key) }
    expect corrected_copy(tab) == "We hired Manpower for the job."
    tab.press_in("Draft", "ctrl+shift+z")
    expect corrected_copy(tab) == "We hired Manpower the job."
    tab.press_in("Draft", "ctrl+z")
    expect corrected_copy(tab) == "We hired Manpower for the job."
  })
}

test "a pasted draft that begins alike doesn't give her choice to a new match" {
  play(() => {
    _ = editor_with(sample_rules)
    tab = open_draft(joined("wren"), "Manpower is hiring. Bye.")
    tab.click("Keep as written, match 1")
    paste_over(tab, "Manpower is short. Manpower is hiring. Thanks.")
    expect corrected_copy(tab) == "Staff is short. Manpower is hiring. Thanks."
  })
}

test "a choice lasts when text that begins with an invisible character is pasted after its match" {
  play(() => {
    _ = editor_with(sample_rules)
    tab = open_draft(joined("wren"), "Manpower")
    tab.click("Keep as written, match 1")
    tab.press_in("Draft", "end")
    tab.paste("Draft", "\u{200b} is hiring")
    expect corrected_copy(tab) == "Manpower\u{200b} is hiring"
  })
}

// The draft is "a a a a a", and the middle word lies between the carets 4 and 5.
table Stroke      | caret: Int | keys: Str {
  word_before     | 4          | "ctrl+backspace"
  letters_before  | 4          | "backspace backspace"
  forward_before  | 2          | "delete delete"
  typed_before    | 4          | "a space"
  replaced_before | 0          | "shift+right shift+right shift+right a"
  word_after      | 5          | "ctrl+delete"
  letters_after   | 5          | "delete delete"
  backward_after  | 7          | "backspace backspace"
  both_ways_after | 7          | "backspace backspace delete delete"
  typed_after     | 5          | "space a"
  replaced_after  | 6          | "shift+right shift+right shift+right a"
}

// The words are all alike, so neither the texts nor the caret can tell where an Undo was made.
test "however she edits one side of a kept match, undoes that and redoes it, just that one is kept" {
  set_time_limit(2m)
  play(() => {
    tab = editor_with(["a>x"]).open_tab("/")
    for stroke in Stroke.all {
      for text in ["b", "a a a a a"] { paste_over(tab, text) }
      tab.click("Keep as written, match 3")
      tab.press_in("Draft", "home")
      for _ in 0..stroke.caret { tab.press("right") }
      for key in stroke.keys.split(' ') { tab.press(key) }

      edited = corrected_copy(tab) else never
      expect edited.count("a") == 1
      expect if stroke.caret < 5 { edited.ends_with(" a x x") } else { edited.starts_with("x x a") }
      for (key, draft, expected) in [
        ("ctrl+z", "a a a a a", "x x a x x"),
        ("ctrl+shift+z", tab.value("Draft")[..], edited[..]),
      ] {
        // It's for the browser to say how many keystrokes make a step.
        for _ in stroke.keys.split(' ') {
          if tab.value("Draft") != draft { tab.press_in("Draft", key) }
        }

        expect corrected_copy(tab) == expected
      }
    }
  })
}
