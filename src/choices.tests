// Scenes of how long a choice lasts. A choice is a pick, or keeping a match as written.
import calls { Edit, Seen }
import test_tabs { css }
import server/scenarios { becomes_true, wait }
import ../share/word_list { Advice }
import ./account { joined, signed_in }
import ./check_helpers {
  article_rules, corrected_copy, editor_with, heading, is_on_device, mixed_rules, notes, open_draft,
  paste_over, recommend, sample_rules,
}
import ./main { play }
import ./rules { add_rule }

with scenarios, test_tabs

// ## Through her edits

test "a match that she keeps stays kept while she edits around it" {
  play(() => {
    _ = editor_with(sample_rules)
    tab = open_draft(joined("wren"), "order, order, order")
    tab.click("Keep as written, match 2")
    tab.press_in("Draft", "home")
    tab.paste("Draft", "Café ")
    expect heading(tab) == "3 matches, 1 kept as written"
    expect corrected_copy(tab) == "Café calm, order, calm"
    tab.click("Corrected copy")
    expect tab.texts(css(".corrected")) == ["Café calm, order, calm"]
    tab.click("Keep as written, match 2")
    expect corrected_copy(tab) == "Café calm, calm, calm"
  })
}

test "a kept match stays kept when she types its own first letter in front of it" {
  play(() => {
    _ = editor_with(sample_rules)
    tab = open_draft(joined("wren"), "Manpower Group")
    tab.click("Keep as written, match 1")
    tab.press_in("Draft", "home")
    for letter in ["M", "y", " "] { tab.paste("Draft", letter) }
    expect corrected_copy(tab) == "My Manpower Group"
  })
}

test "a choice lasts when text that begins with an invisible character is pasted after its match" {
  play(() => {
    _ = editor_with(sample_rules)
    tab = open_draft(joined("wren"), "Manpower")
    tab.click("Keep as written, match 1")
    tab.press_in("Draft", "end")
    tab.paste("Draft", "\u{200b} is hiring")
    expect corrected_copy(tab) == "Manpower\u{200b} is hiring"
  })
}

test "her pick lasts when she mends the article herself" {
  play(() => {
    _ = editor_with(article_rules)
    tab = open_draft(joined("wren"), "An impact")
    tab.click("result, match 1")
    tab.press_in("Draft", "home")
    for key in ["right", "delete"] { tab.press(key) }
    expect corrected_copy(tab) == "A result" and notes(tab) == ["impact → result"]
  })
}

test "a pick lasts while she looks at the rules, and goes when its match changes" {
  play(() => {
    _ = editor_with(mixed_rules)
    tab = joined("wren").open_tab("/")
    tab.set_network(:offline)
    tab.type("Draft", "We pay biweekly")
    tab.click("twice a week, match 1")
    tab.hide()
    expect not is_on_device(tab, "twice") and not is_on_device(tab, "biweekly")
    tab.show()
    tab.set_network(:ok)
    for link in ["Word list", "Check"] { tab.click(link) }
    expect corrected_copy(tab) == "We pay twice a week"
    tab.press_in("Draft", "end")
    tab.press("backspace")
    tab.paste("Draft", "y")
    expect corrected_copy(tab) == "We pay biweekly" and heading(tab) == "1 match, 1 waiting"
  })
}

// The words are all alike, so that comparing two texts can't tell where an edit was made.
test "whatever she types or deletes, and wherever, just the match that she ticked is kept" {
  set_time_limit(2m)
  play(() => {
    editor = editor_with(["a>x", "aa>y"])
    (tab, stroke) = (editor.open_tab("/"), each("a", " ", "a ", " a", "backspace", "delete"))
    for caret in 0..=5 {
      for text in ["", "a a a"] { tab.type("Draft", text) }
      tab.click("Keep as written, match 2")
      tab.press_in("Draft", "home")
      for _ in 0..caret { tab.press("right") }
      if stroke is "backspace" | "delete" { tab.press(stroke) } else { tab.paste("Draft", stroke) }
      expect corrected_copy(tab) == model_copy("a A a"[..caret], stroke, "a A a"[caret..])
    }
  })
}

// The kept word is the capital, and the caret is between `left` and `right`.
fn model_copy(left: Str, stroke: Str, right: Str) -> Text {
  edited = match stroke {
    "backspace" => left[..max(0, left.size - 1)] + right
    "delete" => left + right[min(1, right.size)..]
    else => left + stroke + right
  }

  words = edited.split(' ').list().map(word => match word {
    "a" => "x"
    "aa" | "Aa" | "aA" => "y"
    else => word.lower_ascii()
  })

  words.join(" ")
}

// ## Through Undo and Redo

test "a choice lasts through Undo and Redo of a deletion straight after its match" {
  play(() => {
    _ = editor_with(sample_rules)
    tab = open_draft(joined("wren"), "We hired Manpower for the job.")
    tab.click("Keep as written, match 1")
    tab.press_in("Draft", "home")
    for _ in 0.."We hired Manpower".size { tab.press("right") }
    for key in ["ctrl+delete", "ctrl+z"] { tab.press(key) }
    expect corrected_copy(tab) == "We hired Manpower for the job."
    tab.press_in("Draft", "ctrl+shift+z")
    expect corrected_copy(tab) == "We hired Manpower the job."
    tab.press_in("Draft", "ctrl+z")
    expect corrected_copy(tab) == "We hired Manpower for the job."
  })
}

// The draft is "a a a a a", and the middle word lies between the carets 4 and 5.
table Stroke      | caret: Int | keys: Str {
  word_before     | 4          | "ctrl+backspace"
  letters_before  | 4          | "backspace backspace"
  forward_before  | 2          | "delete delete"
  typed_before    | 4          | "a space"
  replaced_before | 0          | "shift+right shift+right shift+right a"
  word_after      | 5          | "ctrl+delete"
  letters_after   | 5          | "delete delete"
  backward_after  | 7          | "backspace backspace"
  both_ways_after | 7          | "backspace backspace delete delete"
  typed_after     | 5          | "space a"
  replaced_after  | 6          | "shift+right shift+right shift+right a"
}

// The words are all alike, so neither the texts nor the caret can tell where an Undo was made.
test "however she edits one side of a kept match, undoes that and redoes it, just that one is kept" {
  set_time_limit(2m)
  play(() => {
    tab = editor_with(["a>x"]).open_tab("/")
    for stroke in Stroke.all {
      for text in ["b", "a a a a a"] { paste_over(tab, text) }
      tab.click("Keep as written, match 3")
      tab.press_in("Draft", "home")
      for _ in 0..stroke.caret { tab.press("right") }
      for key in stroke.keys.split(' ') { tab.press(key) }

      edited = corrected_copy(tab) else never
      expect edited.count("a") == 1
      expect if stroke.caret < 5 { edited.ends_with(" a x x") } else { edited.starts_with("x x a") }
      for (key, draft, expected) in [
        ("ctrl+z", "a a a a a", "x x a x x"),
        ("ctrl+shift+z", tab.value("Draft")[..], edited[..]),
      ] {
        // It's for the browser to say how many keystrokes make a step.
        for _ in stroke.keys.split(' ') {
          if tab.value("Draft") != draft { tab.press_in("Draft", key) }
        }

        expect corrected_copy(tab) == expected
      }
    }
  })
}

// ## Through a pasted revision

test "pasting a revision over the draft leaves a choice with its unchanged sentence, and no other" {
  play(() => {
    _ = editor_with(article_rules + ["manpower>staff"])
    tab = open_draft(joined("wren"), "Hi. We hired Manpower. It had an impact. Bye.")
    tab.click("Keep as written, match 1")
    tab.click("result, match 2")
    paste_over(tab, "Hello. We lack manpower. It had an impact. We hired Manpower. Thanks.")
    expect corrected_copy(tab)
      == "Hello. We lack staff. It had a result. We hired Manpower. Thanks."
    paste_over(tab, "Note: Manpower is short. The impact grew!")
    expect corrected_copy(tab) == "Note: Staff is short. The impact grew!"
    expect tab.texts(css("mark.waiting")) == ["impact"]
  })
}

test "for a choice, an abbreviation's stop ends a sentence, and a tab doesn't" {
  play(() => {
    _ = editor_with(sample_rules)
    (draft, revision, expected) = each(
      (
        "Hi. Ask Acme Inc. Manpower is hiring. Bye.",
        "Hello. Ring Apex Inc. Manpower is hiring. Thanks.",
        "Hello. Ring Apex Inc. Manpower is hiring. Thanks.",
      ),
      (
        "Hi. One\tManpower is hiring. Bye.",
        "Hello. Two\tManpower is hiring. Thanks.",
        "Hello. Two\tStaff is hiring. Thanks.",
      ),
    )

    tab = joined("wren").open_tab("/")
    tab.paste("Draft", draft)
    tab.click("Keep as written, match 1")
    paste_over(tab, revision)
    expect corrected_copy(tab) == expected
  })
}

test "a pasted draft that begins alike doesn't give her choice to a new match" {
  play(() => {
    _ = editor_with(sample_rules)
    tab = open_draft(joined("wren"), "Manpower is hiring. Bye.")
    tab.click("Keep as written, match 1")
    paste_over(tab, "Manpower is short. Manpower is hiring. Thanks.")
    expect corrected_copy(tab) == "Staff is short. Manpower is hiring. Thanks."
  })
}

test "a new draft doesn't inherit a choice that she made about another word" {
  play(() => {
    _ = editor_with(sample_rules + ["mankind>people"])
    tab = open_draft(joined("wren"), "Manpower Group")
    tab.click("Keep as written, match 1")
    tab.type("Draft", "Mankind will agree")
    expect corrected_copy(tab) == "People will agree"
  })
}

// ## Through an editor's changes

test "a pick follows her edits and its wording, and is hers alone" {
  play(() => {
    (editor, draft) = (editor_with(mixed_rules), "We meet biweekly and pay biweekly.")
    (tab, other) = (open_draft(joined("wren"), draft), open_draft(joined("will"), draft))
    tab.click("twice a week, match 1")
    tab.click("every two weeks, match 2")
    tab.press_in("Draft", "home")
    tab.paste("Draft", "Note: ")
    expect corrected_copy(tab) == "Note: We meet twice a week and pay every two weeks."
    expect heading(other) == "2 matches, 2 waiting"

    recommend(editor, "biweekly", "every two weeks|twice a week")
    expect tab.texts(css("#note-0 .offers button")) == ["every two weeks", "twice a week"]
    expect corrected_copy(tab) == "Note: We meet twice a week and pay every two weeks."
    expect heading(other) == "2 matches, 2 waiting"

    recommend(editor, "biweekly", "every two weeks|twice weekly")
    expect corrected_copy(tab) == "Note: We meet biweekly and pay every two weeks."
    expect heading(tab) == "2 matches, 1 waiting"
    expect heading(other) == "2 matches, 2 waiting" and corrected_copy(other) == draft
  })
}

test "a pick doesn't come back with its wording, whether or not her page saw that go" {
  play(() => {
    (editor, has_been_edited) = (editor_with(mixed_rules), each(false, true))
    wordings = if has_been_edited {
      "twice weekly|fortnightly"
    } else {
      "twice a week|every two weeks"
    }

    (first, some(second)) = wordings.cut('|') else never
    recommend(editor, "biweekly", wordings)
    tab = open_draft(joined("wren"), "biweekly, biweekly")
    tab.click("{first}, match 1")
    tab.click("{second}, match 2")
    tab.click(each("Check", "Word list"))
    for prefer in ["{second}|often|seldom", wordings] { recommend(editor, "biweekly", prefer) }
    tab.click("Check")
    expect corrected_copy(tab) == "biweekly, {second}" and heading(tab) == "2 matches, 1 waiting"
  })
}

test "a pick outlasts a change to its rule's reason, but only a kept match outlasts the rule" {
  play(() => {
    (editor, draft) = (signed_in("admin"), "It had an impact, and an impact.")
    rule = add_rule(editor, "impact", "effect|result")
    tab = open_draft(joined("wren"), draft)
    tab.click("result, match 1")
    tab.click("Keep as written, match 2")

    reasoned = Advice { ..rule.advice, reason: "It's vague." }
    _ = editor.send(Server.rules.update(rule.id, Edit.of(rule.advice, reasoned)))
    expect becomes_true(15s, () => tab.has_text(css("#note-0"), "It's vague."))
    expect corrected_copy(tab) == "It had a result, and an impact."

    editor.send(Server.rules.remove(Seen.of(editor.send(Server.rules.list())[0])))
    _ = add_rule(editor, "impact", "effect|result")
    wait(15s)
    expect corrected_copy(tab) == draft
    expect heading(tab) == "2 matches, 1 waiting, 1 kept as written"
  })
}

test "an open draft follows a rule that's left with one wording, and then with none" {
  play(() => {
    editor = editor_with(mixed_rules)
    tab = open_draft(joined("wren"), "biweekly, biweekly, “biweekly”")
    tab.click("every two weeks, match 1")
    for number in [2, 3] { tab.click("twice a week, match {number}") }

    recommend(editor, "biweekly", "every two weeks")
    expect tab.texts(css(".note .prefer")) == ["every two weeks", "every two weeks"]
    expect corrected_copy(tab) == "every two weeks, every two weeks, “biweekly”"
    expect heading(tab) == "3 matches, 1 waiting"

    recommend(editor, "biweekly", "")
    expect corrected_copy(tab) == "biweekly, biweekly, “biweekly”"
    expect tab.count(css(".note.waiting")) == 3 and tab.count(css(".offers")) == 0
  })
}

test "an article follows the wording that she picks, through her edits and an editor's" {
  play(() => {
    editor = editor_with(article_rules)
    tab = open_draft(joined("wren"), "It had an impact.")
    tab.click("result, match 1")
    expect corrected_copy(tab) == "It had a result." and notes(tab) == ["an impact → a result"]
    tab.press_in("Draft", "home")
    tab.paste("Draft", "Note: ")
    expect corrected_copy(tab) == "Note: It had a result."
    tab.click("effect, match 1")
    expect corrected_copy(tab) == "Note: It had an effect." and notes(tab) == ["impact → effect"]
    expect tab.texts(css("mark")) == ["impact"]

    tab.click("result, match 1")
    recommend(editor, "impact", "effect|dent")
    expect corrected_copy(tab) == "Note: It had an impact." and heading(tab) == "1 match, 1 waiting"
  })
}
