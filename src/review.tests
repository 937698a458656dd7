import test_tabs { css }
import server/scenarios { becomes_true }
import ../share/checker { Checker }
import ./account { joined, signed_in }
import ./checking
import ./exceptions { approved_phrases }
import ./main { play }
import ./people { invited }
import ./proposals { proposed }
import ./rules { add_rule, type_rule }

with scenarios, test_tabs

test "an editor sees what each proposal would change, and decides" {
  play(() => {
    (editor, wren) = (signed_in("admin"), joined("wren"))
    (rule, _) = (add_rule(editor, "order", "calm"), add_rule(editor, "in order to", "to"))
    for phrase in ["Order of Merit", "in order", "New Order"] { _ = proposed(wren, rule, phrase) }
    tab = editor.open_tab("/review")
    expect tab.texts(css("nav [href='/review'] .badge")) == ["3"]
    expect tab.texts(css("article h2")) == ["Order of Merit", "in order", "New Order"]
    expect tab.texts(css(".effect .wording")) == ["Calm of Merit", "in calm", "New Calm"]
    expect tab.texts(css("article .alert"))
      == ["Approving this would switch off the rule for “in order to”."]

    tab.click("Approve Order of Merit")
    tab.type("Reply about in order", "It's too broad.")
    tab.press("enter")
    tab.click("Decline in order")
    expect tab.texts(css("nav .badge")) == ["1"] and tab.texts(css("article h2")) == ["New Order"]
    expect tab.texts(css("li .wording")) == ["in order", "Order of Merit"]
    expect tab.texts(css("li .badge")) == ["Declined", "Approved"]
    expect wren.send(Server.proposals.mine())[1].decision?.reply == "It's too broad."
    expect approved_phrases(wren) == ["Order of Merit"]
  })
}

test "a phrase that ends in an abbreviation isn't taken for the end of a sentence" {
  play(() => {
    editor = signed_in("admin")
    (rule, _) = (add_rule(editor, "Dr.", "Dr"), add_rule(editor, "Doctor", "Dr."))
    _ = proposed(joined("wren"), rule, "Mulholland Dr.")
    tab = editor.open_tab("/conflicts")
    expect tab.texts(css(".advice")) == ["Doctor → Dr.", "Dr. → Dr"]
    expect tab.is_visible("A writer who takes the advice is next told to write “Dr”.")

    tab.visit("/review")
    expect tab.texts(css(".effect .wording")) == ["Mulholland Dr"]
    tab.click("Approve Mulholland Dr.")
    tab.visit("/exceptions")
    expect tab.texts(css("td .held-off")) == ["Dr."]
  })
}

test "a name that begins with a rule about capitals is shown as one that the rule alters" {
  play(() => {
    editor = signed_in("admin")
    _ = proposed(joined("wren"), add_rule(editor, "Internet", "internet"), "Internet Society")
    tab = editor.open_tab("/review")
    expect tab.texts(css(".effect .wording")) == ["internet Society"]
    tab.click("Approve Internet Society")
    tab.visit("/exceptions")
    expect tab.texts(css("td .held-off")) == ["Internet"]
  })
}

test "editors are shown what a writer gets for a phrase, whatever the rule and wherever it matches" {
  (avoid, prefer) = each(
    ("order", "calm"),
    ("Web", "web"),
    ("Github", "GitHub"),
    ("ASAP", "soon"),
    ("etc.", "and so on"),
    ("&", "and"),
  )

  play(() => {
    editor = signed_in("admin")
    rule = add_rule(editor, avoid, prefer)
    writers = Checker(editor.send(Server.checking.current_list()))
    phrases: List<Text> = ["{avoid} Trust", "Big {avoid}", "“{avoid}” Trust", "Big {avoid} Trust"]
    for phrase in phrases { _ = proposed(editor, rule, phrase) }
    tab = editor.open_tab("/review")
    expect tab.texts(css(".effect .wording")).map(shown => "Ask {shown} now")
      == phrases.map(phrase => writers.check("Ask {phrase} now").corrected())

    for phrase in phrases { tab.click("Approve {phrase}") }
    tab.visit("/exceptions")
    expect tab.texts(css("td .held-off")) == phrases.map(_ => Text(avoid))
  })
}

test "editors are told where a phrase's match would wait for the writer" {
  play(() => {
    editor = signed_in("admin")
    (rule, _) = (add_rule(editor, "order", "calm"), add_rule(editor, "rank", "“order”"))
    _ = proposed(joined("wren"), rule, "New “Order”")
    tab = editor.open_tab("/review")
    expect tab.texts(css(".effect")) == [
      "Reported against “order”. Today it waits for the writer. Until she decides, the copy has New “Order”",
    ]

    tab.visit("/conflicts")
    expect tab.texts(css(".advice")) == ["rank → “order”", "order → calm"]
    expect tab.is_visible("A writer who takes the advice is next asked to decide about it.")
  })
}

test "of two editors who decide the same proposal, the slower is told what the other did" {
  play(() => {
    (editor, (edie, _)) = (signed_in("admin"), invited("edie", :editor))
    _ = proposed(joined("wren"), add_rule(editor, "order", "calm"), "New Order")
    (slow, quick) = (editor.open_tab("/review"), edie.open_tab("/review"))
    slow.set_network(:late_request(2s))
    slow.click("Approve New Order")
    quick.click("Decline New Order")
    expect becomes_true(10s, () => slow.is_visible("edie has already declined that proposal."))
    expect approved_phrases(editor).is_empty() and quick.is_visible("Nothing is waiting")
  })
}

test "an editor is shown each conflict, and settles them" {
  play(() => {
    editor = signed_in("admin")
    _ = (add_rule(editor, "manpower", "human resources"), add_rule(editor, "resources", "means"))
    _ = (add_rule(editor, "initiate", "commence"), add_rule(editor, "commence", "begin"))
    tab = editor.open_tab("/conflicts")
    expect tab.texts(css("nav [href='/conflicts'] .badge")) == ["2"]
    expect tab.texts(css(".advice")) == [
      "manpower → human resources",
      "resources → means",
      "initiate → commence",
      "commence → begin",
    ]
    expect tab.is_visible("A writer who takes the advice is next told to write “human means”.")
    expect not tab.is_visible("Allow it as an exception: commence")

    tab.click("Allow it as an exception: human resources")
    expect tab.texts(css("article h2")) == ["“commence” is recommended, and then flagged"]
    tab.click("Edit initiate")
    tab.type("Write in its place", "begin")
    tab.click("Save rule")
    expect tab.is_visible("The rules agree") and tab.count(css("nav .badge")) == 0
  })
}

test "allowing a recommended wording asks first if it would switch off a longer rule" {
  play(() => {
    editor = signed_in("admin")
    _ = (add_rule(editor, "HR", "human resources"), add_rule(editor, "resources", "means"))
    _ = add_rule(editor, "human resources department", "people team")
    tab = editor.open_tab("/conflicts")
    tab.click("Allow it as an exception: human resources")
    expect approved_phrases(editor).is_empty()
    tab.click("Cancel")
    expect approved_phrases(editor).is_empty()
  })
}

test "before she accepts an exception that's offered, she's told of just the rules that it stops" {
  wordings: [Str] = each(
    ["human"],
    ["Human  Resources team", "our human resources", "resources team"],
    ["all human resources staff", "inhuman resources"],
  )

  is_proposed = each(false, true)
  play(() => {
    editor = signed_in("admin")
    rule = add_rule(editor, "resources", "means")
    _ = add_rule(editor, wordings[0], "human resources")
    for wording in wordings[1..] { _ = add_rule(editor, wording, "people") }
    if is_proposed { _ = proposed(editor, rule, "human resources") }

    tab = editor.open_tab(if is_proposed { "/review" } else { "/conflicts" })
    if not is_proposed { tab.click("Allow it as an exception: human resources") }
    warned = editor.send(Server.rules.list()).filter(it => {
      tab.screen().contains("would switch off the rule for “{it.advice.avoid}”")
    })

    for button in ["Approve human resources", "Allow it anyway"] {
      if tab.is_visible(button) { tab.click(button) }
    }

    expect approved_phrases(editor) == ["human resources"]
    expect editor.send(Server.review.rule_conflicts()).blocked.map(it => it.rule) == warned
  })
}

test "an editor is shown a rule that an exception has switched off" {
  play(() => {
    editor = signed_in("admin")
    _ = add_rule(editor, "in order to", "to")
    editor.send(Server.exceptions.add("in order"))
    tab = editor.open_tab("/conflicts")
    expect tab.texts(css("article h2")) == ["“in order to” is never flagged"]
    expect tab.texts(css("nav .badge")) == ["1"]
  })
}

test "the form warns of a conflict in either direction before the rule is saved" {
  play(() => {
    editor = signed_in("admin")
    _ = (add_rule(editor, "initiate", "commence"), add_rule(editor, "kick off", "start"))
    _ = (add_rule(editor, "up", "down"), add_rule(editor, "down", "up"))
    tab = editor.open_tab("/rules")
    tab.click("Add a rule")
    tab.type("Wording to avoid", "commence")
    tab.type("Write in its place", "kick off")
    expect tab.texts(css("dialog .alert p")) == [
      "The rule for “initiate” recommends “commence”, which would trip this one.",
      "“kick off” would trip the rule for “kick off”.",
    ]
  })
}

test "editors are told which of a rule's wordings trip, and the rule is counted once" {
  play(() => {
    editor = signed_in("admin")
    _ = (add_rule(editor, "prior", "earlier"), add_rule(editor, "obviously", ""))
    tab = editor.open_tab("/rules")
    type_rule(tab, "previous", ["former", "prior", "obviously older"])
    expect tab.texts(css("dialog .alert p")) == [
      "“prior” would trip the rule for “prior”.",
      "“obviously older” would trip the rule for “obviously”.",
    ]

    tab.click("Save rule")
    tab.click("Edit obviously")
    expect tab.texts(css("dialog .alert p"))
      == ["The rule for “previous” recommends “obviously older”, which would trip this one."]

    tab.click("Cancel")
    tab.visit("/conflicts")
    expect tab.texts(css("article h2")) == [
      "“prior” is recommended, and then flagged",
      "“obviously older” is recommended, and then flagged",
    ]

    own = "previous → former or prior or obviously older"
    expect tab.texts(css(".advice")) == [own, "prior → earlier", own, "obviously → Advice only"]
    expect tab.texts(css("nav [href='/conflicts'] .badge")) == ["1"]
    tab.click("Allow it as an exception: obviously older")
    expect tab.texts(css("article h2")) == ["“prior” is recommended, and then flagged"]
  })
}

test "a writer isn't offered the editors' screens, and is refused what they show" {
  play(() => {
    wren = joined("wren")
    expect wren.open_tab("/").texts(css("nav a"))
      == ["Check", "Word list", "Exceptions", "My proposals"]
    expect wren.send(Server.review.rule_conflicts()) fails e and e.kind is :forbidden
    expect wren.send(Server.review.counts()) fails e and e.kind is :forbidden
  })
}
