import test_tabs { css }
import server/scenarios
import ./account { joined, signed_in }
import ./exceptions
import ./main { play }
import ./rules { add_rule }

with scenarios, test_tabs

test "an editor is shown each conflict, and settles them" {
  play(() => {
    editor = signed_in("admin")
    _ = (add_rule(editor, "manpower", "human resources"), add_rule(editor, "resources", "means"))
    _ = (add_rule(editor, "initiate", "commence"), add_rule(editor, "commence", "begin"))
    tab = editor.open_tab("/conflicts")
    expect tab.texts(css("nav [href='/conflicts'] .badge")) == ["2"]
    expect tab.texts(css(".advice")) == [
      "manpower → human resources",
      "resources → means",
      "initiate → commence",
      "commence → begin",
    ]
    expect tab.is_visible("A writer who takes the advice is next told to write “human means”.")
    expect not tab.is_visible("Allow it as an exception: commence")

    tab.click("Allow it as an exception: human resources")
    expect tab.texts(css("article h2")) == ["“commence” is recommended, and then flagged"]
    tab.click("Edit initiate")
    tab.type("Write in its place", "begin")
    tab.click("Save rule")
    expect tab.is_visible("The rules agree") and tab.count(css("nav .badge")) == 0
  })
}

test "an editor is shown a rule that an exception has switched off" {
  play(() => {
    editor = signed_in("admin")
    _ = add_rule(editor, "in order to", "to")
    editor.send(Server.exceptions.add("in order"))
    tab = editor.open_tab("/conflicts")
    expect tab.texts(css("article h2")) == ["“in order to” is never flagged"]
    expect tab.texts(css("nav .badge")) == ["1"]
  })
}

test "the form warns of a conflict in either direction before the rule is saved" {
  play(() => {
    editor = signed_in("admin")
    _ = (add_rule(editor, "initiate", "commence"), add_rule(editor, "kick off", "start"))
    _ = (add_rule(editor, "up", "down"), add_rule(editor, "down", "up"))
    tab = editor.open_tab("/rules")
    tab.click("Add a rule")
    tab.type("Wording to avoid", "commence")
    tab.type("Write in its place", "kick off")
    expect tab.texts(css("dialog .alert p")) == [
      "The rule for “initiate” recommends “commence”, which would trip this one.",
      "“kick off” would trip the rule for “kick off”.",
    ]
  })
}

test "a writer isn't offered the conflicts, and is refused them" {
  play(() => {
    wren = joined("wren")
    expect wren.open_tab("/").texts(css("nav a"))
      == ["Check", "Word list", "Exceptions", "My proposals"]
    expect wren.send(Server.review.rule_conflicts()) fails e and e.kind is :forbidden
    expect wren.send(Server.review.counts()) fails e and e.kind is :forbidden
  })
}
