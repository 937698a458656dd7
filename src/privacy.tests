// Scenes of where a draft goes, how long it lasts, and who gets it. reset.tests has those in which
// a password is reset.
import test_tabs { css }
import server/scenarios { becomes_true, wait }
import ./account { joined, sign_in_by_form, signed_in }
import ./check_helpers {
  corrected_copy, editor_with, is_on_device, open_draft, sample_draft, sample_rules,
}
import ./main { play }
import ./proposals

with scenarios, test_tabs

// ## A draft stays in the page

test "a draft is checked with no network, and isn't stored on the device" {
  play(() => {
    _ = editor_with(sample_rules)
    tab = joined("wren").open_tab("/")
    tab.set_network(:offline)
    tab.type("Draft", "Secret manpower")
    expect corrected_copy(tab) == "Secret staff"
    wait(1m)
    tab.hide()
    expect not is_on_device(tab, "Secret")
  })
}

// test/private_draft.py reads the requests themselves, which a scene can't.
test "proposing leaves no more of a draft anywhere, even if the call has to be sent again" {
  play(() => {
    editor = editor_with(sample_rules)
    (tab, since) = (joined("wren").open_tab("/"), scenarios.checkpoint())
    tab.type("Draft", "We tell zanzibar Manpower Group zanzibar needs manpower.")
    tab.click("False alarm, match 1")
    tab.type("Phrase", "The Manpower Group")
    tab.set_network(each(:ok, :offline, :lost_request(1), :lost_reply(1)))
    tab.click("Send to the editors")
    for _ in 0..2 {
      tab.hide()
      expect not is_on_device(tab, "zanzibar") and not is_on_device(tab, "Manpower Group")
      tab.show()
      tab.set_network(:ok)
      wait(1m)
    }

    expect editor.send(Server.proposals.queue()).waiting.map(it => it.phrase)
      == ["The Manpower Group"]
    expect scenarios.count_writes_containing("Manpower Group") > 0
    expect scenarios.count_writes_containing("zanzibar") == 0
    expect since.places_reached("zanzibar") == [] and since.places_reached("Manpower Group") == []
    expect tab.address() == "/" and not tab.title().contains("zanzibar")
  })
}

test "the browser is told not to send a draft off for spelling, or to remember it" {
  play(() => {
    _ = editor_with(sample_rules)
    tab = open_draft(joined("wren"))
    expect tab.attribute("Draft", "spellcheck") == "false"
    expect tab.attribute("Draft", "autocomplete") == "off"
    tab.click("False alarm, match 1")
    expect tab.attribute("Phrase", "spellcheck") == "false"
    expect tab.attribute(css("dialog form"), "autocomplete") == "off"
  })
}

// ## Leaving the page

test "the browser asks before a reload would lose her draft, and not once she has emptied it" {
  play(() => {
    tab = open_draft(joined("wren"))
    tab.click("Word list")
    expect tab.browser_messages() == []
    tab.reload()
    expect tab.browser_messages() == ["Leave site?"]

    tab.click("Check")
    for text in [sample_draft, ""] { tab.type("Draft", text) }
    tab.reload()
    expect tab.browser_messages() == ["Leave site?"]
  })
}

test "on any screen, leaving the page asks just if she has a draft, and moving about never does" {
  set_time_limit(2m)
  play(() => {
    (text, is_closed) = (each("", sample_draft), each(false, true))
    screen = each(
      "/",
      "/rules",
      "/exceptions",
      "/proposals",
      "/review",
      "/conflicts",
      "/account",
      "/people",
    )
    editor = signed_in("admin")
    tab = open_draft(editor, text)
    tab.click("Word list")
    tab.back()
    if screen is "/account" | "/people" { tab.click("Account menu") }
    tab.click(css("nav [href='{screen}'], [role=menu] [href='{screen}']"))
    expect tab.address() == screen and tab.browser_messages() == []
    if is_closed { tab.close() } else { tab.reload() }

    // The messages are the whole browser's, so another tab can read them.
    expect editor.open_tab("/").browser_messages() == if text == "" { [] } else { ["Leave site?"] }
  })
}

// ## Sessions

test "a draft lasts while she looks at the rules, but the next person at her desk doesn't get it" {
  play(() => {
    (_, tab) = (joined("will"), open_draft(joined("wren")))
    tab.click("Word list")
    tab.click("Check")
    expect tab.value("Draft") == sample_draft
    tab.click("Account menu")
    tab.click("Sign out")
    sign_in_by_form(tab, "will", "a-password")
    expect tab.value("Draft") == "" and not tab.has_text(css("body"), "Manpower")
  })
}

// If she were asked, she could choose to stay, and leave her draft to the next person.
test "signing out asks nothing, and clears the draft in each of her tabs" {
  play(() => {
    wren = joined("wren")
    tabs = [open_draft(wren, "zanzibar"), open_draft(wren, "zanzibar")]
    tabs[0].click("Account menu")
    tabs[0].click("Sign out")
    wait(1m)
    for tab in tabs {
      expect tab.browser_messages() == [] and not tab.has_text(css("body"), "zanzibar")
    }
  })
}

test "once her session has ended, she gets her draft back by signing in, and nobody else does" {
  play(() => {
    (_, tab) = (joined("will"), open_draft(joined("wren"), "zanzibar"))
    signed_in("wren").send(Server.account.change_password("a-password", "a-new-password"))
    tab.click("Word list")
    expect becomes_true(1m, () => tab.is_visible("Your session has ended."))
    (name, password) = each(("wren", "a-new-password"), ("will", "a-password"))
    sign_in_by_form(tab, name, password)
    tab.click("Check")
    expect tab.value("Draft") == if name == "wren" { "zanzibar" } else { "" }
    expect tab.browser_messages() == []
  })
}
