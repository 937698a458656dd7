import test_tabs { BrowserTab, css, open_tab }
import server/scenarios { TestClient, anonymous, checkpoint, wait }
import ./account { joined, mailed_code, sign_in_by_form, signed_in }
import ./check_helpers { corrected_copy, editor_with, open_draft }
import ./main { play }

with scenarios, test_tabs

test "a mailed link replaces a forgotten password, and works once" {
  play(() => {
    (old_session, tab, since) = (joined("ann"), open_tab("/"), checkpoint())
    tab.click("Forgot your password?")
    tab.type("Email", "ann@example.com")
    tab.click("Send a link")
    code = mailed_code("ann", since)

    tab.visit("/reset#{code}")
    tab.type("Password", "another-password")
    tab.click("Set password")
    tab.click("Sign in with it")
    sign_in_by_form(tab, "ann", "another-password")
    expect tab.is_visible("Account menu")
    expect old_session.send(Server.account.me()) fails e and e.kind is :signed_out
    expect anonymous().send(Server.reset.set_password(code, "a-third-password")) fails _
  })
}

// ## A draft in another tab

// Returns a tab with a draft whose match is kept.
fn with_draft(writer: TestClient) -> BrowserTab {
  _ = editor_with(["manpower>staff"])
  tab = open_draft(writer, "We hired Manpower.")
  tab.click("Keep as written, match 1")
  tab
}

// Returns a new tab in that client's browser, in which `name` has just set a password.
fn reset_in_tab(desk: TestClient, name: Str) -> BrowserTab {
  (tab, since) = (desk.open_tab("/forgot-password"), checkpoint())
  tab.type("Email", "{name}@example.com")
  tab.click("Send a link")
  tab.visit("/reset#{mailed_code(name, since)}")
  tab.type("Password", "another-password")
  tab.click("Set password")
  tab
}

fn end_session(name: Str) {
  signed_in(name).send(Server.account.change_password("a-password", "a-forgotten-password"))
  wait(15s)
}

test "a writer whose session has ended resets her password, and still has her draft" {
  play(() => {
    wren = joined("wren")
    first = with_draft(wren)
    end_session("wren")
    second = reset_in_tab(wren, "wren")
    second.click("Sign in with it")
    sign_in_by_form(second, "wren", "another-password")
    wait(15s)
    expect first.value("Draft") == "We hired Manpower."
    expect corrected_copy(first) == "We hired Manpower."
  })
}

// The draft is wren's, and either she or will resets a password in her browser.
test "whoever resets and signs in, a draft only goes for another writer or after a warning" {
  set_time_limit(3m)
  play(() => {
    (wren, _) = (joined("wren"), joined("will"))
    first = with_draft(wren)
    (has_ended, resetter, signer) = (each(true, false), each("wren", "will"), each("wren", "will"))
    if has_ended { end_session("wren") }
    second = reset_in_tab(wren, resetter)
    wait(each(0s, 15s))

    signs_out = not has_ended and resetter == "will"
    expect second.has_text(css("main"), "wren is signed in") == signs_out
    second.click("Sign in with it")
    wait(15s)
    expect not first.is_visible("Draft")

    wrens_password = if has_ended { "a-forgotten-password" } else { "a-password" }
    old_password = if signer == "wren" { wrens_password } else { "a-password" }
    sign_in_by_form(
      second,
      signer,
      if signer == resetter { "another-password" } else { old_password },
    )
    wait(15s)
    expect second.value("Draft") == "" and first.browser_messages() == []
    if signs_out {
      expect first.is_visible("Create an account") and not first.has_text(css("body"), "hired")
    } else if signer == "wren" {
      for link in ["Word list", "Check"] { first.click(link) }
      expect corrected_copy(first) == "We hired Manpower."
    } else {
      expect first.value("Draft") == "" and not first.has_text(css("body"), "hired")
    }
  })
}

test "an admin who opens an invitation in her own browser is warned before her draft goes" {
  play(() => {
    admin = signed_in("admin")
    (first, second, since) = (with_draft(admin), admin.open_tab("/people"), checkpoint())
    second.click("Invite someone")
    second.type("Their name", "Ivy")
    second.type("Their email", "ivy@example.com")
    second.click("Invite")
    second.visit("/reset#{mailed_code("Ivy", since)}")
    second.type("Password", "a-password")
    second.click("Set password")
    expect second.is_visible(
      "Admin is signed in on this browser. Going on will sign them out, and clear any draft that they have open."
    )
    expect first.value("Draft") == "We hired Manpower."

    second.click("Sign in with it")
    wait(15s)
    expect first.is_visible("Create an account") and not first.is_visible("Draft")
    expect not first.has_text(css("body"), "hired")
  })
}
