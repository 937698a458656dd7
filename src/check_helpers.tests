// What the scenes of the screen that checks a draft have in common.
import calls { Edit }
import test_tabs { BrowserTab, css }
import server/scenarios { TestClient, wait }
import ./account { signed_in }
import ./exceptions
import ./rules { advice }

// ## The word list
// Each rule is written as "avoid>prefer", "avoid>this|that" or "avoid>".

pub const sample_draft = "In order to keep order, Manpower Group needs manpower."
pub const sample_rules: [Str] = ["manpower>staff", "order>calm", "in order to>to"]

// These have one wording, several or none.
pub const mixed_rules: [Str] = [
  "manpower>staff",
  "prior>earlier",
  "prior to>before|until",
  "biweekly>twice a week|every two weeks",
  "etc.>and so on|and more",
  "Internet>internet|web",
  "obviously>",
  "manpower shortage>",
]

// Each of these can change the article before it.
pub const article_rules: [Str] = [
  "prior>earlier",
  "whitelist>allowlist",
  "additional>further",
  "impact>effect|result",
]

// Returns the admin, who has made this list.
pub fn editor_with(lines: [Str], approved: [Str] = []) -> TestClient {
  editor = signed_in("admin")
  _ = editor.send(Server.rules.add_many(lines.map(line => {
    (avoid, prefer) = line.cut('>')
    advice(avoid, prefer else never)
  })))

  for phrase in approved { editor.send(Server.exceptions.add(phrase)) }
  editor
}

pub fn recommend(editor: TestClient, avoid: Str, prefer: Str) {
  rule = editor.send(Server.rules.list()).first_where(it => it.advice.avoid == avoid) else never
  _ = editor.send(Server.rules.update(rule.id, Edit.of(rule.advice, advice(avoid, prefer))))
  wait(15s)  // Each open page has heard of it by then.
}

// ## The writer's tab

pub fn open_draft(writer: TestClient, text: Str = sample_draft) -> BrowserTab {
  tab = writer.open_tab("/")
  tab.type("Draft", text)
  tab
}

pub fn paste_over(tab: BrowserTab, text: Str) {
  tab.press_in("Draft", "ctrl+a")
  tab.paste("Draft", text)
}

pub fn corrected_copy(tab: BrowserTab) -> Text? {
  tab.click("Copy corrected text")
  tab.copied()
}

// The count above the notes, such as "3 matches, 1 waiting".
pub fn heading(tab: BrowserTab) -> Text { tab.texts(css("aside h2")).join("|") }

// Each note's first line, such as "order → calm".
pub fn notes(tab: BrowserTab) -> List<Text> { tab.texts(css(".note .change")) }

pub fn is_on_device(tab: BrowserTab, text: Str) -> Bool {
  test_tabs.TabStorageArea.all.any(area => {
    tab.stored_keys(area).any(key => tab.stored(area, key)?.contains(text) == true)
  })
}
