// The writer's screen: her draft or its corrected copy, with a note on each match in the margin.
import icons { Icon }
import widgets/tabs
import widgets/toasts
import ../../share/checker { Checker }
import ../../share/report { Choices, Report }
import ../../src/checking
import ./draft
import ./layout { Heading, Shell }
import ./margin { Margin }
import ./passages
import ./sheet { CorrectedCopy, DraftEditor }

table Side  | label: Str {
  draft     | "Your draft"
  corrected | "Corrected copy"
}

view CheckScreen() at "/" in Shell {
  live list = await Server.checking.current_list()
  live checker = Checker(@list)
  live checked = @checker.check(draft.text)
  live choices = draft.choices(@checked)
  live stretches = passages.of(@checked, @choices)
  var side = Side.draft

  // The place in the draft that she's attending to, and the finding that's there, if any.
  var caret: Int? = none
  live selected = if @caret is some(offset) { @checked.finding_at(offset, @choices) } else { none }

  // On a narrow screen the note comes to her instead (margin.css).
  fn show_note(offset: Int) {
    @caret = offset
    if @selected is some(index) and Window.matches_media("(min-width: 56rem)") {
      Window.scroll_into_view("note-{index}")
    }
  }

  // Pressing the selected note again lets go of it.
  fn show_mark(offset: Int) {
    @caret = if @checked.finding_at(offset, @choices) == @selected { none } else { offset }
    if @selected is some(index) { Window.scroll_into_view("mark-{index}") }
  }

  <main class="flow">
    <Heading
      title="Check a draft"
      about="It's checked here in your browser, and is never sent or saved."
    />
    <div class="desk">
      <div class="sheet">
        <div class="toolbar">
          <tabs.Tabs
            id="side"
            aria-label="Version"
            items={Side.all}
            selected={@side}
            on.select={@side = value}
          >
            view label(tab) { {tab.label} }
          </tabs.Tabs>
          if not draft.text.is_empty() { <Tools checked={@checked} choices={@choices}/> }
        </div>
        <tabs.Panel id="side">
          // The editor is only hidden, so that Undo still works when she comes back to it.
          <div hidden={@side != :draft}>
            <DraftEditor
              stretches={if @side == :draft { @stretches } else { [] }}
              selected={@selected}
              on.caret={show_note(value)}
            />
          </div>
          if @side == :corrected {
            <CorrectedCopy stretches={@stretches} selected={@selected}/>
          }
        </tabs.Panel>
      </div>
      <Margin
        checked={@checked}
        choices={@choices}
        rule_count={@list.rules.size}
        selected={@selected}
        on.show_mark={show_mark(value)}
      />
    </div>
  </main>
}

view Tools(checked: Report, choices: Choices) {
  fn copy_corrected() {
    waiting_count = checked.waiting_count(choices)
    if await Clipboard.write(checked.corrected(choices)) {
      toasts.show(copied_message(waiting_count), kind: :success)
    } else {
      toasts.show("This browser wouldn't copy it. Select the corrected copy instead.", kind: :error)
    }
  }

  <div class="row">
    <span class="word-count muted wide-only">
      {checked.word_count().with_noun("word", "words")}
    </span>
    <button
      class="primary small"
      aria-label="Copy corrected text"
      on.click={await copy_corrected()}
    >
      <Icon name={icons.clipboard_copy}/><span class="wide-only">"Copy corrected text"</span>
    </button>
  </div>
}

fn copied_message(waiting_count: Int) -> Text {
  opening = "The corrected copy is on your clipboard."
  if waiting_count == 0 { return opening }
  "{opening} {waiting_count.with_noun("match still waits", "matches still wait")} for you."
}
