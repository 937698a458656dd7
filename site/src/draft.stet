// The writer's draft. It's only ever here, in the page's memory, so it lasts while she looks at
// other screens, and goes when she reloads the page or signs out.
import browser
import ../../share/report { Choice, Choices, Finding, Report }
import ./offsets { Span }

pub var text = ""

// The matches that she has chosen to leave as she wrote them.
var kept: List<Span> = []

// router.ask_before_leaving would also ask at each link, though moving between screens loses
// nothing.
task ask_before_losing {
  run while not @text.is_empty()

  window.on_beforeunload(event => {
    // A sign-out blanks each tab before reloading it. Staying then would leave the draft in memory.
    if document.get_element_by_id("screen") is not none { event.prevent_default() }
  })

  await until false
}

pub fn rewrite(new_text: Str, caret: Int) {
  @kept = offsets.after_edit(@kept, @text, new_text, caret)
  @text = new_text
}

pub fn toggle_kept(finding: Finding) {
  span = span_of(finding)
  if @kept.has(span) { @kept.retain(other => other != span) } else { @kept.push(span) }
}

pub fn is_kept(finding: Finding) -> Bool { @kept.has(span_of(finding)) }

pub fn choices(checked: Report) -> Choices {
  Map.of(checked.findings.filter(it => is_kept(it)), it => (it.offset, Choice.kept))
}

fn span_of(finding: Finding) -> Span {
  Span { start: finding.offset, end: finding.offset + finding.written.size }
}
