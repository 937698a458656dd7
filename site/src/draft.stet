// The writer's draft, and her choices for its matches. They're only ever here, in the page's
// memory, so they last while she looks at other screens, and go when she reloads it or signs out.
import browser
import unicode
import ../../share/report { Choice, Choices, Finding, Report }
import ./history { Direction, History }
import ./layout { screen_id }
import ./offsets { Span, Untouched }

pub var text = ""

// A Choice as it's remembered from one check to the next. A pick names its wording, and not its
// position, which an editor may change.
type LastingChoice = kept | picked(wording_id: Text)

var remembered: Map<Span, LastingChoice> = Map()
var edits = History()

// router.ask_before_leaving would also ask at each link, though moving between screens loses
// nothing.
task ask_before_losing {
  run while not @text.is_empty()

  window.on_beforeunload(event => {
    // A sign-out blanks each tab before reloading it. Staying then would leave the draft in memory.
    if document.get_element_by_id(screen_id) is not none { event.prevent_default() }
  })

  await until false
}

// `selected` is the selection before the edit, and `caret` is where the edit ended.
pub fn rewrite(new_text: Str, selected: (Int, Int)?, caret: Int) {
  untouched = offsets.untouched_by(@text, new_text, selected, caret)
  @edits.record(new_text, untouched)
  set_text(new_text, untouched)
}

pub fn retrace(new_text: Str, direction: Direction) {
  set_text(new_text, @edits.retrace(new_text, direction))
}

fn set_text(new_text: Str, untouched: Untouched) {
  @remembered = offsets.after_edit(@remembered, @text, new_text, untouched)
  @text = new_text
}

// Makes this her choice for the match, or takes it back if it already is.
pub fn toggle(finding: Finding, choice: Choice) {
  if choice_for(finding) == choice {
    @remembered.swap_remove(span_of(finding))
    return
  }

  @remembered[span_of(finding)] = match choice {
    :kept => :kept
    :picked(index) => :picked(finding.rule.wording_ids()[index])
  }
}

// A pick counts for nothing once its wording has left the rule.
fn choice_for(finding: Finding) -> Choice? {
  match try @remembered.get(span_of(finding)) {
    :kept => :kept
    :picked(wording_id) => :picked(try finding.rule.wording_ids().find(wording_id))
  }
}

pub fn choices(checked: Report) -> Choices {
  Map.of_pairs(checked.findings.filter_map(it => choice_for(it).map(choice => (it.offset, choice))))
}

// A match takes in any invisible characters after it, but adding one doesn't change the match.
fn span_of(finding: Finding) -> Span {
  visible = unicode.split_suffix_where(finding.written, unicode.is_default_ignorable).0
  Span { start: finding.offset, end: finding.offset + visible.size }
}
