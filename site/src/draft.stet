// The writer's draft. It's only ever here, in the page's memory, so it lasts while she looks at
// other screens, and goes when she reloads the page or signs out.
import ../../share/report { Finding, Report }
import ./offsets { Span }

pub var text = ""

// The matches that she has chosen to leave as she wrote them.
var kept: List<Span> = []

pub fn rewrite(new_text: Str, caret: Int) {
  @kept = offsets.after_edit(@kept, @text, new_text, caret)
  @text = new_text
}

pub fn toggle_kept(finding: Finding) {
  span = span_of(finding)
  if @kept.has(span) { @kept.retain(other => other != span) } else { @kept.push(span) }
}

pub fn is_kept(finding: Finding) -> Bool { @kept.has(span_of(finding)) }

pub fn kept_offsets(checked: Report) -> List<Size> {
  checked.findings.filter(finding => is_kept(finding)).map(finding => finding.offset)
}

fn span_of(finding: Finding) -> Span {
  Span { start: finding.offset, end: finding.offset + finding.written.size }
}
