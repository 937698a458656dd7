// The writer's draft. It's only ever here, in the page's memory, so it lasts while she looks at
// other screens, and goes when she reloads the page or signs out.
import ./offsets

pub var text = ""

// Where each match starts that she has chosen to leave as she wrote it.
pub var kept: List<Size> = []

pub fn rewrite(new_text: Str) {
  @kept = offsets.after_edit(@kept, @text, new_text)
  @text = new_text
}

pub fn toggle_kept(offset: Size) {
  if @kept.has(offset) { @kept.retain(other => other != offset) } else { @kept.push(offset) }
}
