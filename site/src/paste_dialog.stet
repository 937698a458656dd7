// Where an editor brings in many rules at once, from a spreadsheet.
import widgets/dialog
import widgets/toasts
import ../../src/rules
import ./pasted_rules

const max_problems_shown = 5

pub view PasteDialog(first_text: Str, on.close) {
  var text: Text = first_text
  live pasted = pasted_rules.read(@text)

  fn add_all() {
    added = await Server.rules.add_many(@pasted.rows)
    toasts.show(summary(added, @pasted.rows.size - added), kind: :success)
    await on.close()
  }

  <dialog.AlertDialog aria-label="Add several rules" style.width="58rem" on.close={on.close()}>
    <form on.submit={await add_all()}>
      <hgroup>
        <h2>"Add several rules"</h2>
        <p>
          "Paste rows from a spreadsheet, with no headings: the wording to avoid, what to write in its place, the reason, and then any further wordings, one to a column. A row with no wording to write only advises."
        </p>
      </hgroup>
      <textarea aria-label="Rows" value={edit @text} spellcheck="false" autofocus></textarea>
      for problem in @pasted.problems[..min(@pasted.problems.size, max_problems_shown)] {
        <small class="danger">{problem}</small>
      }
      <footer>
        <button type="button" on.click={on.close()}>"Cancel"</button>
        <button
          class="primary"
          disabled={@pasted.rows.is_empty() or not @pasted.problems.is_empty()}
        >
          "Add {@pasted.rows.size.with_noun("rule", "rules")}"
        </button>
      </footer>
    </form>
  </dialog.AlertDialog>
}

fn summary(added: Int, skipped: Int) -> Text {
  opening = "Added {added.with_noun("rule", "rules")}"
  if skipped == 0 {
    "{opening}."
  } else {
    "{opening}, and skipped {skipped} whose wording already had one."
  }
}
