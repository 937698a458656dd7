// The dialogs in which an editor adds a rule or edits one.
import editing { Draft }
import icons { Icon }
import widgets/dialog
import widgets/relative_time { RelativeTime }
import widgets/toasts
import ../../share/conflicts
import ../../share/word_list { Advice, Rule, WordList, Wordings, max_wordings }
import ../../src/checking
import ../../src/rules
import ./layout { Field }

pub view NewRuleDialog(on.close) {
  var draft = Draft<Advice>.blank().preset((edit new) => { _ = new.prefer.add() })

  <dialog.AlertDialog aria-label="New rule" class="roomy" on.close={on.close()}>
    <form
      edits={edit @draft}
      key={1}
      on.submit={
        skip_empty(edit @draft.prefer)
        _ = await Server.rules.add(form)
        toasts.show("The rule has been added.", kind: :success)
        on.close()
      }
    >
      <h2>"New rule"</h2>
      <AdviceFields rule_id="new" advice={edit @draft}/>
      <Buttons on.cancel={on.close()}/>
    </form>
  </dialog.AlertDialog>
}

// If another editor changes the rule meanwhile, the form shows their text and asks which to keep.
pub view EditRuleDialog(rule: Rule, on.close) {
  live last_edit = Server.rules.last_edit(rule.id)
  var draft = Draft.of(rule.advice)

  <dialog.AlertDialog aria-label="Edit rule" class="roomy" on.close={on.close()}>
    <form
      edits={edit @draft}
      key={rule.id}
      on.submit={
        skip_empty(edit @draft.prefer)
        await Server.rules.update(rule.id, form)
        await on.close()
      }
    >
      <h2>"Edit rule"</h2>
      <AdviceFields rule_id={rule.id} advice={edit @draft}/>
      if @last_edit is some(last) {
        <small class="muted">
          "Last changed by {last.editor}, " <RelativeTime at={last.at} is_past={true}/>
        </small>
      }
      <Buttons on.cancel={on.close()}/>
    </form>
  </dialog.AlertDialog>
}

view AdviceFields(rule_id: Str, edit advice: Draft<Advice>) {
  live list = Server.checking.current_list()

  <div class="pair">
    <Field
      label="Wording to avoid"
      value={edit @advice.avoid}
      required
      autocapitalize="none"
      autofocus
    />
    <WordingFields wordings={edit @advice.prefer}/>
  </div>
  <small class="muted">
    "Type each as it would appear in the middle of a sentence. A correction gets a capital where it needs one. With several wordings the writer picks one, and with none the rule only advises."
  </small>
  <div>
    <label>"Reason" <textarea rows="3" value={edit @advice.reason} required></textarea></label>
  </div>
  if @list is some(list)
      and @advice.avoid.value() is some(avoid)
      and Wordings.of(@advice.prefer.filter_map(it => it.value())) is some(prefer) {
    <Warnings
      list={list}
      typed={Rule { id: rule_id, advice: Advice { avoid, prefer, reason: "Not given yet." } }}
    />
  }
}

view WordingFields(edit wordings: Draft<Wordings>) {
  <div class="wordings">
    for i, _ in @wordings key i {
      <div class="wording-row">
        <Field
          label={if i == 0 { "Write in its place" } else { "Or write (wording {i + 1})" }}
          value={edit @wordings[i]}
          autocapitalize="none"
        />
        if i > 0 {
          <button
            type="button"
            class="ghost icon"
            aria-label="Move up wording {i + 1}"
            on.click={@wordings.swap(i - 1, i)}
          >
            <Icon name={icons.arrow_up}/>
          </button>
        }
        <button
          type="button"
          class="ghost icon"
          aria-label="Remove wording {i + 1}"
          on.click={_ = @wordings.remove(i)}
        >
          <Icon name={icons.x}/>
        </button>
      </div>
    }
    if @wordings.size < max_wordings {
      <button type="button" class="ghost small" on.click={_ = @wordings.add()}>
        <Icon name={icons.plus}/>"Add a wording"
      </button>
    }
  </div>
}

fn skip_empty(edit wordings: Draft<Wordings>) { wordings.retain(it => not it.text().is_blank()) }

// A conflict doesn't stop a save, since the editor may mean to change the other rule next.
view Warnings(list: WordList, typed: Rule) {
  live trips = conflicts.trips_involving(typed, list)

  if not @trips.is_empty() {
    <div class="alert warning" role="status">
      <div>
        for i, trip in @trips key i {
          if trip.rule.id == typed.id {
            for other in trip.tripped {
              <p>"“{trip.wording}” would trip the rule for “{other.advice.avoid}”."</p>
            }
          } else {
            <p>
              "The rule for “{trip.rule.advice.avoid}” recommends “{trip.wording}”, which would trip this one."
            </p>
          }
        }
      </div>
    </div>
  }
}

view Buttons(on.cancel) {
  <footer>
    <button type="button" on.click={on.cancel()}>"Cancel"</button>
    <button class="primary">"Save rule"</button>
  </footer>
}
