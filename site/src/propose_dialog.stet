// Where a writer reports a false alarm, by proposing the longer phrase as an exception.
import icons { Icon }
import widgets/dialog
import widgets/toasts
import ../../share/word_list { Rule }
import ../../src/proposals
import ./surroundings { Surroundings }

pub data FalseAlarm { rule: Rule, nearby: Surroundings }

pub view ProposeDialog(alarm: FalseAlarm, on.close) {
  var range = alarm.nearby.likely_name()
  var phrase = alarm.nearby.phrase(alarm.nearby.likely_name())

  fn toggle(index: Int) {
    @range = alarm.nearby.toggled(@range, index)
    @phrase = alarm.nearby.phrase(@range)
  }

  <dialog.AlertDialog aria-label="Propose an exception" class="roomy" on.close={on.close()}>
    <form
      data-never-store=""
      autocomplete="off"
      on.submit={
        await Server.proposals.propose(alarm.rule.id, form)
        toasts.show(
          "Sent. Until an editor approves it, you can tick “Keep as written”.",
          kind: :success,
        )
        on.close()
      }
    >
      <hgroup>
        <h2>"Propose an exception"</h2>
        <p>"Pick the longer phrase in which “{alarm.rule.advice.avoid}” is right."</p>
      </hgroup>
      <div class="words" role="group" aria-label="Words in the phrase">
        for i, word in alarm.nearby.words key i {
          if alarm.nearby.signs_before(i) is some(signs) { <span class="signs">{signs}</span> }
          if i == alarm.nearby.center {
            <span class="matched">{word.text}</span>
          } else {
            <button
              type="button"
              aria-pressed={@range.first <= i <= @range.last}
              on.click={toggle(i)}
            >
              {word.label()}
            </button>
          }
        }
      </div>
      <div>
        <label>
          "Phrase" <input name="phrase" value={edit @phrase} required autofocus spellcheck="false"/>
        </label>
      </div>
      <div>
        <label>
          "Note for the editors (optional)"
          <input name="note" placeholder="It's the name of an organization."/>
        </label>
      </div>
      <p class="privacy muted">
        <Icon name={icons.lock}/>
        <span>
          "The editors get this phrase and your note, and no more of your draft. If they approve it, everyone will see the phrase."
        </span>
      </p>
      <footer>
        <button type="button" on.click={on.close()}>"Cancel"</button>
        <button class="primary">"Send to the editors"</button>
      </footer>
    </form>
  </dialog.AlertDialog>
}
