// The approved exceptions, which everyone can search and editors can change.
import calls
import icons { Icon }
import extra/data_table
import widgets/dialog
import widgets/relative_time { RelativeTime }
import ../../share/checker { Checker }
import ../../share/effects
import ../../share/word_list { Exception, WordList }
import ../../src/account
import ../../src/checking
import ../../src/exceptions
import ./layout { Empty, Heading, Shell }

view ExceptionsScreen() at "/exceptions" in Shell {
  live me = await Server.account.me()
  live list = await Server.checking.current_list()

  <main class="flow">
    <Heading title="Exceptions" about="Names and set phrases that no rule may alter.">
      if @me.is_editor { <NewExceptionForm/> }
    </Heading>
    if @list.exceptions.is_empty() {
      <Empty icon={icons.shield_check} title="There are no exceptions yet">
        <p>
          "When a writer reports a false alarm and an editor agrees, the phrase is listed here."
        </p>
      </Empty>
    } else {
      <ExceptionTable list={@list} may_edit={@me.is_editor}/>
    }
  </main>
}

view NewExceptionForm() {
  <form
    class="row"
    on.submit={
      await Server.exceptions.add(form)
      form.reset()
    }
  >
    <div>
      <input name="phrase" aria-label="Phrase to protect" placeholder="Phrase to protect" required/>
    </div>
    <button class="primary">"Add exception"</button>
  </form>
}

view ExceptionTable(list: WordList, may_edit: Bool) {
  live table =
    data_table.table(list.exceptions, it => it.id, columns(may_edit), default_sort: "phrase")
  live rules_alone = Checker(WordList { rules: list.rules, exceptions: [] })

  <data_table.Search table={@table} label="Search the exceptions"/>
  <data_table.Table table={@table} label="Approved exceptions">
    view cell(exception, field) {
      match field {
        "phrase" => <span class="wording">{exception.phrase}</span>
        "rules" => {
          matched = effects.of(@rules_alone, exception.phrase).rules
          <HeldOff wordings={matched.map(it => Text(it.advice.avoid))}/>
        }
        "approved_at" => <span>
          "{exception.editor}, " <RelativeTime at={exception.approved_at} is_past={true}/>
        </span>
        else => <RemoveButton exception={exception}/>
      }
    }
  </data_table.Table>
  <data_table.Footer table={@table}/>
}

fn columns(may_edit: Bool) -> List<data_table.Column> {
  var shown: List<data_table.Column> = [
    data_table.column("phrase", "Phrase"),
    data_table.column("rules", "Would otherwise match", sortable: false, has_data: false),
    data_table.column("approved_at", "Approved", also_shows: ["editor"]),
  ]

  if may_edit { shown.push(data_table.actions_column("Changes")) }
  shown
}

view HeldOff(wordings: [Text]) {
  <span class="held-off" class.muted={wordings.is_empty()}>
    if wordings.is_empty() { "No rule at present" } else { {wordings.join(", ")} }
  </span>
}

view RemoveButton(exception: Exception) {
  live decision = calls.deciding_on(exception)

  fn remove() {
    is_sure = await dialog.confirm(
      "Remove the exception “{exception.phrase}”?",
      detail: "The rules will apply inside this phrase again.",
      accept: "Remove exception",
      is_destructive: true,
    )

    if is_sure { await Server.exceptions.remove(@decision.seen) }
  }

  <button class="ghost icon small" aria-label="Remove {exception.phrase}" on.click={await remove()}>
    <Icon name={icons.trash_2}/>
  </button>
}
