// The list of rules, which everyone can search and editors can change.
import calls
import fields
import icons { Icon }
import extra/data_table
import widgets/dialog
import widgets/toasts
import ../../share/word_list { Rule }
import ../../src/account
import ../../src/rules
import ./layout { Empty, Heading, Recommended, Shell }
import ./paste_dialog { PasteDialog }
import ./pasted_rules
import ./rule_forms { EditRuleDialog, NewRuleDialog }

view RulesScreen() at "/rules" in Shell {
  live me = await Server.account.me()
  live all_rules = await Server.rules.list()
  var is_adding = false
  var pasting: Text? = none  // what the dialog for several rules opens with

  <main class="flow">
    <Heading title="Word list" about="What we avoid, what we write in its place, and why.">
      if @me.is_editor {
        <button on.click={@pasting = ""}>"Add several"</button>
        <button class="primary" on.click={@is_adding = true}>
          <Icon name={icons.plus}/>"Add a rule"
        </button>
      }
    </Heading>
    if @all_rules.is_empty() {
      <Empty icon={icons.book_open} title="There are no rules yet">
        <p>"Each rule that an editor adds is listed here, and drafts are checked against it."</p>
        if @me.is_editor {
          <button on.click={@pasting = pasted_rules.common_rules}>
            "Start from some common rules"
          </button>
        }
      </Empty>
    } else {
      <RuleTable all_rules={@all_rules} may_edit={@me.is_editor}/>
    }
    if @is_adding { <NewRuleDialog on.close={@is_adding = false}/> }
    if @pasting is some(text) {
      <PasteDialog first_text={text} on.close={@pasting = none}/>
    }
  </main>
}

// The table searches and sorts by a field, so all of a rule's wordings are joined in one.
data Row { rule: Rule, wordings: Text }

Row is fields.Fields

view RuleTable(all_rules: List<Rule>, may_edit: Bool) {
  live rows = all_rules.map(rule => Row { rule, wordings: rule.advice.prefer.join("\n") })
  live table = data_table.table(
    @rows,
    row => row.rule.id,
    columns(may_edit),
    default_sort: "rule.advice.avoid",
  )
  var editing_id: Text? = none

  fn copy_rules() {
    matching = @table.matching_rows().map(row => row.rule)
    if await Clipboard.write(pasted_rules.write(matching)) {
      toasts.show("Copied {matching.size.with_noun("rule", "rules")}.", kind: :success)
    } else {
      toasts.show("This browser wouldn't copy them.", kind: :error)
    }
  }

  <div class="row">
    <data_table.Search table={@table} label="Search the rules"/>
    <button class="ghost end wide-only" on.click={await copy_rules()}>
      <Icon name={icons.clipboard_copy}/>"Copy for a spreadsheet"
    </button>
  </div>
  <data_table.Table table={@table} label="Rules">
    view cell(row, field) {
      rule = row.rule
      match field {
        "rule.advice.avoid" => <span class="wording avoid">{rule.advice.avoid}</span>
        "wordings" => <span class="wordings"><Recommended advice={rule.advice}/></span>
        "rule.advice.reason" => <span class="reason">{rule.advice.reason}</span>
        else => <RuleButtons rule={rule} on.change={@editing_id = rule.id}/>
      }
    }
  </data_table.Table>
  <data_table.Footer table={@table}/>
  if all_rules.first_where(it => it.id == @editing_id) is some(rule) {
    <EditRuleDialog rule={rule} key={rule.id} on.close={@editing_id = none}/>
  }
}

fn columns(may_edit: Bool) -> List<data_table.Column> {
  var shown: List<data_table.Column> = [
    data_table.column("rule.advice.avoid", "Avoid", width: 230),
    data_table.column("wordings", "Write", width: 230),
    data_table.column("rule.advice.reason", "Why", sortable: false),
  ]

  if may_edit { shown.push(data_table.actions_column("Changes", width: 96)) }
  shown
}

view RuleButtons(rule: Rule, on.change) {
  live decision = calls.deciding_on(rule)

  fn remove() {
    is_sure = await dialog.confirm(
      "Remove the rule for “{rule.advice.avoid}”?",
      detail: "Drafts will no longer be checked for it.",
      accept: "Remove rule",
      is_destructive: true,
    )

    if is_sure { await Server.rules.remove(@decision.seen) }
  }

  <div class="row-buttons">
    <button class="ghost icon small" aria-label="Edit {rule.advice.avoid}" on.click={on.change()}>
      <Icon name={icons.pencil}/>
    </button>
    <button
      class="ghost icon small"
      aria-label="Remove {rule.advice.avoid}"
      on.click={await remove()}
    >
      <Icon name={icons.trash_2}/>
    </button>
  </div>
}
