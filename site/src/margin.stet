// The notes beside a draft, one for each match.
import icons { Icon }
import ../../share/report { Finding, Report }
import ./draft
import ./layout { Empty }

// `on.pick` gives the offset of a match that the writer wants to see in her text.
pub view Margin(checked: Report, rule_count: Int, selected: Size?, on.pick: Int) {
  live kept_count = checked.findings.count(finding => draft.kept.has(finding.offset))
  live all_rules = rule_count.with_noun("rule", "rules")

  <aside aria-label="Matches">
    if rule_count == 0 {
      <Empty icon={icons.book_open} title="There are no rules yet">
        <p>
          "There's nothing to check against until an editor begins "
          <a href="/rules">"the word list"</a> "."
        </p>
      </Empty>
    } else if checked.draft.is_empty() {
      <Empty icon={icons.pen_line} title="Notes will appear here">
        <p>"Your draft is checked against {@all_rules} as you type."</p>
      </Empty>
    } else if checked.findings.is_empty() {
      <Empty icon={icons.circle_check} title="Nothing to change">
        <p>"Your draft was checked against {@all_rules}."</p>
      </Empty>
    } else {
      <h2 aria-live="polite">
        {checked.findings.size.with_noun("match", "matches")}
        if @kept_count > 0 {
          <small class="muted">", {@kept_count} kept as written"</small>
        }
      </h2>
      <ol>
        for i, finding in checked.findings key i {
          <Note
            finding={finding}
            index={i}
            is_selected={i == selected}
            on.pick={on.pick(finding.offset)}
          />
        }
      </ol>
    }
    if not checked.protected.is_empty() { <LeftAlone phrases={checked.protected_phrases()}/> }
  </aside>
}

view Note(finding: Finding, index: Size, is_selected: Bool, on.pick) {
  live is_kept = draft.kept.has(finding.offset)
  live number = index + 1

  <li id="note-{index}" class="note" class.selected={is_selected} class.kept={@is_kept}>
    <span class="note-number">"{@number}"</span>
    <button class="plain change" on.click={on.pick()}>
      <span class="wording avoid">{finding.written}</span>
      <span class="muted">" → "</span>
      <span class="wording prefer">{finding.replacement}</span>
    </button>
    <p class="reason">{finding.rule.advice.reason}</p>
    <div class="row choices">
      <label>
        <input
          type="checkbox"
          aria-label="Keep as written, match {@number}"
          checked={@is_kept}
          on.change={draft.toggle_kept(finding.offset)}
        />
        "Keep as written"
      </label>
    </div>
  </li>
}

view LeftAlone(phrases: [Text]) {
  <p class="left-alone muted">
    <Icon name={icons.shield_check}/>
    <span>"Left alone as approved: {phrases.join(", ")}"</span>
  </p>
}
