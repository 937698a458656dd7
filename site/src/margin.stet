// The notes beside a draft, one for each match.
import icons { Icon }
import ../../share/protection { Exceptions }
import ../../share/report { Choice, Choices, Finding, Report }
import ../../src/proposals
import ./draft
import ./layout { Empty }
import ./propose_dialog { FalseAlarm, ProposeDialog }
import ./surroundings

// `on.show_mark` gives the offset of a match that the writer wants to see in her text.
pub view Margin(
  checked: Report,
  choices: Choices,
  rule_count: Int,
  selected: Size?,
  on.show_mark: Int,
) {
  live waiting_count = checked.waiting_count(choices)
  live kept_count = choices.count((_, choice) => choice == :kept)
  live all_rules = rule_count.with_noun("rule", "rules")

  <aside aria-label="Matches">
    if rule_count == 0 {
      <Empty icon={icons.book_open} title="There are no rules yet">
        <p>
          "There's nothing to check against until an editor begins "
          <a href="/rules">"the word list"</a> "."
        </p>
      </Empty>
    } else if checked.draft.is_empty() {
      <Empty icon={icons.pen_line} title="Notes will appear here">
        <p>"Your draft is checked against {@all_rules} as you type."</p>
      </Empty>
    } else if checked.findings.is_empty() {
      <Empty icon={icons.circle_check} title="Nothing to change">
        <p>"Your draft was checked against {@all_rules}."</p>
      </Empty>
    } else {
      <h2 aria-live="polite">
        {checked.findings.size.with_noun("match", "matches")}
        if @waiting_count > 0 {
          <small class="muted">", {@waiting_count.with_commas()} waiting"</small>
        }
        if @kept_count > 0 {
          <small class="muted">", {@kept_count} kept as written"</small>
        }
      </h2>
      <Notes
        checked={checked}
        choices={choices}
        selected={selected}
        on.show_mark={on.show_mark(value)}
      />
    }
    if not checked.protected.is_empty() { <LeftAlone phrases={checked.protected_phrases()}/> }
  </aside>
}

view Notes(checked: Report, choices: Choices, selected: Size?, on.show_mark: Int) {
  // Her waiting proposals only label the notes. They have no part in the check.
  live mine = Server.proposals.mine()
  live undecided =
    Exceptions((@mine else []).filter(it => it.decision is none).map(it => it.phrase))
  live proposed = @undecided.places_in(checked.draft)
  var alarm: FalseAlarm? = none

  <ol>
    for i, finding in checked.findings key i {
      <Note
        finding={finding}
        choice={choices.get(finding.offset)}
        is_waiting={finding.still_waits(choices)}
        new_article={finding.new_article(choices)}
        index={i}
        is_selected={i == selected}
        is_proposed={@proposed.any(place => place.overlaps(finding.place))}
        on.show_mark={on.show_mark(finding.offset)}
        on.report={@alarm = FalseAlarm {
          rule: finding.rule,
          nearby: surroundings.around(checked.draft, finding.place),
        }}
      />
    }
  </ol>
  if @alarm is some(alarm) { <ProposeDialog alarm={alarm} on.close={@alarm = none}/> }
}

view Note(
  finding: Finding,
  choice: Choice?,
  is_waiting: Bool,
  new_article: Text?,
  index: Size,
  is_selected: Bool,
  is_proposed: Bool,
  on.show_mark,
  on.report,
) {
  live is_kept = choice == :kept
  live number = index + 1

  <li
    id="note-{index}"
    class="note"
    class.selected={is_selected}
    class.kept={@is_kept}
    class.waiting={is_waiting}
  >
    <span class="note-number">"{@number}"</span>
    <button class="plain change" on.click={on.show_mark()}>
      <span class="wording avoid">
        if new_article is not none and finding.article is some(article) { "{article.text} " }
        {finding.written}
      </span>
      if choice is some(:picked(position)) {
        <Becomes article={new_article} wording={finding.offers[position]}/>
      } else if not finding.waits() {
        <Becomes article={new_article} wording={finding.offers[0]}/>
      } else if is_waiting {
        " " <span class="badge warning">"Waiting for you"</span>
      }
    </button>
    <p class="reason">{finding.rule.advice.reason}</p>
    if finding.is_quoted { <p class="quoted">"This is in a quotation."</p> }
    if finding.waits() and not finding.offers.is_empty() {
      <Offers finding={finding} number={@number} choice={choice}/>
    }
    <div class="row choices">
      <label>
        <input
          type="checkbox"
          aria-label="Keep as written, match {@number}"
          checked={@is_kept}
          on.change={draft.toggle(finding, :kept)}
        />
        "Keep as written"
      </label>
      if is_proposed {
        <span class="badge warning">"Exception proposed"</span>
      } else {
        <button
          class="ghost small"
          aria-label="False alarm, match {@number}"
          on.click={on.report()}
        >
          <Icon name={icons.flag}/>"False alarm"
        </button>
      }
    </div>
  </li>
}

view Becomes(article: Text?, wording: Str) {
  <span class="muted">" → "</span>
  <span class="wording prefer">
    if article is some(word) { "{word} " }
    {wording}
  </span>
}

view Offers(finding: Finding, number: Int, choice: Choice?) {
  <div class="row offers">
    for i, offer in finding.offers key i {
      is_picked = choice == :picked(i)
      <button
        class="small"
        aria-label="{offer.trim()}, match {number}"
        aria-pressed={is_picked}
        on.click={draft.toggle(finding, :picked(i))}
      >
        if is_picked { <Icon name={icons.check}/> }
        {offer}
      </button>
    }
  </div>
}

view LeftAlone(phrases: [Text]) {
  <p class="left-alone muted">
    <Icon name={icons.shield_check}/>
    <span>"Left alone as approved: {phrases.join(", ")}"</span>
  </p>
}
