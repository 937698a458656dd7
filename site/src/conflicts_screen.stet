// Shows editors where the word list works against itself.
import icons { Icon }
import widgets/dialog
import ../../share/checker { Checker }
import ../../share/conflicts { Blocked, Trip }
import ../../share/tokens
import ../../share/word_list { Phrase, Rule, WordList }
import ../../src/exceptions
import ../../src/review
import ../../src/rules
import ./layout { Empty, Heading, Recommended, Shell }
import ./rule_forms { EditRuleDialog }

view ConflictsScreen() at "/conflicts" in Shell {
  live found = await Server.review.rule_conflicts()
  live all_rules = await Server.rules.list()
  live checker = Checker(WordList { rules: @all_rules, exceptions: [] })
  var editing_id: Text? = none

  <main class="flow reading">
    <Heading title="Conflicts" about="Places where the word list works against itself."/>
    if @found.count() == 0 {
      <Empty icon={icons.circle_check} title="The rules agree">
        <p>"No rule's recommended wording trips another rule."</p>
      </Empty>
    }
    <div class="stack" tabindex="-1">
      for trip in @found.trips key "{trip.rule.id} {trip.wording}" {
        <TripCard trip={trip} checker={@checker} on.change={@editing_id = value}/>
      }
      for blocked in @found.blocked key blocked.rule.id {
        <BlockedCard blocked={blocked} on.change={@editing_id = value}/>
      }
    </div>
    if @all_rules.first_where(it => it.id == @editing_id) is some(rule) {
      <EditRuleDialog rule={rule} key={rule.id} on.close={@editing_id = none}/>
    }
  </main>
}

view TripCard(trip: Trip, checker: Checker, on.change: Text) {
  // If the whole wording is another rule's, then an exception for it would switch that rule off.
  live may_allow = trip.tripped.all(
    other => tokens.phrase_key(other.advice.avoid) != tokens.phrase_key(trip.wording)
  )

  fn allow(phrase: Phrase) {
    warnings = checker.rules_containing(phrase)
      .map(rule => "This would switch off the rule for “{rule.advice.avoid}”.")

    if not warnings.is_empty() {
      is_sure = await dialog.confirm(
        "Allow “{phrase}” as an exception?",
        detail: warnings.join(" "),
        accept: "Allow it anyway",
      )

      if not is_sure { return }
    }

    await Server.exceptions.add(phrase)
  }

  <article class="card stack">
    <hgroup>
      <h2>"“{trip.wording}” is recommended, and then flagged"</h2>
      if trip.waits {
        <p>"A writer who takes the advice is next asked to decide about it."</p>
      } else {
        <p>"A writer who takes the advice is next told to write “{trip.becomes}”."</p>
      }
    </hgroup>
    <ul>
      <RuleLine label="This rule" rule={trip.rule} on.change={on.change(value)}/>
      for other in trip.tripped {
        <RuleLine label="trips" rule={other} on.change={on.change(value)}/>
      }
    </ul>
    if @may_allow {
      <div>
        <button
          class="small"
          on.click={await allow(trip.wording)}
          aria-label="Allow it as an exception: {trip.wording}"
        >
          <Icon name={icons.shield_check}/>"Allow it as an exception"
        </button>
      </div>
    }
  </article>
}

view BlockedCard(blocked: Blocked, on.change: Text) {
  <article class="card stack">
    <hgroup>
      <h2>"“{blocked.rule.advice.avoid}” is never flagged"</h2>
      <p>
        "It has “{blocked.exceptions.join("” and “")}” in it, which the "
        <a href="/exceptions">"exceptions"</a>
        " protect."
      </p>
    </hgroup>
    <ul><RuleLine label="This rule" rule={blocked.rule} on.change={on.change(value)}/></ul>
  </article>
}

view RuleLine(label: Str, rule: Rule, on.change: Text) {
  <li>
    <span class="muted">{label}</span>
    <span class="advice">
      <span class="wording avoid">{rule.advice.avoid}</span>
      <span class="muted">" → "</span>
      <Recommended advice={rule.advice}/>
    </span>
    <button class="ghost small" aria-label="Edit {rule.advice.avoid}" on.click={on.change(rule.id)}>
      <Icon name={icons.pencil}/><span class="wide-only">"Edit"</span>
    </button>
  </li>
}
