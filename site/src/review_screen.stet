// Where editors approve or decline the exceptions that writers have proposed.
import calls
import icons { Icon }
import ../../share/checker { Checker }
import ../../share/effects { Effect }
import ../../share/word_list { Remark, Rule }
import ../../src/checking
import ../../src/proposals { Proposal }
import ./layout { Empty, Heading, Shell }
import ./proposals_screen { Byline, ProposalRow }

view ReviewScreen() at "/review" in Shell {
  live queue = await Server.proposals.queue()
  live list = await Server.checking.current_list()
  live checker = Checker(@list)

  <main class="flow reading">
    <Heading
      title="Review"
      about="False alarms that writers have reported. None changes a check until you approve it."
    />
    <div class="stack" tabindex="-1">
      if @queue.waiting.is_empty() {
        <Empty icon={icons.inbox} title="Nothing is waiting">
          <p>"New proposals appear here as they're sent."</p>
        </Empty>
      }
      for proposal in @queue.waiting {
        <ProposalCard
          proposal={proposal}
          effect={effects.of(@checker, proposal.phrase)}
          blocked={@checker.rules_containing(proposal.phrase)}
        />
      }
    </div>
    if not @queue.recently_decided.is_empty() {
      <section>
        <h2>"Recently decided"</h2>
        <ul class="list">
          for proposal in @queue.recently_decided { <ProposalRow proposal={proposal}/> }
        </ul>
      </section>
    }
  </main>
}

// `effect` is what the checker makes of the phrase today, and `blocked` has the rules that
// approving it would switch off.
view ProposalCard(proposal: Proposal, effect: Effect, blocked: [Rule]) {
  <article class="card stack">
    <div>
      <h2>{proposal.phrase}</h2>
      <Byline who="Proposed by {proposal.writer}" at={proposal.proposed_at} remark={proposal.note}/>
    </div>
    <div class="effect">
      "Reported against “{proposal.wording}”. "
      if effect.waits {
        "Today it waits for the writer. Until she decides, the copy has "
        <span class="wording avoid">{effect.becomes}</span>
      } else if effect.becomes == proposal.phrase {
        "No rule alters it any more."
      } else {
        "Today it's corrected to " <span class="wording avoid">{effect.becomes}</span>
      }
    </div>
    for rule in blocked {
      <div class="alert warning">
        "Approving this would switch off the rule for “{rule.advice.avoid}”."
      </div>
    }
    <DecisionButtons proposal={proposal}/>
  </article>
}

// This isn't a form, so that Enter in the reply can't approve what the editor meant to decline.
view DecisionButtons(proposal: Proposal) {
  live decision = calls.deciding_on(proposal)
  var reply = ""

  fn decide(verdict: proposals.Verdict) {
    remark = Remark.of(@reply) else fail calls.invalid("Keep your reply to 300 characters.")
    await Server.proposals.decide(@decision.seen, verdict, remark)
  }

  <div class="row">
    <input
      aria-label="Reply about {proposal.phrase}"
      placeholder="Reply to {proposal.writer} (optional)"
      value={edit @reply}
    />
    <button aria-label="Decline {proposal.phrase}" on.click={await decide(:declined)}>
      "Decline"
    </button>
    <button
      class="primary"
      aria-label="Approve {proposal.phrase}"
      on.click={await decide(:approved)}
    >
      <Icon name={icons.check}/>"Approve"
    </button>
  </div>
}
