// A writer's own proposals, and what became of them.
import calls
import icons
import widgets/relative_time { RelativeTime }
import ../../src/proposals { Proposal }
import ./layout { Empty, Heading, Shell }

view ProposalsScreen() at "/proposals" in Shell {
  live mine = await Server.proposals.mine()

  <main class="flow reading">
    <Heading title="My proposals" about="Only you and the editors can see these."/>
    if @mine.is_empty() {
      <Empty icon={icons.flag} title="You haven't proposed anything">
        <p>"When a match is wrong, as inside a name, press “False alarm” on its note."</p>
      </Empty>
    } else {
      <ul class="list" tabindex="-1">
        for proposal in @mine {
          <ProposalRow proposal={proposal}>
            if proposal.decision is none { <WithdrawButton proposal={proposal}/> }
          </ProposalRow>
        }
      </ul>
    }
  </main>
}

view WithdrawButton(proposal: Proposal) {
  live decision = calls.deciding_on(proposal)

  <button
    class="small"
    aria-label="Withdraw {proposal.phrase}"
    on.click={await Server.proposals.withdraw(@decision.seen)}
  >
    "Withdraw"
  </button>
}

// The children are its buttons.
pub view ProposalRow(proposal: Proposal, children: view()) {
  <li class="proposal">
    <div>
      <p class="wording">{proposal.phrase}</p>
      <Byline who="Proposed by {proposal.writer}" at={proposal.proposed_at} remark={proposal.note}/>
      if proposal.decision is some(decision) {
        <Byline who="Decided by {decision.editor}" at={decision.at} remark={decision.reply}/>
      }
    </div>
    children()
    match proposal.decision?.verdict {
      none => <span class="badge warning">"Waiting"</span>
      some(:approved) if proposal.is_in_force => <span class="badge success">"Approved"</span>
      some(:approved) => <span class="badge">"Approved, since removed"</span>
      some(:declined) => <span class="badge danger">"Declined"</span>
    }
  </li>
}

pub view Byline(who: Str, at: Moment, remark: Str) {
  <p class="byline muted">
    "{who}, " <RelativeTime at={at} is_past={true}/>
    if not remark.is_empty() { ": " <q>{remark}</q> }
  </p>
}
