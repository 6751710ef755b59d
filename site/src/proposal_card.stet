// The gathering that the app proposes.
import avatar { Avatar }
import icons { Icon }
import locale
import ../../src/groups { Heading }
import ../../src/plans { ListedPlan, PlanDetails }
import ../../src/proposal_reply { ShownProposal }
import ./plan_form { PlanDialog }
import ./wording

pub view ProposalCard(group: Heading, proposal: ShownProposal?, planned: [ListedPlan]) {
  <div class="card stack proposal">
    <p class="eyebrow"><Icon name={icons.calendar_heart}/>"Proposed gathering"</p>
    if proposal is some(found) {
      <ProposalDetails proposal={found}/>
      <PlanButton group={group} proposal={found} planned={planned}/>
    } else {
      <h2>"None is needed"</h2>
      <p>"Every pair either shares a home or is kept apart."</p>
    }
  </div>
}

view ProposalDetails(proposal: ShownProposal) {
  <h2>"Bring {proposal.around.names} together"</h2>
  <p>{reason(proposal)}</p>
  <ul class="row guests" aria-label="Who would come">
    for name in proposal.children {
      <li><Avatar name={name} aria-hidden="true"/><b>{name}</b></li>
    }
  </ul>
  for child in proposal.kept_away {
    <p class="muted">
      "Without {child.name}, who is kept apart from {locale.list(child.apart_from)}."
    </p>
  }
}

view PlanButton(group: Heading, proposal: ShownProposal, planned: [ListedPlan]) {
  var is_planning = false
  live for_this_pair = planned.first_where(plan => {
    plan.status is :standing
      and plan.details.date >= group.today
      and plan.details.child_ids.has(proposal.around.pair.first_id)
      and plan.details.child_ids.has(proposal.around.pair.second_id)
  })

  <div class="row next-step">
    <button on.click={@is_planning = true}>
      <Icon name={icons.calendar_plus}/>
      if @for_this_pair is none { "Plan this gathering" } else { "Plan another" }
    </button>
    if @for_this_pair is some(plan) {
      <span class="status success">
        "They meet on {wording.weekday_and_date(plan.details.date)}"
      </span>
    }
  </div>
  if @is_planning {
    <PlanDialog
      group_id={group.id}
      start={PlanDetails { date: proposal.date, child_ids: proposal.child_ids }}
      on.close={@is_planning = false}
    />
  }
}

fn reason(proposal: ShownProposal) -> Text {
  day = wording.weekday_and_date(proposal.date)
  match proposal.overdue_count {
    0 => "Nobody is overdue, and they're due next. Meeting on {day} would keep them on time."
    1 => "They're the only overdue pair. They could meet on {day}."
    count if count == proposal.caught_up_count =>
      "They're the most overdue. Meeting on {day} would catch up every overdue pair."
    count => "They're the most overdue. Meeting on {day} would catch up {proposal.caught_up_count} of the {count} overdue pairs."
  }
}
