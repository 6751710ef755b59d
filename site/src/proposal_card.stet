// The gathering that the app proposes.
import avatar { Avatar }
import icons { Icon }
import locale
import ../../src/gatherings { ShownProposal }
import ./wording

pub view ProposalCard(proposal: ShownProposal?) {
  <div class="card stack proposal">
    <p class="eyebrow"><Icon name={icons.calendar_heart}/>"Proposed gathering"</p>
    if proposal is some(found) {
      <ProposalDetails proposal={found}/>
    } else {
      <h2>"None is needed"</h2>
      <p>"Every pair either shares a home or is kept apart."</p>
    }
  </div>
}

view ProposalDetails(proposal: ShownProposal) {
  <h2>"Bring {proposal.around.names} together"</h2>
  <p>{reason(proposal)}</p>
  <ul class="row guests" aria-label="Who would come">
    for name in proposal.children {
      <li><Avatar name={name} aria-hidden="true"/><b>{name}</b></li>
    }
  </ul>
  for child in proposal.kept_away {
    <p class="muted">
      "Without {child.name}, who is kept apart from {locale.list(child.apart_from)}."
    </p>
  }
}

fn reason(proposal: ShownProposal) -> Text {
  day = wording.weekday_and_date(proposal.date)
  match proposal.overdue_count {
    0 => "Nobody is overdue, and they're due next. Meeting on {day} would keep them on time."
    1 => "They're the only overdue pair. They could meet on {day}."
    count => "They're the most overdue. Meeting on {day} would catch up {proposal.caught_up_count} of the {count} overdue pairs."
  }
}
