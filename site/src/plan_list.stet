// The gatherings that are planned.
import locale
import widgets/dialog
import ../../src/groups { Heading }
import ../../src/plans { ListedPlan }
import ../../src/visits { VisitDetails }
import ./booking_warnings { BookingWarnings }
import ./date_tile { DateTile }
import ./visit_forms { LogVisitDialog }
import ./wording

pub view PlanList(group: Heading, planned: [ListedPlan]) {
  // The form isn't in its plan's row, which goes if another home logs the gathering first.
  var logging: VisitDetails? = none

  if not planned.is_empty() {
    <ul class="list card dated plans" aria-label="Planned gatherings">
      for plan in planned {
        <PlanRow group={group} plan={plan} on.log={@logging = value}/>
      }
    </ul>
  }
  if @logging is some(start) {
    <LogVisitDialog group_id={group.id} start={start} on.close={@logging = none}/>
  }
}

view PlanRow(group: Heading, plan: ListedPlan, on.log: VisitDetails) {
  live date = plan.details.date
  live day = wording.weekday_and_date(@date)
  live is_standing = plan.status is :standing

  action call_off() {
    skip if running

    question = "Call off the gathering on {@day}?"
    detail = "The other homes will see that here, but won't get a message."
    if await dialog.confirm(
      question,
      detail,
      accept: "Call it off",
      decline: "Keep it",
      is_destructive: true,
    ) {
      await Server.plans.call_off(group.id, plan.id)
    }
  }

  <li tabindex="-1" class.is-off={not @is_standing}>
    <DateTile date={@date}/>
    <div class="stack">
      <b>{locale.list(plan.children)}</b>
      <p>
        {@day}
        if not plan.details.place.is_blank() { " · {plan.details.place}" }
      </p>
      match plan.status {
        :standing => <small>"Planned by {plan.planned_by}"</small>
        :called_off => <span class="status warning">"Called off"</span>
        :has_pair_kept_apart => <span class="status danger">
          "Called off, since two of them must be kept apart"
        </span>
        :has_child_who_left => <span class="status warning">
          "Called off, since a child has left the group"
        </span>
      }
      for at, names in plan.already_logged key at {
        <span class="status warning">
          "{locale.list(names)}'s visit is already logged for today."
        </span>
      }
      if plan.more_logged > 0 { <small>"And {plan.more_logged} more, under Visits."</small> }
      <BookingWarnings warnings={plan.warnings}/>
    </div>
    <span class="row">
      if @is_standing and @date <= group.today {
        <button on.click={on.log(VisitDetails { date: @date, child_ids: plan.details.child_ids })}>
          "Log who came"
        </button>
      }
      if @is_standing and plan.may_call_off {
        <button class="ghost" aria-label="Call off {@day}" on.click={call_off()}>"Call off"</button>
      }
    </span>
  </li>
}
