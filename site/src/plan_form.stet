// The form that turns a proposal into a plan.
import calls
import editing { Draft }
import widgets/toasts
import ../../src/group { Day }
import ../../src/children
import ../../src/pairs
import ../../src/plans { PlanDetails }
import ./booking_warnings { BookingWarnings }
import ./child_ticks { ChildTicks, clashes }
import ./forms { FormButtons, FormDialog }
import ./layout { Field }

pub view PlanDialog(group_id: Str, start: PlanDetails, on.close) {
  var draft = Draft<PlanDetails>.blank().preset((edit new) => new.set(start))
  live everyone = Server.children.list(group_id)
  live kept_apart = Server.pairs.kept_apart(group_id)
  live ticked: List<Text> = @draft.child_ids.value() else []

  // A child who leaves while the form is open keeps their box until it's unticked.
  live offered =
    (@everyone else []).filter(child => child.details.home_id is not none or @ticked.has(child.id))

  <FormDialog title="Plan a gathering" on.close={on.close()}>
    <form
      edits={edit @draft}
      key={group_id}
      on.submit={
        await Server.plans.add(group_id, form)
        toasts.show("It's planned, and every home can see it here.", kind: :success)
        on.close()
      }
    >
      <Field label="Day" type="date" value={edit @draft.date} required/>
      <Field
        label="Time and place"
        hint="Every caregiver in this group sees this, even if their child isn't coming."
        placeholder="2 pm at the library"
        value={edit @draft.place}
      />
      <ChildTicks legend="Who's coming?" offered={@offered} ticked={edit @draft.child_ids}/>
      for names in clashes(@kept_apart else [], @ticked) {
        <p class="alert danger" role="alert">"{names} must be kept apart."</p>
      }
      if @draft.date.value() is some(date) {
        <DraftWarnings group_id={group_id} date={date} child_ids={@ticked}/>
      }
      <FormButtons submit="Save plan" on.cancel={on.close()}/>
    </form>
  </FormDialog>
}

view DraftWarnings(group_id: Str, date: Day, child_ids: List<Text>) {
  live found = Server.plans.warnings(group_id, date, child_ids)

  // Without this, the dialog would shrink and grow at each tick, and move the next box.
  live shown = calls.keep_previous(@found)

  <div class="draft-warnings" role="status" aria-busy={@shown.is_stale and @found.failure is none}>
    if @found.failure is not none {
      <small>"We couldn't check whether a caregiver is booked twice."</small>
    } else if @shown.value is some(warnings) {
      <BookingWarnings warnings={warnings}/>
    }
  </div>
}
