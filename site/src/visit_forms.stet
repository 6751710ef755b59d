// The forms that log a visit and correct one.
import editing { Draft }
import widgets/toasts
import ../../src/children
import ../../src/pairs
import ../../src/visits { ListedVisit, VisitDetails }
import ./child_ticks { ChildTicks, clashes }
import ./forms { FormButtons, FormDialog }
import ./layout { Field }

pub view LogVisitDialog(group_id: Str, start: VisitDetails, on.close) {
  var draft = Draft<VisitDetails>.blank().preset((edit new) => new.set(start))

  <FormDialog title="New visit" on.close={on.close()}>
    <form
      edits={edit @draft}
      key={group_id}
      on.submit={
        await Server.visits.log(group_id, form)
        toasts.show("The visit is logged.", kind: :success)
        on.close()
      }
    >
      <VisitFields group_id={group_id} visit={edit @draft}/>
      <FormButtons submit="Save visit" on.cancel={on.close()}/>
    </form>
  </FormDialog>
}

pub view VisitEditor(group_id: Str, visit: ListedVisit, on.close) {
  var draft = Draft.of(visit.details)

  <FormDialog title="Correct this visit" on.close={on.close()}>
    <form
      edits={edit @draft}
      key={visit.id}
      on.submit={
        await Server.visits.correct(group_id, visit.id, form)
        on.close()
      }
    >
      <VisitFields group_id={group_id} visit={edit @draft} saved={visit.details}/>
      <FormButtons submit="Save visit" on.cancel={on.close()}/>
    </form>
  </FormDialog>
}

view VisitFields(group_id: Str, edit visit: Draft<VisitDetails>, saved: read VisitDetails? = none) {
  live everyone = Server.children.list(group_id)
  live kept_apart = Server.pairs.kept_apart(group_id)
  live ticked: List<Text> = @visit.child_ids.value() else []

  // A correction is flagged only if it changes the day or the children.
  live is_as_saved = saved is some(it)
    and @visit.date.value() == it.date
    and @ticked.sorted() == it.child_ids.sorted()
  live contacts: List<Text> = if @is_as_saved { [] } else { clashes(@kept_apart else [], @ticked) }

  <Field label="Day of the visit" type="date" value={edit @visit.date} required/>
  <ChildTicks legend="Who came?" offered={@everyone else []} ticked={edit @visit.child_ids}/>
  <fieldset name="confirms_contact" class="alert danger" hidden={@contacts.is_empty()}>
    if not @contacts.is_empty() {
      <label key={@contacts.join("; ")}>
        <input type="checkbox" name="confirms_contact" aria-label="They did meet"/>
        <span>
          <b>"{@contacts.join("; ")} must be kept apart."</b>
          " Tick this if they did meet, and the visit will be flagged for the caseworker."
        </span>
      </label>
    }
  </fieldset>
  <label>
    "Note (optional)"
    <textarea aria-label="Note" value={edit @visit.note}></textarea>
    <small>"Everyone in this group can read it, so use code names."</small>
  </label>
}
