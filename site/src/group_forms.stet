// The forms for a group as a whole.
import editing { Draft }
import locale
import router
import ../../src/groups { Details, Heading }
import ../../src/people
import ./forms { FormButtons, FormDialog }
import ./layout { Field }

pub view NewGroupDialog(on.close) {
  var draft = Draft<Details>.blank().preset((edit new) => {
    new.interval.set(14)
    new.zone.set(locale.zone_name() else "UTC")
  })

  <FormDialog title="Add a sibling group" on.close={on.close()}>
    <form
      edits={edit @draft}
      key={1}
      on.submit={
        id = await Server.groups.add(form)
        router.push("/groups/{id}/family")
      }
    >
      <DetailsFields details={edit @draft}/>
      <FormButtons submit="Add group" on.cancel={on.close()}/>
    </form>
  </FormDialog>
}

pub view GroupEditor(group: Heading, on.close) {
  var draft = Draft.of(group.details)

  <FormDialog title="Group settings" on.close={on.close()}>
    <form
      edits={edit @draft}
      key={group.id}
      on.submit={
        await Server.groups.change(group.id, form)
        on.close()
      }
    >
      <DetailsFields details={edit @draft}/>
      <Field
        label="Took effect on"
        hint="This dates a change to the days between visits. Earlier days keep what applied then."
        name="since"
        type="date"
        value={group.today}
        required
      />
      <FormButtons submit="Save" on.cancel={on.close()}/>
    </form>
  </FormDialog>
}

pub view HandOverDialog(group: Heading, on.close) {
  live everyone = Server.people.list()
  live caseworkers = (@everyone else []).filter(
    it => it.role is not :caregiver and not it.is_disabled and not it.is_invited
  )

  <FormDialog title="Hand over {group.details.name}" on.close={on.close()}>
    <form
      on.submit={
        await Server.groups.hand_over(group.id, form)
        router.push("/")
      }
    >
      <label>
        "New caseworker"
        <select name="caseworker_id" aria-label="New caseworker" required>
          <option value="">"Choose someone"</option>
          for person in @caseworkers {
            <option value={person.id}>"{person.name} ({person.email})"</option>
          }
        </select>
        <small>"They take {group.caseworker}'s place."</small>
      </label>
      <FormButtons submit="Hand it over" on.cancel={on.close()}/>
    </form>
  </FormDialog>
}

pub view DeleteGroupDialog(group: Heading, on.close) {
  <FormDialog title="Delete {group.details.name}?" on.close={on.close()}>
    <form
      on.submit={
        await Server.groups.delete(group.id, form)
        router.push("/")
      }
    >
      <p>"Its children, homes, plans and whole visit log go with it. This can't be undone."</p>
      <Field label="Type the group's code name" name="name" required autocomplete="off"/>
      <FormButtons submit="Delete for good" is_destructive={true} on.cancel={on.close()}/>
    </form>
  </FormDialog>
}

view DetailsFields(edit details: Draft<Details>) {
  <Field
    label="Group code name"
    hint="Don't use the family's real name."
    value={edit @details.name}
    required
    autofocus
  />
  <Field
    label="Days between visits"
    hint="How often each pair should meet: 7 is weekly, and 30 is monthly."
    type="number"
    value={edit @details.interval}
    required
  />
  <Field
    label="Time zone"
    hint="Where the children live, such as America/Chicago."
    value={edit @details.zone}
    required
  />
}
