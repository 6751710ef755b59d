// The forms that add a child, correct one and record a move.
import calls { Seen }
import editing { Draft }
import ../../src/children { ListedChild }
import ../../src/groups { Heading }
import ../../src/homes { ListedHome }
import ./forms { FormButtons, FormDialog }
import ./layout { Field }

const no_home = "No home: left the group"

pub view NewChildDialog(group: Heading, home: ListedHome, on.close) {
  <FormDialog title="New child at {home.details.name}" on.close={on.close()}>
    <form
      on.submit={
        _ = await Server.children.add(group.id, home.id, form)
        on.close()
      }
    >
      <Field
        label="Code name"
        hint="Don't use the child's real name."
        name="name"
        required
        autofocus
        autocomplete="off"
      />
      <Field
        label="Living there since"
        hint="Gatherings before this day don't count as missed."
        name="since"
        type="date"
        required
      />
      <FormButtons submit="Save" on.cancel={on.close()}/>
    </form>
  </FormDialog>
}

pub view ChildEditor(group: Heading, child: ListedChild, all_homes: [ListedHome], on.close) {
  var draft = Draft.of(child.details)

  <FormDialog title="Correct {child.details.name}'s details" on.close={on.close()}>
    <form
      edits={edit @draft}
      key={child.id}
      on.submit={
        await Server.children.correct(group.id, child.id, form)
        on.close()
      }
    >
      <Field label="Code name" value={edit @draft.name} required autofocus autocomplete="off"/>
      <label>
        "Home"
        <select aria-label="Home" value={edit @draft.home_id}>
          for home in all_homes { <option value={home.id}>{home.details.name}</option> }
          if child.details.home_id is none { <option value="">{no_home}</option> }
        </select>
        <small>
          "This is for a mistake. If they've moved or left, use Move, which keeps their history."
        </small>
      </label>
      <Field label="Since" type="date" value={edit @draft.since} required/>
      <FormButtons submit="Save" on.cancel={on.close()}/>
    </form>
  </FormDialog>
}

pub view MoveDialog(group: Heading, child: ListedChild, all_homes: [ListedHome], on.close) {
  live decision = calls.deciding_on(child)

  <FormDialog title="Record {child.details.name}'s move" on.close={on.close()}>
    <form
      on.submit={
        await Server.children.move(group.id, @decision.seen, form)
        on.close()
      }
    >
      <label>
        "Moved to"
        <select aria-label="Moved to" name="home_id" autofocus>
          for home in all_homes if home.id != child.details.home_id {
            <option value={home.id}>{home.details.name}</option>
          }
          if child.details.home_id is not none { <option value="">{no_home}</option> }
        </select>
        <small>"A home that has none of these children left no longer sees this group."</small>
      </label>
      <Field label="Moved on" name="since" type="date" value={group.today} required/>
      <FormButtons submit="Record move" on.cancel={on.close()}/>
    </form>
  </FormDialog>
}
