// A card for each home, with the children who live there.
import avatar { Avatar }
import calls
import icons { Icon }
import locale
import ../../src/children { ListedChild }
import ../../src/groups { Heading }
import ../../src/homes { ListedHome }
import ./child_forms { ChildEditor, MoveDialog, NewChildDialog }
import ./home_forms { HomeEditor }

type ChildForm = correct | move

pub view HomeCards(group: Heading, all_homes: [ListedHome], everyone: [ListedChild]) {
  live departed = everyone.filter(child => child.details.home_id is none)

  // A form isn't in its child's row, which someone else's move would replace.
  var open: (Text, ChildForm)? = none

  <ul class="cards">
    for home in all_homes {
      <HomeCard group={group} home={home}>
        for child in everyone if child.details.home_id == home.id {
          <ChildRow group={group} child={child} on.open={@open = (child.id, value)}/>
        }
      </HomeCard>
    }
    if not @departed.is_empty() {
      <li class="card stack home departed">
        <hgroup><h3>"Left the group"</h3><p>"Their clocks have stopped."</p></hgroup>
        <ul class="list">
          for child in @departed {
            <ChildRow group={group} child={child} on.open={@open = (child.id, value)}/>
          }
        </ul>
      </li>
    }
  </ul>

  (id, chosen) = @open else return
  child = everyone.first_where(it => it.id == id) else return

  match chosen {
    :correct => <ChildEditor
      group={group}
      child={child}
      all_homes={all_homes}
      on.close={@open = none}
    />
    :move => <MoveDialog group={group} child={child} all_homes={all_homes} on.close={@open = none}/>
  }
}

view HomeCard(group: Heading, home: ListedHome, children: view()) {
  live decision = calls.deciding_on(home)
  var is_editing = false
  var is_adding = false

  <li class="card stack home">
    <header class="row">
      <hgroup>
        <h3>{home.details.name}</h3>
        <p>
          if home.caregivers.is_empty() {
            "No caregiver listed"
          } else {
            {locale.list(home.caregivers)}
          }
        </p>
      </hgroup>
      if group.may_manage {
        <button
          class="ghost small"
          aria-label="Edit {home.details.name}"
          on.click={@is_editing = true}
        >
          "Edit"
        </button>
      }
      if group.may_manage and home.is_unused {
        <button
          class="ghost small"
          aria-label="Remove {home.details.name}"
          on.click={await Server.homes.remove(group.id, @decision.seen)}
        >
          "Remove"
        </button>
      }
    </header>
    <ul class="list">children()</ul>
    if group.may_manage {
      <button
        class="ghost add-child"
        aria-label="Add a child to {home.details.name}"
        on.click={@is_adding = true}
      >
        <Icon name={icons.plus}/>"Add a child"
      </button>
    }
    if @is_adding {
      <NewChildDialog group={group} home={home} on.close={@is_adding = false}/>
    }
    if @is_editing {
      <HomeEditor group_id={group.id} home={home} on.close={@is_editing = false}/>
    }
  </li>
}

view ChildRow(group: Heading, child: ListedChild, on.open: ChildForm) {
  live name = child.details.name

  <li>
    <Avatar name={@name}/>
    <div><b>{@name}</b><small>"Since {locale.date(child.details.since)}"</small></div>
    if group.may_manage {
      <button class="ghost small" aria-label="Move {@name}" on.click={on.open(:move)}>
        "Move"
      </button>
      <button class="ghost small" aria-label="Edit {@name}" on.click={on.open(:correct)}>
        "Edit"
      </button>
    }
  </li>
}
