// Who lives where, and what's arranged for each pair. Caregivers can read it, and the caseworker
// can change it.
import calls
import icons { Icon }
import locale
import ../../src/groups { Heading }
import ../../src/homes { ListedHome }
import ./group_forms { GroupEditor }
import ./group_layout { GroupLayout }
import ./home_forms { HomeEditor, NewHomeDialog }

view FamilyScreen(id: Text) at "/groups/{id}/family" in GroupLayout {
  live group = await Server.groups.heading(id)
  live all_homes = await Server.homes.list(id)
  var is_adding_home = false

  <section>
    <header>
      <hgroup>
        <h2>"Homes and children"</h2>
        <p>"A home's caregivers can see this group while one of its children lives there."</p>
      </hgroup>
      if @group.may_manage {
        <button on.click={@is_adding_home = true}>
          <Icon name={icons.house_plus}/>"Add a home"
        </button>
      }
    </header>
    if @all_homes.is_empty() {
      <p class="empty">"Start by adding a home, and then the children who live there."</p>
    }
    <ul class="cards">
      for home in @all_homes { <HomeCard group={@group} home={home}/> }
    </ul>
  </section>
  if @group.may_manage { <ManageSection group={@group}/> }
  if @is_adding_home {
    <NewHomeDialog group_id={id} on.close={@is_adding_home = false}/>
  }
}

view HomeCard(group: Heading, home: ListedHome) {
  live decision = calls.deciding_on(home)
  var is_editing = false

  <li class="card stack home">
    <header class="row">
      <hgroup>
        <h3>{home.details.name}</h3>
        <p>
          if home.caregivers.is_empty() {
            "No caregiver listed"
          } else {
            {locale.list(home.caregivers)}
          }
        </p>
      </hgroup>
      if group.may_manage {
        <button
          class="ghost small"
          aria-label="Edit {home.details.name}"
          on.click={@is_editing = true}
        >
          "Edit"
        </button>
      }
      if group.may_manage and home.is_unused {
        <button
          class="ghost small"
          aria-label="Remove {home.details.name}"
          on.click={await Server.homes.remove(group.id, @decision.seen)}
        >
          "Remove"
        </button>
      }
    </header>
    if @is_editing {
      <HomeEditor group_id={group.id} home={home} on.close={@is_editing = false}/>
    }
  </li>
}

view ManageSection(group: Heading) {
  var is_editing = false

  <section>
    <h2>"Manage this group"</h2>
    <div class="row">
      <button on.click={@is_editing = true}><Icon name={icons.settings_2}/>"Group settings"</button>
    </div>
  </section>
  if @is_editing {
    <GroupEditor group={group} on.close={@is_editing = false}/>
  }
}
