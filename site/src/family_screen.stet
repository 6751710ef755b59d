// Who lives where, and what's arranged for each pair. Caregivers can read it, and the caseworker
// can change it.
import calls
import icons { Icon }
import ../../src/changes
import ../../src/groups { Heading }
import ../../src/homes { ListedHome }
import ./change_list { ChangesSection }
import ./group_forms { DeleteGroupDialog, GroupEditor, HandOverDialog }
import ./group_layout { GroupLayout }
import ./home_cards { HomeCards }
import ./home_forms { HomeEditor, NewHomeDialog }
import ../../src/children
import ./pair_terms { PairsSection }
import ../../src/pairs

view FamilyScreen(id: Text) at "/groups/{id}/family" in GroupLayout {
  live group = await Server.groups.heading(id)
  live all_homes = await Server.homes.list(id)
  live everyone = await Server.children.list(id)
  live all_pairs = await Server.pairs.list(id)
  live all_changes = await Server.changes.list(id)
  var is_adding_home = false

  <section>
    <header>
      <hgroup>
        <h2>"Homes and children"</h2>
        <p>"A home's caregivers can see this group while one of its children lives there."</p>
      </hgroup>
      if @group.may_manage {
        <button on.click={@is_adding_home = true}>
          <Icon name={icons.house_plus}/>"Add a home"
        </button>
      }
    </header>
    if @all_homes.is_empty() {
      <p class="empty">"Start by adding a home, and then the children who live there."</p>
    }
    <HomeCards group={@group} all_homes={@all_homes} everyone={@everyone}/>
  </section>
  if not @all_pairs.is_empty() { <PairsSection group={@group} all_pairs={@all_pairs}/> }
  if not @all_changes.is_empty() {
    <ChangesSection group_id={id} all_changes={@all_changes}/>
  }
  if @group.may_manage { <ManageSection group={@group}/> }
  if @is_adding_home {
    <NewHomeDialog group_id={id} on.close={@is_adding_home = false}/>
  }
}

type GroupDialog = settings | hand_over | delete

view ManageSection(group: Heading) {
  var open: GroupDialog? = none

  <section>
    <h2>"Manage this group"</h2>
    <div class="row">
      <button on.click={@open = :settings}><Icon name={icons.settings_2}/>"Group settings"</button>
      <button on.click={@open = :hand_over}>
        <Icon name={icons.arrow_right_left}/>"Hand over"
      </button>
      <button class="ghost end" on.click={@open = :delete}>
        <Icon name={icons.trash}/>"Delete group"
      </button>
    </div>
  </section>

  chosen = @open else return

  match chosen {
    :settings => <GroupEditor group={group} on.close={@open = none}/>
    :hand_over => <HandOverDialog group={group} on.close={@open = none}/>
    :delete => <DeleteGroupDialog group={group} on.close={@open = none}/>
  }
}
