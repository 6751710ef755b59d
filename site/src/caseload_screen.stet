// The first screen, which has every group that the person may see.
import icons { Icon }
import ../../src/account
import ../../src/caseload
import ./group_forms { NewGroupDialog }
import ./layout { Shell }

view CaseloadScreen() at "/" in Shell {
  live groups = await Server.caseload.list()
  live is_staff = await Server.account.is_staff()
  var is_adding = false

  <title>"Sibling groups"</title>
  <header>
    <h1>"Your sibling groups"</h1>
    if @is_staff {
      <button class="primary" on.click={@is_adding = true}>
        <Icon name={icons.plus}/>"New group"
      </button>
    }
  </header>
  if @groups.is_empty() { <NoGroups is_staff={@is_staff}/> }
  <ul class="list">
    for group in @groups {
      <li><h2><a href="/groups/{group.id}">{group.name}</a></h2></li>
    }
  </ul>
  if @is_adding { <NewGroupDialog on.close={@is_adding = false}/> }
}

view NoGroups(is_staff: Bool) {
  <div class="empty">
    <Icon name={icons.users_round}/>
    <h2>"No sibling groups yet"</h2>
    if is_staff {
      <p>"Add a group for each family, and then list its homes and children."</p>
    } else {
      <p>"A group appears here once a caseworker has listed one of its children in your home."</p>
    }
  </div>
}
