// The first screen, which has every group that the person may see.
import icons { Icon }
import text_search
import ../../src/account
import ../../src/caseload { GroupCard }
import ./group_forms { NewGroupDialog }
import ./group_tile { GroupTile }
import ./layout { Shell }

view CaseloadScreen() at "/" in Shell {
  live groups = await Server.caseload.list()
  live is_staff = await Server.account.is_staff()
  var is_adding = false
  var search = ""
  live found = @groups.filter(group => is_match(group, @search))

  // Following every change would work out all of an admin's groups every two seconds.
  task keep_fresh {
    loop {
      await sleep(1m)
      Server.refresh()
    }
  }

  <title>"Sibling groups"</title>
  <header>
    <h1>"Your sibling groups"</h1>
    if @is_staff {
      <button class="primary" on.click={@is_adding = true}>
        <Icon name={icons.plus}/>"New group"
      </button>
    }
  </header>
  if @groups.is_empty() { <NoGroups is_staff={@is_staff}/> } else { <Totals groups={@groups}/> }
  if @groups.size > 6 or not @search.is_empty() {
    <input
      class="short-form"
      type="search"
      aria-label="Search"
      placeholder="Find a group, child or caseworker"
      value={edit @search}
    />
    if @found.is_empty() { <p class="empty">"No group matches that."</p> }
  }
  <ul class="cards">
    for group in @found { <GroupTile group={group}/> }
  </ul>
  if @is_adding { <NewGroupDialog on.close={@is_adding = false}/> }
}

fn is_match(group: GroupCard, search: Str) -> Bool {
  names = group.overview.children.map(child => child.name) + [group.name, group.caseworker]
  names.any(name => text_search.contains(name, search))
}

view Totals(groups: [GroupCard]) {
  live statuses = groups.flat_map(group => group.overview.clocks.map(clock => clock.status))

  <dl class="stats">
    <div><dt>"Pairs overdue"</dt><dd>"{@statuses.count(it => it is :overdue)}"</dd></div>
    <div><dt>"Due soon"</dt><dd>"{@statuses.count(it => it is :due_soon)}"</dd></div>
    <div><dt>"On track"</dt><dd>"{@statuses.count(it => it is :on_track)}"</dd></div>
    <div><dt>"Sharing a home"</dt><dd>"{@statuses.count(it => it is :same_home)}"</dd></div>
  </dl>
}

view NoGroups(is_staff: Bool) {
  <div class="empty">
    <Icon name={icons.users_round}/>
    <h2>"No sibling groups yet"</h2>
    if is_staff {
      <p>"Add a group for each family, and then list its homes and children."</p>
    } else {
      <p>"A group appears here once a caseworker has listed one of its children in your home."</p>
    }
  </div>
}
