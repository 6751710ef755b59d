// Goes around each of a group's screens.
import ../../src/groups
import ./layout { Shell }
import ./wording

pub view GroupLayout(id: Text, children: view()) at "/groups/{id}" in Shell {
  live group = await Server.groups.heading(id)

  task live { await Server.follow_changes() }

  <title>{@group.details.name}</title>
  <header>
    <hgroup>
      <h1>{@group.details.name}</h1>
      <p>"Visits {wording.how_often(@group.details.interval)} · Caseworker: {@group.caseworker}"</p>
    </hgroup>
  </header>
  children()
}
