// Goes around each of a group's screens.
import ../../src/groups
import ./layout { Shell }
import ./wording
import ../../src/pairs

pub view GroupLayout(id: Text, children: view()) at "/groups/{id}" in Shell {
  live group = await Server.groups.heading(id)
  live all_pairs = await Server.pairs.list(id)

  task live { await Server.follow_changes() }

  <title>{@group.details.name}</title>
  <header>
    <hgroup>
      <h1>{@group.details.name}</h1>
      <p>"Visits {wording.how_often(@group.details.interval)} · Caseworker: {@group.caseworker}"</p>
    </hgroup>
  </header>
  for pair in @all_pairs if pair.terms.is_apart and pair.share_a_home key pair.names {
    <p class="alert danger">"{pair.names} must be kept apart, but are listed in the same home."</p>
  }
  children()
}
