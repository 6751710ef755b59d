// Goes around each of a group's screens.
import icons { Icon }
import router
import widgets/tabs
import ../../src/groups
import ../../src/visits { VisitDetails }
import ./layout { Shell }
import ./visit_forms { LogVisitDialog }
import ./wording
import ../../src/pairs

table Tab  | label: Str {
  overview | "Overview"
  visits   | "Visits"
  family   | "Family"
  report   | "Report"
}

fn address(id: Str, tab: Tab) -> Href {
  if tab is :overview { "/groups/{id}" } else { "/groups/{id}/{tab.name}" }
}

pub view GroupLayout(id: Text, children: view()) at "/groups/{id}" in Shell {
  live group = await Server.groups.heading(id)
  live all_pairs = await Server.pairs.list(id)
  live tab = Tab.from_name(router.segments().get(2) else "") else Tab.overview
  var is_logging = false

  task live { await Server.follow_changes() }

  <title>{@group.details.name}</title>
  <header>
    <hgroup>
      <h1>{@group.details.name}</h1>
      <p>"Visits {wording.how_often(@group.details.interval)} · Caseworker: {@group.caseworker}"</p>
    </hgroup>
    if @group.child_count >= 2 {
      <button class="primary" on.click={@is_logging = true}>
        <Icon name={icons.notebook_pen}/>"Log a visit"
      </button>
    }
  </header>
  for pair in @all_pairs if pair.terms.is_apart and pair.share_a_home key pair.names {
    <p class="alert danger">"{pair.names} must be kept apart, but are listed in the same home."</p>
  }
  <tabs.Tabs
    id="group"
    aria-label="This group"
    items={Tab.all}
    selected={@tab}
    on.select={router.push(address(id, value))}
  >
    view label(item) { {item.label} }
  </tabs.Tabs>
  <tabs.Panel id="group" class="stack group-panel">children()</tabs.Panel>
  if @is_logging {
    <LogVisitDialog
      group_id={id}
      start={VisitDetails { date: @group.today, child_ids: [] }}
      on.close={@is_logging = false}
    />
  }
}
