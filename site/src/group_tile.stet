// One group on the first screen.
import icons { Icon }
import ../../src/caseload { GroupCard }
import ../../src/overview { ShownClock }
import ./attendance_views
import ./group_drawing { GroupDrawing }
import ./wording

pub view GroupTile(group: GroupCard) {
  live children = group.overview.children

  <li class="card stack tile">
    <div class="row top">
      <div class="stack">
        <h2><a href="/groups/{group.id}">{group.name}</a></h2>
        <small class="muted">
          "{@children.size.with_noun("child", "children")} · {group.caseworker}"
        </small>
        <OverdueBadge clocks={group.overview.clocks}/>
      </div>
      <GroupDrawing overview={group.overview} is_small={true}/>
    </div>
    if group.overview.clocks.first() is some(clock) and clock.timing is not none {
      <p><Icon name={icons.clock}/>"{clock.names}: {wording.clock_text(clock)}"</p>
    }
    if @children.any(child => child.is_most_left_out) {
      <p class="left-out">
        <Icon name={icons.user_round_search}/>{attendance_views.headline(@children)}
      </p>
    }
    if group.next_plan is some(day) {
      <p><Icon name={icons.calendar_heart}/>"Gathering on {wording.weekday_and_date(day)}"</p>
    }
    if group.overview.visits_to_review > 0 {
      <p class="danger">
        <Icon name={icons.flag}/>
        {wording.to_review(group.overview.visits_to_review)}
      </p>
    }
  </li>
}

view OverdueBadge(clocks: [ShownClock]) {
  overdue = clocks.count(clock => clock.status is :overdue)

  if clocks.is_empty() {
    <span class="badge">"No pairs"</span>
  } else if overdue == 0 {
    <span class="badge success">"Nobody overdue"</span>
  } else {
    <span class="badge danger">"{overdue.with_noun("pair", "pairs")} overdue"</span>
  }
}
