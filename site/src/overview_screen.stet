// A group's first screen, which says how it stands today and what to do next.
import icons { Icon }
import ../../src/overview
import ./attendance_views { AttendanceSection, LeftOutCard }
import ./clock_table { ClockTable }
import ./group_drawing { GroupDrawing }
import ./group_layout { GroupLayout }
import ./plan_list { PlanList }
import ./proposal_card { ProposalCard }
import ./wording
import ../../src/gatherings
import ../../src/groups
import ../../src/plans

view OverviewScreen(id: Text) at "/groups/{id}" in GroupLayout {
  live group = await Server.groups.heading(id)
  live planned = await Server.plans.list(id)
  live overview = await Server.overview.of_group(id)
  live proposal = await Server.gatherings.proposed(id)

  if @overview.visits_to_review > 0 {
    <p class="alert danger">
      <a href="/groups/{id}/visits">{wording.to_review(@overview.visits_to_review)}</a>
    </p>
  }
  <PlanList group={@group} planned={@planned}/>
  if @overview.clocks.is_empty() {
    <div class="empty">
      <Icon name={icons.clock}/>
      <p>"The clocks start once two children are listed."</p>
      <a class="button" href="/groups/{id}/family">"Go to homes and children"</a>
    </div>
  } else {
    <div class="columns summary">
      <div class="card stack"><GroupDrawing overview={@overview}/></div>
      <div class="stack">
        <LeftOutCard children={@overview.children}/>
        <ProposalCard group={@group} proposal={@proposal} planned={@planned}/>
      </div>
    </div>
    <section>
      <hgroup>
        <h2>"Every pair's clock"</h2>
        <p>"A visit resets a clock only if both of them were there."</p>
      </hgroup>
      <ClockTable clocks={@overview.clocks}/>
    </section>
    if @overview.children.any(child => child.gatherings > 0) {
      <AttendanceSection children={@overview.children}/>
    }
  }
}
