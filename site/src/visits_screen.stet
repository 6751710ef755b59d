// A group's visit log.
import calls
import locale
import extra/data_table/pagination { Pagination }
import widgets/dialog
import ../../src/visits { ListedVisit }
import ./date_tile { DateTile }
import ./group_layout { GroupLayout }
import ./visit_forms { VisitEditor }

const page_size = 20

view VisitsScreen(id: Text, edit page: Int = 1) at "/groups/{id}/visits" in GroupLayout {
  live logged = await Server.visits.list(id)
  live page_count = max(1, @logged.size.ceil_div(page_size))
  live shown_page = @page.clamp(1, @page_count)
  live first = (@shown_page - 1) * page_size

  // The form isn't in its visit's row, which a new visit can push to the next page.
  var editing_id: Text? = none

  if @logged.is_empty() {
    <p class="empty">"No visits have been logged yet. Earlier ones can be logged too."</p>
  }
  <ul class="list dated visits">
    for visit in @logged[@first..min(@first + page_size, @logged.size)] {
      <VisitRow group_id={id} visit={visit} on.correct={@editing_id = visit.id}/>
    }
  </ul>
  if @page_count > 1 {
    <Pagination page={@shown_page} page_count={@page_count} on.change={@page = value}/>
  }
  if @logged.first_where(visit => @editing_id == visit.id) is some(visit) {
    <VisitEditor group_id={id} visit={visit} on.close={@editing_id = none}/>
  }
}

view VisitRow(group_id: Str, visit: ListedVisit, on.correct) {
  live decision = calls.deciding_on(visit)
  live day = locale.date(visit.details.date)

  action remove() {
    skip if running

    question = "Remove the visit of {@day}?"
    detail = "The clocks will run as if it never happened."
    if await dialog.confirm(question, detail, accept: "Remove visit", is_destructive: true) {
      await Server.visits.remove(group_id, @decision.seen)
    }
  }

  <li tabindex="-1">
    <DateTile date={visit.details.date}/>
    <div class="stack">
      <b>{locale.list(visit.children)}</b>
      if not visit.details.note.is_blank() { <p>{visit.details.note}</p> }
      <small>"{@day} · Logged by {visit.logged_by}"</small>
      for names in visit.contacts {
        <span class="status" class.danger={visit.needs_review}>
          "{names} met, though kept apart"
          if not visit.needs_review { " (reviewed)" }
        </span>
      }
    </div>
    if visit.may_change {
      <span class="row">
        if visit.needs_review {
          <button
            class="small"
            on.click={await Server.visits.mark_reviewed(group_id, @decision.seen)}
          >
            "Mark reviewed"
          </button>
        }
        <button class="ghost small" aria-label="Correct {@day}" on.click={on.correct()}>
          "Correct"
        </button>
        <button class="ghost small" aria-label="Remove {@day}" on.click={remove()}>"Remove"</button>
      </span>
    }
  </li>
}
