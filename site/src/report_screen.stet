// A review period's report, to read or to print.
import fields
import icons { Icon }
import locale
import time { Date }
import extra/data_table
import ../../share/period { Period }
import ../../src/groups
import ../../src/report { ChildRecord }
import ./attendance_views
import ./group_layout { GroupLayout }
import ./layout { Field }
import ./pair_records { PairRecords }
import ./wording

view ReportScreen(
  id: Text,
  edit first: Date? = none,
  edit last: Date? = none,
) at "/groups/{id}/report" in GroupLayout {
  live group = await Server.groups.heading(id)
  live shown = await Server.report.of_group(id, period_from(@first, @last))

  // The server checks it too, but its refusal would take the place of the whole screen.
  fn choose(chosen: Period) {
    chosen.check(@group.today)
    (@first, @last) = (chosen.first, chosen.last)
  }

  <form class="period-form" key={@shown.period} on.submit={choose(form)}>
    <Field label="First day" name="first" type="date" value={@shown.period.first} required/>
    <Field label="Last day" name="last" type="date" value={@shown.period.last} required/>
    <div class="row">
      <button>"Show report"</button>
      <button type="button" class="ghost" on.click={Window.print()}>
        <Icon name={icons.printer}/>"Print"
      </button>
    </div>
  </form>
  <hgroup class="report-title">
    <h2>"Report for {wording.span(@shown.period)}"</h2>
    <p>"{wording.days(@shown.period.size())} · Prepared on {locale.date(@group.today)}"</p>
  </hgroup>
  if @shown.children.is_empty() {
    <p class="empty">"No children were in the group then."</p>
  } else {
    <PairRecords records={@shown.pairs} period={@shown.period}/>
    <ChildRecords records={@shown.children}/>
  }
}

fn period_from(first: Date?, last: Date?) -> Period? { Period { first: try first, last: try last } }

data ChildRow {
  id: Text,
  name: Text,
  came: Int,
  missed: Text,
  kept_away: Int,
  is_most_left_out: Bool,
}

ChildRow is fields.Fields

fn row_for(record: ChildRecord) -> ChildRow {
  ChildRecord { id, name, came, missed, kept_away, is_most_left_out } = record
  ChildRow { id, name, came, missed: "{missed} of {came + missed}", kept_away, is_most_left_out }
}

fn headline(records: [ChildRecord]) -> Text {
  if records.all(it => it.came + it.missed == 0) { return "No gatherings to count in this period" }
  attendance_views.who_missed_most(records.filter(it => it.is_most_left_out).map(it => it.name))
}

view ChildRecords(records: [ChildRecord]) {
  live rows = records.map(row_for)
  live columns = [
    data_table.column("name", "Child", sortable: false),
    data_table.column("came", "Came to", sortable: false, numeric: true),
    data_table.column("missed", "Missed", sortable: false, numeric: true),
    data_table.column("kept_away", "Missed as kept apart", sortable: false, numeric: true),
  ]
  live table = data_table.table(@rows, row => row.id, @columns)

  <section class="child-records">
    <hgroup>
      <h2>"Children"</h2>
      <p>
        "A gathering is a day with a visit. \"Missed as kept apart\" counts those at which every visit had a sibling whom the child was kept apart from."
      </p>
    </hgroup>
    <p class="missed-most"><b>{headline(records)}</b></p>
    <data_table.Table table={@table} label="Children">
      view cell(row, field) {
        {@table.cell_text(row, field)}
        if field == "name" and row.is_most_left_out { " " <span class="badge">"Missed most"</span> }
      }
    </data_table.Table>
  </section>
}
