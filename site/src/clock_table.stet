// The table of each pair's clock.
import fields
import locale
import time
import extra/data_table
import ../../src/overview { ShownClock, Status, Timing }
import ./wording

data ClockRow {
  id: Text,
  names: Text,
  status: Status,
  clock_text: Text,
  due: time.Date?,
  last_together: Text,
  schedule: Text,
  percent_used: Int,
}

ClockRow is fields.Fields

fn row_for(clock: ShownClock) -> ClockRow {
  ClockRow {
    id: "{clock.pair.first_id} {clock.pair.second_id}",
    names: clock.names,
    status: clock.status,
    clock_text: wording.clock_text(clock),
    due: clock.timing?.due,
    last_together: clock.timing.map(last_together) else "",
    schedule: clock.timing.map(timing => wording.how_often(timing.interval)) else "",
    percent_used: clock.timing.map(timing => 100 - 100 * max(0, timing.days_left) / timing.interval)
      else 0,
  }
}

fn last_together(timing: Timing) -> Text {
  day = locale.date(timing.since)
  match timing.start {
    :visit => day
    :move => "Shared a home until {day}"
    :listing => "No visit logged since {day}"
  }
}

pub view ClockTable(clocks: [ShownClock]) {
  live rows = clocks.map(row_for)
  live columns = [
    data_table.column("names", "Pair"),
    data_table.column("clock_text", "Clock", sortable: false, cell_class: "card-top"),
    data_table.column("due", "Next due"),
    data_table.column("last_together", "Last together", sortable: false),
    data_table.column("schedule", "Should meet", sortable: false, cell_class: "wide-only"),
  ]
  live table = data_table.table(@rows, row => row.id, @columns)

  <data_table.Table table={@table} label="Clocks" class="clocks">
    view cell(row, field) {
      match field {
        "names" => <b>{row.names}</b>
        "clock_text" => <ClockCell row={row}/>
        "due" => if row.due is some(due) { {locale.date(due)} }
        else => "{@table.cell_text(row, field)}"
      }
    }
  </data_table.Table>
  if @rows.size > 10 { <data_table.Footer table={@table}/> }
}

// The dial fills as a pair's days run out.
view ClockCell(row: ClockRow) {
  <span class="clock-cell is-{row.status.name}">
    <svg viewBox="0 0 20 20" width="20" aria-hidden="true">
      <circle class="rim" cx="10" cy="10" r="9"/>
      <circle
        class="used"
        cx="10"
        cy="10"
        r="3.5"
        pathLength="100"
        stroke-dasharray="{row.percent_used} 100"
      />
    </svg>
    {row.clock_text}
  </span>
}
