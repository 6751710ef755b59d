// The table of a group's dated changes, and the form that corrects one's day.
import editing { Draft }
import fields
import locale
import extra/data_table
import ../../src/changes { ListedChange }
import ../../src/group { Setting }
import ./forms { FormButtons, FormDialog }
import ./layout { Field }
import ./wording

data ChangeRow { position: Int, day: Text, subject: Text, change: Text, may_correct: Bool }

ChangeRow is fields.Fields

fn row_for(listed: ListedChange) -> ChangeRow {
  ChangeRow {
    position: listed.position,
    day: locale.date(listed.since),
    subject: listed.names else "The group",
    change: describe(listed),
    may_correct: listed.may_correct,
  }
}

fn describe(listed: ListedChange) -> Text {
  if listed.to is :order(_, _) { return in_words(listed.to) }
  "Meet {in_words(listed.to)} (was {in_words(listed.from)})"
}

fn in_words(setting: Setting) -> Text {
  match setting {
    :interval(interval) | :own_interval(_, some(interval)) => wording.how_often(interval)
    :own_interval(_, none) => "as often as the group"
    :order(_, true) => "Kept apart"
    :order(_, false) => "No longer kept apart"
  }
}

pub view ChangesSection(group_id: Str, all_changes: [ListedChange]) {
  var editing_position: Int? = none
  live rows = all_changes.map(row_for)
  live columns = [
    data_table.column("day", "Took effect", sortable: false),
    data_table.column("subject", "For", sortable: false),
    data_table.column("change", "Change", sortable: false),
    data_table.actions_column("Actions", width: 130),
  ]
  live table = data_table.table(@rows, row => "{row.position}", @columns)

  <section>
    <hgroup>
      <h2>"Changes"</h2>
      <p>"What was set before a first change counts for all earlier days."</p>
    </hgroup>
    <data_table.Table table={@table} label="Changes" class="changes">
      view cell(row, field) {
        if field != "actions" {
          {@table.cell_text(row, field)}
        } else if row.may_correct {
          <button
            class="ghost small"
            aria-label="Correct day for {row.subject}: {row.change}"
            on.click={@editing_position = row.position}
          >
            "Correct day"
          </button>
        }
      }
    </data_table.Table>
    if @rows.size > 10 { <data_table.Footer table={@table}/> }
  </section>
  if all_changes.first_where(listed => @editing_position == listed.position) is some(listed) {
    <DayEditor group_id={group_id} listed={listed} on.close={@editing_position = none}/>
  }
}

view DayEditor(group_id: Str, listed: ListedChange, on.close) {
  var draft = Draft.of(listed.since)
  live row = row_for(listed)

  <FormDialog title="Correct this change's day" on.close={on.close()}>
    <form
      edits={edit @draft}
      key={listed.position}
      on.submit={
        await Server.changes.correct_day(group_id, listed.position, form)
        on.close()
      }
    >
      <p>"{@row.subject}: {@row.change}"</p>
      <Field label="Took effect on" type="date" value={edit @draft} required autofocus/>
      <FormButtons submit="Save" on.cancel={on.close()}/>
    </form>
  </FormDialog>
}
