// The table of what's arranged for each pair, and the form that changes it.
import editing { Draft }
import fields
import extra/data_table
import ../../src/groups { Heading }
import ../../src/pairs { ListedPair }
import ./forms { FormButtons, FormDialog }
import ./layout { Field }
import ./wording

data TermsRow { id: Text, names: Text, terms: Text, is_apart: Bool }

TermsRow is fields.Fields

fn id_of(listed: ListedPair) -> Text { "{listed.pair.first_id} {listed.pair.second_id}" }

fn row_for(group: Heading, listed: ListedPair) -> TermsRow {
  TermsRow {
    id: id_of(listed),
    names: listed.names,
    terms: describe(group, listed),
    is_apart: listed.terms.is_apart,
  }
}

fn describe(group: Heading, listed: ListedPair) -> Text {
  if listed.terms.is_apart { return "Kept apart" }
  if listed.share_a_home { return "Share a home" }
  match listed.terms.interval {
    some(interval) => "Meet {wording.how_often(interval)} (their own schedule)"
    none => "Meet {wording.how_often(group.details.interval)}"
  }
}

pub view PairsSection(group: Heading, all_pairs: [ListedPair]) {
  var editing_id: Text? = none
  live rows = all_pairs.map(listed => row_for(group, listed))
  live columns = [
    data_table.column("names", "Pair"),
    data_table.column("terms", "Arrangement"),
    data_table.actions_column("Actions", width: 110),
  ]
  live table = data_table.table(@rows, row => row.id, @columns)

  <section>
    <hgroup>
      <h2>"Pairs"</h2>
      <p>"A pair can have a schedule of its own, or be kept apart."</p>
    </hgroup>
    <data_table.Table table={@table} label="Pairs" class="pairs">
      view cell(row, field) {
        if field == "terms" and row.is_apart {
          <span class="badge danger">{row.terms}</span>
        } else if field != "actions" {
          {@table.cell_text(row, field)}
        } else if group.may_manage {
          <button
            class="ghost small"
            aria-label="Change {row.names}"
            on.click={@editing_id = row.id}
          >
            "Change"
          </button>
        }
      }
    </data_table.Table>
    if @rows.size > 10 { <data_table.Footer table={@table}/> }
  </section>
  if all_pairs.first_where(listed => @editing_id == id_of(listed)) is some(listed) {
    <TermsEditor group={group} listed={listed} on.close={@editing_id = none}/>
  }
}

view TermsEditor(group: Heading, listed: ListedPair, on.close) {
  var draft = Draft.of(listed.terms)

  <FormDialog title={listed.names} on.close={on.close()}>
    <form
      edits={edit @draft}
      key={id_of(listed)}
      on.submit={
        await Server.pairs.change(group.id, listed.pair, form)
        on.close()
      }
    >
      <label>
        <input type="checkbox" aria-label="Keep them apart" checked={edit @draft.is_apart}/>
        "Keep them apart"
        <small>"Their clock stops, and any gathering planned for them both is called off."</small>
      </label>
      <Field
        label="Days between their visits"
        hint="Leave this blank to follow the group, which meets {wording.how_often(group.details.interval)}."
        type="number"
        value={edit @draft.interval}
      />
      <Field
        label="Took effect on"
        hint="This dates what you change above. Earlier days keep what applied then."
        name="since"
        type="date"
        value={group.today}
        required
      />
      <FormButtons submit="Save" on.cancel={on.close()}/>
    </form>
  </FormDialog>
}
