// The forms that add a home and edit one.
import editing { Draft }
import text_search
import widgets/combobox { MultiSelect, Option }
import ../../src/homes { HomeDetails, ListedHome }
import ../../src/people { Person }
import ./forms { FormButtons, FormDialog }
import ./layout { Field }

pub view NewHomeDialog(group_id: Str, on.close) {
  var draft = Draft<HomeDetails>.blank()

  <FormDialog title="New home" on.close={on.close()}>
    <form
      edits={edit @draft}
      key={group_id}
      on.submit={
        _ = await Server.homes.add(group_id, form)
        on.close()
      }
    >
      <HomeFields home={edit @draft}/>
      <FormButtons submit="Save" on.cancel={on.close()}/>
    </form>
  </FormDialog>
}

pub view HomeEditor(group_id: Str, home: ListedHome, on.close) {
  var draft = Draft.of(home.details)

  <FormDialog title="{home.details.name}'s details" on.close={on.close()}>
    <form
      edits={edit @draft}
      key={home.id}
      on.submit={
        await Server.homes.change(group_id, home.id, form)
        on.close()
      }
    >
      <HomeFields home={edit @draft}/>
      <FormButtons submit="Save" on.cancel={on.close()}/>
    </form>
  </FormDialog>
}

view HomeFields(edit home: Draft<HomeDetails>) {
  var search = ""
  live everyone = Server.people.list()
  live chosen_ids: List<Text> = @home.caregiver_ids.value() else []

  <Field
    label="Home code name"
    hint="Every caregiver in the group sees this, so don't use an address."
    value={edit @home.name}
    required
    autofocus
  />
  if @everyone is some(everyone) {
    <div class="stack picker">
      <label for="caregivers">"Caregivers"</label>
      <MultiSelect
        id="caregivers"
        chosen={everyone.filter(person => @chosen_ids.has(person.id)).map(option_for)}
        options={matches(everyone, @search)}
        on.search={@search = value}
        on.change={@home.caregiver_ids.set(value.map(option => option.value))}
      />
      <small class="muted">"If someone isn't listed, invite them under People first."</small>
    </div>
  }
}

// The address tells apart two caregivers who have the same name.
fn option_for(person: Person) -> Option {
  Option { value: person.id, label: "{person.name} ({person.email})" }
}

fn matches(everyone: [Person], search: Str) -> List<Option> {
  var found = everyone.filter(person => not person.is_disabled).map(option_for)
  found.retain(option => text_search.contains(option.label, search))
  found.truncate(50)
  found
}
