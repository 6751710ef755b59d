// A box to tick for each child.
import avatar { Avatar }
import editing { Draft }
import ../../src/children { ListedChild }
import ../../src/pairs { ApartPair }

pub view ChildTicks(legend: Str, offered: [ListedChild], edit ticked: Draft<List<Text>>) {
  <fieldset class="ticks">
    <legend>{legend}</legend>
    for child in offered {
      <label>
        <input
          type="checkbox"
          aria-label={child.details.name}
          value={child.id}
          checked={edit @ticked}
        />
        <Avatar name={child.details.name} aria-hidden="true"/>
        <span>
          {child.details.name}
          if child.details.home_id is none { " (left)" }
        </span>
      </label>
    }
  </fieldset>
}

// Names each kept-apart pair who are both ticked.
pub fn clashes(kept_apart: [ApartPair], ticked: [Text]) -> List<Text> {
  kept_apart
    .filter(it => ticked.has(it.pair.first_id) and ticked.has(it.pair.second_id))
    .map(it => it.names)
}
