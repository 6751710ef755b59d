// A box to tick for each child.
import avatar { Avatar }
import editing { Draft }
import ../../src/children { ListedChild }
import ../../src/pairs { ListedPair }

pub view ChildTicks(legend: Str, offered: [ListedChild], edit ticked: Draft<List<Text>>) {
  <fieldset class="ticks">
    <legend>{legend}</legend>
    for child in offered {
      <label>
        <input
          type="checkbox"
          aria-label={child.details.name}
          value={child.id}
          checked={edit @ticked}
        />
        <Avatar name={child.details.name} aria-hidden="true"/>
        <span>
          {child.details.name}
          if child.details.home_id is none { " (left)" }
        </span>
      </label>
    }
  </fieldset>
}

// Names each kept-apart pair who are both ticked.
pub fn clashes(all_pairs: [ListedPair], ticked: [Text]) -> List<Text> {
  all_pairs
    .filter(
      it => it.terms.is_apart and ticked.has(it.pair.first_id) and ticked.has(it.pair.second_id)
    )
    .map(it => it.names)
}
