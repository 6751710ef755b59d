// A drawing with a square for each pair, laid out like a chart of road distances. It suits a group
// whose lines would tangle in a ring. Each name has the end of a row to itself.
import icons { Icon }
import ../../src/overview { Overview, ShownClock, Sibling, Status }
import ./initials
import ./wording

// With more children than this, a phone's squares and circles are too small to write in.
const most_children_with_numbers = 12

pub view PairGrid(overview: Overview, is_small: Bool = false) {
  live count = overview.children.size
  live overdue = overview.clocks.count(clock => clock.status is :overdue)
  live labels = initials.for_each(overview.children.map(child => child.name))
  live clocks = Map.of(overview.clocks, it => ((it.pair.first_id, it.pair.second_id), it))
  live has_room = not is_small and @count <= most_children_with_numbers

  <div
    class="pair-grid"
    class.thumbnail={is_small}
    style.--count="{@count}"
    role="img"
    aria-label="A square for each pair. Overdue: {@overdue} of {overview.clocks.size}."
  >
    for at, child in overview.children {
      <div class="step" class.left-out={child.is_most_left_out}>
        for above in overview.children[..at] {
          if @clocks.get((above.id, child.id)) is some(clock) {
            <Square
              status={clock.status}
              days_late={if @has_room { clock.timing.map(it => -it.days_left) } else { none }}
              data-tip="{clock.names}: {wording.clock_text(clock)}"
            />
          }
        }
        <span class="initial">
          if @has_room { {@labels[at]} }
        </span>
        if not is_small {
          <span class="who"><b class="name">{child.name}</b>" "<small>{child.home}</small></span>
        }
      </div>
    }
  </div>
  if not is_small { <GridKey has_numbers={@has_room}/> }
}

// Each kind has its own sign, so that color isn't the only one. With no number, overdue is solid.
view Square(status: Status, days_late: Int?, ...span) {
  <span class="square is-{status.name}" class.solid={status is :overdue and days_late is none} ...>
    match status {
      :overdue => if days_late is some(days) { "{days}" }
      :due_soon => <Icon name={icons.clock}/>
      :on_track => <Icon name={icons.check}/>
      :same_home => <Icon name={icons.house}/>
      :kept_apart => <Icon name={icons.ban}/>
    }
  </span>
}

view GridKey(has_numbers: Bool) {
  <ul class="key">
    for status in Status.all {
      <li>
        <Square status={status} days_late={if has_numbers { 9 } else { none }} aria-hidden="true"/>
        if status is :overdue and has_numbers {
          "Days overdue"
        } else {
          {wording.status_label(status)}
        }
      </li>
    }
  </ul>
  <small class="how">"A square is for the child to its right and the child above it."</small>
}
