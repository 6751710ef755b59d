// A drawing of the children in a ring, with a line for each pair that shows how its clock stands.
import math
import ../../src/overview { Overview, ShownClock, Sibling, Status }
import ./initials { first_letters }
import ./pair_grid { PairGrid }
import ./wording

// With more children than this, the lines tangle, so a grid takes the ring's place.
const most_children_in_a_ring = 5

data Point { x: F64, y: F64 }

// An odd number of children has one at the top. An even number is turned so that it lies flat.
fn place(at: Int, count: Int) -> Point {
  steps = F64(at) - (if count % 2 == 0 { 0.5 } else { 0.0 })
  angle = 2.0 * math.pi * steps / F64(count)
  Point { x: (182.0 * angle.sin()).round(), y: (-125.0 * angle.cos()).round() }
}

fn place_of(children: [Sibling], id: Str) -> Point? {
  place(try children.find_where(child => child.id == id), children.size)
}

pub view GroupDrawing(overview: Overview, is_small: Bool = false) {
  if overview.children.size > most_children_in_a_ring {
    <PairGrid overview={overview} is_small={is_small}/>
  } else {
    <Ring overview={overview} is_small={is_small}/>
    if not is_small { <RingKey/> }
  }
}

view Ring(overview: Overview, is_small: Bool) {
  live count = overview.children.size
  live labels = initials.for_each(overview.children.map(child => child.name))
  live overdue = overview.clocks.count(clock => clock.status is :overdue)

  <svg
    class="pair-ring"
    class.thumbnail={is_small}
    viewBox="-240 -190 480 380"
    role="img"
    aria-label="A line for each pair. Overdue: {@overdue} of {overview.clocks.size}."
  >
    for clock in overview.clocks.reversed() key clock.pair {
      <PairLine children={overview.children} clock={clock}/>
    }
    if not is_small {
      for clock in overview.clocks key clock.pair {
        <LineLabel children={overview.children} clock={clock}/>
      }
    }
    for at, child in overview.children {
      <Face child={child} label={@labels[at]} point={place(at, @count)}/>
    }
  </svg>
}

view PairLine(children: [Sibling], clock: ShownClock) {
  from = place_of(children, clock.pair.first_id) else return
  to = place_of(children, clock.pair.second_id) else return

  <line class="pair-line is-{clock.status.name}" x1={from.x} y1={from.y} x2={to.x} y2={to.y}/>
}

view LineLabel(children: [Sibling], clock: ShownClock) {
  from = place_of(children, clock.pair.first_id) else return
  to = place_of(children, clock.pair.second_id) else return
  timing = clock.timing else return

  // Lines that pass through the center cross there, so their labels are moved along.
  along = if children.size == 4 and from.x == -to.x and from.y == -to.y { 0.3 } else { 0.5 }
  (x, y) = (from.x + (to.x - from.x) * along, from.y + (to.y - from.y) * along)

  <g class="line-label is-{clock.status.name}">
    <rect x={x - 31.0} y={y - 11.0} width="62" height="22" rx="11"/>
    <text x={x} y={y}>
      if timing.days_left < 0 {
        "{-timing.days_left}d late"
      } else if timing.days_left == 0 {
        "today"
      } else {
        "in {timing.days_left}d"
      }
    </text>
  </g>
}

// The name goes on the side that's away from the lines.
view Face(child: Sibling, label: Str, point: Point) {
  // With five children, the lines from the top one pass close above the two at the sides.
  is_at_side = -50.0 < point.y < -1.0
  name_x = if is_at_side { (point.x / 24.0).round() } else { 0.0 }
  name_y = if is_at_side { -63 } else if point.y < 0.0 { -53 } else { 39 }

  <g transform="translate({point.x} {point.y})">
    <g class="face" class.left-out={child.is_most_left_out}>
      <circle r="23"/>
      <text class="initial">{label}</text>
      <text class="name" x={name_x} y={name_y}>{shortened(child.name)}</text>
      <text class="place" x={name_x} y={name_y + 17}>{shortened(child.home)}</text>
    </g>
  </g>
}

fn shortened(name: Str) -> Text {
  if name.char_count() > 16 { "{first_letters(name, 15)}…" } else { name }
}

view RingKey() {
  <ul class="key">
    for status in Status.all {
      <li>
        <svg viewBox="0 0 28 10" width="28" aria-hidden="true">
          <line class="pair-line is-{status.name}" x1="4" y1="5" x2="24" y2="5"/>
        </svg>
        {wording.status_label(status)}
      </li>
    }
  </ul>
}
