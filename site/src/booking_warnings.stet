// The lines that say a caregiver is booked twice.
import ../../src/bookings { Warning, Warnings }

pub view BookingWarnings(warnings: Warnings) {
  if not warnings.shown.is_empty() {
    <ul class="alert warning booked-twice" aria-label="Caregivers who are booked twice">
      for at, warning in warnings.shown key at { <li>{sentence(warning)}</li> }
      if warnings.more > 0 { <li>"And {warnings.more} more."</li> }
    </ul>
  }
}

fn sentence(warning: Warning) -> Text {
  start: Text = "{warning.caregiver} is also expected at {warning.group} that day"
  if warning.place.is_blank() { return "{start}." }

  // "2 p.m." has its full stop already.
  place = warning.place.trim()
  "{start}: {place.strip_suffix(".") else place}."
}

test "a line ends with one full stop, whatever its place" {
  for (place, ending) in [
    ("", "."), ("  ", "."), ("the zoo ", ": the zoo."), ("2 p.m.", ": 2 p.m."),
  ] {
    expect sentence(Warning { caregiver: "Ann", group: "Sky", place })
      == "Ann is also expected at Sky that day{ending}"
  }
}
