// A strip that shows when each kind of day applied. Each kind has its own height and pattern, so it
// needs no color. It's SVG, since a printer may leave out backgrounds.
import locale
import time { Date }
import ../../share/period { Period }
import ../../src/pair_record { Run, DayKind }
import ./wording

// The patterns that the strips and swatches refer to. Draw this once on a screen.
pub view StripPatterns() {
  <svg class="patterns" aria-hidden="true">
    <defs>
      <pattern
        id="strip-hatch"
        width="5"
        height="5"
        patternUnits="userSpaceOnUse"
        patternTransform="rotate(45)"
      >
        <rect width="1.6" height="5"/>
      </pattern>
      <pattern id="strip-dots" width="5" height="5" patternUnits="userSpaceOnUse">
        <circle cx="2.5" cy="2.5" r="1.1"/>
      </pattern>
    </defs>
  </svg>
}

// How far down the strip each kind starts, as a percentage.
table top(kind: DayKind) -> Int {
  :overdue or :kept_apart => 0
  :same_home              => 30
  :on_time                => 60
  :not_both_in_group      => 93
}

fn share_of(period: Period, day_count: Int) -> Text {
  "{(100.0 * F64(day_count) / F64(period.size())).to_fixed(3)}%"
}

fn offset(period: Period, day: Date) -> Text {
  share_of(period, time.days_between(period.first, day))
}

view Band(kind: DayKind, x: Str = "0", width: Str = "100%", ...rect) {
  <rect
    class="band {kind.name}"
    x={x}
    y="{top(kind)}%"
    width={width}
    height="{100 - top(kind)}%"
    ...
  />
}

pub view Swatch(kind: DayKind) {
  <svg class="swatch" aria-hidden="true"><Band kind={kind}/></svg>
}

fn describe(run: Run) -> Text { "{wording.kind_of_day(run.kind)}: {wording.span(run.days)}" }

pub view Strip(runs: [Run], period: Period) {
  <div class="period-strip">
    <svg class="bands" role="img" aria-label={runs.map(describe).join(". ")}>
      for run in runs key run.days.first {
        <Band
          kind={run.kind}
          x={offset(period, run.days.first)}
          width={share_of(period, run.days.size())}
          data-tip={describe(run)}
        />
      }
    </svg>
    <svg class="axis" aria-hidden="true">
      for day in marked_days(period) key day {
        <svg x={offset(period, day)}>
          <line y2="14"/>
          <text x="3" y="12">{axis_label(period, day)}</text>
        </svg>
      }
    </svg>
  </div>
}

// The first day, and then the starts of a few months that have room for a label on a phone.
fn marked_days(period: Period) -> List<Date> {
  room = period.size().ceil_div(if needs_years(period) { 5 } else { 7 })
  var days: List<Date> = [period.first]
  for day in period.days() {
    is_clear = time.days_between(days[days.size - 1], day) >= room
      and time.days_between(day, period.last) >= room - 1
    if (day.day == 1 or period.size() <= 31) and is_clear { days.push(day) }
  }

  days
}

// The same month can come twice in a period of over a year.
fn needs_years(period: Period) -> Bool { period.size() > 365 }

fn axis_label(period: Period, day: Date) -> Text {
  if not needs_years(period) { return locale.date(day, :month_and_day) }
  "{locale.date(day, :short_month)} {day.year}"
}
