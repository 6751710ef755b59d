// Each pair's part of the report.
import locale
import ../../share/period { Period }
import ../../src/pair_record { Counts, DatedInterval, Meeting, PairRecord, DayKind }
import ./period_strip { Strip, StripPatterns, Swatch }
import ./wording

fn count_of(counts: Counts, kind: DayKind) -> Int {
  match kind {
    :not_both_in_group => counts.not_both_in_group
    :kept_apart => counts.kept_apart
    :same_home => counts.same_home
    :overdue => counts.overdue
    :on_time => counts.on_time
  }
}

pub view PairRecords(records: [PairRecord], period: Period) {
  <section>
    <hgroup>
      <h2>"Pairs"</h2>
      <p>"Each day counts once, as it stood at its end. The most overdue days come first."</p>
    </hgroup>
    if records.is_empty() {
      <p class="empty">"No two children were in the group together then."</p>
    }
    <StripPatterns/>
    for record in records { <PairCard record={record} period={period}/> }
  </section>
}

view PairCard(record: PairRecord, period: Period) {
  <article class="card stack pair">
    <h3>{record.names}</h3>
    <dl class="counts">
      for kind in DayKind.all.reversed() {
        <div>
          <dt><Swatch kind={kind}/>{wording.kind_of_day(kind)}</dt>
          <dd>{wording.days(count_of(record.counts, kind))}</dd>
        </div>
      }
    </dl>
    <Strip runs={record.runs} period={period}/>
    <dl class="facts">
      <dt>"Should meet"</dt>
      <dd class="intervals">{schedule(record.intervals, period)}</dd>
      <dt>"Longest overdue"</dt>
      <dd class="longest">
        if record.longest_overdue is some(run) {
          "{wording.span(run)} ({wording.days(run.size())})"
        } else {
          "Never overdue"
        }
      </dd>
      <dt>"Met on"</dt>
      <dd class="meetings">
        if record.meetings.is_empty() { "No meetings" }
        for meeting in record.meetings { <MeetingDay meeting={meeting}/> }
      </dd>
    </dl>
  </article>
}

// This is in days and never in weeks, to go with the counts.
fn schedule(intervals: [DatedInterval], period: Period) -> Text {
  parts = intervals.map(it => {
    how_often: Text = if it.interval == 1 { "day" } else { "{it.interval} days" }
    if it.since == period.first {
      Text("Every {how_often}")
    } else {
      Text("then every {how_often} from {locale.date(it.since)}")
    }
  })

  parts.join(", ")
}

view MeetingDay(meeting: Meeting) {
  <span>
    {locale.date(meeting.date)}
    if meeting.is_late { <b>" (late)"</b> }
    if meeting.was_kept_apart { <b>" (while kept apart)"</b> }
  </span>
}
