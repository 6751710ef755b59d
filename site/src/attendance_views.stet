// Who keeps being left out, and each child's record.
import icons { Icon }
import locale
import ../../src/attendance { Mark }
import ../../src/overview { Sibling }

const max_stories = 3

pub view LeftOutCard(children: [Sibling]) {
  live left_out = children.filter(child => child.is_most_left_out)

  <div class="card stack spotlight" class.is-lit={not @left_out.is_empty()}>
    <p class="eyebrow"><Icon name={icons.user_round_search}/>"Who's being left out?"</p>
    <h2>{headline(children)}</h2>
    for child in @left_out[..min(max_stories, @left_out.size)] { <p>{story(child)}</p> }
    if @left_out.size > max_stories {
      <p>"Figures for {@left_out.size - max_stories} more are under \"Who came\"."</p>
    }
  </div>
}

pub fn headline(children: [Sibling]) -> Text {
  if children.all(child => child.gatherings == 0) { return "No gatherings to count yet" }
  who_missed_most(children.filter(child => child.is_most_left_out).map(child => child.name))
}

pub fn who_missed_most(names: [Text]) -> Text {
  match names {
    [] => "Nobody has missed more than the others"
    [name] => "{name} has missed the most"
    else => "{locale.list(names)} have missed the most"
  }
}

fn story(child: Sibling) -> Text {
  var text: Text =
    "{child.name} missed {child.missed} of {child.gatherings.with_noun("gathering", "gatherings")}"
  if child.last_came is some(day) { text.add(", and last came on {locale.date(day)}") }
  text.add(".")
  if child.kept_away > 0 {
    text.add(" A sibling they were kept apart from was at {child.kept_away} of those missed.")
  }

  text
}

table meaning(mark: Mark) -> Str {
  :came         => "Came"
  :missed       => "Missed"
  :kept_away    => "Missed, kept apart from someone there"
  :not_in_group => "Not in the group then"
}

pub view AttendanceSection(children: [Sibling]) {
  live dates = children.first()?.recent else []

  <section>
    <hgroup>
      <h2>"Who came"</h2>
      <p>"The dots are the latest gatherings. The counts cover them all."</p>
    </hgroup>
    <div class="strip dates" aria-hidden="true">
      <span></span>
      for at, entry in @dates key at {
        <span>{locale.date(entry.0, :short_month)}<br/>"{entry.0.day}"</span>
      }
    </div>
    <ul class="records">
      for child in children.sorted_by(it => -it.missed) { <Record child={child}/> }
    </ul>
    <p class="row key" aria-hidden="true">
      for mark in Mark.all {
        <span><span class="mark {mark.name}"></span>{meaning(mark)}</span>
      }
    </p>
  </section>
}

view Record(child: Sibling) {
  <li class="strip record" class.is-lit={child.is_most_left_out}>
    <div><b>{child.name}</b><small>"Missed {child.missed} of {child.gatherings}"</small></div>
    for at, entry in child.recent key at {
      (date, mark) = entry
      label: Text = "{locale.date(date, :month_and_day)}: {meaning(mark)}"
      <span class="mark {mark.name}" data-tip={label}><span class="sr-only">{label}</span></span>
    }
  </li>
}
