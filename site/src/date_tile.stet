import locale
import time

// A leaf from a calendar. It's only decoration, so write the date beside it too.
pub view DateTile(date: time.Date) {
  <span class="date-tile" aria-hidden="true">
    <span>{locale.date(date, :short_month)}</span>
    <strong>"{date.day}"</strong>
  </span>
}
