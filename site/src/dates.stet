// How dates are written and drawn.
import locale
import time { Date, TimeOfDay }

// As in "Mar 2".
pub fn short(date: Date) -> Text { locale.date(date, :month_and_day) }

// As in "Tue, Mar 2".
pub fn day(date: Date) -> Text { "{locale.date(date, :short_weekday)}, {short(date)}" }

pub fn day_and_time(date: Date, of_day: TimeOfDay) -> Text {
  "{day(date)} at {locale.time(of_day)}"
}

// As in "tomorrow at 9:30 AM".
pub fn leaving(date: Date, of_day: TimeOfDay, today: Date) -> Text {
  match time.days_between(today, date) {
    0 => "today at {locale.time(of_day)}"
    1 => "tomorrow at {locale.time(of_day)}"
    else => day_and_time(date, of_day)
  }
}

pub fn days(count: Int) -> Text { count.with_noun("day", "days") }

// A date as it's stamped in a library book. The words beside it say the same to a screen reader.
pub view DateStamp(date: Date) {
  <span class="date-stamp" aria-hidden="true">
    <small>{locale.date(date, :short_month)}</small>
    <b>"{date.day}"</b>
  </span>
}
