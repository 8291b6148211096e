// How dates are written and drawn.
import locale
import time { Date, TimeOfDay }
import ../../share/schedule { Departure }

var opened_on = locale.local_date(Clock.now())

// As in "Mar 2", or "Mar 2, 2028" if that isn't this year.
pub fn short(date: Date) -> Text {
  locale.date(date, if @opened_on?.year == date.year { :month_and_day } else { :medium })
}

// As in "Tue, Mar 2".
pub fn day(date: Date) -> Text { "{locale.date(date, :short_weekday)}, {short(date)}" }

pub fn day_and_time(date: Date, of_day: TimeOfDay) -> Text {
  "{day(date)} at {locale.time(of_day)}"
}

// These two are `short` and `day`, with the time as well if the trip shares its day with another.
pub fn of_trip(trip: Departure, shared_days: [Date]) -> Text {
  short(trip.date) + time_if_shared(trip, shared_days)
}

pub fn day_of_trip(trip: Departure, shared_days: [Date]) -> Text {
  day(trip.date) + time_if_shared(trip, shared_days)
}

fn time_if_shared(trip: Departure, shared_days: [Date]) -> Text {
  if shared_days.has(trip.date) { " at {locale.time(trip.time)}" } else { "" }
}

// As in "tomorrow at 9:30 AM".
pub fn leaving(date: Date, of_day: TimeOfDay, today: Date) -> Text {
  match time.days_between(today, date) {
    0 => "today at {locale.time(of_day)}"
    1 => "tomorrow at {locale.time(of_day)}"
    else => day_and_time(date, of_day)
  }
}

pub fn days(count: Int) -> Text { count.with_noun("day", "days") }

// A date as it's stamped in a library book. The words beside it say the same to a screen reader.
pub view DateStamp(date: Date) {
  <span class="date-stamp" aria-hidden="true">
    <small>{locale.date(date, :short_month)}</small>
    <b>"{date.day}"</b>
  </span>
}
