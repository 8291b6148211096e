// When the van next visits a stop, how long the village waits if a job misses it, and which jobs
// come first. Deadlines are never saved, so they follow every change to the timetable.
import time { Date, TimeOfDay }

// When a trip leaves, by the depot's calendar and clock.
pub data Departure { trip_id: Text, date: Date, time: TimeOfDay }

// A trip that hasn't been marked departed, with what a deadline needs to know of it.
pub data Run { departure: Departure, stop_ids: List<Text> }

// `next` is the deadline of a stop's jobs, which are stranded if there is none.
pub data Visits { next: Departure?, following: Departure? }

// Numbers the minutes of the calendar, so that an earlier one has a lower number.
pub fn minute_of(date: Date, of_day: TimeOfDay) -> Int {
  first_minute_of(date) + of_day.hour * 60 + of_day.minute
}

pub fn first_minute_of(date: Date) -> Int { date.day_number() * 24 * 60 }

pub fn Departure.minute(self) -> Int { minute_of(@date, @time) }

// A van may run late, so a run counts until its day is over.
spec fn will_visit(run: Run, stop_id: Text, today: Date) -> Bool {
  run.stop_ids.has(stop_id) and run.departure.date.day_number() >= today.day_number()
}

// Finds a stop's next two visits. The runs may be in any order.
pub fn visits(runs: [Run], stop_id: Text, today: Date) -> Visits {
  // The deadline is a trip that's still going there, and no such trip leaves sooner.
  claim if result.next is some(next) {
    any run in runs { will_visit(run, stop_id, today) and run.departure == next }
  }

  claim every run in runs {
    if will_visit(run, stop_id, today) {
      result.next is some(next) and next.minute() <= run.departure.minute()
    }
  }

  // The following visit is the soonest of those that leave later.
  claim if result.following is some(following) {
    result.next is some(next) and next.minute() < following.minute() and any run in runs {
      will_visit(run, stop_id, today) and run.departure == following
    }
  }

  claim every run in runs {
    if will_visit(run, stop_id, today)
        and result.next is some(next)
        and next.minute() < run.departure.minute() {
      result.following is some(following) and following.minute() <= run.departure.minute()
    }
  }

  first = first_visit(runs, stop_id, first_minute_of(today))
    else return Visits { next: none, following: none }
  Visits { following: first_visit(runs, stop_id, first.minute() + 1), next: first }
}

// The visit that a stop's jobs wait for if they aren't on `leaving`, which may be one of its later
// visits, or one whose day is over.
pub fn visit_after(runs: [Run], stop_id: Text, today: Date, leaving: Departure) -> Departure? {
  claim if result is some(found) {
    leaving.minute() < found.minute()
      and any run in runs { will_visit(run, stop_id, today) and run.departure == found }
  }

  claim every run in runs {
    if will_visit(run, stop_id, today) and leaving.minute() < run.departure.minute() {
      result is some(found) and found.minute() <= run.departure.minute()
    }
  }

  first_visit(runs, stop_id, max(first_minute_of(today), leaving.minute() + 1))
}

// The visit that comes once `passed` others have followed `leaving`.
pub fn visit_beyond(
  runs: [Run],
  stop_id: Text,
  today: Date,
  leaving: Departure,
  passed: Int,
) -> Departure? {
  var found = try visit_after(runs, stop_id, today, leaving)
  for _ in 0..passed { found = try visit_after(runs, stop_id, today, found) }
  found
}

// Whether two or more coming trips visit the stop on that day.
pub fn is_shared_day(runs: [Run], stop_id: Text, today: Date, day: Date) -> Bool {
  going = runs.count(run => run.departure.date == day and run.stop_ids.has(stop_id))
  today <= day and going > 1
}

fn first_visit(runs: [Run], stop_id: Text, from_minute: Int) -> Departure? {
  going = runs.filter(run => run.stop_ids.has(stop_id) and run.departure.minute() >= from_minute)
  soonest = try going.min_by(run => run.departure.minute())
  soonest.departure
}

// How many more days the village waits if a job misses the next visit. It's none if no visit
// follows, and 0 if one follows on the same day.
pub fn Visits.extra_days(self) -> Int? {
  claim if @next is some(next) and @following is some(following) {
    result == following.date.day_number() - next.date.day_number()
  } else {
    result is none
  }

  time.days_between((try @next).date, (try @following).date)
}

// Whether a job with visits `a` has to come before one with visits `b`.
spec fn is_more_urgent(a: Visits, b: Visits) -> Bool {
  next_a = a.next else return false
  next_b = b.next else return true
  if next_a.minute() != next_b.minute() { return next_a.minute() < next_b.minute() }
  wait_b = b.extra_days() else return false
  wait_a = a.extra_days() else return true
  wait_a > wait_b
}

// Sorting by this puts the soonest departure first, and then the longest wait. A visit that isn't
// planned counts as further off than any that is.
pub fn Visits.urgency(self) -> (Int, Int) {
  (@next.map(next => next.minute()) else Int.max_value(), -(@extra_days() else Int.max_value()))
}

pub proof fn urgency_follows_the_brief(a: Visits, b: Visits) {
  claim (a.urgency() < b.urgency()) == is_more_urgent(a, b)
}

// Nobody is told to aim for a day that has gone, or that missing the van would bring a job sooner.
pub proof fn deadlines_can_be_met(runs: [Run], stop_id: Text, today: Date) {
  claim if visits(runs, stop_id, today).next is some(next) {
    next.date.day_number() >= today.day_number()
  }

  claim if visits(runs, stop_id, today).extra_days() is some(days) { days >= 0 }
}

// The claims above compare departures by `minute`, so this ties that to the calendar and the clock.
pub proof fn minutes_follow_the_clock(a: Departure, b: Departure) {
  claim (a.minute() < b.minute())
    == ((a.date.day_number(), a.time.hour, a.time.minute)
      < (b.date.day_number(), b.time.hour, b.time.minute))
}
