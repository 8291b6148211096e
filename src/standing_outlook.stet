// When a standing promise's next box is expected. Like a deadline, that's never saved.
import time { Date }
import ../share/schedule
import ../share/schedule { Departure, Run }
import ./calendar
import ./state { Job, State }

pub type Outlook = expected(Date) | no_trip | paused

pub fn of_promise(db: State, runs: [Run], today: Date, first_id: Text) -> Outlook {
  proved require calendar.are_runs(db, runs)

  (_, latest) = db.latest(first_id)
  stop_id = latest.promise.stop_id
  taking = match latest.stage {
    :withdrawn => return :paused
    :open | :claimed(_) | :prepared => calendar.visits(db, runs, stop_id, today).next
    :loaded(trip_id) => some(departure_of(db, trip_id))
    :delivered(trip_id) => {
      to_go = db.trips_to_go(db.series_at(first_id)) else panic("it's a standing promise")
      schedule.visit_beyond(runs, stop_id, today, departure_of(db, trip_id), passed: to_go)
    }
  }

  :expected(taking?.date else return :no_trip)
}

// It's none unless the job is a standing promise's latest delivery.
pub fn after_delivery(db: State, runs: [Run], today: Date, id: Text, job: Job) -> Outlook? {
  proved require calendar.are_runs(db, runs)

  if job.stage is not :delivered(_) or not db.series_of(id, job).frequency.is_standing() {
    return none
  }

  (latest_id, latest) = db.latest(job.first_id(id))
  is_followed_by_latest = latest.origin?.earlier_id == id and latest.stage is not :delivered(_)
  if latest_id != id and not is_followed_by_latest { return none }
  of_promise(db, runs, today, job.first_id(id))
}

fn departure_of(db: State, trip_id: Text) -> Departure {
  trip = db.trips.get(trip_id) else panic("a trip that has jobs is never removed")
  calendar.departure(trip_id, trip.plan)
}
