// The depot's date, and the trips that are still to leave it. The setting TZ says where it is.
import time { Date }
import zone { LocalTime, Zone }
import ../share/schedule
import ../share/schedule { Departure, Run, Visits }
import ./state { Plan, State, Trip }

pub fn today(now: Moment, depot_zone: Zone) -> Date { depot_zone.to_local(now).date }

// If the clocks change so that the time comes twice or not at all, this takes the earlier reading.
pub fn leaves_at(plan: Plan, depot_zone: Zone) -> Moment {
  match depot_zone.to_moment(LocalTime { date: plan.date, time: plan.time }) {
    :unique(at) | :ambiguous(at, _) | :skipped(at, _) => at
  }
}

// A trip has lapsed if its day ended before anyone marked it departed.
pub type TripStatus = coming | lapsed | departed

pub fn status(trip: Trip, date: Date) -> TripStatus {
  if trip.departed is not none { return :departed }
  if trip.plan.date < date { :lapsed } else { :coming }
}

// The trips that haven't been marked departed, with their ids, soonest first.
pub fn undeparted_trips(db: State) -> List<(Text, Trip)> {
  claim every (id, trip) in result { db.trips.row(id) == trip and trip.departed is none }
  claim every id: Text {
    if db.trips.row(id) is some(trip) and trip.departed is none { result.has((id, trip)) }
  }

  claim every j in 0..result.size {
    every i in 0..j { result[i].0 != result[j].0 }
  }

  claim every j in 0..result.size {
    every i in 0..j { result[i].1.plan.minute() <= result[j].1.plan.minute() }
  }

  unsorted = db.trips.all_with_key(it => it.place, state.at_depot).to_list()
  unsorted.sorted_by(it => it.1.plan.minute())
}

pub fn departure(trip_id: Str, plan: Plan) -> Departure {
  Departure { trip_id, date: plan.date, time: plan.time }
}

pub fn runs(db: State) -> List<Run> {
  claim are_runs(db, result)

  undeparted_trips(db)
    .map(((id, trip)) => Run { departure: departure(id, trip.plan), stop_ids: trip.plan.stop_ids })
}

// A stop's next two visits. Take `all_runs` from `runs`, once for all the stops.
pub fn visits(db: State, all_runs: [Run], stop_id: Text, date: Date) -> Visits {
  proved require are_runs(db, all_runs)
  claim are_next_visits(db, stop_id, date, result)

  schedule.visits(all_runs, stop_id, date)
}

// ## What's proved

// The runs are just the saved trips that haven't departed.
pub spec fn are_runs(db: State, all_runs: [Run]) -> Bool {
  every run in all_runs {
    db.trips.row(run.departure.trip_id) is some(trip) and is_run_of(run, trip)
  }
    and every id: Text {
      if db.trips.row(id) is some(trip) and trip.departed is none {
        any run in all_runs { run.departure.trip_id == id and is_run_of(run, trip) }
      }
    }
}

spec fn is_run_of(run: Run, trip: Trip) -> Bool {
  run.departure.date == trip.plan.date
    and run.departure.time == trip.plan.time
    and run.stop_ids == trip.plan.stop_ids
    and trip.departed is none
}

// Of all the saved trips that are still going to the stop, `next` is the soonest, and `following`
// is the soonest after that. Each is none only if there's no such trip.
pub spec fn are_next_visits(db: State, stop_id: Text, date: Date, found: Visits) -> Bool {
  (if found.next is some(next) { is_visit(db, next, stop_id, date) })
    and (if found.following is some(following) {
      is_visit(db, following, stop_id, date)
        and found.next is some(next)
        and next.minute() < following.minute()
    })
    and every id: Text {
      if db.trips.row(id) is some(trip) and is_going(trip, stop_id, date) {
        found.next is some(next)
          and next.minute() <= trip.plan.minute()
          and if next.minute() < trip.plan.minute() {
            found.following is some(following) and following.minute() <= trip.plan.minute()
          }
      }
    }
}

spec fn is_visit(db: State, leaving: Departure, stop_id: Text, date: Date) -> Bool {
  db.trips.row(leaving.trip_id) is some(trip)
    and is_going(trip, stop_id, date)
    and leaving.date == trip.plan.date
    and leaving.time == trip.plan.time
}

pub spec fn is_going(trip: Trip, stop_id: Text, date: Date) -> Bool {
  trip.departed is none and trip.plan.stop_ids.has(stop_id) and date <= trip.plan.date
}
