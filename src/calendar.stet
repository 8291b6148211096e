// The depot's date, and the trips that are still to leave it. The setting TZ says where it is.
import time { Date }
import zone { LocalTime, Zone }
import ../share/schedule
import ../share/schedule { Departure, Run }
import ./state { Plan, State, Trip }

pub fn today(now: Moment, depot_zone: Zone) -> Date { depot_zone.to_local(now).date }

// If the clocks change so that the time comes twice or not at all, this takes the earlier reading.
pub fn leaves_at(plan: Plan, depot_zone: Zone) -> Moment {
  match depot_zone.to_moment(LocalTime { date: plan.date, time: plan.time }) {
    :unique(at) | :ambiguous(at, _) | :skipped(at, _) => at
  }
}

// A trip has lapsed if its day ended before anyone marked it departed.
pub type TripStatus = coming | lapsed | departed

pub fn status(trip: Trip, date: Date) -> TripStatus {
  if trip.departed is not none { return :departed }
  if trip.plan.date < date { :lapsed } else { :coming }
}

// The trips that haven't been marked departed, with their ids, soonest first.
pub fn at_depot(db: State) -> List<(Text, Trip)> { db.trips.all_by(it => it.at_depot).to_list() }

pub fn departure(trip_id: Str, plan: Plan) -> Departure {
  Departure { trip_id, date: plan.date, time: plan.time }
}

pub fn runs(db: State) -> List<Run> {
  at_depot(db).map(((id, trip)) => Run {
    departure: departure(id, trip.plan),
    stop_ids: trip.plan.stop_ids,
    has_departed: trip.departed is not none,
  })
}
