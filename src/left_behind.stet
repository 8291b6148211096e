// Which jobs stay behind if a trip leaves now: those of `jobs_at_depot` that it `leaves_behind`.
// The driver's screen and the check of their yes both go by these two.
import time { Date }
import zone { Zone }
import ../share/stage { Stage }
import ./calendar
import ./jobs
import ./state { Job, Plan, State, Trip }

// The jobs that are waiting, oldest first, and then those that are loaded for a trip that hasn't
// departed, in timetable order.
pub fn jobs_at_depot(db: State) -> List<(Text, Job)> {
  claim every (id, job) in result { db.jobs.row(id) == job and is_at_depot(db, job) }
  claim every id: Text {
    if db.jobs.row(id) is some(job) and is_at_depot(db, job) { result.any(row => row.0 == id) }
  }

  var found = jobs.waiting(db)
  found.sort_by(row => row.1.promised_at)
  timetable = calendar.undeparted_trips(db)
  for done, (trip_id, _) in timetable {
    invariant every (id, job) in found { db.jobs.row(id) == job and is_at_depot(db, job) }
    invariant every id: Text {
      if jobs.is_waiting(db, id) { found.any(row => row.0 == id) }
    }

    invariant every id: Text {
      every k in 0..done {
        if db.jobs.row(id)?.stage == :loaded(timetable[k].0) { found.any(row => row.0 == id) }
      }
    }

    found += db.jobs.all_with_key(it => it.on_board, trip_id).to_list()
  }

  found
}

// A trip, as if it were marked departed today.
pub data Leaving { trip_id: Text, trip: Trip, today: Date, due_at: Moment }

pub fn Leaving.new(trip_id: Text, trip: Trip, today: Date, depot_zone: Zone) -> Leaving {
  Leaving { trip_id, trip, today, due_at: calendar.leaves_at(trip.plan, depot_zone) }
}

// Whether it goes without a job at the depot that it should have taken.
pub fn Leaving.leaves_behind(self, stop_id: Text, stage: Stage, promised_at: Moment) -> Bool {
  is_in_time = match calendar.status(@trip, @today) {
    :coming => true
    :lapsed => promised_at < @due_at
    :departed => false
  }

  is_in_time and @trip.plan.stop_ids.has(stop_id) and stage != :loaded(@trip_id)
}

// ## What's proved

// The trip goes to the job's stop, and the job is neither on it nor gone. Once the trip's day is
// over, a promise that was made after it was due out doesn't count.
pub spec fn stays_behind(
  db: State,
  row: Job?,
  trip_id: Text,
  trip: Trip,
  today: Date,
  due_at: Moment,
) -> Bool {
  trip.departed is none
    and row is some(job)
    and trip.plan.stop_ids.has(job.promise.stop_id)
    and (today <= trip.plan.date or job.promised_at < due_at)
    and job.stage != :loaded(trip_id)
    and is_at_depot(db, job)
}

pub spec fn is_at_depot(db: State, job: Job) -> Bool {
  match job.stage {
    :open | :claimed(_) | :prepared => true
    :loaded(trip_id) => db.trips.row(trip_id) is some(trip) and trip.departed is none
    :delivered(_) | :withdrawn => false
  }
}

pub spec fn has_missed(row: Job?, plan: Plan, due_at: Moment) -> Bool {
  row is some(job)
    and job.stage is :open | :claimed(_) | :prepared
    and job.promised_at < due_at
    and plan.stop_ids.has(job.promise.stop_id)
}
