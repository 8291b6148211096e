// The driver's screen: each trip's stops, with what's on board and what would stay behind.
import time { Date }
import zone { Zone }
import ../share/schedule
import ../share/schedule { Visits }
import ./access
import ./calendar
import ./jobs
import ./jobs { ListedJob, Viewpoint }
import ./left_behind
import ./left_behind { Leaving, has_missed, is_at_depot, stays_behind }
import ./state { State, Trip }
import ./trips
import ./trips { ListedTrip }

// `cargo` is on board or delivered. `at_depot` has just the jobs that this trip would leave behind,
// and keeps that name because the reply has it. `visits` are this one, and the one that those jobs
// would then wait for.
pub data RouteStop {
  key id: Text,
  name: Text,
  place: Text,
  cargo: List<ListedJob>,
  at_depot: List<ListedJob>,
  visits: Visits,
}

pub data Manifest { listed: ListedTrip, stops: List<RouteStop> }
pub data Round { today: Date, manifests: List<Manifest> }

// Gives today's trips, any earlier ones that aren't finished, and the next one to leave.
pub fn round_for(db: State, viewpoint: Viewpoint) -> Round {
  proved require calendar.are_runs(db, viewpoint.runs)
  claim if succeeds {
    every shown in result.manifests { warns_truly(db, viewpoint.today, viewpoint.zone, shown) }
  }

  claim if succeeds {
    every shown in result.manifests { names_its_loads(viewpoint, shown) }
  }

  (today, depot_jobs) = (viewpoint.today, list_depot_jobs(db, viewpoint))
  var manifests = List<Manifest>()
  for row in db.trips.all_by(it => it.minute) {
    (id, trip) = (row.key(), row.value())
    is_finished = trip.departed is not none and db.jobs.count_by(it => it.on_board, id) == 0
    if trip.plan.date < today and is_finished { continue }
    if is_too_far_ahead(viewpoint, trip) { break }
    manifests.push(manifest(db, viewpoint, id, trip, depot_jobs))
  }

  Round { today, manifests }
}

// It's after today, and another coming trip leaves first.
fn is_too_far_ahead(viewpoint: Viewpoint, trip: Trip) -> Bool {
  viewpoint.today < trip.plan.date and viewpoint.runs.any(run => {
    viewpoint.today <= run.departure.date and run.departure.minute() < trip.plan.minute()
  })
}

// Listing a job is costly, so all the trips share this list.
fn list_depot_jobs(db: State, viewpoint: Viewpoint) -> List<ListedJob> {
  proved require calendar.are_runs(db, viewpoint.runs)
  claim are_all_at_depot(db, result)
  claim every listed in result { names_its_deadline(db, viewpoint, listed) }

  left_behind.jobs_at_depot(db).map(((id, job)) => jobs.listed(db, viewpoint, id, job))
}

fn manifest(
  db: State,
  viewpoint: Viewpoint,
  id: Text,
  trip: Trip,
  depot_jobs: [ListedJob],
) -> Manifest {
  proved require calendar.are_runs(db, viewpoint.runs)
  proved require db.trips.row(id) == trip and are_all_at_depot(db, depot_jobs)
  proved require every listed in depot_jobs { names_its_deadline(db, viewpoint, listed) }
  proved require not is_too_far_ahead(viewpoint, trip)
  claim if succeeds { warns_truly(db, viewpoint.today, viewpoint.zone, result) }
  claim if succeeds { names_its_loads(viewpoint, result) }

  delivered = db.jobs.all_with_key(it => it.delivered, id)
  var cargo = jobs.on_board(db, viewpoint, id)
  cargo += delivered.map(row => jobs.listed(db, viewpoint, row.key(), row.value()))
  cargo.sort_by(it => it.job.id[..])  // so that a row stays where it is when it's delivered

  (today, departure) = (viewpoint.today, calendar.departure(id, trip.plan))
  leaving = Leaving(id, trip, today, viewpoint.zone)
  staying = depot_jobs.filter(it => {
    leaving.leaves_behind(it.job.promise.stop_id, it.job.stage, it.promised_at)
  })

  // Since the trip isn't too far ahead, it's on the same day as these jobs' deadline.
  prove every listed in staying {
    if calendar.status(trip, today) is :coming { listed.visits.next?.date == trip.plan.date }
  }

  stops = trip.plan.stop_ids.map(stop_id => {
    following = schedule.visit_after(viewpoint.runs, stop_id, today, departure)
    route_stop(db, stop_id, cargo, staying, Visits { next: departure, following })
  })

  prove every job_id: Text {
    if stays_behind(db, db.jobs.row(job_id), id, trip, today, leaving.due_at) {
      has_job(staying, job_id)
    }
  }

  Manifest { listed: trips.listed(db, id, trip, today), stops }
}

fn route_stop(
  db: State,
  id: Text,
  cargo: [ListedJob],
  staying: [ListedJob],
  visits: Visits,
) -> RouteStop {
  claim if succeeds {
    every job_id: Text {
      has_job(result.at_depot, job_id)
        == staying.any(it => it.job.id == job_id and it.job.promise.stop_id == id)
    }
  }

  claim if succeeds {
    every listed in result.at_depot { staying.has(listed) }
  }

  stop = access.stop(db, id)
  RouteStop {
    id,
    name: stop.name,
    place: stop.place,
    cargo: cargo.filter(it => it.job.promise.stop_id == id),
    at_depot: staying.filter(it => it.job.promise.stop_id == id),
    visits,
  }
}

// ## What's proved

// The driver is shown each job that the trip would leave at the depot, and no other. So no job
// counts as having missed a trip without their having been shown it.
pub spec fn warns_truly(db: State, today: Date, zone: Zone, shown: Manifest) -> Bool {
  trip_id = shown.listed.trip.id
  trip = db.trips.row(trip_id) else return false
  due_at = calendar.leaves_at(trip.plan, zone)
  every id: Text {
    is_shown_at_depot(shown, id) == stays_behind(db, db.jobs.row(id), trip_id, trip, today, due_at)
      and if trip.departed is none and has_missed(db.jobs.row(id), trip.plan, due_at) {
        is_shown_at_depot(shown, id)
      }
  }
}

// Load under a coming trip is for that trip, so each job there says if the trip shares its day.
spec fn names_its_loads(viewpoint: Viewpoint, shown: Manifest) -> Bool {
  if shown.listed.status is :coming {
    every stop in shown.stops {
      every listed in stop.at_depot {
        jobs.tells_if_shared(viewpoint, listed, shown.listed.trip.plan.date)
      }
    }
  }
}

spec fn names_its_deadline(db: State, viewpoint: Viewpoint, listed: ListedJob) -> Bool {
  calendar.are_next_visits(db, listed.job.promise.stop_id, viewpoint.today, listed.visits)
    and if listed.visits.next is some(next) { jobs.tells_if_shared(viewpoint, listed, next.date) }
}

spec fn is_shown_at_depot(shown: Manifest, id: Text) -> Bool {
  any stop in shown.stops { has_job(stop.at_depot, id) }
}

spec fn are_all_at_depot(db: State, list: [ListedJob]) -> Bool {
  every listed in list { is_depot_job(db, listed) } and every id: Text {
    if db.jobs.row(id) is some(job) and is_at_depot(db, job) { has_job(list, id) }
  }
}

spec fn is_depot_job(db: State, listed: ListedJob) -> Bool {
  jobs.is_as_saved(db, listed) and db.jobs.row(listed.job.id) is some(job) and is_at_depot(db, job)
}

spec fn has_job(list: [ListedJob], id: Text) -> Bool { list.any(listed => listed.job.id == id) }
