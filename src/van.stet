// The driver's side of a trip.
import calls { Seen }
import time { Date }
import zone { Zone }
import server/backend { Now, ServerZone, Tx, User }
import ../share/roles
import ../share/schedule
import ../share/schedule { Visits }
import ./access
import ./calendar
import ./history
import ./jobs
import ./jobs { ListedJob, Viewpoint }
import ./left_behind
import ./left_behind { Leaving, is_at_depot, stays_behind }
import ./repeats
import ./state { Job, Plan, State, Trip }
import ./trips
import ./trips { ListedTrip, SeenTrip }

// `cargo` is on board or delivered. `at_depot` has just the jobs that this trip would leave behind,
// and keeps that name because the reply has it. `visits` are this one, and the one that those jobs
// would then wait for.
pub data RouteStop {
  key id: Text,
  name: Text,
  place: Text,
  cargo: List<ListedJob>,
  at_depot: List<ListedJob>,
  visits: Visits,
}

pub data Manifest { listed: ListedTrip, stops: List<RouteStop> }
pub data Round { today: Date, manifests: List<Manifest> }

// Gives today's trips, any earlier ones that aren't finished, and the next one to leave.
export query round(user: User, db: State, now: Now, zone: ServerZone) -> Round {
  claim if succeeds {
    every shown in result.manifests { warns_truly(db, calendar.today(now, zone), zone, shown) }
  }

  round_for(db, Viewpoint(db, user, now, zone))
}

fn round_for(db: State, viewpoint: Viewpoint) -> Round {
  proved require calendar.are_runs(db, viewpoint.runs)
  claim if succeeds {
    every shown in result.manifests { warns_truly(db, viewpoint.today, viewpoint.zone, shown) }
  }

  (today, depot_jobs) = (viewpoint.today, list_depot_jobs(db, viewpoint))
  var manifests = List<Manifest>()
  for row in db.trips.all_by(it => it.minute) {
    (id, trip) = (row.key(), row.value())
    is_finished = trip.departed is not none and db.jobs.count_by(it => it.on_board, id) == 0
    if trip.plan.date < today and is_finished { continue }
    if today < trip.plan.date and manifests.any(it => it.listed.status is :coming) { break }
    manifests.push(manifest(db, viewpoint, id, trip, depot_jobs))
  }

  Round { today, manifests }
}

// Listing a job is costly, so all the trips share this list.
fn list_depot_jobs(db: State, viewpoint: Viewpoint) -> List<ListedJob> {
  proved require calendar.are_runs(db, viewpoint.runs)
  claim are_all_at_depot(db, result)

  left_behind.jobs_at_depot(db).map(((id, job)) => jobs.listed(db, viewpoint, id, job))
}

fn manifest(
  db: State,
  viewpoint: Viewpoint,
  id: Text,
  trip: Trip,
  depot_jobs: [ListedJob],
) -> Manifest {
  proved require calendar.are_runs(db, viewpoint.runs)
  proved require db.trips.row(id) == trip and are_all_at_depot(db, depot_jobs)
  claim if succeeds { warns_truly(db, viewpoint.today, viewpoint.zone, result) }

  delivered = db.jobs.all_with_key(it => it.delivered, id)
  var cargo = jobs.on_board(db, viewpoint, id)
  cargo += delivered.map(row => jobs.listed(db, viewpoint, row.key(), row.value()))
  cargo.sort_by(it => it.job.id[..])  // so that a row stays where it is when it's delivered

  (today, departure) = (viewpoint.today, calendar.departure(id, trip.plan))
  leaving = Leaving(id, trip, today, viewpoint.zone)
  staying = depot_jobs.filter(it => {
    leaving.leaves_behind(it.job.promise.stop_id, it.job.stage, it.promised_at)
  })

  stops = trip.plan.stop_ids.map(stop_id => {
    following = schedule.visit_after(viewpoint.runs, stop_id, today, departure)
    route_stop(db, stop_id, cargo, staying, Visits { next: departure, following })
  })

  prove every job_id: Text {
    if stays_behind(db, db.jobs.row(job_id), id, trip, today, leaving.due_at) {
      has_job(staying, job_id)
    }
  }

  Manifest { listed: trips.listed(db, id, trip, today), stops }
}

fn route_stop(
  db: State,
  id: Text,
  cargo: [ListedJob],
  staying: [ListedJob],
  visits: Visits,
) -> RouteStop {
  claim if succeeds {
    every job_id: Text {
      has_job(result.at_depot, job_id)
        == staying.any(it => it.job.id == job_id and it.job.promise.stop_id == id)
    }
  }

  stop = access.stop(db, id)
  RouteStop {
    id,
    name: stop.name,
    place: stop.place,
    cargo: cargo.filter(it => it.job.promise.stop_id == id),
    at_depot: staying.filter(it => it.job.promise.stop_id == id),
    visits,
  }
}

// A lapsed trip can still be marked, since the driver may have forgotten to on the day. `counted`
// has the ids of the jobs that they were told would stay behind.
export mutation depart(
  edit db: State,
  edit tx: Tx,
  zone: ServerZone,
  seen: Seen<SeenTrip>,
  counted: List<Text> = [],
) {
  claim succeeds
    == (roles.has_duty(old tx.role, :driving)
      and (old db).trips.row(seen.value.id) is some(trip)
      and trip.plan == seen.value.plan
      and trip.departed is none
      and trip.plan.date <= calendar.today(old tx.now, zone)
      and counts_all(old db, seen.value.id, trip, calendar.today(old tx.now, zone), zone, counted))
  claim if succeeds { db.has_left(seen.value.id) }

  // No job is charged with a miss that the driver wasn't warned of.
  claim if succeeds {
    every id: Text {
      if (old db).jobs.row(id) is not none and not counted.has(id) {
        history.lines(db, id) == history.lines(old db, id)
      }
    }
  }

  // Each job that has missed the trip gets one line of history, and no other job gets any, but
  // for the first line of each that's made.
  claim if succeeds {
    every id: Text {
      history.lines(db, id)
        == history.lines(old db, id)
          + if ((old db).jobs.row(id) is none and db.jobs.row(id) is not none)
              or has_missed(
                (old db).jobs.row(id),
                seen.value.plan,
                calendar.leaves_at(seen.value.plan, zone),
              ) {
                1
              } else {
                0
              }
    }
  }

  access.permit(tx, :driving)
  id = seen.value.id
  trip = access.trip(db, id)
  (plan, today) = (trip.plan, calendar.today(tx.now, zone))
  if trip.departed is not none {
    fail calls.invalid("That trip has already been marked departed.")
  }

  seen.check_unchanged(SeenTrip { id, plan })
  if today < plan.date {
    fail calls.invalid("That trip's day hasn't come yet. To leave early, have it moved.")
  }

  if not is_all_counted(db, id, trip, today, zone, counted) {
    fail calls.invalid("What's staying behind has changed, so this trip wasn't marked departed.")
  }

  db.trips.put(id, Trip { plan, departed: history.stamp(tx) })
  record_misses(edit db, edit tx, plan, calendar.leaves_at(plan, zone))

  // This comes last, so that a job doesn't miss the trip that makes it due, even if that's early.
  repeats.repeat_all_due(edit db, edit tx)
}

fn is_all_counted(
  db: State,
  id: Text,
  trip: Trip,
  today: Date,
  zone: Zone,
  counted: [Text],
) -> Bool {
  claim result == counts_all(db, id, trip, today, zone, counted)

  (known, leaving) = (Set.of(counted), Leaving(id, trip, today, zone))
  left_behind.jobs_at_depot(db).all(((job_id, job)) => {
    known.has(job_id) or not leaving.leaves_behind(job.promise.stop_id, job.stage, job.promised_at)
  })
}

// A promise that was made after the van was due to leave, as on the trip itself, didn't miss it.
fn record_misses(edit db: State, edit tx: Tx, plan: Plan, due_at: Moment) {
  waiting = jobs.waiting(db)
  for done, (job_id, job) in waiting {
    invariant every id: Text {
      history.lines(db, id)
        == history.lines(old db, id)
          + if has_missed(db.jobs.row(id), plan, due_at) {
            waiting[..done].count(row => row.0 == id)
          } else {
            0
          }
    }

    invariant every key: (Text, Text) {
      identical(db.history.row(key), (old db).history.row(key))
        or (db.history.row(key)?.what == :missed(plan.date)
          and has_missed(db.jobs.row(key.0), plan, due_at))
    }

    if job.promised_at < due_at and plan.stop_ids.has(job.promise.stop_id) {
      history.record(edit db, edit tx, job_id, :missed(plan.date))
    }
  }
}

// ## What's proved

// The driver is shown each job that the trip would leave at the depot, and no other. So no job
// counts as having missed a trip without their having been shown it.
spec fn warns_truly(db: State, today: Date, zone: Zone, shown: Manifest) -> Bool {
  trip_id = shown.listed.trip.id
  trip = db.trips.row(trip_id) else return false
  due_at = calendar.leaves_at(trip.plan, zone)
  every id: Text {
    is_shown_at_depot(shown, id) == stays_behind(db, db.jobs.row(id), trip_id, trip, today, due_at)
      and if trip.departed is none and has_missed(db.jobs.row(id), trip.plan, due_at) {
        is_shown_at_depot(shown, id)
      }
  }
}

spec fn counts_all(
  db: State,
  trip_id: Text,
  trip: Trip,
  today: Date,
  zone: Zone,
  counted: [Text],
) -> Bool {
  due_at = calendar.leaves_at(trip.plan, zone)
  every id: Text {
    if stays_behind(db, db.jobs.row(id), trip_id, trip, today, due_at) { counted.has(id) }
  }
}

spec fn is_shown_at_depot(shown: Manifest, id: Text) -> Bool {
  any stop in shown.stops { has_job(stop.at_depot, id) }
}

spec fn are_all_at_depot(db: State, list: [ListedJob]) -> Bool {
  every listed in list { is_depot_job(db, listed) } and every id: Text {
    if db.jobs.row(id) is some(job) and is_at_depot(db, job) { has_job(list, id) }
  }
}

spec fn is_depot_job(db: State, listed: ListedJob) -> Bool {
  jobs.is_as_saved(db, listed) and db.jobs.row(listed.job.id) is some(job) and is_at_depot(db, job)
}

spec fn has_job(list: [ListedJob], id: Text) -> Bool { list.any(listed => listed.job.id == id) }

spec fn has_missed(row: Job?, plan: Plan, due_at: Moment) -> Bool {
  row is some(job)
    and job.stage is :open | :claimed(_) | :prepared
    and job.promised_at < due_at
    and plan.stop_ids.has(job.promise.stop_id)
}
