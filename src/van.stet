// The driver's side of a trip.
import calls { Seen }
import time { Date }
import zone { Zone }
import server/backend { Now, ServerZone, Tx, User }
import ../share/roles
import ./access
import ./board
import ./calendar
import ./history
import ./jobs
import ./jobs { ListedJob, Viewpoint }
import ./state { Job, Plan, State, Trip }
import ./trips
import ./trips { ListedTrip, SeenTrip }

// `cargo` is on board or delivered, and `at_depot` is due on this trip but isn't loaded yet.
pub data RouteStop {
  key id: Text,
  name: Text,
  place: Text,
  cargo: List<ListedJob>,
  at_depot: List<ListedJob>,
}

pub data Manifest { listed: ListedTrip, stops: List<RouteStop> }
pub data Round { today: Date, manifests: List<Manifest> }

// Gives today's trips, any earlier ones that aren't finished, and the next one to leave.
export query round(user: User, db: State, now: Now, zone: ServerZone) -> Round {
  claim if succeeds {
    every shown in result.manifests { warns_truly(db, calendar.today(now, zone), zone, shown) }
  }

  round_for(db, Viewpoint(db, user, now, zone))
}

fn round_for(db: State, viewpoint: Viewpoint) -> Round {
  proved require calendar.are_runs(db, viewpoint.runs)

  (today, waiting) = (viewpoint.today, board.waiting_jobs(db, viewpoint))
  var manifests = List<Manifest>()
  for row in db.trips.all_by(it => it.minute) {
    (id, trip) = (row.key(), row.value())
    is_finished = trip.departed is not none and db.jobs.count_by(it => it.on_board, id) == 0
    if trip.plan.date < today and is_finished { continue }
    if today < trip.plan.date and manifests.any(it => it.listed.status is :coming) { break }
    manifests.push(manifest(db, viewpoint, id, trip, waiting))
  }

  Round { today, manifests }
}

fn manifest(
  db: State,
  viewpoint: Viewpoint,
  id: Text,
  trip: Trip,
  waiting: [ListedJob],
) -> Manifest {
  proved require calendar.are_runs(db, viewpoint.runs)

  delivered = db.jobs.all_with_key(it => it.delivered, id)
  var cargo = jobs.on_board(db, viewpoint, id)
  cargo += delivered.map(row => jobs.listed(db, viewpoint, row.key(), row.value()))
  cargo.sort_by(it => it.job.id[..])  // so that a row stays where it is when it's delivered

  due = waiting.filter(it => it.visits.next?.trip_id == id)
  Manifest {
    listed: trips.listed(db, id, trip, viewpoint.today),
    stops: trip.plan.stop_ids.map(stop_id => {
      stop = access.stop(db, stop_id)
      RouteStop {
        id: stop_id,
        name: stop.name,
        place: stop.place,
        cargo: cargo.filter(it => it.job.promise.stop_id == stop_id),
        at_depot: due.filter(it => it.job.promise.stop_id == stop_id),
      }
    }),
  }
}

// A lapsed trip can still be marked, since the driver may have forgotten to on the day.
export mutation depart(edit db: State, edit tx: Tx, zone: ServerZone, seen: Seen<SeenTrip>) {
  claim succeeds
    == (roles.has_duty(old tx.role, :driving)
      and (old db).trips.row(seen.value.id) is some(trip)
      and trip.plan == seen.value.plan
      and trip.departed is none
      and trip.plan.date <= calendar.today(old tx.now, zone))
  claim if succeeds { db.has_left(seen.value.id) }

  // Each job that has missed the trip gets one line of history, and no other job gets any.
  claim if succeeds {
    every id: Text {
      history.lines(db, id)
        == history.lines(old db, id)
          + if has_missed(
            (old db).jobs.row(id),
            seen.value.plan,
            calendar.leaves_at(seen.value.plan, zone),
          ) {
            1
          } else {
            0
          }
    }
  }

  access.permit(tx, :driving)
  id = seen.value.id
  Trip { plan, departed } = access.trip(db, id)
  if departed is not none {
    fail calls.invalid("That trip has already been marked departed.")
  }

  seen.check_unchanged(SeenTrip { id, plan })
  if calendar.today(tx.now, zone) < plan.date {
    fail calls.invalid("That trip's day hasn't come yet. To leave early, have it moved.")
  }

  db.trips.put(id, Trip { plan, departed: history.stamp(tx) })
  record_misses(edit db, edit tx, plan, calendar.leaves_at(plan, zone))
}

// A promise that was made after the van was due to leave, as on the trip itself, didn't miss it.
fn record_misses(edit db: State, edit tx: Tx, plan: Plan, due_at: Moment) {
  waiting = jobs.waiting(db)
  for done, (job_id, job) in waiting {
    invariant every id: Text {
      history.lines(db, id)
        == history.lines(old db, id)
          + if has_missed(db.jobs.row(id), plan, due_at) {
            waiting[..done].count(row => row.0 == id)
          } else {
            0
          }
    }

    if job.promised_at < due_at and plan.stop_ids.has(job.promise.stop_id) {
      history.record(edit db, edit tx, job_id, :missed(plan.date))
    }
  }
}

// ## What's proved

// The driver is shown each job that the trip would leave at the depot, and no other. So no job
// counts as having missed a trip without their having been shown it.
spec fn warns_truly(db: State, today: Date, zone: Zone, shown: Manifest) -> Bool {
  trip_id = shown.listed.trip.id
  trip = db.trips.row(trip_id) else return false
  due_at = calendar.leaves_at(trip.plan, zone)
  every id: Text {
    is_shown_at_depot(shown, id) == stays_behind(db, db.jobs.row(id), trip_id, trip, today, due_at)
      and if trip.departed is none and has_missed(db.jobs.row(id), trip.plan, due_at) {
        is_shown_at_depot(shown, id)
      }
  }
}

spec fn is_shown_at_depot(shown: Manifest, id: Text) -> Bool {
  any stop in shown.stops {
    any listed in stop.at_depot { listed.job.id == id }
  }
}

// The trip goes to the job's stop, and the job is neither on it nor gone. Once the trip's day is
// over, a promise that was made after it was due out doesn't count.
spec fn stays_behind(
  db: State,
  row: Job?,
  trip_id: Text,
  trip: Trip,
  today: Date,
  due_at: Moment,
) -> Bool {
  trip.departed is none
    and row is some(job)
    and trip.plan.stop_ids.has(job.promise.stop_id)
    and (today <= trip.plan.date or job.promised_at < due_at)
    and match job.stage {
      :open | :claimed(_) | :prepared => true
      :loaded(other_id) =>
        other_id != trip_id and db.trips.row(other_id) is some(other) and other.departed is none
      :delivered(_) | :withdrawn => false
    }
}

spec fn has_missed(row: Job?, plan: Plan, due_at: Moment) -> Bool {
  row is some(job)
    and job.stage is :open | :claimed(_) | :prepared
    and job.promised_at < due_at
    and plan.stop_ids.has(job.promise.stop_id)
}
