// The driver's side of a trip.
import calls { Seen }
import time { Date }
import server/backend { Now, ServerZone, Tx, User }
import ../share/roles
import ./access
import ./board
import ./calendar
import ./history
import ./jobs
import ./jobs { ListedJob, Viewpoint }
import ./state { Job, Plan, State, Trip }
import ./trips
import ./trips { ListedTrip, SeenTrip }

// `cargo` is on board or delivered, and `at_depot` is due on this trip but isn't loaded yet.
pub data RouteStop {
  key id: Text,
  name: Text,
  place: Text,
  cargo: List<ListedJob>,
  at_depot: List<ListedJob>,
}

pub data Manifest { listed: ListedTrip, stops: List<RouteStop> }
pub data Round { today: Date, manifests: List<Manifest> }

// Gives today's trips, any earlier ones that aren't finished, and the next one to leave.
export query round(user: User, db: State, now: Now, zone: ServerZone) -> Round {
  round_for(db, Viewpoint(db, user, now, zone))
}

fn round_for(db: State, viewpoint: Viewpoint) -> Round {
  proved require calendar.are_runs(db, viewpoint.runs)

  (today, waiting) = (viewpoint.today, board.waiting_jobs(db, viewpoint))
  var manifests = List<Manifest>()
  for row in db.trips.all_by(it => it.minute) {
    (id, trip) = (row.key(), row.value())
    is_finished = trip.departed is not none and db.jobs.count_by(it => it.on_board, id) == 0
    if trip.plan.date < today and is_finished { continue }
    if today < trip.plan.date and manifests.any(it => it.listed.status is :coming) { break }
    manifests.push(manifest(db, viewpoint, id, trip, waiting))
  }

  Round { today, manifests }
}

fn manifest(
  db: State,
  viewpoint: Viewpoint,
  id: Text,
  trip: Trip,
  waiting: [ListedJob],
) -> Manifest {
  proved require calendar.are_runs(db, viewpoint.runs)

  delivered = db.jobs.all_with_key(it => it.delivered, id)
  var cargo = jobs.on_board(db, viewpoint, id)
  cargo += delivered.map(row => jobs.listed(db, viewpoint, row.key(), row.value()))
  cargo.sort_by(it => it.job.id[..])  // so that a row stays where it is when it's delivered

  due = waiting.filter(it => it.visits.next?.trip_id == id)
  Manifest {
    listed: trips.listed(db, id, trip, viewpoint.today),
    stops: trip.plan.stop_ids.map(stop_id => {
      stop = access.stop(db, stop_id)
      RouteStop {
        id: stop_id,
        name: stop.name,
        place: stop.place,
        cargo: cargo.filter(it => it.job.promise.stop_id == stop_id),
        at_depot: due.filter(it => it.job.promise.stop_id == stop_id),
      }
    }),
  }
}

// A lapsed trip can still be marked, since the driver may have forgotten to on the day.
export mutation depart(edit db: State, edit tx: Tx, zone: ServerZone, seen: Seen<SeenTrip>) {
  claim succeeds
    == (roles.has_duty(old tx.role, :driving)
      and (old db).trips.row(seen.value.id) is some(trip)
      and trip.plan == seen.value.plan
      and trip.departed is none
      and trip.plan.date <= calendar.today(old tx.now, zone))
  claim if succeeds { db.has_left(seen.value.id) }

  // Each job that has missed the trip gets one line of history, and no other job gets any.
  claim if succeeds {
    every id: Text {
      history.lines(db, id)
        == history.lines(old db, id)
          + if has_missed(
            (old db).jobs.row(id),
            seen.value.plan,
            calendar.leaves_at(seen.value.plan, zone),
          ) {
            1
          } else {
            0
          }
    }
  }

  access.permit(tx, :driving)
  id = seen.value.id
  Trip { plan, departed } = access.trip(db, id)
  if departed is not none {
    fail calls.invalid("That trip has already been marked departed.")
  }

  seen.check_unchanged(SeenTrip { id, plan })
  if calendar.today(tx.now, zone) < plan.date {
    fail calls.invalid("That trip's day hasn't come yet. To leave early, have it moved.")
  }

  db.trips.put(id, Trip { plan, departed: history.stamp(tx) })
  record_misses(edit db, edit tx, plan, calendar.leaves_at(plan, zone))
}

// A promise that was made after the van was due to leave, as on the trip itself, didn't miss it.
fn record_misses(edit db: State, edit tx: Tx, plan: Plan, due_at: Moment) {
  waiting = jobs.waiting(db)
  for done, (job_id, job) in waiting {
    invariant every id: Text {
      history.lines(db, id)
        == history.lines(old db, id)
          + if has_missed(db.jobs.row(id), plan, due_at) {
            waiting[..done].count(row => row.0 == id)
          } else {
            0
          }
    }

    if job.promised_at < due_at and plan.stop_ids.has(job.promise.stop_id) {
      history.record(edit db, edit tx, job_id, :missed(plan.date))
    }
  }
}

spec fn has_missed(row: Job?, plan: Plan, due_at: Moment) -> Bool {
  row is some(job)
    and job.stage is :open | :claimed(_) | :prepared
    and job.promised_at < due_at
    and plan.stop_ids.has(job.promise.stop_id)
}
