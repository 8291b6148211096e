// Marking a trip departed.
import calls { Seen }
import time { Date }
import zone { Zone }
import server/backend { Now, ServerZone, Tx, User }
import ../share/roles
import ./access
import ./calendar
import ./history
import ./jobs
import ./jobs { Viewpoint }
import ./left_behind
import ./left_behind { Leaving, has_missed, stays_behind }
import ./manifests
import ./manifests { Round, warns_truly }
import ./standing
import ./state { Plan, State, Trip }
import ./trips { SeenTrip }

// manifests.stet works out the driver's screen. Its query is here because its address is van/round.
export query round(user: User, db: State, now: Now, zone: ServerZone) -> Round {
  claim if succeeds {
    every shown in result.manifests { warns_truly(db, calendar.today(now, zone), zone, shown) }
  }

  manifests.round_for(db, Viewpoint(db, user, now, zone))
}

// A lapsed trip can still be marked, since the driver may have forgotten to on the day.
//
// `counted` has the ids of the jobs that they were told would stay behind. The page always sends
// it, but a tab that's still open from an earlier release doesn't. Such a yes has counted nothing,
// so it's only taken if nothing stays behind.
export mutation depart(
  edit db: State,
  edit tx: Tx,
  zone: ServerZone,
  seen: Seen<SeenTrip>,
  counted: List<Text> = [],
) {
  claim succeeds
    == (roles.has_duty(old tx.role, :driving)
      and (old db).trips.row(seen.value.id) is some(trip)
      and trip.plan == seen.value.plan
      and trip.departed is none
      and trip.plan.date <= calendar.today(old tx.now, zone)
      and counts_all(old db, seen.value.id, trip, calendar.today(old tx.now, zone), zone, counted))
  claim if succeeds { db.has_left(seen.value.id) }

  // No job is charged with a miss that the driver wasn't warned of.
  claim if succeeds {
    every id: Text {
      if (old db).jobs.row(id) is not none and not counted.has(id) {
        history.lines(db, id) == history.lines(old db, id)
      }
    }
  }

  // Each job that has missed the trip gets one line of history, and no other job gets any, but
  // for the first line of each that's made.
  claim if succeeds {
    every id: Text {
      history.lines(db, id)
        == history.lines(old db, id)
          + if ((old db).jobs.row(id) is none and db.jobs.row(id) is not none)
              or has_missed(
                (old db).jobs.row(id),
                seen.value.plan,
                calendar.leaves_at(seen.value.plan, zone),
              ) {
                1
              } else {
                0
              }
    }
  }

  access.permit(tx, :driving)
  id = seen.value.id
  trip = access.trip(db, id)
  (plan, today) = (trip.plan, calendar.today(tx.now, zone))
  if trip.departed is not none {
    fail calls.invalid("That trip has already been marked departed.")
  }

  seen.check_unchanged(SeenTrip { id, plan })
  if today < plan.date {
    fail calls.invalid("That trip's day hasn't come yet. To leave early, have it moved.")
  }

  if not is_all_counted(db, id, trip, today, zone, counted) {
    fail calls.invalid("What's staying behind has changed, so this trip wasn't marked departed.")
  }

  db.trips.put(id, Trip { plan, departed: history.stamp(tx) })
  record_misses(edit db, edit tx, plan, calendar.leaves_at(plan, zone))

  // This comes last, so that a job doesn't miss the trip that makes it due, even if that's early.
  standing.make_all_due(edit db, edit tx)
}

fn is_all_counted(
  db: State,
  id: Text,
  trip: Trip,
  today: Date,
  zone: Zone,
  counted: [Text],
) -> Bool {
  claim result == counts_all(db, id, trip, today, zone, counted)

  (known, leaving) = (Set.of(counted), Leaving(id, trip, today, zone))
  left_behind.jobs_at_depot(db).all(((job_id, job)) => {
    known.has(job_id) or not leaving.leaves_behind(job.promise.stop_id, job.stage, job.promised_at)
  })
}

// A promise that was made after the van was due to leave, as on the trip itself, didn't miss it.
fn record_misses(edit db: State, edit tx: Tx, plan: Plan, due_at: Moment) {
  waiting = jobs.waiting(db)
  for done, (job_id, job) in waiting {
    invariant every id: Text {
      history.lines(db, id)
        == history.lines(old db, id)
          + if has_missed(db.jobs.row(id), plan, due_at) {
            waiting[..done].count(row => row.0 == id)
          } else {
            0
          }
    }

    invariant every key: (Text, Text) {
      identical(db.history.row(key), (old db).history.row(key))
        or (db.history.row(key)?.what == :missed(plan.date)
          and has_missed(db.jobs.row(key.0), plan, due_at))
    }

    if job.promised_at < due_at and plan.stop_ids.has(job.promise.stop_id) {
      history.record(edit db, edit tx, job_id, :missed(plan.date))
    }
  }
}

// ## What's proved

spec fn counts_all(
  db: State,
  trip_id: Text,
  trip: Trip,
  today: Date,
  zone: Zone,
  counted: [Text],
) -> Bool {
  due_at = calendar.leaves_at(trip.plan, zone)
  every id: Text {
    if stays_behind(db, db.jobs.row(id), trip_id, trip, today, due_at) { counted.has(id) }
  }
}
