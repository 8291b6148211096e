// The driver's side of a trip.
import calls { Seen }
import server/backend { ServerZone, Tx }
import ./access
import ./calendar
import ./history
import ./state { Plan, State, Trip }
import ./trips { SeenTrip }

// A lapsed trip can still be marked, since the driver may have forgotten to on the day.
export mutation depart(edit db: State, edit tx: Tx, zone: ServerZone, seen: Seen<SeenTrip>) {
  access.permit(tx, :driving)
  id = seen.value.id
  Trip { plan, departed } = access.trip(db, id)
  if departed is not none {
    fail calls.invalid("That trip has already been marked departed.")
  }

  seen.check_unchanged(SeenTrip { id, plan })
  if calendar.today(tx.now, zone) < plan.date {
    fail calls.invalid("That trip's day hasn't come yet. To leave early, have it moved.")
  }

  db.trips.put(id, Trip { plan, departed: history.stamp(tx) })
  record_misses(edit db, edit tx, plan, calendar.leaves_at(plan, zone))
}

// A promise that was made after the van was due to leave, as on the trip itself, didn't miss it.
fn record_misses(edit db: State, edit tx: Tx, plan: Plan, due_at: Moment) {
  for (job_id, job) in db.jobs.all_by(it => it.waiting).before(due_at).to_list() {
    if plan.stop_ids.has(job.promise.stop_id) {
      history.record(edit db, edit tx, job_id, :missed(plan.date))
    }
  }
}
