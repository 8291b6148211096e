// Standing promises: choosing how often one is kept, and making each next job when it's due.
import calls
import server/backend { Tx }
import ../share/frequency { Frequency }
import ./access
import ./account
import ./history
import ./state { Job, Origin, Series, State }

pub fn choose(edit db: State, edit tx: Tx, first_id: Text, chosen: Frequency) {
  Series { frequency: earlier, latest_id } = db.series_at(first_id)
  if chosen == earlier { return }
  db.series.put(first_id, Series { frequency: chosen, latest_id })
  history.record(edit db, edit tx, latest_id, :frequency_set(chosen))
  repeat_if_due(edit db, edit tx, first_id)
}

pub fn repeat_if_due(edit db: State, edit tx: Tx, first_id: Text) {
  if not db.is_due(first_id) { return }
  series = db.series_at(first_id)
  latest = db.latest_job(first_id)
  (id, origin) = (tx.new_id(), Origin { first_id, earlier_id: series.latest_id })
  db.jobs.insert(id, Job { promise: latest.promise, promised_at: tx.now, origin })
  access.copy_reader(edit db, series.latest_id, id)
  db.series.put(first_id, Series { ..series, latest_id: id })
  history.record(edit db, edit tx, id, :repeated)
}

pub fn repeat_all_due(edit db: State, edit tx: Tx) {
  for first_id in db.standing_ids() { repeat_if_due(edit db, edit tx, first_id) }
}

// Makes a delivered job its promise's latest again, by withdrawing the next if that's been made.
pub fn call_off_next(edit db: State, edit tx: Tx, id: Text, job: Job) {
  if db.is_latest(id, job) { return }
  series = db.series_of(id, job)
  latest = db.latest_job(job.first_id(id))

  // If the latest job isn't the next one, it was made after that was delivered.
  if latest.origin?.earlier_id != id { fail too_late("The next job has been delivered") }
  match latest.stage {
    :open => {}
    :claimed(holder_id) => fail too_late("{account.name_of(db, holder_id)} has claimed the next job")
    :prepared => fail too_late("The next job has been prepared")
    :loaded(_) => fail too_late("The next job is on board")
    :delivered(_) => fail too_late("The next job has been delivered")
    :withdrawn => fail calls.invalid("The next job is withdrawn. Reopen it to undo this delivery.")
  }

  history.move(edit db, edit tx, series.latest_id, latest, :withdrawn, :called_off)
  db.series.put(job.first_id(id), Series { ..series, latest_id: id })
}

fn too_late(reason: Str) -> calls.CallError {
  calls.invalid("{reason}, so this delivery can't be undone.")
}
