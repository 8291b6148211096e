// Standing promises: choosing how often one is kept, and making each next job when it's due.
// The other files for them begin with "standing" too, apart from regulars.stet, which lists them.
import calls
import server/backend { Tx }
import ../share/frequency { Frequency }
import ./access
import ./account
import ./history
import ./state { Event, Job, Origin, Series, Stamp, State }

pub fn choose(edit db: State, edit tx: Tx, first_id: Text, chosen: Frequency) {
  if chosen == db.series_at(first_id).frequency { return }
  (latest_id, _) = db.latest(first_id)
  db.series.put(first_id, Series { frequency: chosen, latest_id })
  history.record(edit db, edit tx, latest_id, :frequency_set(chosen))
  make_next_if_due(edit db, edit tx, first_id)
}

pub fn make_next_if_due(edit db: State, edit tx: Tx, first_id: Text) {
  if not db.is_due(first_id) { return }
  (earlier_id, latest) = db.latest(first_id)
  if not db.stops.has(latest.promise.stop_id) { panic("a stop that's used is never removed") }
  (id, origin) = (tx.new_id(), Origin { first_id, earlier_id })
  db.jobs.insert(id, Job { promise: latest.promise, promised_at: tx.now, origin })
  access.copy_reader(edit db, earlier_id, id)
  set_latest(edit db, first_id, id)
  history.record(edit db, edit tx, id, :repeated)
}

pub fn make_all_due(edit db: State, edit tx: Tx) {
  claim db.forgets_none() and has_only_made_next_jobs(old db, db, history.stamp(old tx))

  first_ids = db.standing_ids()
  for done, first_id in first_ids {
    invariant every id: Text { first_ids[done..].has(id) or not db.is_owed(id) }
    invariant has_only_made_next_jobs(old db, db, history.stamp(old tx))

    make_next_if_due(edit db, edit tx, first_id)
  }
}

// Makes a delivered job its promise's latest again, by withdrawing the next if that's been made.
pub fn call_off_next(edit db: State, edit tx: Tx, id: Text, job: Job) {
  if db.is_latest(id, job) { return }
  (latest_id, latest) = db.latest(job.first_id(id))
  if latest.origin?.earlier_id != id or latest.stage is not :open {
    fail calls.invalid(why_too_late(db, id, latest))
  }

  history.move(edit db, edit tx, latest_id, latest, :withdrawn, :called_off)
  set_latest(edit db, job.first_id(id), id)
}

fn set_latest(edit db: State, first_id: Text, latest_id: Text) {
  series = db.series_at(first_id)
  db.series.put(first_id, Series { ..series, latest_id })
}

// If the latest job isn't the next one, it was made after that was delivered.
fn why_too_late(db: State, delivered_id: Text, latest: Job) -> Text {
  reason = match (latest.origin?.earlier_id == delivered_id, latest.stage) {
    (true, :withdrawn) => return "The next job is withdrawn. Reopen it to undo this delivery."
    (true, :claimed(holder_id)) => "{account.name_of(db, holder_id)} has claimed the next job"
    (true, :prepared) => "The next job has been prepared"
    (true, :loaded(_)) => "The next job is on board"
    else => "The next job has been delivered"
  }

  "{reason}, so this delivery can't be undone."
}

// ## What's proved

// All that has changed is that some promises which were due have their next jobs.
spec fn has_only_made_next_jobs(before: State, after: State, stamp: Stamp) -> Bool {
  every id: Text {
    if identical(after.jobs.row(id), before.jobs.row(id)) {
      history.lines(after, id) == history.lines(before, id)
    } else {
      is_next_job(id, before, after, stamp)
    }
  }
    and every id: Text {
      identical(after.series.row(id), before.series.row(id))
        or (before.is_owed(id)
          and after.series.row(id) is some(series)
          and series.frequency == before.series_at(id).frequency
          and before.jobs.row(series.latest_id) is none
          and after.jobs.row(series.latest_id)?.origin?.first_id == id)
    }
    and every key: (Text, Text) {
      identical(after.history.row(key), before.history.row(key))
        or (before.history.row(key) is none
          and after.history.row(key) == Event { what: :repeated, stamp }
          and before.jobs.row(key.0) is none
          and after.jobs.row(key.0) is not none)
    }
}

// The job is new and unclaimed, with one line of history, and has taken over from the one it
// copies.
spec fn is_next_job(id: Text, before: State, after: State, stamp: Stamp) -> Bool {
  job = after.jobs.row(id) else return false
  Origin { first_id, earlier_id } = job.origin else return false
  before.jobs.row(id) is none
    and job.stage is :open
    and job.promised_at == stamp.at
    and before.is_owed(first_id)
    and before.series_at(first_id).latest_id == earlier_id
    and after.series_at(first_id).latest_id == id
    and before.jobs.row(earlier_id)?.promise == job.promise
    and before.stops.has(job.promise.stop_id)
    and history.lines(after, id) == history.lines(before, id) + 1
}
