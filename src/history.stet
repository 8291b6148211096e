// Each job's record of what has happened to it.
import server/backend { Tx }
import ../share/stage { Stage }
import ./state { Event, Happening, Job, Stamp, State }

pub fn stamp(tx: Tx) -> Stamp { Stamp { user_id: tx.user_id, at: tx.now } }

pub spec fn lines(db: State, job_id: Text) -> Int { db.history.count_in(:under(job_id)) }

pub fn record(edit db: State, edit tx: Tx, job_id: Str, what: Happening) {
  claim every id: Text {
    lines(db, id) == lines(old db, id) + if id == job_id { 1 } else { 0 }
  }

  event = Event { what, stamp: stamp(tx) }
  db.history.insert((job_id, tx.new_id()), event)
}

// Moves a job to another stage, and records why.
pub fn move(edit db: State, edit tx: Tx, job_id: Str, job: Job, stage: Stage, why: Happening) {
  db.jobs.put(job_id, Job { ..job, stage })
  record(edit db, edit tx, job_id, why)
}
