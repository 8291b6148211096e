// Standing promises: choosing how often one is kept, and making each next job when it's due.
import server/backend { Tx }
import ../share/frequency { Frequency }
import ./access
import ./history
import ./state { Job, Origin, Series, State }

pub fn choose(edit db: State, edit tx: Tx, first_id: Text, chosen: Frequency) {
  Series { frequency: earlier, latest_id } = db.series_at(first_id)
  if chosen == earlier { return }
  db.series.put(first_id, Series { frequency: chosen, latest_id })
  history.record(edit db, edit tx, latest_id, :frequency_set(chosen))
  repeat_if_due(edit db, edit tx, first_id)
}

pub fn repeat_if_due(edit db: State, edit tx: Tx, first_id: Text) {
  if not db.is_due(first_id) { return }
  series = db.series_at(first_id)
  latest = db.jobs.get(series.latest_id) else panic("a job is only due after another")
  (id, origin) = (tx.new_id(), Origin { first_id, earlier_id: series.latest_id })
  db.jobs.insert(id, Job { promise: latest.promise, promised_at: tx.now, origin })
  access.copy_reader(edit db, series.latest_id, id)
  db.series.put(first_id, Series { ..series, latest_id: id })
  history.record(edit db, edit tx, id, :repeated)
}

pub fn repeat_all_due(edit db: State, edit tx: Tx) {
  for first_id in db.standing_ids() { repeat_if_due(edit db, edit tx, first_id) }
}
