// Standing promises: choosing how often one is kept.
import server/backend { Tx }
import ../share/frequency { Frequency }
import ./history
import ./state { Series, State }

pub fn choose(edit db: State, edit tx: Tx, first_id: Text, chosen: Frequency) {
  Series { frequency: earlier, latest_id } = db.series_at(first_id)
  if chosen == earlier { return }
  db.series.put(first_id, Series { frequency: chosen, latest_id })
  history.record(edit db, edit tx, latest_id, :frequency_set(chosen))
}
