// The list of standing promises.
import fields
import unicode
import server/backend { Now, ServerZone, User }
import ../share/frequency { Frequency }
import ./jobs { Viewpoint }
import ./outlook
import ./outlook { Outlook }
import ./state { State }
import ./stops

// The title, reader and stop are the latest job's.
pub data StandingPromise {
  first_id: Text,
  latest_id: Text,
  title: Text,
  reader: Text,
  stop: Text,
  frequency: Frequency,
  outlook: Outlook,
}

pub StandingPromise is fields.Fields

// They go by their stop's name, and then oldest first, which is the order of their ids.
export query list(user: User, db: State, now: Now, zone: ServerZone) -> List<StandingPromise> {
  viewpoint = Viewpoint(db, user, now, zone)
  unsorted = db.standing_ids().map(first_id => {
    (series, promise) = (db.series_at(first_id), db.latest_job(first_id).promise)
    StandingPromise {
      first_id,
      latest_id: series.latest_id,
      title: promise.title,
      reader: viewpoint.readers.name(series.latest_id),
      stop: stops.name_of(db, promise.stop_id),
      frequency: series.frequency,
      outlook: outlook.of_promise(db, viewpoint.runs, viewpoint.today, first_id),
    }
  })

  unsorted.sorted_by(it => (unicode.name_key(it.stop), it.first_id[..]))
}
