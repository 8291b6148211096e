// The list of standing promises. This file keeps its name because the call's address,
// regulars/list, comes from it.
import fields
import unicode
import server/backend { Now, ServerZone, User }
import ../share/frequency { Frequency }
import ./calendar
import ./jobs { Viewpoint }
import ./standing_outlook
import ./standing_outlook { Outlook }
import ./state { State }
import ./stops

// The title, reader and stop are the latest job's.
pub data StandingPromise {
  first_id: Text,
  latest_id: Text,
  title: Text,
  reader: Text,
  stop: Text,
  frequency: Frequency,
  outlook: Outlook,
}

pub StandingPromise is fields.Fields

// They go by their stop's name, and then oldest first.
export query list(user: User, db: State, now: Now, zone: ServerZone) -> List<StandingPromise> {
  by_stop(oldest_first(db, Viewpoint(db, user, now, zone)))
}

fn by_stop(promises: [StandingPromise]) -> List<StandingPromise> {
  promises.sorted_by(it => unicode.name_key(it.stop))
}

fn oldest_first(db: State, viewpoint: Viewpoint) -> List<StandingPromise> {
  proved require calendar.are_runs(db, viewpoint.runs)

  db.standing_ids().map(first_id => {
    (latest_id, latest) = db.latest(first_id)
    StandingPromise {
      first_id,
      latest_id,
      title: latest.promise.title,
      reader: viewpoint.readers.name(latest_id),
      stop: stops.name_of(db, latest.promise.stop_id),
      frequency: db.series_at(first_id).frequency,
      outlook: standing_outlook.of_promise(db, viewpoint.runs, viewpoint.today, first_id),
    }
  })
}
