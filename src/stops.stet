// The villages that the van visits.
import calls { Edit, Seen }
import fields
import time { Date }
import server/backend { Now, ServerZone, Tx, User }
import ./access
import ./calendar
import ./jobs
import ./spelling
import ./state { State, Stop }

pub data StopDetails { name: state.StopName, place: state.Place }

// A stop as a coordinator saw it when they chose to remove it.
pub data SeenStop { id: Text, name: Text }

pub data ListedStop {
  key id: Text,
  name: state.StopName,
  place: state.Place,
  next_visit: Date?,
  extra_days: Int?,
  days_to_visits: List<Int>,
  jobs_waiting: Int,
  is_used: Bool,
}

pub ListedStop is fields.Fields

// The stops, in the order of their names.
export query list(_user: User, db: State, now: Now, zone: ServerZone) -> List<ListedStop> {
  (runs, today) = (calendar.runs(db), calendar.today(now, zone))
  waiting = jobs.waiting(db)
  db.stops.all_by(it => it.name).to_list().map(((id, stop)) => {
    visits = calendar.visits(db, runs, id, today)
    going = runs.filter(run => run.stop_ids.has(id) and today <= run.departure.date)
    ListedStop {
      id,
      name: stop.name,
      place: stop.place,
      next_visit: visits.next?.date,
      extra_days: visits.extra_days(),
      days_to_visits: going.map(run => time.days_between(today, run.departure.date)),
      jobs_waiting: waiting.count(((_, job)) => job.promise.stop_id == id),
      is_used: db.uses_stop(id),
    }
  })
}

export mutation add(edit db: State, edit tx: Tx, details: StopDetails) -> Text {
  access.permit(tx, :planning)
  id = tx.new_id()
  save(edit db, id, details)
  id
}

export mutation update(
  edit db: State,
  edit tx: Tx,
  id: Text,
  change: Edit<StopDetails>,
) -> StopDetails {
  access.permit(tx, :planning)
  saved = access.stop(db, id)
  details = change.over(StopDetails { name: saved.name, place: saved.place })
  save(edit db, id, details)
  details
}

export mutation remove(edit db: State, edit tx: Tx, seen: Seen<SeenStop>) {
  access.permit(tx, :planning)
  id = seen.value.id
  saved = access.stop(db, id)
  seen.check_unchanged(SeenStop { id, name: saved.name })
  if db.uses_stop(id) {
    fail calls.invalid("{saved.name} has trips or promises, so it has to stay.")
  }

  db.stops.remove(id)
}

fn save(edit db: State, id: Str, details: StopDetails) {
  if db.stops.get(id)?.name != details.name {
    spelling.check_visible(details.name, "name", "Enter a name of up to 60 characters.")
    if db.twin_stop(id, details.name) is some(other) {
      fail calls.invalid("There's already a stop called {other.name}.", field: "name")
    }
  }

  db.stops.put(id, Stop { name: details.name, place: details.place })
}

pub fn name_of(db: State, id: Str) -> Text {
  db.stops.get(id)?.name else panic("a stop that's used is never removed")
}
