// The villages that the van visits.
import calls
import unicode
import server/backend { Now, ServerZone, Tx, User }
import ../share/schedule
import ../share/schedule { Visits }
import ./access
import ./calendar
import ./state { State, Stop }

pub data ListedStop { key id: Text, name: Text, place: Text, visits: Visits }
pub data StopDetails { name: state.StopName, place: state.Place }

// The stops, in the order of their names.
export query list(_user: User, db: State, now: Now, zone: ServerZone) -> List<ListedStop> {
  (runs, today) = (calendar.runs(db), calendar.today(now, zone))
  db.stops.all_by(it => it.name).to_list().map(((id, stop)) => ListedStop {
    id,
    name: stop.name,
    place: stop.place,
    visits: schedule.visits(runs, id, today),
  })
}

export mutation add(edit db: State, edit tx: Tx, details: StopDetails) -> Text {
  access.permit(tx, :planning)
  id = tx.new_id()
  save(edit db, id, details)
  id
}

fn save(edit db: State, id: Str, details: StopDetails) {
  namesake = db.stops.find(it => it.name, unicode.name_key(details.name))
  if namesake is some((other_id, other)) and other_id != id {
    fail calls.invalid("There's already a stop called {other.name}.", field: "name")
  }

  db.stops.put(id, Stop { name: details.name, place: details.place })
}

pub fn name_of(db: State, id: Str) -> Text {
  db.stops.get(id)?.name else panic("a stop that's used is never removed")
}
