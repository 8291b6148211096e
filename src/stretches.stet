// Canceling the trips for a stretch of days, as when the van is off the road.
import calls { Seen }
import time { Date }
import unicode
import server/backend { Now, ServerZone, Staff, Tx }
import ./access
import ./calendar
import ./state { State }
import ./stops
import ./trips { SeenTrip }

// Both days are included. Like a trip's date, they're by the depot's calendar.
pub data Stretch { first_day: Date, last_day: Date }

fn Stretch.has(self, day: Date) -> Bool { @first_day <= day <= @last_day }

// A stretch and its trips, as a coordinator saw them when they chose to cancel them.
pub data SeenStretch { stretch: Stretch, trips: List<SeenTrip> }

// What a coordinator is told before they cancel. `unserved` names the stops of these trips that
// would then have no coming trip.
pub data Preview { shown: SeenStretch, on_board: Int, unserved: List<Text> }

export query preview(
  _staff: Staff,
  db: State,
  now: Now,
  zone: ServerZone,
  stretch: Stretch,
) -> Preview {
  if stretch.last_day < stretch.first_day {
    fail calls.invalid("The last day can't be before the first.", field: "last_day")
  }

  chosen = trips_in(db, stretch)
  if chosen.is_empty() {
    fail calls.invalid("There's nothing to cancel on those days.")
  }

  stop_ids = unserved_stop_ids(db, stretch, calendar.today(now, zone))
  Preview {
    on_board: chosen.sum(trip => db.jobs.count_by(it => it.on_board, trip.id)),
    unserved: stop_ids.map(id => stops.name_of(db, id)).sorted_by(name => unicode.name_key(name)),
    shown: SeenStretch { stretch, trips: chosen },
  }
}

// Cancels every trip that was shown, or none if the stretch's trips have changed. Returns how many.
export mutation cancel(edit db: State, edit tx: Tx, seen: Seen<SeenStretch>) -> Int {
  access.permit(tx, :planning)
  stretch = seen.value.stretch
  chosen = trips_in(db, stretch)
  seen.check_unchanged(
    SeenStretch { stretch, trips: chosen },
    message: "The timetable has changed, so nothing was canceled. Check the trips again.",
  )
  check_choice(stretch, chosen)
  for trip in chosen { trips.remove(edit db, edit tx, trip.id) }
  chosen.size
}

fn check_choice(stretch: Stretch, chosen: [SeenTrip]) {
  if stretch.last_day < stretch.first_day {
    fail calls.invalid("The last day can't be before the first.", field: "last_day")
  }

  if chosen.is_empty() {
    fail calls.invalid("There's nothing to cancel on those days.")
  }
}

// The trips on those days that haven't departed, soonest first.
fn trips_in(db: State, stretch: Stretch) -> List<SeenTrip> {
  inside = calendar.at_depot(db).filter(((_, trip)) => stretch.has(trip.plan.date))
  inside.map(((id, trip)) => SeenTrip { id, plan: trip.plan })
}

fn unserved_stop_ids(db: State, stretch: Stretch, today: Date) -> List<Text> {
  var losing = Set<Text>(), served = Set<Text>()
  for (_, trip) in calendar.at_depot(db) {
    for stop_id in trip.plan.stop_ids {
      if stretch.has(trip.plan.date) {
        losing.add(stop_id)
      } else if calendar.status(trip, today) is :coming {
        served.add(stop_id)
      }
    }
  }

  losing.difference(served).into_list()
}
