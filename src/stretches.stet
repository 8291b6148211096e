// Canceling the trips for a stretch of days, as when the van is off the road.
import calls { Seen }
import time { Date }
import unicode
import server/backend { Now, ServerZone, Staff, Tx }
import ../share/roles
import ./access
import ./calendar
import ./history
import ./state { Event, Job, Plan, State, Trip }
import ./stops
import ./trips { SeenTrip }

// Both days are included. Like a trip's date, they're by the depot's calendar.
pub data Stretch { first_day: Date, last_day: Date }

fn Stretch.has(self, day: Date) -> Bool { @first_day <= day <= @last_day }

// A stretch and its trips, as a coordinator saw them when they chose to cancel them.
pub data SeenStretch { stretch: Stretch, trips: List<SeenTrip> }

// What a coordinator is told before they cancel. `unserved` names the stops of these trips that
// would then have no coming trip.
pub data Preview { shown: SeenStretch, on_board: Int, unserved: List<Text> }

export query preview(
  _staff: Staff,
  db: State,
  now: Now,
  zone: ServerZone,
  stretch: Stretch,
) -> Preview {
  claim fails == trips_in(db, stretch).is_empty()
  claim if succeeds {
    result.shown.stretch == stretch and lists_all(db, stretch, result.shown.trips)
  }

  claim if succeeds {
    every name: Text {
      result.unserved.has(name) == any stop_id: Text {
        is_unserved(db, stretch, calendar.today(now, zone), stop_id)
          and db.stops.row(stop_id)?.name == name
      }
    }
  }

  chosen = trips_in(db, stretch)
  check_choice(stretch, chosen)
  stop_ids = unserved_stop_ids(db, stretch, calendar.today(now, zone))
  Preview {
    on_board: chosen.sum(trip => db.jobs.count_by(it => it.on_board, trip.id)),
    unserved: stop_ids.map(id => stops.name_of(db, id)).sorted_by(name => unicode.name_key(name)),
    shown: SeenStretch { stretch, trips: chosen },
  }
}

// Cancels every trip that was shown, or none if the stretch's trips have changed. Returns how many.
export mutation cancel(edit db: State, edit tx: Tx, seen: Seen<SeenStretch>) -> Int {
  claim succeeds
    == (roles.has_duty((old tx).role, :planning)
      and not seen.value.trips.is_empty()
      and seen.value.trips == trips_in(old db, seen.value.stretch))

  // All the stretch's trips go, and no other changes.
  claim if succeeds {
    result == seen.value.trips.size and every id: Text {
      if is_in((old db).trips.row(id), seen.value.stretch) {
        db.trips.row(id) is none
      } else {
        identical(db.trips.row(id), (old db).trips.row(id))
      }
    }
  }

  // No trip is canceled that the coordinator wasn't shown, as it then stood.
  claim every id: Text {
    if (old db).trips.row(id) is some(trip) and db.trips.row(id) is none {
      seen.value.trips.has(SeenTrip { id, plan: trip.plan })
    }
  }

  // Each job that was on a canceled trip is back at the depot, and no other changes.
  claim if succeeds { are_back(seen.value.trips, old db, db) }

  access.permit(tx, :planning)
  stretch = seen.value.stretch
  chosen = trips_in(db, stretch)
  seen.check_unchanged(
    SeenStretch { stretch, trips: chosen },
    message: "The timetable has changed, so nothing was canceled. Check the trips again.",
  )
  check_choice(stretch, chosen)
  for done, trip in chosen {
    invariant every id: Text {
      if chosen[..done].any(it => it.id == id) {
        db.trips.row(id) is none
      } else {
        identical(db.trips.row(id), (old db).trips.row(id))
      }
    }

    invariant every id: Text { history.lines(db, id) >= history.lines(old db, id) }
    invariant are_back(chosen[..done], old db, db)
    invariant trips.adds_only_replanned(old db, db, old tx, job => is_on(job, chosen[..done]))

    trips.remove(edit db, edit tx, trip.id)
  }

  chosen.size
}

fn check_choice(stretch: Stretch, chosen: [SeenTrip]) {
  if stretch.last_day < stretch.first_day {
    fail calls.invalid("The last day can't be before the first.", field: "last_day")
  }

  if chosen.is_empty() {
    fail calls.invalid("There's nothing to cancel on those days.")
  }
}

// The trips on those days that haven't departed, soonest first.
fn trips_in(db: State, stretch: Stretch) -> List<SeenTrip> {
  claim lists_all(db, stretch, result)

  inside = calendar.undeparted_trips(db).filter(((_, trip)) => stretch.has(trip.plan.date))
  inside.map(((id, trip)) => SeenTrip { id, plan: trip.plan })
}

fn unserved_stop_ids(db: State, stretch: Stretch, today: Date) -> List<Text> {
  claim every stop_id: Text {
    result.has(stop_id) == is_unserved(db, stretch, today, stop_id)
  }

  staying = calendar.undeparted_trips(db).filter(((_, trip)) => {
    calendar.status(trip, today) is :coming and not stretch.has(trip.plan.date)
  })

  served = stops_on(staying.map(((_, trip)) => trip.plan))
  prove every stop_id: Text {
    served.has(stop_id) == any id: Text {
      db.trips.row(id) is some(trip)
        and calendar.is_going(trip, stop_id, today)
        and not is_in(trip, stretch)
    }
  }

  losing = stops_on(trips_in(db, stretch).map(trip => trip.plan))
  prove every stop_id: Text {
    losing.has(stop_id) == any id: Text {
      db.trips.row(id) is some(trip) and is_in(trip, stretch) and trip.plan.stop_ids.has(stop_id)
    }
  }

  losing.difference(served).into_list()
}

fn stops_on(plans: [Plan]) -> Set<Text> {
  claim every id: Text { result.has(id) == plans.any(plan => plan.stop_ids.has(id)) }

  Set.of(plans.flat_map(plan => plan.stop_ids))
}

// ## What's proved

spec fn is_in(row: Trip?, stretch: Stretch) -> Bool {
  row is some(trip)
    and trip.departed is none
    and stretch.first_day <= trip.plan.date
    and trip.plan.date <= stretch.last_day
}

// The list has each of the stretch's trips once, as it's saved, in timetable order, and no other.
spec fn lists_all(db: State, stretch: Stretch, listed: [SeenTrip]) -> Bool {
  every it in listed {
    is_in(db.trips.row(it.id), stretch) and db.trips.row(it.id)?.plan == it.plan
  }
    and every id: Text {
      if is_in(db.trips.row(id), stretch) { listed.any(it => it.id == id) }
    }
    and every j in 0..listed.size {
      every i in 0..j {
        listed[i].id != listed[j].id and listed[i].plan.minute() <= listed[j].plan.minute()
      }
    }
}

// One of the stretch's trips visits the stop, and no other coming trip does.
spec fn is_unserved(db: State, stretch: Stretch, today: Date, stop_id: Text) -> Bool {
  any id: Text {
    db.trips.row(id) is some(trip) and is_in(trip, stretch) and trip.plan.stop_ids.has(stop_id)
  }
    and every id: Text {
      if db.trips.row(id) is some(trip) and calendar.is_going(trip, stop_id, today) {
        is_in(trip, stretch)
      }
    }
}

spec fn is_on(row: Job?, listed: [SeenTrip]) -> Bool {
  row?.stage is some(:loaded(trip_id)) and listed.any(it => it.id == trip_id)
}

spec fn are_back(listed: [SeenTrip], before: State, after: State) -> Bool {
  every id: Text {
    if is_on(before.jobs.row(id), listed) {
      trips.is_back(id, before, after)
    } else {
      identical(after.jobs.row(id), before.jobs.row(id))
    }
  }
}
