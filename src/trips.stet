// The timetable, which coordinators keep.
import calls { Edit, Seen }
import time { Date }
import server/backend { Now, ServerZone, Tx, User }
import ./access
import ./calendar
import ./calendar { TripStatus }
import ./history
import ./spelling
import ./state { Event, Job, State, Trip }
import ./stops

pub type Plan = state.Plan

// A trip as someone saw it when they chose to cancel it, or to mark it departed.
pub data SeenTrip { id: Text, plan: Plan }

pub data ListedTrip {
  trip: SeenTrip,
  status: TripStatus,
  stop_names: List<Text>,
  on_board: Int,
  delivered: Int,
}

// `at_depot` has the trips that haven't departed, and keeps that name because the reply has it.
pub data Timetable { today: Date, at_depot: List<ListedTrip>, departed: List<ListedTrip> }

pub type WeeksApart = Int where 1 <= it <= 12, "Choose from 1 to 12 weeks."
pub type TripCount = Int where 1 <= it <= 26, "Choose from 1 to 26 trips."

const departed_trips_shown = 10

// A date that's further off than this is most likely a mistyped year.
const max_days_ahead = 731

pub fn listed(db: State, id: Text, trip: Trip, today: Date) -> ListedTrip {
  ListedTrip {
    trip: SeenTrip { id, plan: trip.plan },
    status: calendar.status(trip, today),
    stop_names: trip.plan.stop_ids.map(stop_id => stops.name_of(db, stop_id)),
    on_board: db.jobs.count_by(it => it.on_board, id),
    delivered: db.jobs.count_by(it => it.delivered, id),
  }
}

export query timetable(_user: User, db: State, now: Now, zone: ServerZone) -> Timetable {
  today = calendar.today(now, zone)
  var departed = List<ListedTrip>()
  for row in db.trips.all_by(it => it.minute).reversed() {
    if departed.size == departed_trips_shown { break }
    if row.value().departed is not none { departed.push(listed(db, row.key(), row.value(), today)) }
  }

  at_depot = calendar.undeparted_trips(db).map(((id, trip)) => listed(db, id, trip, today))
  Timetable { today, at_depot, departed }
}

// Adds `count` trips along the same route, or none if any is refused. Returns their ids.
export mutation add(
  edit db: State,
  edit tx: Tx,
  zone: ServerZone,
  plan: Plan,
  count: TripCount = 1,
  weeks_apart: WeeksApart = 1,
) -> List<Text> {
  access.permit(tx, :planning)
  var ids = List<Text>()
  for number in 0..count {
    invariant every id: Text {
      identical(db.trips.row(id), (old db).trips.row(id)) or db.trips.row(id)?.departed is none
    }

    date = plan.date.plus_days(number * weeks_apart * 7) else fail too_far_ahead()
    (id, repeat) = (tx.new_id(), Plan { ..copy plan, date })
    check_date(date, calendar.today(tx.now, zone))
    check_plan(db, id, repeat)
    db.trips.insert(id, Trip { plan: repeat })
    ids.push(id)
  }

  ids
}

export mutation update(
  edit db: State,
  edit tx: Tx,
  zone: ServerZone,
  id: Text,
  change: Edit<Plan>,
) -> Plan {
  saved = changeable_trip(db, tx, id)
  plan = change.over(saved.plan)
  if plan.date != saved.plan.date { check_date(plan.date, calendar.today(tx.now, zone)) }
  check_plan(db, id, plan)
  db.trips.put(id, Trip { plan })
  unload(edit db, edit tx, id, kept_stops: plan.stop_ids)
  plan
}

export mutation cancel(edit db: State, edit tx: Tx, seen: Seen<SeenTrip>) {
  id = seen.value.id
  saved = changeable_trip(db, tx, id)
  seen.check_unchanged(SeenTrip { id, plan: saved.plan })
  remove(edit db, edit tx, id)
}

// Takes a trip off the timetable, and gives the depot back the jobs that were on board.
pub fn remove(edit db: State, edit tx: Tx, id: Text) {
  db.trips.remove(id)
  unload(edit db, edit tx, id, kept_stops: [])
}

fn changeable_trip(db: State, tx: Tx, id: Str) -> Trip {
  access.permit(tx, :planning)
  trip = access.trip(db, id)
  if trip.departed is not none {
    fail calls.invalid("That trip has already departed, so it can't be changed.")
  }

  trip
}

fn too_far_ahead() -> calls.CallError {
  calls.invalid("Trips can be planned up to two years ahead.", field: "date")
}

fn check_date(date: Date, today: Date) {
  if date < today {
    fail calls.invalid("That day has already passed.", field: "date")
  }

  if time.days_between(today, date) > max_days_ahead { fail too_far_ahead() }
}

fn check_plan(db: State, id: Str, plan: Plan) {
  if db.trips.get(id)?.plan.name != plan.name {
    spelling.check_visible(plan.name, "name", "Name the trip, in up to 60 characters.")
  }

  if plan.stop_ids.is_empty() { fail calls.invalid("Choose at least one stop.") }
  if Set.of(plan.stop_ids).size < plan.stop_ids.size { fail calls.invalid("List each stop once.") }
  if not plan.stop_ids.all(stop_id => db.stops.has(stop_id)) {
    fail calls.invalid("One of those stops has been removed.")
  }

  if db.trips.find(it => it.minute, plan.minute()) is some((other_id, other)) and other_id != id {
    fail calls.invalid("{other.plan.name} already leaves at that time on {plan.date}.")
  }
}

// Gives the depot back the jobs that the trip will no longer take to their stops.
fn unload(edit db: State, edit tx: Tx, trip_id: Text, kept_stops: [Text]) {
  claim every id: Text {
    if is_dropped((old db).jobs.row(id), trip_id, kept_stops) {
      is_back(id, old db, db)
    } else {
      identical(db.jobs.row(id), (old db).jobs.row(id))
    }
  }

  claim adds_only_replanned(old db, db, old tx, job => is_dropped(job, trip_id, kept_stops))

  job_ids = db.jobs.all_with_key(it => it.on_board, trip_id).keys()
  for done, job_id in job_ids {
    invariant every id: Text { history.lines(db, id) >= history.lines(old db, id) }
    invariant every id: Text {
      if job_ids[..done].has(id) and is_dropped((old db).jobs.row(id), trip_id, kept_stops) {
        is_back(id, old db, db)
      } else {
        identical(db.jobs.row(id), (old db).jobs.row(id))
      }
    }

    invariant adds_only_replanned(old db, db, old tx, job => is_dropped(job, trip_id, kept_stops))

    job = db.jobs.get(job_id) else continue
    if job.stage is :loaded(_) and not kept_stops.has(job.promise.stop_id) {
      history.move(edit db, edit tx, job_id, job, :prepared, :replanned)
    }
  }
}

spec fn is_dropped(row: Job?, trip_id: Text, kept_stops: [Text]) -> Bool {
  row is some(job) and job.stage == :loaded(trip_id) and not kept_stops.has(job.promise.stop_id)
}

// The job is prepared again, with a line in its history, and is otherwise as it was.
pub spec fn is_back(id: Text, before: State, after: State) -> Bool {
  before.jobs.row(id) is some(job)
    and identical(after.jobs.row(id), some(Job { ..job, stage: :prepared }))
    and history.lines(after, id) > history.lines(before, id)
}

// No line of history has changed. Each that's new says that this change took a job off its trip,
// and belongs to a job that `is_taken_off` picks out as it was before.
pub spec fn adds_only_replanned(
  before: State,
  after: State,
  tx: Tx,
  is_taken_off: fn(Job?) -> Bool,
) -> Bool {
  every key: (Text, Text) {
    identical(after.history.row(key), before.history.row(key))
      or (before.history.row(key) is none
        and after.history.row(key) == Event { what: :replanned, stamp: history.stamp(tx) }
        and is_taken_off(before.jobs.row(key.0)))
  }
}
