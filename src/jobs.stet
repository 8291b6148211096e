// A job as the screens show it.
import time { Date }
import zone { Zone }
import server/backend { User }
import ../share/frequency { Frequency }
import ../share/roles
import ../share/schedule
import ../share/schedule { Departure, Run, Visits }
import ../share/stage { Stage, Step }
import ./access
import ./account
import ./calendar
import ./calendar { TripStatus }
import ./standing_outlook
import ./standing_outlook { Outlook }
import ./state { Job, Promise, State }
import ./stops

// A job as someone saw it when they pressed a button, which is refused if any of it has changed.
pub data SeenJob { id: Text, promise: Promise, stage: Stage }

// The trip that a job is on, or was delivered from.
pub data Ride { departure: Departure, status: TripStatus }

pub data ListedJob {
  job: SeenJob,
  stop_name: Text,
  reader: Text,
  frequency: Frequency,
  promised_at: Moment,
  promised_on: Date,
  holder: Text?,
  is_mine: Bool,
  visits: Visits,
  ride: Ride?,

  // Of the days that it can be loaded for or is on board for, those with two coming trips to its
  // stop. That includes any trip that's taking jobs above it on Van, as manifests.stet proves.
  shared_days: List<Date>,

  next_box: Outlook?,
  times_missed: Int,

  // Those that the user may take now. An undo is offered even if the next job would stop it, so
  // that they're told why.
  steps: List<Step>,
  may_load: Bool,
}

// Who is looking and when, with the timetable that all the jobs of one query share.
pub data Viewpoint { user: User, zone: Zone, today: Date, runs: List<Run>, readers: access.Readers }

pub fn Viewpoint.new(db: State, user: User, now: Moment, depot_zone: Zone) -> Viewpoint {
  Viewpoint {
    user,
    zone: depot_zone,
    today: calendar.today(now, depot_zone),
    runs: calendar.runs(db),
    readers: access.readers(db, user),
  }
}

pub fn Viewpoint.visits(self, db: State, stop_id: Text) -> Visits {
  proved require calendar.are_runs(db, @runs)

  calendar.visits(db, @runs, stop_id, @today)
}

pub fn seen(id: Str, job: Job) -> SeenJob { SeenJob { id, promise: job.promise, stage: job.stage } }

pub fn listed(db: State, viewpoint: Viewpoint, id: Text, job: Job) -> ListedJob {
  proved require calendar.are_runs(db, viewpoint.runs)
  claim result.job == SeenJob { id, promise: job.promise, stage: job.stage }
  claim result.promised_at == job.promised_at
  claim calendar.are_next_visits(db, job.promise.stop_id, viewpoint.today, result.visits)
  claim if result.visits.next is some(next) { tells_if_shared(viewpoint, result, next.date) }

  events = db.history.all().under(id).values()
  (user, ride) = (viewpoint.user, ride_of(db, job, viewpoint.today))
  has_left = ride?.status == :departed
  (stop_id, visits) = (job.promise.stop_id, viewpoint.visits(db, job.promise.stop_id))
  named: List<Departure?> = match job.stage {
    :prepared => [visits.next, visits.following]
    :loaded(_) => [ride?.departure]
    else => []
  }

  ListedJob {
    job: seen(id, job),
    stop_name: stops.name_of(db, stop_id),
    reader: viewpoint.readers.name(id),
    frequency: db.series_of(id, job).frequency,
    promised_at: job.promised_at,
    promised_on: viewpoint.zone.to_local(job.promised_at).date,
    holder: if job.stage is :claimed(holder_id) { account.name_of(db, holder_id) } else { none },
    is_mine: job.stage == :claimed(user.id),
    visits,
    ride,
    shared_days: named
      .filter_map(trip => trip?.date)
      .filter(day => schedule.is_shared_day(viewpoint.runs, stop_id, viewpoint.today, day)),
    next_box: standing_outlook.after_delivery(db, viewpoint.runs, viewpoint.today, id, job),
    times_missed: events.count(event => event.what is :missed(_) | :brought_back),
    steps: Step.all.filter(step => {
      job.stage.after(step, user.id, has_left) is not none
        and access.may_step(user.id, user.role, job, step)
        and not db.is_called_off(id, job)
    }),
    may_load: job.stage is :prepared and roles.has_duty(user.role, :packing),
  }
}

fn ride_of(db: State, job: Job, today: Date) -> Ride? {
  trip_id = try job.stage.trip()
  trip = try db.trips.get(trip_id)
  Ride { departure: calendar.departure(trip_id, trip.plan), status: calendar.status(trip, today) }
}

// The jobs that the depot has yet to load, with their ids.
pub fn waiting(db: State) -> List<(Text, Job)> {
  claim every (id, job) in result { db.jobs.row(id) == job and is_waiting(db, id) }
  claim every id: Text {
    result.count(row => row.0 == id) == if is_waiting(db, id) { 1 } else { 0 }
  }

  db.jobs.all_with_key(it => it.place, state.at_depot).to_list()
}

pub spec fn is_waiting(db: State, id: Text) -> Bool {
  db.jobs.row(id) is some(job) and job.stage is :open | :claimed(_) | :prepared
}

// The jobs that are loaded on a trip and not yet delivered.
pub fn on_board(db: State, viewpoint: Viewpoint, trip_id: Text) -> List<ListedJob> {
  proved require calendar.are_runs(db, viewpoint.runs)
  claim every shown in result {
    is_as_saved(db, shown) and shown.job.stage == :loaded(trip_id)
  }

  claim every id: Text {
    if db.jobs.row(id)?.stage == :loaded(trip_id) { result.any(shown => shown.job.id == id) }
  }

  cargo = db.jobs.all_with_key(it => it.on_board, trip_id).to_list()
  cargo.map(((id, job)) => listed(db, viewpoint, id, job))
}

pub spec fn is_as_saved(db: State, shown: ListedJob) -> Bool {
  db.jobs.row(shown.job.id) is some(job)
    and shown.job.promise == job.promise
    and shown.job.stage == job.stage
    and shown.promised_at == job.promised_at
}

// If the job is ready to load, a Load for that day gives the time just when it has to.
pub spec fn tells_if_shared(viewpoint: Viewpoint, shown: ListedJob, day: Date) -> Bool {
  if shown.job.stage is :prepared {
    shown.shared_days.has(day)
      == schedule.is_shared_day(viewpoint.runs, shown.job.promise.stop_id, viewpoint.today, day)
  }
}
