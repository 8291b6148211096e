// What rules.stet asks of standing promises, and the proofs that it's enough.
part of state

// It's a promise's first job, or else it takes over from the latest, whose next job is due.
fn is_fair_next_job(id: Text, job: Job, before: State, after: State) -> Bool {
  Origin { first_id, earlier_id } = job.origin else return true
  series = after.series_at(first_id)
  (before.series_at(first_id).latest_id, series.latest_id) == (earlier_id, id)
    and after.jobs.get(earlier_id)?.promise == job.promise
    and after.trips_to_go(Series { ..series, latest_id: earlier_id }) == 0
}

fn is_under_way(job: Job?) -> Bool {
  job?.stage is some(:open | :claimed(_) | :prepared | :loaded(_))
}

fn keeps_own_latest(before: State, after: State) -> Bool {
  after.jobs.all_changes(
    before.jobs,
    (id, was, now) => was is none or was?.first_id(id) == now?.first_id(id),
  )
    and after.series.all_changes(before.series, (id, _, now) => {
      now is some(series) and after.jobs.get(series.latest_id)?.first_id(series.latest_id) == id
    })
}

// An earlier job could get under way again, or another could become the latest while one is.
fn keeps_one_under_way(before: State, after: State) -> Bool {
  after.jobs.all_changes(before.jobs, (id, was, now) => {
    now is not some(job)
      or not is_under_way(job)
      or (is_under_way(was) and was?.origin == job.origin)
      or after.is_latest(id, job)
  })
    and after.series.all_changes(before.series, (id, _, _) => {
      earlier_id = before.series_at(id).latest_id
      after.series_at(id).latest_id == earlier_id or not is_under_way(after.jobs.get(earlier_id))
    })
}

// A job could fall due by a choice, by a delivery or by a departure.
fn leaves_none_due(before: State, after: State) -> Bool {
  after.series.all_changes(before.series, (id, _, _) => not after.is_due(id))
    and after.jobs.all_changes(before.jobs, (id, _, now) => {
      now is not some(job) or job.stage is not :delivered(_) or not after.is_due(job.first_id(id))
    })
    and (after.trips.all_changes(before.trips, (_, _, now) => now?.departed is none)
      or after.standing_ids().all(id => not after.is_due(id)))
}

// ## What's proved

// What the invariants on promises are for, said of all the rows and with no index.
spec fn State.keeps_promises(self) -> Bool {
  @has_own_latest() and @has_one_under_way() and @forgets_none()
}

pub proof fn a_new_state_keeps_its_promises() { claim State {}.keeps_promises() }

spec fn State.has_own_latest(self) -> Bool {
  every id: Text {
    if @series.row(id) is some(series) {
      @jobs.row(series.latest_id)?.first_id(series.latest_id) == id
    }
  }
}

spec fn State.has_one_under_way(self) -> Bool {
  every id: Text {
    if @jobs.row(id) is some(job) and is_under_way(job) { @is_latest(id, job) }
  }
}

pub spec fn State.forgets_none(self) -> Bool {
  every first_id: Text { not @is_owed(first_id) }
}

// The depot never packs two boxes for one promise.
pub proof fn one_job_at_a_time(db: State, a: Text, b: Text) {
  require db.keeps_promises()
  claim if db.jobs.row(a) is some(one)
      and db.jobs.row(b) is some(other)
      and one.first_id(a) == other.first_id(b)
      and one.stage is not :delivered(_) | :withdrawn
      and other.stage is not :delivered(_) | :withdrawn {
    a == b
  }
}

// Unless a trip has departed, a promise only falls due by a change to its series or its latest job.
proof fn nothing_else_falls_due(before: State, after: State) {
  claim every first_id: Text {
    if has_no_new_departure(before, after)
        and after.is_consistent()
        and after.series.row(first_id) is some(series)
        and before.series.row(first_id) == series
        and after.jobs.row(series.latest_id) == before.jobs.row(series.latest_id)
        and after.is_owed(first_id) {
      before.is_owed(first_id)
    }
  } by {
    no_more_departures(before, after)
  }
}

proof fn no_more_departures(before: State, after: State) {
  claim every minute: Int, stop_id: Text {
    if has_no_new_departure(before, after) {
      departed_since(after.trips, minute, stop_id).size
        <= departed_since(before.trips, minute, stop_id).size
    }
  } by {
    pigeonhole(
      departed_since(after.trips, minute, stop_id),
      id => id,
      departed_since(before.trips, minute, stop_id),
    )
  }
}

spec fn has_no_new_departure(before: State, after: State) -> Bool {
  every id: Text {
    after.trips.row(id)?.departed is none or after.trips.row(id) == before.trips.row(id)
  }
}
