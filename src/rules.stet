// The rules that run after every change, whichever mutation made it. If one is broken, nothing is
// saved. Each `proved require` also shows that no mutation ever breaks the rule above it.
part of state

fn check_duties(before: State, after: State, edit tx: saved_state.Tx) {
  may_plan = roles.has_duty(tx.role, :planning)
  may_drive = roles.has_duty(tx.role, :driving)

  own_name = after.names.all_changes(before.names, (id, _, _) => id == tx.user_id)
  tx.guard_rule("only a coordinator can set someone else's name", own_name or may_plan)

  same_timetable = after.stops.all_changes(before.stops, (_, _, _) => false)
    and after.trips.all_changes(before.trips, (_, was, now) => was?.plan == now?.plan)
  kept_timetable =
    tx.keeps_rule("only a coordinator changes the timetable", may_plan or same_timetable)
  proved require kept_timetable

  by_driver = after.trips.all_new_values(
    before.trips,
    trip => trip.departed,
    departed => departed is none or (may_drive and departed?.user_id == tx.user_id),
  )
  kept_by_driver = tx.keeps_rule("only a driver marks a trip departed", by_driver)
  proved require kept_by_driver

  same_promises = after.readers.all_changes(before.readers, (_, _, _) => false)
    and after.jobs.all_changes(before.jobs, (_, was, now) => was?.promise == now?.promise)
  kept_promises = tx.keeps_rule("only a driver records a promise", may_drive or same_promises)
  proved require kept_promises
}

fn check_departures(before: State, after: State, edit tx: saved_state.Tx) {
  // A delivery leaves a job's trip as it was, so this only tests a job that's being loaded.
  still_here = after.jobs.all_new_values(
    before.jobs,
    job => job.stage.trip(),
    onto => {
      trip_id = onto else return true
      before.trips.get(trip_id)?.departed is none
    },
  )

  kept_still_here = tx.keeps_rule("nobody loads a job onto a departed trip", still_here)
  proved require kept_still_here

  is_final = after.trips.all_old_rows(before.trips, trip => trip.departed is none)
  kept_final = tx.keeps_rule("a departed trip is never changed", is_final)
  proved require kept_final

  has_left = after.jobs.all_new_values(
    before.jobs,
    job => job.stage,
    stage => {
      :delivered(trip_id) = stage else return true
      after.trips.get(trip_id)?.departed is not none
    },
  )

  kept_has_left = tx.keeps_rule("a job is only delivered from a departed trip", has_left)
  proved require kept_has_left
}

fn check_jobs(before: State, after: State, edit tx: saved_state.Tx) {
  in_order = after.jobs.all_changes(before.jobs, (_, was, now) => {
    job = now else return false
    earlier = was else return job.stage is :open
    earlier.stage == job.stage or may_follow(earlier.stage, job.stage)
  })

  kept_in_order = tx.keeps_rule("a job skips no stage, and is never deleted", in_order)
  proved require kept_in_order

  own_claim = after.jobs.all_new_values(
    before.jobs,
    job => job.stage,
    stage => {
      :claimed(holder_id) = stage else return true
      holder_id == tx.user_id
    },
  )

  kept_own_claim = tx.keeps_rule("nobody claims a job in someone else's name", own_claim)
  proved require kept_own_claim

  is_honest = after.history.all_old_rows(before.history, _ => false)
    and after.history.all_new_values(before.history, it => it.stamp.user_id, id => id == tx.user_id)
  kept_honest = tx.keeps_rule("history is only added to, in one's own name", is_honest)
  proved require kept_honest
}

// A claimed job can't become claimed again, so nobody takes one that someone else holds.
fn may_follow(was: Stage, now: Stage) -> Bool {
  match was {
    :open => now is :claimed(_) | :withdrawn
    :claimed(_) => now is :prepared | :open | :withdrawn
    :prepared => now is :loaded(_) | :claimed(_) | :open | :withdrawn
    :loaded(trip_id) => now == :delivered(trip_id) or now is :prepared
    :delivered(trip_id) => now == :loaded(trip_id)
    :withdrawn => now is :open
  }
}

// This can be broken by loading a job or by changing a trip, so it takes two rules.
fn check_cargo(before: State, after: State, edit checks: saved_state.Checks) {
  goes_there = after.jobs.all_new_values(
    before.jobs,
    job => (job.stage.trip(), job.promise.stop_id),
    ((onto, stop_id)) => {
      trip_id = onto else return true
      after.visits(trip_id, stop_id)
    },
  )
  kept_goes_there = checks.keeps_rule("a job is loaded onto a trip to its stop", goes_there)
  proved require kept_goes_there

  still_goes = after.trips.all_changes(before.trips, (trip_id, _, _) => {
    cargo = after.jobs.all_with_key(it => it.on_board, trip_id).values()
    cargo.all(job => after.visits(trip_id, job.promise.stop_id))
  })

  checks.guard_rule("a trip keeps the stops of the jobs on board", still_goes)
}

fn State.visits(self, trip_id: Str, stop_id: Text) -> Bool {
  @trips.get(trip_id) is some(trip) and trip.plan.stop_ids.has(stop_id)
}

fn check_stops(before: State, after: State, edit checks: saved_state.Checks) {
  State { stops, trips, jobs, .. } = after
  all_exist = jobs.all_new_values(before.jobs, job => job.promise.stop_id, id => stops.has(id))
    and trips.all_new_values(
      before.trips,
      trip => trip.plan.stop_ids,
      ids => ids.all(id => stops.has(id)),
    )
    and stops.all_changes(before.stops, (id, _, now) => now is not none or not after.uses_stop(id))
  checks.guard_rule("every stop that's used exists", all_exist)
}

pub fn State.uses_stop(self, id: Str) -> Bool {
  @trips.count_by(it => it.stop, id) > 0 or @jobs.count_by(it => it.stop, id) > 0
}
