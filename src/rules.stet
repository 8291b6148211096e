// The rules that run after every change, whichever mutation made it. If one is broken, nothing is
// saved. Each `proved require` also shows that no mutation ever breaks the rule above it.
part of state

pub State is saved_state.Stored {
  keeps_members = true
  keeps_jobs = true
  staff_role = Role.coordinator.rank  // The lowest rank for an export that takes `Staff`.

  fn rules(before: State, after: State, edit tx: saved_state.Tx) {
    // A new table won't compile until it's listed here, which is a reminder to give it rules.
    State { names, stops, trips, jobs, series, readers, history } = after
    (may_plan, may_drive) = (roles.has_duty(tx.role, :planning), roles.has_duty(tx.role, :driving))
    own_stamp = Stamp { user_id: tx.user_id, at: tx.now }

    // ## Who does what

    own_name = names.all_changes(before.names, (id, _, _) => id == tx.user_id)
    kept_names =
      tx.keeps_rule("only a coordinator can set someone else's name", own_name or may_plan)
    proved require kept_names

    same_timetable = stops.all_changes(before.stops, (_, _, _) => false)
      and trips.all_changes(before.trips, (_, was, now) => was?.plan == now?.plan)
    kept_timetable =
      tx.keeps_rule("only a coordinator changes the timetable", may_plan or same_timetable)
    proved require kept_timetable

    by_driver = trips.all_new_values(
      before.trips,
      trip => trip.departed,
      departed => departed is none or (may_drive and departed == own_stamp),
    )
    kept_by_driver = tx.keeps_rule("only a driver marks a trip departed", by_driver)
    proved require kept_by_driver

    same_promises = readers.all_changes(before.readers, (_, _, _) => false)
      and jobs.all_changes(before.jobs, (_, was, now) => was?.promise == now?.promise)
      and series.all_changes(before.series, (_, _, _) => false)
    kept_promises = tx.keeps_rule("only a driver records a promise", may_drive or same_promises)
    proved require kept_promises

    // ## Names

    // These look only at names that change, so that those which an earlier release saved can stay.
    is_free = names.all_changes(before.names, (id, was, now) => {
      now is not some(name)
        or (was is some(earlier) and spelling.key(earlier) == spelling.key(name))
        or not after.has_namesake(id, name)
    })

    kept_free = tx.keeps_rule("nobody is given a name that someone else has", is_free)
    proved require kept_free

    no_twins = stops.all_changes(before.stops, (id, was, now) => {
      now is not some(stop) or was?.name == stop.name or after.twin_stop(id, stop.name) is none
    })

    kept_no_twins = tx.keeps_rule("no stop is given a name that another has", no_twins)
    proved require kept_no_twins

    all_visible = names.all_new_values(before.names, name => name, it => spelling.is_visible(it))
      and stops.all_new_values(before.stops, stop => stop.name, it => spelling.is_visible(it))
      and trips.all_new_values(before.trips, trip => trip.plan.name, it => spelling.is_visible(it))
      and jobs.all_changes(before.jobs, (_, was, now) => before.is_fair_title(was, now))
    kept_visible = tx.keeps_rule("a new name or title has something visible", all_visible)
    proved require kept_visible

    // ## Departures

    // A delivery leaves a job's trip as it was, so this only tests a job that's being loaded.
    still_here =
      jobs.all_new_values(before.jobs, job => job.stage.trip(), id => not before.has_left(id))
    kept_still_here = tx.keeps_rule("nobody loads a job onto a departed trip", still_here)
    proved require kept_still_here

    is_final = trips.all_old_rows(before.trips, trip => trip.departed is none)
    kept_final = tx.keeps_rule("a departed trip is never changed", is_final)
    proved require kept_final

    // ## Jobs

    in_order = jobs.all_changes(before.jobs, (_, was, now) => is_in_order(was, now))
    kept_in_order = tx.keeps_rule("a job skips no stage, and is never deleted", in_order)
    proved require kept_in_order

    own_claim = jobs.all_new_values(
      before.jobs,
      job => job.stage,
      stage => stage is not :claimed(_) or stage == :claimed(tx.user_id),
    )
    kept_own_claim = tx.keeps_rule("nobody claims a job in someone else's name", own_claim)
    proved require kept_own_claim

    in_role = jobs.all_changes(before.jobs, (_, was, now) => before.is_in_role(tx.role, was, now))
    kept_in_role = tx.keeps_rule("each step is taken by someone whose work it is", in_role)
    proved require kept_in_role

    by_holder = jobs.all_changes(before.jobs, (_, was, now) => {
      may_plan or now?.stage is not some(:prepared | :open) or not is_held_by_other(was, tx.user_id)
    })

    kept_by_holder =
      tx.keeps_rule("only its holder or a coordinator prepares or releases a job", by_holder)
    proved require kept_by_holder

    by_packer = jobs.all_new_values(
      before.jobs,
      job => job.stage,
      stage => stage is not :claimed(_) or not is_stood_down(tx.members, tx.user_id),
    )
    kept_by_packer = tx.keeps_rule("nobody who is disabled or a driver claims a job", by_packer)
    proved require kept_by_packer

    // ## Promises

    in_time = jobs.all_changes(before.jobs, (_, was, now) => {
      not is_reworded(was, now) or was?.stage is some(:open | :claimed(_) | :prepared)
    })

    kept_in_time = tx.keeps_rule("a promise is only reworded while it's at the depot", in_time)
    proved require kept_in_time

    // Otherwise, a box that was packed for the old wording could go out.
    is_redone = jobs.all_changes(before.jobs, (_, was, now) => {
      not is_reworded(was, now) or now?.stage is some(:open | :claimed(_))
    })

    kept_redone = tx.keeps_rule("a reworded promise has to be prepared again", is_redone)
    proved require kept_redone

    // The time decides ties on the board, and which trips a job has missed.
    true_time = jobs.all_changes(before.jobs, (_, was, now) => {
      now?.promised_at == (was?.promised_at else tx.now)
    })

    kept_true_time = tx.keeps_rule("a promise keeps the time when it was recorded", true_time)
    proved require kept_true_time

    // ## Standing promises

    on_time = jobs.all_changes(before.jobs, (id, was, now) => {
      was is not none or now is not some(job) or is_fair_next_job(id, job, before, after)
    })

    kept_on_time = tx.keeps_rule("a next job copies the latest, and only when it's due", on_time)
    proved require kept_on_time

    is_noted = series.all_changes(before.series, (id, _, _) => {
      Series { frequency: earlier, latest_id } = before.series_at(id)
      after.series_at(id).frequency == earlier
        or history.count_under(latest_id) > before.history.count_under(latest_id)
    })

    kept_noted = tx.keeps_rule("a change to how often adds to the latest job's history", is_noted)
    proved require kept_noted

    stays_off = jobs.all_changes(before.jobs, (id, was, _) => {
      was is not some(job) or not before.is_called_off(id, job)
    })
      and series.all_changes(before.series, (id, _, _) => {
        latest_id = after.series_at(id).latest_id
        latest_id == before.series_at(id).latest_id
          or before.jobs.get(latest_id)?.stage != :withdrawn
      })

    kept_off = tx.keeps_rule("a job that an undo withdrew is never reopened", stays_off)
    proved require kept_off

    // ## History

    is_honest = history.all_old_rows(before.history, _ => false)
      and history.all_new_values(before.history, it => it.stamp, stamp => stamp == own_stamp)
    kept_honest = tx.keeps_rule("history is only added to, in one's own name", is_honest)
    proved require kept_honest

    is_recorded = jobs.all_changes(before.jobs, (id, _, _) => {
      history.count_under(id) > before.history.count_under(id)
    })

    kept_recorded = tx.keeps_rule("each change to a job adds to its history", is_recorded)
    proved require kept_recorded

    is_true = history.all_changes(before.history, ((job_id, _), _, now) => {
      now is some(event) and has_happened(event.what, job_id, before, after)
    })

    kept_true = tx.keeps_rule("a line of history says what happened", is_true)
    proved require kept_true
  }

  fn invariants(before: State, after: State, edit checks: saved_state.Checks) {
    State { stops, trips, jobs, .. } = after

    // A job could end up on the wrong trip by being loaded or by a change to the trip.
    goes_there = jobs.all_new_values(
      before.jobs,
      job => (job.stage.trip(), job.promise.stop_id),
      ((trip_id, stop_id)) => trip_id is none or after.visits(trip_id, stop_id),
    )
    kept_goes_there = checks.keeps_rule("a job is loaded onto a trip to its stop", goes_there)
    proved require kept_goes_there

    went_there = jobs.all_new_values(
      before.jobs,
      job => job.stage,
      stage => stage is not :delivered(_) or after.has_left(stage.trip()),
    )
    kept_went_there = checks.keeps_rule("a job is only delivered from a departed trip", went_there)
    proved require kept_went_there

    still_goes = trips.all_changes(before.trips, (id, _, _) => keeps_cargo_stops(id, before, after))
    kept_still_goes = checks.keeps_rule("a trip keeps the stops of the jobs on board", still_goes)
    proved require kept_still_goes

    all_exist = jobs.all_new_values(before.jobs, job => job.promise.stop_id, id => stops.has(id))
      and trips.all_new_values(
        before.trips,
        trip => trip.plan.stop_ids,
        ids => ids.all(id => stops.has(id)),
      )
      and stops.all_changes(
        before.stops,
        (id, _, now) => now is not none or not after.uses_stop(id),
      )
    kept_all_exist = checks.keeps_rule("every stop that's used exists", all_exist)
    proved require kept_all_exist

    // ## Standing promises

    is_own = keeps_own_latest(before, after)
    kept_own = checks.keeps_rule("a promise's latest job is one of its own", is_own)
    proved require kept_own

    is_single = keeps_one_under_way(before, after)
    kept_single = checks.keeps_rule("only a promise's latest job is waiting or on board", is_single)
    proved require kept_single

    none_due = leaves_none_due(before, after)
    kept_none_due = checks.keeps_rule("a standing promise is never forgotten", none_due)
    proved require kept_none_due

    proved require if before.is_consistent() and checks.have_passed() { after.is_consistent() }
    proved require if before.has_own_latest() and checks.have_passed() { after.has_own_latest() }
    proved require if before.has_one_under_way() and checks.have_passed() {
      after.has_one_under_way()
    }

    proof nothing_else_falls_due(before, after)
    proved require if before.forgets_none()
        and checks.have_passed()
        and after.is_consistent()
        and after.has_own_latest() {
      after.forgets_none()
    }
  }
}

// What the invariants are for, said of all the rows and with no index.
pub spec fn State.is_consistent(self) -> Bool {
  every id: Text {
    if @jobs.row(id) is some(job) {
      @stops.row(job.promise.stop_id) is not none
        and if job.stage is :loaded(trip_id) | :delivered(trip_id) {
          @trips.row(trip_id) is some(trip) and trip.plan.stop_ids.has(job.promise.stop_id)
        }
        and if job.stage is :delivered(trip_id) { @trips.row(trip_id)?.departed is not none }
    }
  }
    and every id: Text {
      if @trips.row(id) is some(trip) {
        every stop_id in trip.plan.stop_ids { @stops.row(stop_id) is not none }
      }
    }
}

pub proof fn a_new_state_is_consistent() { claim State {}.is_consistent() }

// Whether anyone else has this name.
pub fn State.has_namesake(self, user_id: Text, name: Str) -> Bool {
  // The rules and the mutations both call this, so only this claim would notice a slip in it.
  claim result == any id: Text {
    id != user_id and @names.row(id) is some(other) and spelling.key(other) == spelling.key(name)
  }

  @names.all_with_key(it => it.spelling, spelling.key(name)).keys().any(id => id != user_id)
}

// Another stop that has this name.
pub fn State.twin_stop(self, stop_id: Text, name: Str) -> Stop? {
  claim (result is not none) == any id: Text {
    id != stop_id
      and @stops.row(id) is some(other)
      and spelling.key(other.name) == spelling.key(name)
  }

  namesakes = @stops.all_with_key(it => it.spelling, spelling.key(name)).to_list()
  namesakes.first_where(((id, _)) => id != stop_id)?.1
}

// A job keeps its own title or takes that of the job that it follows, whatever that's like.
fn State.is_fair_title(self, was: Job?, now: Job?) -> Bool {
  job = now else return true
  source = if was is none and job.origin is some(origin) {
    @jobs.get(origin.earlier_id)
  } else {
    was
  }

  source?.promise.title == job.promise.title or spelling.is_visible(job.promise.title)
}

fn is_in_order(was: Job?, now: Job?) -> Bool {
  job = now else return false
  earlier = was else return job.stage is :open
  earlier.stage == job.stage or may_follow(earlier.stage, job.stage)
}

// A claimed job can't become claimed again, so nobody takes one that someone else holds.
fn may_follow(was: Stage, now: Stage) -> Bool {
  match was {
    :open => now is :claimed(_) | :withdrawn
    :claimed(_) => now is :prepared | :open | :withdrawn
    :prepared => now is :loaded(_) | :claimed(_) | :open | :withdrawn
    :loaded(trip_id) => now == :delivered(trip_id) or now is :prepared
    :delivered(trip_id) => now == :loaded(trip_id)
    :withdrawn => now is :open
  }
}

// This goes by the two stages, and not by `Step.duty`, so that a slip in either is noticed.
fn State.is_in_role(self, rank: Int, was: Job?, now: Job?) -> Bool {
  (earlier, later) = (was?.stage else return true, now?.stage else return true)
  is_van_work = match (earlier, later) {
    (:delivered(_) | :withdrawn, _) | (_, :delivered(_) | :withdrawn) => true
    (:loaded(trip_id), _) => @has_left(trip_id)
    (:prepared, :open) => true  // It has been reworded.
    else => false
  }

  earlier == later or roles.has_duty(rank, if is_van_work { :driving } else { :packing })
}

fn is_held_by_other(job: Job?, user_id: Str) -> Bool {
  job?.stage is some(:claimed(holder_id)) and holder_id != user_id
}

// This goes by the account as it is now. `tx.role` is the role that it had when the call began.
pub fn is_stood_down(accounts: members.Members, user_id: Str) -> Bool {
  accounts.get(user_id) is some(member)
    and (member.disabled or not roles.has_duty(member.role, :packing))
}

// Moving a promise to another stop counts too.
fn is_reworded(was: Job?, now: Job?) -> Bool { was is not none and was?.promise != now?.promise }

fn has_happened(what: Happening, job_id: Text, before: State, after: State) -> Bool {
  job = after.jobs.get(job_id) else return false
  earlier = before.jobs.get(job_id)
    else return what == if job.origin is none { :promised } else { :repeated }
  match (what, earlier.stage, job.stage) {
    (:edited, _, _) => earlier.promise != job.promise
    (:frequency_set(chosen), _, _) => {
      before.is_latest(job_id, job)
        and before.series_of(job_id, job).frequency != chosen
        and after.series_of(job_id, job).frequency == chosen
    }
    (:called_off, :open, :withdrawn) => not after.is_latest(job_id, job)
    (:missed(date), :open | :claimed(_) | :prepared, _) => {
      earlier == job and has_just_left(date, job.promise.stop_id, before, after)
    }
    (:loaded(date), :prepared, :loaded(trip_id)) => {
      after.trips.get(trip_id) is not some(trip) or trip.plan.date == date
    }
    (:unloaded | :replanned, :loaded(trip_id), :prepared) => not before.has_left(trip_id)
    (:brought_back, :loaded(trip_id), :prepared) => before.has_left(trip_id)
    (:claimed, :open, :claimed(_))
      | (:released, :claimed(_), :open)
      | (:prepared, :claimed(_), :prepared)
      | (:unprepared, :prepared, :claimed(_))
      | (:delivered, :loaded(_), :delivered(_))
      | (:undelivered, :delivered(_), :loaded(_))
      | (:withdrawn, :open | :claimed(_) | :prepared, :withdrawn)
      | (:reopened, :withdrawn, :open) => true
    else => false
  }
}

// Whether this change marks a trip departed that goes to the stop on that day.
fn has_just_left(date: Date, stop_id: Text, before: State, after: State) -> Bool {
  not after.trips.all_changes(before.trips, (_, _, now) => {
    not (now is some(trip)
      and trip.departed is not none
      and trip.plan.date == date
      and trip.plan.stop_ids.has(stop_id))
  })
}

pub fn State.has_left(self, trip_id: Text?) -> Bool {
  // The rules and the mutations both call this, so only this claim would notice a slip in it.
  claim result
    == (trip_id is some(id) and @trips.row(id) is some(trip) and trip.departed is not none)

  @trips.get(trip_id else return false)?.departed is not none
}

fn keeps_cargo_stops(trip_id: Text, before: State, after: State) -> Bool {
  claim result == every id: Text {
    if after.jobs.row(id) is some(job) and job.stage == :loaded(trip_id) {
      after.visits(trip_id, job.promise.stop_id) or not before.visits(trip_id, job.promise.stop_id)
    }
  }

  cargo = after.jobs.all_with_key(it => it.on_board, trip_id).values()
  cargo.all(job => {
    after.visits(trip_id, job.promise.stop_id) or not before.visits(trip_id, job.promise.stop_id)
  })
}

fn State.visits(self, trip_id: Text?, stop_id: Text) -> Bool {
  trip_id is some(id) and @trips.get(id) is some(trip) and trip.plan.stop_ids.has(stop_id)
}

pub fn State.uses_stop(self, id: Str) -> Bool {
  @trips.count_by(it => it.stop, id) > 0 or @jobs.count_by(it => it.stop, id) > 0
}
