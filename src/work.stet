// Moving a job along: claiming, preparing, loading and delivering it, and taking each of those
// back.
import calls { Seen }
import time { Date }
import server/backend { ServerZone, Tx }
import ../share/roles
import ../share/schedule { Departure }
import ../share/stage { Step }
import ./access
import ./account
import ./calendar
import ./history
import ./jobs
import ./jobs { SeenJob }
import ./standing
import ./state { Happening, Job, State, Trip }

export mutation take_step(edit db: State, edit tx: Tx, seen: Seen<SeenJob>, step: Step) {
  // The store's rules would hold if every step were refused, so this says exactly which are.
  claim succeeds
    == ((old db).jobs.row(seen.value.id) is some(job)
      and is_as_seen(job, seen.value)
      and is_allowed(step, seen.value.id, job, old db, old tx))
  claim if succeeds and (old db).jobs.row(seen.value.id) is some(job) {
    db.jobs.row(seen.value.id)?.stage
      == job.stage.after(step, old tx.user_id, (old db).has_left(job.stage.trip()))
  }

  access.permit(tx, step.duty)
  id = seen.value.id
  job = access.job(db, id)
  stage = job.stage.after(step, tx.user_id, db.has_left(job.stage.trip()))
    else fail calls.invalid(where_it_stands(db, job))
  if not access.may_step(tx.user_id, tx.role, job, step) {
    fail calls.forbidden(where_it_stands(db, job))
  }

  // They may have been made a driver while this call was on its way.
  if stage is :claimed(_) and state.is_stood_down(tx.members, tx.user_id) {
    fail calls.forbidden(step.duty.refusal)
  }

  if step is :reopen and db.is_called_off(id, job) {
    fail calls.invalid(
      "This job was withdrawn by undoing the delivery before it, so it can't be reopened."
    )
  }

  seen.check_unchanged(jobs.seen(id, job))
  if step is :undeliver { standing.call_off_next(edit db, edit tx, id, job) }
  history.move(edit db, edit tx, id, job, stage, happening(step))
  if step is :deliver {
    standing.make_next_if_due(edit db, edit tx, job.first_id(id))
  }
}

// Gives the depot back every job that someone holds.
pub fn release_all(edit db: State, edit tx: Tx, holder_id: Text) {
  claim are_released(holder_id, old db, db)

  job_ids = db.jobs.all_with_key(it => it.place, state.at_depot).keys()
  for done, job_id in job_ids {
    invariant every id: Text {
      if job_ids[..done].has(id) and (old db).jobs.row(id)?.stage == :claimed(holder_id) {
        is_released(id, old db, db)
      } else {
        is_untouched(id, old db, db)
      }
    }

    invariant every key: (Text, Text) {
      identical(db.history.row(key), (old db).history.row(key))
        or (db.history.row(key)?.what == :released
          and (old db).jobs.row(key.0)?.stage == :claimed(holder_id))
    }

    job = db.jobs.get(job_id) else continue
    if job.stage == :claimed(holder_id) {
      history.move(edit db, edit tx, job_id, job, :open, :released)
    }
  }
}

export mutation load(
  edit db: State,
  edit tx: Tx,
  zone: ServerZone,
  seen: Seen<SeenJob>,
  chosen: Departure,
) {
  claim succeeds
    == (roles.has_duty(old tx.role, :packing)
      and (old db).jobs.row(seen.value.id) is some(job)
      and is_as_seen(job, seen.value)
      and job.stage is :prepared
      and (old db).trips.row(chosen.trip_id) is some(trip)
      and (trip.plan.date, trip.plan.time) == (chosen.date, chosen.time)
      and trip.departed is none
      and trip.plan.date >= calendar.today(old tx.now, zone)
      and trip.plan.stop_ids.has(job.promise.stop_id))
  claim if succeeds { db.jobs.row(seen.value.id)?.stage == :loaded(chosen.trip_id) }

  // The job goes out when the person was told that it would.
  claim if succeeds {
    db.trips.row(chosen.trip_id) is some(trip)
      and (trip.plan.date, trip.plan.time) == (chosen.date, chosen.time)
  }

  access.permit(tx, :packing)
  (id, trip_id) = (seen.value.id, chosen.trip_id)
  (job, trip) = (access.job(db, id), access.trip(db, trip_id))
  if job.stage is not :prepared { fail calls.invalid(where_it_stands(db, job)) }
  check_can_carry(trip, job.promise.stop_id, calendar.today(tx.now, zone))
  if calendar.departure(trip_id, trip.plan) != chosen {
    fail calls.invalid("That trip has been moved, so this wasn't loaded.")
  }

  seen.check_unchanged(jobs.seen(id, job))
  history.move(edit db, edit tx, id, job, :loaded(trip_id), :loaded(trip.plan.date))
}

fn check_can_carry(trip: Trip, stop_id: Text, today: Date) {
  // The store's rules would hold if every load were refused, so this says exactly which are.
  claim succeeds
    == (trip.departed is none and not (trip.plan.date < today) and trip.plan.stop_ids.has(stop_id))

  match calendar.status(trip, today) {
    :departed => fail calls.invalid("{trip.plan.name} has already departed, so this wasn't loaded.")
    :lapsed => fail calls.invalid("That trip's day is over, so this wasn't loaded.")
    :coming => {}
  }

  if not trip.plan.stop_ids.has(stop_id) {
    fail calls.invalid("{trip.plan.name} doesn't visit this job's stop.")
  }
}

// A step is usually refused because someone else got there first, so the refusal says what they
// did.
fn where_it_stands(db: State, job: Job) -> Text {
  match job.stage {
    :open => "Nobody has claimed this job yet."
    :claimed(holder_id) => "{account.name_of(db, holder_id)} has claimed this job."
    :prepared => "This job is prepared, and waiting at the depot."
    :loaded(_) if db.has_left(job.stage.trip()) => "This job has already left on the van."
    :loaded(_) => "This job is loaded on a trip that hasn't been marked departed."
    :delivered(_) => "This job has already been delivered."
    :withdrawn => "This promise has been withdrawn."
  }
}

table happening(step: Step) -> Happening {
  :take_on    => :claimed
  :prepare    => :prepared
  :release    => :released
  :unprepare  => :unprepared
  :unload     => :unloaded
  :deliver    => :delivered
  :bring_back => :brought_back
  :undeliver  => :undelivered
  :withdraw   => :withdrawn
  :reopen     => :reopened
}

// ## What's proved

pub spec fn holds_nothing(db: State, user_id: Text) -> Bool {
  every id: Text { db.jobs.row(id)?.stage != :claimed(user_id) }
}

pub spec fn are_released(holder_id: Text, before: State, after: State) -> Bool {
  every id: Text {
    if before.jobs.row(id)?.stage == :claimed(holder_id) {
      is_released(id, before, after)
    } else {
      is_untouched(id, before, after)
    }
  }
}

// The job is unclaimed, with one more line in its history, and is otherwise as it was.
spec fn is_released(id: Text, before: State, after: State) -> Bool {
  before.jobs.row(id) is some(job)
    and identical(after.jobs.row(id), some(Job { ..job, stage: :open }))
    and history.lines(after, id) == history.lines(before, id) + 1
}

spec fn is_untouched(id: Text, before: State, after: State) -> Bool {
  identical(after.jobs.row(id), before.jobs.row(id))
    and history.lines(after, id) == history.lines(before, id)
}

spec fn is_as_seen(job: Job, seen: SeenJob) -> Bool {
  job.promise == seen.promise and job.stage == seen.stage
}

// Who may take each step and when, as NOTES.md says.
spec fn is_allowed(step: Step, id: Text, job: Job, db: State, tx: Tx) -> Bool {
  (stage, latest_id) = (job.stage, db.series_of(id, job).latest_id)
  (packs, drives) = (roles.has_duty(tx.role, :packing), roles.has_duty(tx.role, :driving))
  may_hold = packs and not state.is_stood_down(tx.members, tx.user_id)
  match step {
    :take_on => may_hold and stage is :open
    :prepare | :release => stage is :claimed(holder_id)
      and ((packs and holder_id == tx.user_id) or roles.has_duty(tx.role, :planning))
    :unprepare => may_hold and stage is :prepared
    :unload => packs and stage is :loaded(trip_id) and not db.has_left(trip_id)
    :deliver | :bring_back => drives and stage is :loaded(trip_id) and db.has_left(trip_id)
    :undeliver => drives
      and stage is :delivered(_)
      and (latest_id == id
        or (db.jobs.row(latest_id) is some(next)
          and next.origin?.earlier_id == id
          and next.stage is :open))
    :withdraw => drives and stage is :open | :claimed(_) | :prepared
    :reopen => drives and stage is :withdrawn and latest_id == id
  }
}
