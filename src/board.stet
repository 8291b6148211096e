// The depot's work, in the order to do it.
part board_lemmas

import time { Date }
import server/backend { Now, ServerZone, User }
import ./calendar
import ./jobs
import ./jobs { ListedJob, Viewpoint }
import ./state { State, Trip }
import ./trips
import ./trips { ListedTrip }

// A departure, with the jobs that are due on it and those that are already on board.
pub data Deadline {
  listed: ListedTrip,
  leaves_at: Moment,
  waiting: List<ListedJob>,
  on_board: List<ListedJob>,
}

pub data Board {
  today: Date,
  has_stops: Bool,
  deadlines: List<Deadline> = [],
  stranded: List<ListedJob>,
  lapsed: List<ListedTrip> = [],
}

export query show(user: User, db: State, now: Now, zone: ServerZone) -> Board {
  claim succeeds and result.today == calendar.today(now, zone) and is_true(db, result)

  arrange(db, Viewpoint(db, user, now, zone))
}

fn arrange(db: State, viewpoint: Viewpoint) -> Board {
  proved require calendar.are_runs(db, viewpoint.runs)
  claim result.today == viewpoint.today and is_true(db, result)

  queue = waiting_jobs(db, viewpoint)
  var board = Board {
    today: viewpoint.today,
    has_stops: db.stops.size() > 0,
    stranded: queue.filter(job => job.visits.next is none),
  }

  timetable = calendar.undeparted_trips(db)
  for done, (id, trip) in timetable {
    invariant every deadline in board.deadlines { is_right(db, viewpoint.today, deadline) }
    invariant is_soonest_first(board.deadlines)
    invariant every deadline in board.deadlines {
      every k in done..timetable.size {
        deadline.listed.trip.plan.minute() <= timetable[k].1.plan.minute()
      }
    }

    invariant every job_id: Text {
      times_due(board.deadlines, job_id) == times_due_on(queue, timetable[..done], job_id)
    }

    listed = trips.listed(db, id, trip, viewpoint.today)
    waiting = queue.filter(job => job.visits.next?.trip_id == id)

    // This trip's jobs are due on no earlier trip, so none is counted twice.
    prove every job_id: Text {
      times_due_on(queue, timetable[..done + 1], job_id)
        == times_due_on(queue, timetable[..done], job_id) + times_in(waiting, job_id)
    } by {
      one_more_trip(queue, timetable, done, job_id)
    }

    if listed.status is :lapsed {
      prove waiting.is_empty()
      board.lapsed.push(listed)
    } else if waiting.size + listed.on_board > 0 {
      (leaves_at, on_board) =
        (calendar.leaves_at(trip.plan, viewpoint.zone), jobs.on_board(db, viewpoint, id))
      board.deadlines.push(Deadline { listed, leaves_at, waiting, on_board })
    }
  }

  prove every job in queue { job.visits.next is none or is_due_on(job, timetable) }
  prove every id: Text {
    times_due_on(queue, timetable, id) + times_in(board.stranded, id) == times_in(queue, id)
  } by {
    due_or_stranded(queue, timetable, id)
  }

  board
}

fn waiting_jobs(db: State, viewpoint: Viewpoint) -> List<ListedJob> {
  proved require calendar.are_runs(db, viewpoint.runs)
  claim every listed in result { is_waiting_job(db, viewpoint.today, listed) }
  claim every id: Text {
    times_in(result, id) == if jobs.is_waiting(db, id) { 1 } else { 0 }
  }

  claim is_in_work_order(result)

  rows = jobs.waiting(db)
  unsorted = rows.map(((id, job)) => jobs.listed(db, viewpoint, id, job))
  prove every id: Text { times_in(unsorted, id) == rows.count(row => row.0 == id) }
  in_work_order(unsorted)
}

fn in_work_order(waiting: [ListedJob]) -> List<ListedJob> {
  claim is_permutation(result, waiting)
  claim is_in_work_order(result)

  waiting.sorted_by(job => (job.visits.urgency(), job.promised_at))
}

// ## What's proved

// Each waiting job is on the board once, under its deadline or as stranded, and all is in order.
spec fn is_true(db: State, board: Board) -> Bool {
  every id: Text {
    times_due(board.deadlines, id) + times_in(board.stranded, id)
      == if jobs.is_waiting(db, id) { 1 } else { 0 }
  }
    and every deadline in board.deadlines { is_right(db, board.today, deadline) }
    and every listed in board.stranded {
      is_waiting_job(db, board.today, listed) and listed.visits.next is none
    }
    and is_soonest_first(board.deadlines)
    and is_in_work_order(board.stranded)
}

spec fn times_in(list: [ListedJob], id: Text) -> Int { list.count(listed => listed.job.id == id) }

// It's a job that's waiting, as it's saved, with its stop's true deadline and wait.
spec fn is_waiting_job(db: State, today: Date, listed: ListedJob) -> Bool {
  jobs.is_waiting(db, listed.job.id)
    and db.jobs.row(listed.job.id) is some(job)
    and listed.job.promise == job.promise
    and listed.job.stage == job.stage
    and listed.promised_at == job.promised_at
    and calendar.are_next_visits(db, job.promise.stop_id, today, listed.visits)
}

spec fn is_in_work_order(list: [ListedJob]) -> Bool {
  every j in 0..list.size {
    every i in 0..j { may_precede(list[i], list[j]) }
  }
}

// The more urgent job goes first, or if they tie, the older promise.
spec fn may_precede(a: ListedJob, b: ListedJob) -> Bool {
  a.visits.urgency() < b.visits.urgency()
    or (a.visits.urgency() == b.visits.urgency() and a.promised_at <= b.promised_at)
}

spec fn times_due(deadlines: [Deadline], id: Text) -> Int {
  deadlines.sum(deadline => times_in(deadline.waiting, id))
}

// It's a saved trip, and is the deadline of each job that's under it.
spec fn is_right(db: State, today: Date, deadline: Deadline) -> Bool {
  db.trips.row(deadline.listed.trip.id)?.plan == deadline.listed.trip.plan
    and is_in_work_order(deadline.waiting)
    and every listed in deadline.waiting {
      is_waiting_job(db, today, listed) and listed.visits.next?.trip_id == deadline.listed.trip.id
    }
}

spec fn is_soonest_first(deadlines: [Deadline]) -> Bool {
  every j in 0..deadlines.size {
    every i in 0..j {
      deadlines[i].listed.trip.plan.minute() <= deadlines[j].listed.trip.plan.minute()
    }
  }
}
