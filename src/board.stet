// The depot's work, in the order to do it.
import time { Date }
import server/backend { Now, ServerZone, User }
import ./calendar
import ./jobs
import ./jobs { ListedJob, Viewpoint }
import ./state { State }
import ./trips
import ./trips { ListedTrip }

// A departure, with the jobs that are due on it and those that are already on board.
pub data Deadline {
  listed: ListedTrip,
  leaves_at: Moment,
  waiting: List<ListedJob>,
  on_board: List<ListedJob>,
}

pub data Board {
  today: Date,
  has_stops: Bool,
  deadlines: List<Deadline> = [],
  stranded: List<ListedJob>,
  lapsed: List<ListedTrip> = [],
}

export query show(user: User, db: State, now: Now, zone: ServerZone) -> Board {
  viewpoint = Viewpoint(db, user, now, zone)
  queue = waiting_jobs(db, viewpoint)
  var board = Board {
    today: viewpoint.today,
    has_stops: db.stops.size() > 0,
    stranded: queue.filter(job => job.visits.next is none),
  }

  for (id, trip) in calendar.at_depot(db) {
    listed = trips.listed(db, id, trip, viewpoint.today)
    waiting = queue.filter(job => job.visits.next?.trip_id == id)
    if listed.status is :lapsed {
      board.lapsed.push(listed)
    } else if waiting.size + listed.on_board > 0 {
      (leaves_at, on_board) =
        (calendar.leaves_at(trip.plan, zone), jobs.on_board(db, viewpoint, id))
      board.deadlines.push(Deadline { listed, leaves_at, waiting, on_board })
    }
  }

  board
}

// The index gives the oldest promise first, and the sort keeps that order between ties.
pub fn waiting_jobs(db: State, viewpoint: Viewpoint) -> List<ListedJob> {
  proved require calendar.are_runs(db, viewpoint.runs)

  oldest_first = db.jobs.all_by(it => it.waiting)
  in_work_order(oldest_first.map(row => jobs.listed(db, viewpoint, row.key(), row.value())))
}

fn in_work_order(waiting: [ListedJob]) -> List<ListedJob> {
  claim is_permutation(result, waiting)
  claim every i in 1..result.size { result[i - 1].visits.urgency() <= result[i].visits.urgency() }

  waiting.sorted_by(job => job.visits.urgency())
}
