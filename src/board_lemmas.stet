// Steps in the proof that the board has each waiting job once. None of this runs.
part of board

spec fn is_due_on(listed: ListedJob, timetable: [(Text, Trip)]) -> Bool {
  listed.visits.next is some(next) and any row in timetable { row.0 == next.trip_id }
}

spec fn times_due_on(queue: [ListedJob], timetable: [(Text, Trip)], id: Text) -> Int {
  queue.count(listed => listed.job.id == id and is_due_on(listed, timetable))
}

proof fn one_more_trip(queue: [ListedJob], timetable: [(Text, Trip)], done: Int, id: Text) {
  require 0 <= done < timetable.size
  require every i in 0..done { timetable[i].0 != timetable[done].0 }
  claim times_due_on(queue, timetable[..done + 1], id)
    == times_due_on(queue, timetable[..done], id)
      + times_in(queue.filter(job => job.visits.next?.trip_id == timetable[done].0), id)

  if queue.size > 0 { one_more_trip(queue[..queue.size - 1], timetable, done, id) }
}

proof fn due_or_stranded(queue: [ListedJob], timetable: [(Text, Trip)], id: Text) {
  require every job in queue { job.visits.next is none or is_due_on(job, timetable) }
  claim times_due_on(queue, timetable, id)
      + times_in(queue.filter(job => job.visits.next is none), id)
    == times_in(queue, id)

  if queue.size > 0 { due_or_stranded(queue[..queue.size - 1], timetable, id) }
}
