// How the jobs of a standing promise hang together, and when its next is due. A promise is known by
// the id of its first job, and has a row in the saved table `series`.
part of state

// The id of the promise that this job, whose own id is `id`, belongs to.
pub fn Job.first_id(self, id: Text) -> Text { @origin?.first_id else id }

// A promise that an earlier release saved has no row, and is for once.
pub fn State.series_at(self, first_id: Text) -> Series {
  @series.get(first_id) else Series { frequency: :once, latest_id: first_id }
}

pub fn State.series_of(self, id: Text, job: Job) -> Series { @series_at(job.first_id(id)) }

// The ids of the promises that aren't for once, oldest first.
pub fn State.standing_ids(self) -> List<Text> {
  claim every id: Text { result.has(id) == (@series_at(id).frequency is not :once) }

  @series.all_with_key(it => it.kind, standing).keys()
}

pub fn State.is_latest(self, id: Text, job: Job) -> Bool { @series_of(id, job).latest_id == id }

// A promise's latest job, with its id.
pub fn State.latest(self, first_id: Text) -> (Text, Job) {
  id = @series_at(first_id).latest_id
  job = @jobs.get(id) else panic("a job is never deleted")
  if job.first_id(id) != first_id { panic("a promise's latest job is one of its own") }
  (id, job)
}

// Whether the job was withdrawn by undoing the delivery before it.
pub fn State.is_called_off(self, id: Text, job: Job) -> Bool {
  job.stage is :withdrawn and not @is_latest(id, job)
}

pub fn State.id_after(self, id: Text) -> Text? {
  made_next = @jobs.all_with_key(it => it.earlier, id).to_list()
  made_next.first_where(((later_id, later)) => not @is_called_off(later_id, later))?.0
}

// ## When the next job is due

// How many more trips have to depart before a promise's next job is due. It's none if the promise
// is for once, or its latest job hasn't been delivered.
pub fn State.trips_to_go(self, series: Series) -> Int? {
  (visits, latest) = (try series.frequency.visits, try @jobs.get(series.latest_id))
  :delivered(trip_id) = latest.stage else return none
  delivering = try @trips.get(trip_id)
  max(visits - 1 - count_departures(@trips, delivering.plan.minute(), latest.promise.stop_id), 0)
}

pub fn State.is_due(self, first_id: Text) -> Bool {
  // The rules and the mutations both call this, so only this claim would notice a slip in it.
  claim result == @is_owed(first_id)

  @trips_to_go(@series_at(first_id)) == 0
}

// Counts the departed trips to a stop that are later in the timetable than this minute.
fn count_departures(trips: Trips, minute: Int, stop_id: Text) -> Int {
  claim result == departed_since(trips, minute, stop_id).size

  ids = trips.all_with_key(it => it.stop, stop_id).keys().filter(id => {
    trips.get(id) is some(trip) and trip.departed is not none and minute < trip.plan.minute()
  })

  proof pigeonhole(ids, id => id, departed_since(trips, minute, stop_id))
  proof pigeonhole(departed_since(trips, minute, stop_id), id => id, ids)
  ids.size
}

// ## What's proved

// The promise's next job is due, as NOTES.md says, and hasn't been made.
pub spec fn State.is_owed(self, first_id: Text) -> Bool {
  series = @series.row(first_id) else return false
  latest = @jobs.row(series.latest_id) else return false
  :delivered(trip_id) = latest.stage else return false
  delivering = @trips.row(trip_id) else return false
  departures = departed_since(@trips, delivering.plan.minute(), latest.promise.stop_id).size
  match series.frequency {
    :once => false
    :every_visit => true
    :every_second => departures >= 1
    :every_third => departures >= 2
    :every_fourth => departures >= 3
  }
}

spec fn departed_since(trips: Trips, minute: Int, stop_id: Text) -> [Text] {
  opaque

  claim result.all_distinct(id => id)
  claim every id: Text {
    result.has(id) == has_departed_since(trips.row(id), minute, stop_id)
  }

  trips.entries().map(row => row.0).filter(id => has_departed_since(trips.row(id), minute, stop_id))
}

spec fn has_departed_since(row: Trip?, minute: Int, stop_id: Text) -> Bool {
  row is some(trip)
    and trip.departed is not none
    and trip.plan.stop_ids.has(stop_id)
    and trip.plan.minute() > minute
}
