// How the jobs of one promise hang together. A promise is known by the id of its first job.
part of state

// A promise that an earlier release saved has no row, and is for once.
pub fn State.series_at(self, first_id: Text) -> Series {
  @series.get(first_id) else Series { frequency: :once, latest_id: first_id }
}

// The id of the promise that this job, whose own id is `id`, belongs to.
pub fn Job.first_id(self, id: Text) -> Text { @origin?.first_id else id }

pub fn State.series_of(self, id: Text, job: Job) -> Series { @series_at(job.first_id(id)) }

pub fn State.is_latest(self, id: Text, job: Job) -> Bool { @series_of(id, job).latest_id == id }

pub fn State.latest_job(self, first_id: Text) -> Job {
  @jobs.get(@series_at(first_id).latest_id) else panic("a job is never deleted")
}

// Whether the job was withdrawn by undoing the delivery before it.
pub fn State.is_called_off(self, id: Text, job: Job) -> Bool {
  job.stage is :withdrawn and not @is_latest(id, job)
}

pub fn State.id_after(self, id: Text) -> Text? {
  repeats = @jobs.all_with_key(it => it.earlier, id).to_list()
  repeats.first_where(((later_id, later)) => not @is_called_off(later_id, later))?.0
}

// How many more trips have to depart before a promise's next job is due. It's none if the promise
// is for once, or its latest job hasn't been delivered.
pub fn State.trips_to_go(self, series: Series) -> Int? {
  (visits, latest) = (try series.frequency.visits, try @jobs.get(series.latest_id))
  :delivered(trip_id) = latest.stage else return none
  delivering = try @trips.get(trip_id)
  max(visits - 1 - @departures_after(delivering.plan.minute(), latest.promise.stop_id), 0)
}

pub fn State.is_due(self, first_id: Text) -> Bool { @trips_to_go(@series_at(first_id)) == 0 }

fn State.departures_after(self, minute: Int, stop_id: Text) -> Int {
  visiting = @trips.all_with_key(it => it.stop, stop_id).values()
  visiting.count(trip => trip.departed is not none and minute < trip.plan.minute())
}

// The ids of the promises that aren't for once.
pub fn State.standing_ids(self) -> List<Text> {
  @series.all_with_key(it => it.kind, standing).keys()
}
