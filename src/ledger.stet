// Every promise that has been made, a page at a time.
import fields
import text_search
import time { Date }
import unicode
import extra/data_table { Query, ServerPage }
import server/backend { Now, ServerZone, User }
import ../share/frequency { Frequency }
import ../share/job_status { JobStatus }
import ./calendar
import ./jobs { Viewpoint }
import ./state { State }
import ./stops

pub data Entry {
  id: Text,
  title: Text,
  reader: Text,
  frequency: Frequency,
  stop: Text,
  promised: Date,

  // The status has nothing to do with standing promises. It keeps this name because the reply has
  // it, and so do addresses such as /promises?sort=standing.
  standing: JobStatus,

  deadline: Date?,
}

pub Entry is fields.Fields

export query search(
  user: User,
  db: State,
  now: Now,
  zone: ServerZone,
  query: Query,
) -> ServerPage<Entry> {
  answer(entries(db, Viewpoint(db, user, now, zone)), query)
}

fn answer(take found: List<Entry>, query: Query) -> ServerPage<Entry> {
  (words, statuses) = (query.search_words(), query.filter_values("standing"))
  found.retain(entry => statuses.is_empty() or statuses.has(entry.standing.name))
  found.retain(entry => {
    words.all(word => text_search.contains("{entry.title} {entry.stop} {entry.reader}", word))
  })

  order = query.order("-promised")
  match order.field {
    "title" => found.sort_by(entry => unicode.name_key(entry.title))
    "stop" => found.sort_by(entry => unicode.name_key(entry.stop))
    "standing" => found.sort_by(entry => Int(entry.standing))
    else => {}
  }

  if order.is_descending { found.reverse() }
  query.page_of(found)
}

// The oldest promise comes first.
fn entries(db: State, viewpoint: Viewpoint) -> List<Entry> {
  proved require calendar.are_runs(db, viewpoint.runs)

  db.jobs.all().to_list().map(((id, job)) => {
    stop_id = job.promise.stop_id
    deadline = if job.stage.is_waiting() { viewpoint.visits(db, stop_id).next?.date } else { none }
    Entry {
      id,
      title: job.promise.title,
      reader: viewpoint.readers.name(id),
      frequency: db.series_of(id, job).frequency,
      stop: stops.name_of(db, stop_id),
      promised: viewpoint.zone.to_local(job.promised_at).date,
      standing: JobStatus.of_job(job.stage, has_deadline: deadline is not none),
      deadline,
    }
  })
}
