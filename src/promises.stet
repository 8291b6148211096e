// Recording a promise, correcting it, and reading what has become of it.
import calls { Edit }
import time { Date, TimeOfDay }
import server/backend { Now, ServerZone, Tx, User }
import ../share/frequency { Frequency }
import ../share/roles
import ./access
import ./account
import ./history
import ./jobs
import ./jobs { ListedJob, Viewpoint }
import ./standing
import ./spelling
import ./state { Happening, Job, Note, Promise, ReaderName, Series, State, Title }

// `frequency` belongs to the whole promise, and the rest to one of its jobs.
pub data PromiseDetails {
  stop_id: Text,
  title: Title,
  note: Note = "",
  reader: ReaderName = "",
  frequency: Frequency = :once,
}

pub data HistoryLine { what: Happening, who: Text, date: Date, time: TimeOfDay }

pub data Story {
  today: Date,
  listed: ListedJob,
  details: PromiseDetails,
  history: List<HistoryLine>,
  id_before: Text?,
  id_after: Text?,
}

fn PromiseDetails.promise(self) -> Promise {
  Promise { stop_id: @stop_id, title: @title, note: @note }
}

fn details_of(db: State, user: User, id: Str, job: Job) -> PromiseDetails {
  Promise { stop_id, title, note } = job.promise
  reader = access.readers(db, user).name(id)
  PromiseDetails { stop_id, title, note, reader, frequency: db.series_of(id, job).frequency }
}

export query story(user: User, db: State, now: Now, zone: ServerZone, id: Text) -> Story {
  (job, viewpoint) = (access.job(db, id), Viewpoint(db, user, now, zone))
  Story {
    today: viewpoint.today,
    listed: jobs.listed(db, viewpoint, id, job),
    details: details_of(db, user, id, job),
    history: db.history.all().under(id).values().map(event => {
      (who, local) = (account.name_of(db, event.stamp.user_id), zone.to_local(event.stamp.at))
      HistoryLine { what: event.what, who, date: local.date, time: local.time }
    }),
    id_before: job.origin?.earlier_id,
    id_after: db.id_after(id),
  }
}

export mutation record(edit db: State, edit tx: Tx, details: PromiseDetails) -> Text {
  claim succeeds
    == (roles.has_duty(old tx.role, :driving)
      and spelling.is_visible(details.title)
      and (old db).stops.has(details.stop_id))
  claim if succeeds {
    db.jobs.row(result)?.promise
      == Promise { stop_id: details.stop_id, title: details.title, note: details.note }
  }

  claim if succeeds { db.series_at(result).frequency == details.frequency }

  access.permit(tx, :driving)
  check_title(details.title)
  _ = access.stop(db, details.stop_id)
  id = tx.new_id()
  db.jobs.insert(id, Job { promise: details.promise(), promised_at: tx.now })
  db.series.insert(id, Series { frequency: details.frequency, latest_id: id })
  access.set_reader(edit db, id, details.reader)
  history.record(edit db, edit tx, id, :promised)
  id
}

export mutation update(
  user: User,
  edit db: State,
  edit tx: Tx,
  id: Text,
  change: Edit<PromiseDetails>,
) -> PromiseDetails {
  // The reader's name isn't copied into the job, and correcting it alone leaves no trace.
  claim if succeeds {
    db.jobs.row(id)?.promise
      == Promise { stop_id: result.stop_id, title: result.title, note: result.note }
  }

  claim if succeeds
      and db.jobs.row(id)?.promise == (old db).jobs.row(id)?.promise
      and (old db).jobs.row(id) is some(job)
      and result.frequency == (old db).series_of(id, job).frequency {
    identical(db, State { ..old db, readers: db.readers })
  }

  // How often is saved for the whole promise. Unless this job is reworded, no job is altered.
  claim if succeeds and (old db).jobs.row(id) is some(job) {
    db.series_of(id, job).frequency == result.frequency
      and if db.jobs.row(id)?.promise == job.promise {
        every other: Text {
          (old db).jobs.row(other) is none
            or identical(db.jobs.row(other), (old db).jobs.row(other))
        }
      }
  }

  access.permit(tx, :driving)
  job = access.job(db, id)
  details = change.over(details_of(db, user, id, job))
  access.set_reader(edit db, id, details.reader)
  if details.promise() != job.promise { amend(edit db, edit tx, id, job, details.promise()) }
  standing.choose(edit db, edit tx, job.first_id(id), details.frequency)
  details
}

fn amend(edit db: State, edit tx: Tx, id: Str, job: Job, promise: Promise) {
  if not job.stage.is_waiting() {
    fail calls.invalid(
      "This is no longer waiting at the depot, so only its reader and how often can be changed."
    )
  }

  if promise.title != job.promise.title { check_title(promise.title) }
  _ = access.stop(db, promise.stop_id)

  // A box that was packed for the old wording may be wrong, so someone has to look at it again.
  stage = if job.stage is :prepared { :open } else { job.stage }
  history.move(edit db, edit tx, id, Job { ..job, promise }, stage, :edited)
}

fn check_title(title: Str) {
  spelling.check_visible(title, "title", "Say what was promised, in up to 120 characters.")
}
