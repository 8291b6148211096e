// What the server saves. Rows are held in memory, and each change is synced to a log on disk before
// the reply is sent. rules.stet has what every change has to follow.
part rules
part standing_series
part standing_rules

import time { Date, TimeOfDay }
import unicode
import server/members
import server/private_rows { Private }
import server/saved_state
import server/store
import ../share/frequency { Frequency }
import ../share/roles { Role }
import ../share/schedule
import ../share/stage { Stage }
import ./spelling

// A form shows the message that follows each `where`.
pub type UserName = Text
  where not it.is_blank() and it.char_count() <= 100, "Enter a name of up to 100 characters."

// This isn't unique, since an earlier release let people share a name.
pub data NameIndexes { spelling: store.Index<Text> }

pub NameIndexes is store.Indexes<Text, UserName> {
  fn add_keys(edit self, _id: Text, name: UserName) { @spelling.add(spelling.key(name)) }
}

// Who did something, and when.
pub data Stamp { user_id: Text, at: Moment }

// ## Stops

pub type StopName = Text
  where not unicode.trim(it).is_empty() and it.char_count() <= 60,
    "Enter a name of up to 60 characters."

pub type Place = Text where it.char_count() <= 120, "Keep this to 120 characters."

// A village that the van visits. `place` is where it parks.
pub data Stop { name: StopName, place: Place }

// `name` gives their order. `spelling` isn't unique, since an earlier release let twins be saved.
pub data StopIndexes { name: store.Index<Text>, spelling: store.Index<Text> }

pub StopIndexes is store.Indexes<Text, Stop> {
  fn add_keys(edit self, _id: Text, stop: Stop) {
    @name.add_unique(unicode.name_key(stop.name))
    @spelling.add(spelling.key(stop.name))
  }
}

// ## Trips

pub type TripName = Text
  where not unicode.trim(it).is_empty() and it.char_count() <= 60,
    "Name the trip, in up to 60 characters."

// `date` and `time` are by the depot's clock, and `stop_ids` are in the order that they're visited.
pub data Plan { name: TripName, date: Date, time: TimeOfDay, stop_ids: List<Text> }

pub fn Plan.minute(self) -> Int { schedule.minute_of(@date, @time) }

pub data Trip { plan: Plan, departed: Stamp? = none }

// The key in `place` of every trip that hasn't been marked departed, and of every job that's
// waiting. They share one key, since a proof knows just which rows have a key, and less of a range.
pub const at_depot = "depot"

pub data TripIndexes { minute: store.Index<Int>, place: store.Index<Text>, stop: store.Index<Text> }

pub TripIndexes is store.Indexes<Text, Trip> {
  fn add_keys(edit self, _id: Text, trip: Trip) {
    claim every id: Text {
      @stop.has(id) == ((old @stop).has(id) or trip.plan.stop_ids.has(id))
    }

    claim @place.has(at_depot) == ((old @place).has(at_depot) or trip.departed is none)

    @minute.add_unique(trip.plan.minute())
    if trip.departed is none { @place.add(at_depot) }
    for stop_id in trip.plan.stop_ids { @stop.add(stop_id) }
  }
}

pub type Trips = store.Table<Text, Trip, store.InMemory, TripIndexes>

// ## Jobs

pub type Title = Text
  where not unicode.trim(it).is_empty() and it.char_count() <= 120,
    "Say what was promised, in up to 120 characters."

pub type Note = Text where it.char_count() <= 1_000, "Keep the note to 1,000 characters."
pub type ReaderName = Text where it.char_count() <= 120, "Keep this to 120 characters."

pub data Promise { stop_id: Text, title: Title, note: Note }

// The first job of a standing promise, and the job that this one follows.
pub data Origin { first_id: Text, earlier_id: Text }

// One box of a promise, and how far the depot has got with it. Only a first job has no origin.
pub data Job { promise: Promise, promised_at: Moment, stage: Stage = :open, origin: Origin? = none }

// `on_board` has the jobs that are loaded and not yet delivered, by their trip.
pub data JobIndexes {
  stop: store.Index<Text>,
  place: store.Index<Text>,
  on_board: store.Index<Text>,
  delivered: store.Index<Text>,
  earlier: store.Index<Text>,
}

pub JobIndexes is store.Indexes<Text, Job> {
  fn add_keys(edit self, _id: Text, job: Job) {
    @stop.add(job.promise.stop_id)
    if job.origin is some(origin) { @earlier.add(origin.earlier_id) }
    match job.stage {
      :open | :claimed(_) | :prepared => @place.add(at_depot)
      :loaded(trip_id) => @on_board.add(trip_id)
      :delivered(trip_id) => @delivered.add(trip_id)
      :withdrawn => {}
    }
  }
}

// What belongs to a whole promise, and not to one of its jobs: whether it's standing, and how far
// it has got. This and its table keep the name "series" because saved data has it.
pub data Series { frequency: Frequency, latest_id: Text }

// The key in `kind` of every promise that isn't for once.
const standing = "standing"

pub data SeriesIndexes { kind: store.Index<Text> }

pub SeriesIndexes is store.Indexes<Text, Series> {
  fn add_keys(edit self, _first_id: Text, series: Series) {
    if series.frequency.is_standing() { @kind.add(standing) }
  }
}

pub type Happening =
  | promised
  | edited
  | claimed
  | released
  | prepared
  | unprepared
  | loaded(trip_date: Date)
  | unloaded
  | replanned
  | missed(trip_date: Date)
  | delivered
  | undelivered
  | brought_back
  | withdrawn
  | reopened
  | frequency_set(Frequency)
  | repeated  // It's a standing promise's next job. Saved data and replies have this name.
  | called_off

pub data Event { what: Happening, stamp: Stamp }

// ## The store

pub type State {
  // By user id. Show these to others, and not email addresses.
  pub names: store.Table<Text, UserName, store.InMemory, NameIndexes> = store.Table(),
  pub stops: store.Table<Text, Stop, store.InMemory, StopIndexes> = store.Table(),
  pub trips: Trips = store.Table(),
  pub jobs: store.Table<Text, Job, store.InMemory, JobIndexes> = store.Table(),

  // By the id of the promise's first job. Read it with `series_at`.
  pub series: store.Table<Text, Series, store.InMemory, SeriesIndexes> = store.Table(),

  // Who asked for each job, by its id. What someone borrows is their own business.
  pub readers: store.Table<Text, Private<ReaderName>> = store.Table(),

  // By the job's id and then the event's, so a job's events are together, oldest first.
  pub history: store.Table<(Text, Text), Event> = store.Table(),
}

pub State is store.Tables

pub const database = saved_state.Database<State>.new()

// Users sign in with an email address that they've shown is theirs. Their session is in a cookie.
pub const store_options: saved_state.Options = saved_state.Options {
  members: members.Options {
    token_transport: :cookie,
    names: :confirmed_emails,
    // So that a coordinator who leaves can be removed by another.
    top_role: Role.coordinator.rank,
  },
}
