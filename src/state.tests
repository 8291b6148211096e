// These tests break each rule on purpose. The mutations never do, so nothing else would notice if a
// rule were weakened or removed.

fn stamp(user_id: Str) -> Stamp { Stamp { user_id, at: Moment.epoch() } }

const backdated = Stamp { user_id: "ann", at: Moment.epoch() - 1s }

fn march(day: Int) -> Date { Date.of(2027, 3, day) else never }

fn trip_to(stop_id: Str, day: Int, departed: Stamp? = none) -> Trip {
  (date, of_day) = (march(day), TimeOfDay.of(9, 0, 0) else never)
  Trip { plan: Plan { name: "Hills", date, time: of_day, stop_ids: [stop_id] }, departed }
}

fn job_at(stage: Stage, stop_id: Str = "ashby") -> Job {
  Job { promise: Promise { stop_id, title: "Maps", note: "" }, promised_at: Moment.epoch(), stage }
}

// Each row's id says what's special about it.
fn sample_state() -> State {
  var db = State {}
  for id in ["dai", "second dai"] { db.names.put(id, "Dai") }
  db.names.put("eve", "Eve")
  for id in ["ashby", "brook", "unused"] { db.stops.put(id, Stop { name: id, place: "" }) }
  db.trips.put("gone", trip_to("ashby", 1, stamp("bo")))
  db.trips.put("here", trip_to("ashby", 2))
  db.trips.put("elsewhere", trip_to("brook", 3))
  db.jobs.put("open", job_at(:open))
  db.jobs.put("claimed", job_at(:claimed("bo")))
  db.jobs.put("mine", job_at(:claimed("ann")))
  db.jobs.put("prepared", job_at(:prepared))
  db.jobs.put("loaded", job_at(:loaded("here")))
  db.jobs.put("out", job_at(:loaded("gone")))
  db.jobs.put("delivered", job_at(:delivered("gone")))
  db.jobs.put("withdrawn", job_at(:withdrawn))
  db.history.put(("open", "1"), Event { what: :promised, stamp: stamp("ann") })
  db
}

// Returns the rule that this edit breaks, if Ann makes it in the given role.
fn broken_rule(role: Role = :coordinator, make_edit: fn(edit State)) -> Text? {
  before = sample_state()
  var after = copy before, tx = saved_state.fake_tx("ann", Moment.epoch(), role.rank)
  make_edit(edit after)
  saved_state.run_rules(before, after, edit tx)
  rule_broken_by(tx)
}

fn rule_broken_by(tx: saved_state.Tx) -> Text? { tx.broken_rule.map(rule => "{rule.text()}") }

// Saves a job with a line of history, as a mutation would.
fn saving(job_id: Str, job: Job, what: Happening, role: Role = :coordinator) -> Text? {
  broken_rule(role, db => {
    db.jobs.put(job_id, job)
    db.history.put((job_id, "2"), Event { what, stamp: stamp("ann") })
  })
}

// The rules about history come last, so `what` only matters if the others pass.
fn moving(
  job_id: Str,
  stage: Stage,
  what: Happening = :edited,
  role: Role = :coordinator,
) -> Text? {
  saving(job_id, job_at(stage), what, role)
}

test "only a coordinator can set someone else's name" {
  expect broken_rule(:depot, db => db.names.put("ann", "Ann")) is none
  expect broken_rule(db => db.names.put("bo", "Bo")) is none
  expect broken_rule(each(:depot, :driver), db => db.names.put("bo", "Bo"))
    == "only a coordinator can set someone else's name"
}

test "nobody is given a name that someone else has" {
  rule = "nobody is given a name that someone else has"
  expect broken_rule(db => db.names.put(each("new", "eve"), each("Dai", " DAI\u{200b}"))) == rule
  expect broken_rule(db => db.names.put("dai", "eve")) == rule
  expect broken_rule(db => {
    for id in ["new", "newer"] { db.names.put(id, "Sam") }
  }) == rule

  expect broken_rule(db => db.names.put("second dai", each("DAI", "Dai K"))) is none
}

test "no stop is given a name that another has" {
  rule = "no stop is given a name that another has"
  twin = Stop { name: "Ash\u{200b}by", place: "" }
  expect broken_rule(db => db.stops.put(each("new", "brook"), twin)) == rule
  expect broken_rule(db => db.stops.put("ashby", twin)) is none
}

test "a new name or title has something visible" {
  rule = "a new name or title has something visible"
  var trip = trip_to("ashby", 2), job = job_at(:open)
  (trip.plan.name, job.promise.title) = ("\u{200e}", "\u{200e}")
  expect broken_rule(db => db.names.put(each("new", "eve"), "\u{200e}")) == rule
  expect broken_rule(db => db.stops.put("unused", Stop { name: "\u{200e}", place: "" })) == rule
  expect broken_rule(db => db.trips.put("here", trip)) == rule
  expect saving("new", job, :promised) == rule and saving("open", job, :edited) == rule
}

test "only a coordinator changes the timetable" {
  (rule, role) = ("only a coordinator changes the timetable", each(Role.depot, Role.driver))
  stop = Stop { name: "Fenwick", place: "" }
  expect broken_rule(db => db.stops.put("fenwick", stop)) is none
  expect broken_rule(role, db => db.stops.put("fenwick", stop)) == rule
  expect broken_rule(role, db => db.trips.put(each("here", "new"), trip_to("ashby", 9))) == rule
  expect broken_rule(role, db => db.trips.remove("elsewhere")) == rule
}

test "only a driver marks a trip departed" {
  rule = "only a driver marks a trip departed"
  expect broken_rule(:driver, db => db.trips.put("here", trip_to("ashby", 2, stamp("ann")))) is none
  expect broken_rule(:depot, db => db.trips.put("here", trip_to("ashby", 2, stamp("ann")))) == rule
  expect broken_rule(:driver, db => db.trips.put("here", trip_to("ashby", 2, stamp("bo")))) == rule
  expect broken_rule(:driver, db => db.trips.put("here", trip_to("ashby", 2, backdated))) == rule
}

test "only a driver records a promise" {
  rule = "only a driver records a promise"
  expect moving("new", :open, :promised, :driver) is none
  expect broken_rule(:depot, db => db.jobs.put(each("new", "open"), job_at(:open, "brook"))) == rule
  expect broken_rule(:depot, db => db.readers.put("open", Private("van", "Mrs. Pryce"))) == rule
  standing = Series { frequency: :every_visit, latest_id: "open" }
  expect broken_rule(:depot, db => db.series.put("open", standing)) == rule
}

test "nobody loads a job onto a departed trip" {
  expect moving("prepared", :loaded("here"), :loaded(march(2))) is none
  expect moving("prepared", :loaded("gone")) == "nobody loads a job onto a departed trip"
}

test "a departed trip is never changed" {
  rule = "a departed trip is never changed"
  expect broken_rule(db => db.trips.put("gone", trip_to("ashby", 1))) == rule
  expect broken_rule(db => db.trips.put("gone", trip_to("ashby", 9, stamp("bo")))) == rule
  expect broken_rule(db => db.trips.remove("gone")) == rule
}

test "a job is only delivered from a departed trip" {
  expect moving("out", :delivered("gone"), :delivered) is none
  expect moving("loaded", :delivered("here"), :delivered)
    == "a job is only delivered from a departed trip"
}

test "a job skips no stage, and is never deleted" {
  rule = "a job skips no stage, and is never deleted"
  expect moving(each("new", "open"), :prepared) == rule
  expect moving(each("open", "claimed", "out"), :loaded("here")) == rule
  expect moving("loaded", :withdrawn) == rule
  expect broken_rule(db => db.jobs.remove("open")) == rule
}

test "nobody claims a job in someone else's name, or one that someone else holds" {
  expect moving("open", :claimed("ann"), :claimed) is none
  expect moving("open", :claimed("bo")) == "nobody claims a job in someone else's name"
  expect moving("claimed", :claimed("ann")) == "a job skips no stage, and is never deleted"
}

// Returns a change by a coordinator who has just been given an account, and that account's id.
fn change_with_account() -> (saved_state.Tx, Text) {
  var setup = saved_state.fake_tx("", Moment.epoch())
  id = members.add_account(edit setup, "cy@example.com", members.no_password(), database).id
  var tx = saved_state.fake_tx(id, Moment.epoch(), Role.coordinator.rank)
  tx.members = setup.members
  (tx, id)
}

test "nobody who is disabled or a driver claims a job" {
  var (tx, id) = change_with_account()
  (role, is_disabled) = (each(Role.all), each(false, true))
  var after = sample_state()
  members.set_role(edit tx, id, role.rank, members.allowed_by_app(), database)
  if is_disabled {
    members.disable(edit tx, id, members.allowed_by_app(), database)
  }

  after.jobs.put("open", job_at(:claimed(id)))
  after.history.put(("open", "2"), Event { what: :claimed, stamp: stamp(id) })
  saved_state.run_rules(sample_state(), after, edit tx)
  expected = if is_disabled or role is :driver {
    "nobody who is disabled or a driver claims a job"
  } else {
    ""
  }

  expect (rule_broken_by(tx) else "") == expected
}

// Every way that a job can move, with its line of history and whose work it is.
fn fair_moves() -> List<(Text, Stage, Happening, Role)> {
  [
    ("open", :claimed("ann"), :claimed, :depot),
    ("mine", :prepared, :prepared, :depot),
    ("mine", :open, :released, :depot),
    ("prepared", :claimed("ann"), :unprepared, :depot),
    ("prepared", :loaded("here"), :loaded(march(2)), :depot),
    ("loaded", :prepared, :unloaded, :depot),
    ("out", :prepared, :brought_back, :driver),
    ("out", :delivered("gone"), :delivered, :driver),
    ("delivered", :loaded("gone"), :undelivered, :driver),
    ("open", :withdrawn, :withdrawn, :driver),
    ("claimed", :withdrawn, :withdrawn, :driver),
    ("prepared", :withdrawn, :withdrawn, :driver),
    ("withdrawn", :open, :reopened, :driver),
  ]
}

test "each step is taken by someone whose work it is" {
  rule = "each step is taken by someone whose work it is"
  for (job_id, stage, what, role) in fair_moves() {
    expect moving(job_id, stage, what, role) is none and moving(job_id, stage, what) is none
    expect moving(job_id, stage, what, if role is :depot { :driver } else { :depot }) == rule
  }

  // Only a driver does this, by rewording the promise.
  expect moving("prepared", :open, role: :depot) == rule
}

test "only its holder or a coordinator prepares or releases a job" {
  (stage, what) = each((Stage.prepared, Happening.prepared), (Stage.open, Happening.released))
  expect moving("claimed", stage, what, :coordinator) is none
  expect moving("claimed", stage, what, :depot)
    == "only its holder or a coordinator prepares or releases a job"
}

fn rewording(job_id: Str, stage: Stage, role: Role = :coordinator) -> Text? {
  var job = job_at(stage)
  match each("title", "note", "stop") {
    "title" => job.promise.title = "Atlas"
    "note" => job.promise.note = "Large print"
    else => job.promise.stop_id = "brook"
  }

  saving(job_id, job, :edited, role)
}

test "a promise is only reworded while it's at the depot" {
  (job_id, stage) = each(
    ("loaded", Stage.loaded("here")),
    ("out", Stage.prepared),
    ("delivered", Stage.delivered("gone")),
    ("withdrawn", Stage.open),
  )
  expect rewording(job_id, stage) == "a promise is only reworded while it's at the depot"
}

test "a promise that's at the depot can be reworded" {
  (job_id, stage) =
    each(("open", Stage.open), ("claimed", Stage.claimed("bo")), ("prepared", Stage.open))
  expect rewording(job_id, stage, :driver) is none
}

test "a reworded promise has to be prepared again" {
  (job_id, stage) =
    each(("prepared", Stage.prepared), ("mine", Stage.prepared), ("prepared", Stage.loaded("here")))
  expect rewording(job_id, stage) == "a reworded promise has to be prepared again"
}

test "a promise keeps the time when it was recorded" {
  job = Job { ..job_at(:open), promised_at: Moment.epoch() + each(-1s, 1s) }
  expect broken_rule(db => db.jobs.put(each("new", "open"), job))
    == "a promise keeps the time when it was recorded"
}

// Marks a trip departed, and saves a line of history with it.
fn departing(trip_id: Str, key: (Text, Text), event: Event) -> Text? {
  broken_rule(db => {
    _ = db.trips.update(trip_id, trip => { trip.departed = stamp("ann") })
    db.history.put(key, event)
  })
}

test "history is only added to, in one's own name" {
  rule = "history is only added to, in one's own name"
  own = Event { what: :missed(march(2)), stamp: stamp("ann") }
  forged = Event { ..own, stamp: each(stamp("bo"), backdated) }
  expect departing("here", ("open", "2"), own) is none
  expect departing("here", ("open", "2"), forged) == rule
  expect departing("here", ("open", "1"), own) == rule
  expect broken_rule(db => db.history.remove(("open", "1"))) == rule
}

test "each change to a job adds to its history" {
  rule = "each change to a job adds to its history"
  for (job_id, stage, _, _) in fair_moves() {
    expect broken_rule(db => db.jobs.put(job_id, job_at(stage))) == rule
  }

  expect broken_rule(db => db.jobs.put(each("new", "open"), job_at(:open, "brook"))) == rule
}

test "a line of history says what happened" {
  rule = "a line of history says what happened"
  lines = fair_moves().map(it => it.2)
    + [:promised, :edited, :missed(march(1)), :loaded(march(3))]
    + [:repeated, :called_off, :frequency_set(:once), :frequency_set(:every_visit)]
  for (job_id, stage, what, _) in fair_moves() {
    for other in lines.filter(it => it != what) { expect moving(job_id, stage, other) == rule }
  }

  expect moving("loaded", :prepared, :replanned) is none
  expect moving("out", :prepared, :replanned) == rule
  expect moving("loaded", :loaded("here"), :missed(march(1))) == rule
  of_no_job = Event { what: :promised, stamp: stamp("ann") }
  expect broken_rule(db => db.history.put(("missing", "1"), of_no_job)) == rule
}

test "a job only misses a trip to its stop, as that trip is marked departed" {
  rule = "a line of history says what happened"
  line: (Text, Text) = ("open", "2")
  missed = Event { what: :missed(march(2)), stamp: stamp("ann") }
  expect departing("here", line, missed) is none
  expect broken_rule(db => db.history.put(line, missed)) == rule
  expect broken_rule(db => db.history.put(line, Event { ..missed, what: :missed(march(1)) }))
    == rule
  expect departing("here", line, Event { ..missed, what: :missed(march(3)) }) == rule
  expect departing("elsewhere", line, Event { ..missed, what: :missed(march(3)) }) == rule
  expect departing("here", ("loaded", "2"), missed) == rule
}

// ## Standing promises

fn job_after(earlier_id: Str, stage: Stage = :open) -> Job {
  Job { ..job_at(stage), origin: Origin { first_id: earlier_id, earlier_id } }
}

fn note(edit db: State, job_id: Str, what: Happening) {
  db.history.put((job_id, "3"), Event { what, stamp: stamp("ann") })
}

// Gives a promise its second job, called "next".
fn add_next(edit db: State, first_id: Str, how_often: Frequency, job: Job) {
  db.jobs.put("next", job)
  db.series.put(first_id, Series { frequency: how_often, latest_id: "next" })
  note(edit db, "next", :repeated)
}

// Like `broken_rule`, for a change that comes after `set_up`.
fn broken_after(set_up: fn(edit State), make_edit: fn(edit State)) -> Text? {
  var before = sample_state(), tx = saved_state.fake_tx("ann", Moment.epoch(), Role.driver.rank)
  set_up(edit before)
  before.history.remove(("next", "3"))
  var after = copy before
  make_edit(edit after)
  saved_state.run_rules(before, after, edit tx)
  rule_broken_by(tx)
}

fn stand(edit db: State, first_id: Str, how_often: Frequency) {
  db.series.put(first_id, Series { frequency: how_often, latest_id: first_id })
}

fn move(edit db: State, job_id: Str, stage: Stage, what: Happening) {
  _ = db.jobs.update(job_id, job => { job.stage = stage })
  note(edit db, job_id, what)
}

fn mark_departed(edit db: State, trip_id: Str) {
  _ = db.trips.update(trip_id, trip => { trip.departed = stamp("ann") })
}

test "a standing promise is never forgotten" {
  rule = "a standing promise is never forgotten"
  for (how_often, broken) in [(Frequency.every_visit, rule), (Frequency.every_second, "")] {
    expect (broken_after(
      db => stand(edit db, "out", how_often),
      db => move(edit db, "out", :delivered("gone"), :delivered),
    ) else "") == broken
    expect (broken_rule(db => {
      stand(edit db, "delivered", how_often)
      note(edit db, "delivered", :frequency_set(how_often))
    }) else "") == broken
  }

  for (trip_id, broken) in [("here", rule), ("elsewhere", "")] {
    expect (broken_after(
      db => stand(edit db, "delivered", :every_second),
      db => mark_departed(edit db, trip_id),
    ) else "") == broken
  }
}

// Marks a trip departed, and gives a promise this second job.
fn adding_next(first_id: Str, how_often: Frequency, job: Job) -> Text? {
  broken_after(
    db => stand(edit db, first_id, how_often),
    db => {
      mark_departed(edit db, "here")
      add_next(edit db, first_id, how_often, job)
    },
  )
}

test "a next job copies the latest, and only when it's due" {
  rule = "a next job copies the latest, and only when it's due"
  var job = job_after("delivered")
  expect adding_next("delivered", :every_second, job) is none
  expect adding_next("delivered", each(:once, :every_third), job) == rule
  for id in ["open", "out", "withdrawn"] {
    expect adding_next(id, :every_visit, job_after(id)) == rule
  }

  job.promise.note = "For Mrs. Pryce"
  expect adding_next("delivered", :every_second, job) == rule
  job.promise.title = "\u{200e}"
  expect adding_next("delivered", :every_second, job) == "a new name or title has something visible"
}

// The delivered job has been followed by one at this stage, and then this change is made.
fn with_next(stage: Stage, make_edit: fn(edit State)) -> Text? {
  broken_after(
    db => add_next(edit db, "delivered", :every_visit, job_after("delivered", stage)),
    make_edit,
  )
}

test "only a promise's latest job is waiting or on board" {
  (calls_off, goes_back) = (each(false, true), each(false, true))
  broken = with_next(:open, db => {
    move(edit db, "delivered", :loaded("gone"), :undelivered)
    if calls_off { move(edit db, "next", :withdrawn, :withdrawn) }
    if goes_back { stand(edit db, "delivered", :every_visit) }
  })

  expect (broken else "")
    == if calls_off and goes_back {
      ""
    } else {
      "only a promise's latest job is waiting or on board"
    }
}

test "a job that an undo withdrew is never reopened" {
  expect with_next(:withdrawn, db => move(edit db, "next", :open, :reopened)) is none
  reopens = each(false, true)
  expect broken_after(
    db => db.jobs.put("next", job_after("withdrawn", :withdrawn)),
    db => {
      if reopens {
        move(edit db, "next", :open, :reopened)
      } else {
        db.series.put("withdrawn", Series { frequency: :once, latest_id: "next" })
      }
    },
  ) == "a job that an undo withdrew is never reopened"
}

test "a promise's latest job is one of its own" {
  rule = "a promise's latest job is one of its own"
  expect broken_rule(db => db.series.put("delivered", Series {
    frequency: :once,
    latest_id: each("open", "missing"),
  })) == rule

  expect saving("open", job_after("delivered", :withdrawn), :withdrawn) == rule
}

test "a change to how often adds to the latest job's history" {
  changed = Series { frequency: :once, latest_id: "next" }
  noted_on = each("next", "delivered")
  broken = with_next(:open, db => {
    db.series.put("delivered", changed)
    note(edit db, noted_on, :frequency_set(:once))
  })

  expect (broken else "")
    == if noted_on == "next" {
      ""
    } else {
      "a change to how often adds to the latest job's history"
    }
}

// ## Stops

test "a job is only ever on a trip that visits its stop" {
  expect moving("prepared", :loaded(each("elsewhere", "missing")), :loaded(march(3)))
    == "a job is loaded onto a trip to its stop"
  rule = "a trip keeps the stops of the jobs on board"
  expect broken_rule(db => db.trips.put("here", trip_to("brook", 2))) == rule
  expect broken_rule(db => db.trips.remove("here")) == rule
}

test "every stop that's used exists" {
  rule = "every stop that's used exists"
  expect broken_rule(db => db.stops.remove("unused")) is none
  expect broken_rule(db => db.stops.remove(each("ashby", "brook"))) == rule
  expect saving("new", job_at(:open, "missing"), :promised) == rule
  expect broken_rule(db => db.trips.put("new", trip_to("missing", 9))) == rule
}
