// These tests break each rule on purpose. The mutations never do, so nothing else would notice if a
// rule were weakened or removed.

fn stamp(user_id: Str) -> Stamp { Stamp { user_id, at: Moment.epoch() } }

fn trip_to(stop_id: Str, day: Int, departed: Stamp? = none) -> Trip {
  (date, of_day) = (Date.of(2027, 3, day) else never, TimeOfDay.of(9, 0, 0) else never)
  Trip { plan: Plan { name: "Hills", date, time: of_day, stop_ids: [stop_id] }, departed }
}

fn job_at(stage: Stage, stop_id: Str = "ashby") -> Job {
  Job { promise: Promise { stop_id, title: "Maps", note: "" }, promised_at: Moment.epoch(), stage }
}

// Each row's id says what's special about it.
fn sample_state() -> State {
  var db = State {}
  for id in ["ashby", "brook", "unused"] { db.stops.put(id, Stop { name: id, place: "" }) }
  db.trips.put("gone", trip_to("ashby", 1, stamp("bo")))
  db.trips.put("here", trip_to("ashby", 2))
  db.trips.put("elsewhere", trip_to("brook", 3))
  db.jobs.put("open", job_at(:open))
  db.jobs.put("claimed", job_at(:claimed("bo")))
  db.jobs.put("mine", job_at(:claimed("ann")))
  db.jobs.put("prepared", job_at(:prepared))
  db.jobs.put("loaded", job_at(:loaded("here")))
  db.jobs.put("out", job_at(:loaded("gone")))
  db.jobs.put("delivered", job_at(:delivered("gone")))
  db.jobs.put("withdrawn", job_at(:withdrawn))
  db.history.put(("open", "1"), Event { what: :promised, stamp: stamp("ann") })
  db
}

// Returns the rule that this edit breaks, if Ann makes it in the given role.
fn broken_rule(role: Role = :coordinator, make_edit: fn(edit State)) -> Text? {
  before = sample_state()
  var after = copy before, tx = saved_state.fake_tx("ann", Moment.epoch(), role.rank)
  make_edit(edit after)
  saved_state.run_rules(before, after, edit tx)
  tx.broken_rule.map(rule => "{rule.text()}")
}

fn moving(job_id: Str, stage: Stage, role: Role = :coordinator) -> Text? {
  broken_rule(role, db => db.jobs.put(job_id, job_at(stage)))
}

test "only a coordinator can set someone else's name" {
  expect broken_rule(:depot, db => db.names.put("ann", "Ann")) is none
  expect broken_rule(db => db.names.put("bo", "Bo")) is none
  expect broken_rule(each(:depot, :driver), db => db.names.put("bo", "Bo"))
    == "only a coordinator can set someone else's name"
}

test "only a coordinator changes the timetable" {
  (rule, role) = ("only a coordinator changes the timetable", each(Role.depot, Role.driver))
  stop = Stop { name: "Fenwick", place: "" }
  expect broken_rule(db => db.stops.put("fenwick", stop)) is none
  expect broken_rule(role, db => db.stops.put("fenwick", stop)) == rule
  expect broken_rule(role, db => db.trips.put(each("here", "new"), trip_to("ashby", 9))) == rule
  expect broken_rule(role, db => db.trips.remove("elsewhere")) == rule
}

test "only a driver marks a trip departed" {
  rule = "only a driver marks a trip departed"
  expect broken_rule(:driver, db => db.trips.put("here", trip_to("ashby", 2, stamp("ann")))) is none
  expect broken_rule(:depot, db => db.trips.put("here", trip_to("ashby", 2, stamp("ann")))) == rule
  expect broken_rule(:driver, db => db.trips.put("here", trip_to("ashby", 2, stamp("bo")))) == rule
}

test "only a driver records a promise" {
  rule = "only a driver records a promise"
  expect broken_rule(:driver, db => db.jobs.put("new", job_at(:open))) is none
  expect broken_rule(:depot, db => db.jobs.put(each("new", "open"), job_at(:open, "brook"))) == rule
  expect broken_rule(:depot, db => db.readers.put("open", Private("van", "Mrs. Pryce"))) == rule
}

test "nobody loads a job onto a departed trip" {
  expect moving("prepared", :loaded("here")) is none
  expect moving("prepared", :loaded("gone")) == "nobody loads a job onto a departed trip"
}

test "a departed trip is never changed" {
  rule = "a departed trip is never changed"
  expect broken_rule(db => db.trips.put("gone", trip_to("ashby", 1))) == rule
  expect broken_rule(db => db.trips.put("gone", trip_to("ashby", 9, stamp("bo")))) == rule
  expect broken_rule(db => db.trips.remove("gone")) == rule
}

test "a job is only delivered from a departed trip" {
  expect moving("out", :delivered("gone")) is none
  expect moving("loaded", :delivered("here")) == "a job is only delivered from a departed trip"
}

test "a job skips no stage, and is never deleted" {
  rule = "a job skips no stage, and is never deleted"
  expect moving(each("new", "open"), :prepared) == rule
  expect moving(each("open", "claimed", "out"), :loaded("here")) == rule
  expect moving("loaded", :withdrawn) == rule
  expect broken_rule(db => db.jobs.remove("open")) == rule
}

test "nobody claims a job in someone else's name, or one that someone else holds" {
  expect moving("open", :claimed("ann")) is none
  expect moving("open", :claimed("bo")) == "nobody claims a job in someone else's name"
  expect moving("claimed", :claimed("ann")) == "a job skips no stage, and is never deleted"
}

test "each step is taken by someone whose work it is" {
  steps: List<(Text, Stage, Role)> = [
    ("open", :claimed("ann"), :depot),
    ("mine", :prepared, :depot),
    ("mine", :open, :depot),
    ("prepared", :claimed("ann"), :depot),
    ("prepared", :loaded("here"), :depot),
    ("loaded", :prepared, :depot),
    ("out", :prepared, :driver),
    ("out", :delivered("gone"), :driver),
    ("delivered", :loaded("gone"), :driver),
    ("open", :withdrawn, :driver),
    ("claimed", :withdrawn, :driver),
    ("prepared", :withdrawn, :driver),
    ("prepared", :open, :driver),
    ("withdrawn", :open, :driver),
  ]

  for (job_id, stage, role) in steps {
    expect moving(job_id, stage, role) is none and moving(job_id, stage, :coordinator) is none
    expect moving(job_id, stage, if role is :depot { :driver } else { :depot })
      == "each step is taken by someone whose work it is"
  }
}

test "only its holder or a coordinator prepares or releases a job" {
  stage = each(Stage.prepared, Stage.open)
  expect moving("claimed", stage, :coordinator) is none
  expect moving("claimed", stage, :depot)
    == "only its holder or a coordinator prepares or releases a job"
}

fn rewording(job_id: Str, stage: Stage) -> Text? {
  var job = job_at(stage)
  match each("title", "note", "stop") {
    "title" => job.promise.title = "Atlas"
    "note" => job.promise.note = "Large print"
    else => job.promise.stop_id = "brook"
  }

  broken_rule(db => db.jobs.put(job_id, job))
}

test "a promise is only reworded while it's at the depot" {
  (job_id, stage) = each(
    ("loaded", Stage.loaded("here")),
    ("out", Stage.prepared),
    ("delivered", Stage.delivered("gone")),
    ("withdrawn", Stage.open),
  )
  expect rewording(job_id, stage) == "a promise is only reworded while it's at the depot"
}

test "a promise that's at the depot can be reworded" {
  (job_id, stage) =
    each(("open", Stage.open), ("claimed", Stage.claimed("bo")), ("prepared", Stage.open))
  expect rewording(job_id, stage) is none
}

test "a reworded promise has to be prepared again" {
  (job_id, stage) =
    each(("prepared", Stage.prepared), ("mine", Stage.prepared), ("prepared", Stage.loaded("here")))
  expect rewording(job_id, stage) == "a reworded promise has to be prepared again"
}

test "a promise keeps the time when it was recorded" {
  job = Job { ..job_at(:open), promised_at: Moment.epoch() + each(-1s, 1s) }
  expect broken_rule(db => db.jobs.put(each("new", "open"), job))
    == "a promise keeps the time when it was recorded"
}

test "history is only added to, in one's own name" {
  rule = "history is only added to, in one's own name"
  (own, forged) =
    (Event { what: :edited, stamp: stamp("ann") }, Event { what: :edited, stamp: stamp("bo") })
  expect broken_rule(db => db.history.put(("open", "2"), own)) is none
  expect broken_rule(db => db.history.put(("open", "2"), forged)) == rule
  expect broken_rule(db => db.history.put(("open", "1"), own)) == rule
  expect broken_rule(db => db.history.remove(("open", "1"))) == rule
}

test "a job is only ever on a trip that visits its stop" {
  expect moving("prepared", :loaded(each("elsewhere", "missing")))
    == "a job is loaded onto a trip to its stop"
  rule = "a trip keeps the stops of the jobs on board"
  expect broken_rule(db => db.trips.put("here", trip_to("brook", 2))) == rule
  expect broken_rule(db => db.trips.remove("here")) == rule
}

test "every stop that's used exists" {
  rule = "every stop that's used exists"
  expect broken_rule(db => db.stops.remove("unused")) is none
  expect broken_rule(db => db.stops.remove(each("ashby", "brook"))) == rule
  expect broken_rule(db => db.jobs.put("new", job_at(:open, "missing"))) == rule
  expect broken_rule(db => db.trips.put("new", trip_to("missing", 9))) == rule
}
