// Four people take a long run of mixed actions over several days, on the server and on the model in
// model.tests. The two have to accept the same actions, and then show the same things.
import calls { Edit, ExportCall, Seen }
import random
import time { Date }
import extra/data_table { Query }
import server/scenarios { TestClient, kill, move_clock, start }
import ../share/frequency { Frequency }
import ../share/roles { Role }
import ../share/stage { Step }
import ./action_mix { Mix, choose }
import ./account { signed_in }
import ./board
import ./jobs { ListedJob }
import ./ledger
import ./ledger { Entry }
import ./main { play }
import ./model { Action, Model, Person, Progress, Village, day_of }
import ./standing_outlook { Outlook }
import ./people { id_of }
import ./promises { PromiseDetails }
import ./regulars
import ./service { Service, march, open_service, set_frequency }
import ./stops
import ./stretches { Preview, Stretch }
import ./trips { Plan, SeenTrip }
import ./van

with scenarios

const turns = 150

test "the server agrees with a plain model, over a long run of mixed actions" (seed: u64) {
  set_time_limit(5m)
  play(() => { _ = long_run(seed) })
}

test "the server agrees with the model over a run of a few standing promises" (seed: u64) {
  set_time_limit(5m)
  play(() => { _ = long_run(seed, mix: :standing) })
}

// Not every seed reaches all of this. If a change to action_mix.tests makes this test or the next
// miss something, try other seeds, and don't ask for less.
test "a run of standing promises makes jobs in each way, and calls them off" {
  set_time_limit(5m)
  play(() => {
    outcomes = long_run(71, 800, mix: :standing)
    for kind in ["deliver", "depart", "answer", "set_frequency"] {
      expect outcomes.has(("{kind} made a job", true))
    }

    expect outcomes.has(("undeliver with a next job", true))
      and outcomes.has(("undeliver with a next job", false))
    expect outcomes.has(("set_frequency", false))
  })
}

test "long runs reach every kind of action, and have each refused" {
  set_time_limit(5m)
  play(() => {
    outcomes = long_run(20, 800)
    kinds = Step.all.map(it => Text(it.name))
      + ["promise", "move_promise", "load", "add_trip", "replan", "cancel", "depart", "stand_down"]
      + ["cancel_days", "set_frequency", "answer", "answer for a trip that may leave"]
    for kind in kinds {
      expect outcomes.has((kind, true)) and outcomes.has((kind, false))
    }
  })
}

// Returns the kinds of action that were tried, each with whether it was accepted.
fn long_run(seed: u64, length: Int = turns, mix: Mix = :everything) -> Set<(Text, Bool)> {
  var rng = random.new(seed), run = Run { service: open_service() }, outcomes = Set<(Text, Bool)>()
  for _ in 0..length {
    if rng.below(8) == 0 { run.pass_hours(1 + rng.below(12)) }
    if rng.below(100) == 0 {
      kill()
      start([])
    }

    (who, action) = choose(edit rng, run.model, mix)
    if action is :depart(trip) { run.check_warning(trip) }
    is_accepted = run.send(who, action)
    if action is :step(job, "undeliver")
        and run.model.job_after(job) is not none
        and who is :dai | :coordinator {
      outcomes.add(("undeliver with a next job", is_accepted))
    }

    if action is :answer(trip) and run.model.accepts(who, :depart(trip)) {
      outcomes.add(("answer for a trip that may leave", is_accepted))
    }

    expect (who, action, is_accepted) == (who, action, run.model.act(who, action))
    if run.job_ids.size < run.model.jobs.size {
      outcomes.add(("{kind_of(action)} made a job", true))
      run.job_ids += run.ledger(:pia)[run.job_ids.size..].map(it => it.id)
    }

    outcomes.add((kind_of(action), is_accepted))
    run.compare(Person.all[rng.below(4)])
  }

  run.compare_histories()
  outcomes
}

fn kind_of(action: Action) -> Text {
  match action {
    :promise(_, _) => "promise"
    :set_frequency(_, _) => "set_frequency"
    :move_promise(_, _) => "move_promise"
    :step(_, name) => name
    :load(_, _) => "load"
    :add_trip(_, _) => "add_trip"
    :replan(_, _, _) => "replan"
    :cancel(_) => "cancel"
    :cancel_days(_, _) => "cancel_days"
    :depart(_) => "depart"
    :ask(_) => "ask"
    :answer(_) => "answer"
    :stand_down(_, _) => "stand_down"
  }
}

// ## Acting on the server

// The server's jobs and trips are listed in the model's order.
data Run {
  service: Service,
  model: Model = Model {},
  job_ids: List<Text> = [],
  trips: List<SeenTrip> = [],
  counted: Map<Int, List<Text>> = Map(),
}

table stop_name(village: Village) -> Str {
  :ashby => "Ashby"
  :brook => "Brook"
  :carr  => "Carr"
  :dale  => "Dale"
}

table name_of(person: Person) -> Str {
  :coordinator => "Coordinator"
  :dai         => "dai"
  :pia         => "pia"
  :omar        => "omar"
}

table frequency_of(visits_apart: Int) -> Frequency {
  1    => :every_visit
  2    => :every_second
  3    => :every_third
  4    => :every_fourth
  else => :once
}

fn Run.client(self, who: Person) -> TestClient {
  match who {
    :coordinator => @service.coordinator
    :dai => @service.driver
    :pia => @service.pia
    :omar => @service.omar
  }
}

fn date_of(hour: Int) -> Date { march(1 + day_of(hour)) }

fn Run.plan(self, hour: Int, route: [Village]) -> Plan {
  @service.plan(1 + day_of(hour), route.map(stop_name), hour.floor_mod(24))
}

// Returns whether the server accepted it. A refusal has to be deliberate, and not a broken rule.
fn Run.send(edit self, who: Person, action: Action) -> Bool {
  @try_to_send(@client(who), action) catch refusal {
    expect refusal.kind is :invalid | :forbidden | :not_found
    return false
  }

  true
}

fn Run.try_to_send(edit self, client: TestClient, action: Action) {
  match action {
    :promise(village, visits_apart) => {
      (stop_id, title) = (@service.stop_id(stop_name(village)), "Box {@job_ids.size}")
      details = PromiseDetails {
        stop_id,
        title,
        reader: "Reader {@model.visits_apart.size}",
        frequency: frequency_of(visits_apart),
      }

      @job_ids.push(client.send(Server.promises.record(details)))
    }
    :set_frequency(job, visits_apart) =>
      set_frequency(client, @job_ids[job], frequency_of(visits_apart))
    :move_promise(job, to) => {
      was = client.send(Server.promises.story(@job_ids[job])).details
      now = PromiseDetails { ..was, stop_id: @service.stop_id(stop_name(to)) }
      _ = client.send(Server.promises.update(@job_ids[job], Edit.of(was, now)))
    }
    :step(job, name) =>
      client.send(@service.stepping(@job_ids[job], Step.from_name(name) else never))
    :load(job, trip) => client.send(@service.loading(@job_ids[job], @trips[trip]))
    :add_trip(hour, route) => {
      plan = @plan(hour, route)
      @trips.push(SeenTrip { id: client.send(Server.trips.add(plan))[0], plan })
    }
    :replan(trip, hour, route) => {
      change = Edit.of(@trips[trip].plan, @plan(hour, route))
      @trips[trip].plan = client.send(Server.trips.update(@trips[trip].id, change))
    }
    :cancel(trip) => client.send(Server.trips.cancel(Seen.of(@trips[trip])))
    :cancel_days(first, last) => {
      stretch = Stretch { first_day: march(1 + first), last_day: march(1 + last) }
      preview = client.send(Server.stretches.preview(stretch))
      @check_preview(preview, first, last)
      expect client.send(Server.stretches.cancel(Seen.of(preview.shown)))
        == preview.shown.trips.size
    }
    :depart(trip) => client.send(@service.departing(@trips[trip]))
    :ask(trip) => @counted[trip] = @service.staying_behind(@trips[trip]) else panic("it's shown")
    :answer(trip) =>
      client.send(Server.van.depart(Seen.of(@trips[trip]), @counted.get(trip) else []))
    :stand_down(whom, is_disabled) => @stand_down(client, whom, is_disabled)
  }
}

// Disables someone or makes them a driver, and then undoes that, so that they can go on acting.
fn Run.stand_down(edit self, client: TestClient, whom: Person, is_disabled: Bool) {
  id = id_of(@service.coordinator, login_of(whom))
  role = @client(whom).send(Server.account.me()).role
  if not is_disabled {
    for next in [Role.driver, role] { client.send(Server.people.set_role(id, next)) }
    return
  }

  for next in [true, false] { client.send(Server.people.set_disabled(id, next)) }
  @sign_in(whom)
}

// A session lasts 30 days, and a run may last longer. So everyone signs in again every four weeks.
fn Run.pass_hours(edit self, hours: Int) {
  move_clock(1h * hours)
  @model.hour += hours
  if @model.hour % (28 * 24) < hours {
    for who in Person.all { @sign_in(who) }
  }
}

fn login_of(who: Person) -> Text {
  if who is :coordinator { "admin" } else { name_of(who) }
}

fn Run.sign_in(edit self, who: Person) {
  client = signed_in(login_of(who))
  match who {
    :coordinator => @service.coordinator = client
    :dai => @service.driver = client
    :pia => @service.pia = client
    :omar => @service.omar = client
  }
}

// ## Comparing

fn Run.compare(self, who: Person) {
  @compare_board(who)
  @compare_van(who)
  @compare_lists(who)
  @compare_standing(who)
}

// Before a trip leaves, the driver has been shown each job that its leaving will make late: those
// that then count a miss, and those that it's the deadline of and that are on another trip.
fn Run.check_warning(self, trip: Int) {
  var later = copy @model
  if not later.act(:dai, :depart(trip)) { return }
  warned_of = @service.staying_behind(@trips[trip]) else panic("it isn't shown")
  for i, job in @model.jobs {
    is_elsewhere = job.progress is :aboard(other) and not later.trips[other].has_left
    is_due = @model.visits(job.village).first() == trip
    if later.jobs[i].misses > job.misses or (is_due and is_elsewhere) {
      expect warned_of.has(@job_ids[i])
    }
  }
}

// Before a stretch is canceled, the coordinator has been told what then happens.
fn Run.check_preview(self, preview: Preview, first: Int, last: Int) {
  var later = copy @model
  expect later.act(:coordinator, :cancel_days(first, last))
  gone = @model.timetable().filter(trip => later.trips[trip].is_canceled)
  expect preview.shown.trips == gone.map(trip => @trips[trip])
  expect preview.on_board
    == later.jobs.count(it => it.progress is :ready)
      - @model.jobs.count(it => it.progress is :ready)
  unserved = Village.all.filter(village => {
    gone.any(trip => @model.trips[trip].route.has(village)) and later.visits(village).is_empty()
  })

  expect preview.unserved == unserved.map(village => Text(stop_name(village)))
}

fn Run.compare_board(self, who: Person) {
  shown = @client(who).send(Server.board.show())
  planned = @model.timetable().filter(trip => @model.is_planned(trip))
  busy = planned.filter(trip => {
    @model.is_coming(trip) and @model.due_on(trip).size + @aboard(trip).size > 0
  })

  expect shown.deadlines.map(it => it.listed.trip) == busy.map(trip => @trips[trip])
  expect shown.lapsed.map(it => it.trip)
    == planned.filter(trip => not @model.is_coming(trip)).map(trip => @trips[trip])
  @compare_jobs(who, shown.stranded, @model.due_on(none))
  for i, trip in busy {
    @compare_jobs(who, shown.deadlines[i].waiting, @model.due_on(trip))
    @compare_jobs(who, shown.deadlines[i].on_board, @aboard(trip))
  }
}

fn Run.aboard(self, trip: Int) -> List<Int> {
  @model.jobs_where(it => it.progress == :aboard(trip))
}

fn Run.compare_van(self, who: Person) {
  (shown, expected) = (@client(who).send(Server.van.round()).manifests, @model.on_the_van())
  expect shown.map(it => it.listed.trip) == expected.map(trip => @trips[trip])
  for i, trip in expected {
    route = @model.trips[trip].route
    expect shown[i].stops.map(it => it.name) == route.map(it => Text(stop_name(it)))
    for j, village in route {
      cargo = @model.jobs_where(it => {
        it.village == village
          and (it.progress == :aboard(trip) or it.progress == :handed_over(trip))
      })

      @compare_jobs(who, shown[i].stops[j].cargo, cargo)
      @compare_jobs(who, shown[i].stops[j].at_depot, @model.left_behind(trip, village))
      expect shown[i].stops[j].visits.extra_days() == @model.days_after(trip, village)
    }
  }
}

// The timetable, the stops and the ledger.
fn Run.compare_lists(self, who: Person) {
  (timetable, all_trips) = (@client(who).send(Server.trips.timetable()), @model.timetable())
  var departed = all_trips.filter(trip => @model.trips[trip].has_left).reversed()
  departed.truncate(10)
  expect (timetable.at_depot + timetable.departed).map(it => (it.trip, it.on_board, it.delivered))
    == (all_trips.filter(trip => @model.is_planned(trip)) + departed).map(trip => {
      delivered = @model.jobs.count(it => it.progress == :handed_over(trip))
      (@trips[trip], @aboard(trip).size, delivered)
    })

  all_stops = @client(who).send(Server.stops.list())
  for i, village in Village.all {
    visits =
      @model.visits(village).map(trip => day_of(@model.trips[trip].hour) - day_of(@model.hour))
    expect all_stops[i].days_to_visits == visits
    expect all_stops[i].next_visit == @deadline(village)
    expect all_stops[i].extra_days == @model.extra_days(village)
    expect all_stops[i].jobs_waiting
      == @model.jobs.count(it => it.village == village and it.progress.is_at_depot())
  }

  entries = @ledger(who)
  expect entries.map(it => it.id) == @job_ids
  for i, job in @model.jobs {
    deadline = if job.progress.is_at_depot() { @deadline(job.village) } else { none }
    expect entries[i].deadline == deadline and entries[i].reader == reader_of(job.promise, who)
    expect entries[i].frequency == frequency_of(@model.visits_apart[job.promise])
    expect entries[i].standing.name == match job.progress {
      :aboard(_) => "on_board"
      :handed_over(_) => "delivered"
      :dropped => "withdrawn"
      else => if deadline is none { "stranded" } else { "waiting" }
    }
  }
}

fn Run.ledger(self, who: Person) -> List<Entry> {
  var entries = List<Entry>(), page = 1
  loop {
    found =
      @client(who).send(Server.ledger.search(Query { sort: "promised", page, page_size: 100 }))
    entries += found.rows
    if entries.size >= found.total { return entries }
    page += 1
  }
}

fn Run.compare_standing(self, who: Person) {
  standing =
    List.filled_by(@model.visits_apart.size, i => i).filter(i => @model.visits_apart[i] > 0)
  expected = standing.sorted_by(promise => Int(@model.jobs[@model.latest(promise)].village))
  shown = @client(who).send(Server.regulars.list())
  expect shown.map(it => it.latest_id) == expected.map(promise => @job_ids[@model.latest(promise)])
  for i, promise in expected {
    expect shown[i].reader == reader_of(promise, who) and shown[i].outlook == @outlook(promise)
    expect shown[i].frequency == frequency_of(@model.visits_apart[promise])
  }
}

fn Run.outlook(self, promise: Int) -> Outlook {
  match @model.forecast(promise) {
    :on_day(day) => :expected(march(1 + day))
    :unplanned => :no_trip
    :on_hold => :paused
  }
}

fn Run.deadline(self, village: Village) -> Date? {
  date_of(@model.trips[try @model.visits(village).first()].hour)
}

fn reader_of(promise: Int, who: Person) -> Text {
  if who is :pia | :omar { "" } else { "Reader {promise}" }
}

fn Run.compare_jobs(self, who: Person, shown: [ListedJob], expected: [Int]) {
  expect shown.map(it => it.job.id) == expected.map(job => @job_ids[job])
  for i, number in expected {
    (listed, job) = (shown[i], @model.jobs[number])
    expect listed.stop_name == stop_name(job.village)
      and listed.reader == reader_of(job.promise, who)
    expect listed.promised_on == date_of(job.promised_hour) and listed.times_missed == job.misses
    expect listed.visits.next?.date == @deadline(job.village)
    expect listed.visits.extra_days() == @model.extra_days(job.village)
    expect listed.shared_days == @model.shared_days(job).map(day => march(1 + day))
    expect listed.holder == if job.progress is :held(holder) { Text(name_of(holder)) } else { none }
    expect listed.is_mine == (job.progress == :held(who))
    expect listed.may_load == (job.progress is :ready and who is not :dai)
    expect listed.steps == Step.all.filter(
      step => not job.is_called_off and @model.after_step(who, job.progress, step.name) is not none
    )

    visits_apart = @model.visits_apart[job.promise]
    has_outlook = visits_apart > 0 and @model.is_latest_delivery(number)
    expect listed.frequency == frequency_of(visits_apart)
    expect listed.next_box == if has_outlook { some(@outlook(job.promise)) } else { none }
  }
}

fn Run.compare_histories(self) {
  for i, job in @model.jobs {
    story = @service.coordinator.send(Server.promises.story(@job_ids[i]))
    @compare_jobs(:coordinator, [story.listed], [i])
    expect story.id_after == @model.job_after(i).map(next => @job_ids[next])
    expect story.history.map(line => line.who) == job.authors.map(who => Text(name_of(who)))
  }
}
