// A small bookmobile service for scenes to start from. A scene begins on Monday, March 1, 2027,
// just after 09:00.
import calls { Edit, ExportCall, Seen }
import test_tabs { BrowserTab }
import time { Date, TimeOfDay }
import server/scenarios { TestClient, move_clock, wait }
import ../share/frequency { Frequency }
import ../share/stage { Step }
import ./account { signed_in }
import ./calendar
import ./jobs { ListedJob }
import ./people { invited }
import ./promises { HistoryLine, PromiseDetails }
import ./state { Happening }
import ./stops { StopDetails }
import ./trips { Plan, SeenTrip, Timetable }
import ./van
import ./work

// Pia and Omar work at the depot, and the driver is Dai.
pub data Service { coordinator: TestClient, driver: TestClient, pia: TestClient, omar: TestClient }

pub fn open_service() -> Service {
  coordinator = signed_in("admin")
  for name in ["Ashby", "Brook", "Carr", "Dale", "Eyam"] {
    _ = coordinator.send(Server.stops.add(StopDetails { name, place: "" }))
  }

  Service {
    coordinator,
    driver: invited("dai", :driver).0,
    pia: invited("pia").0,
    omar: invited("omar").0,
  }
}

// Trips leave for Ashby at 14:00 on March 1 and 8.
pub fn open_with_trips() -> Service {
  service = open_service()
  for day in [1, 8] { _ = service.add_trip(day, ["Ashby"], hour: 14) }
  service
}

// A day that's past 31 is in a later month.
pub fn march(day: Int) -> Date { Date.of(2027, 3, 1)?.plus_days(day - 1) else never }

pub fn Service.stop_id(self, name: Str) -> Text {
  all_stops = @coordinator.send(Server.stops.list())
  all_stops.first_where(stop => stop.name == name)?.id else panic("no such stop")
}

pub fn Service.plan(self, day: Int, stop_names: [Str], hour: Int = 10) -> Plan {
  Plan {
    name: "Trip {day}",
    date: march(day),
    time: TimeOfDay.of(hour, 0, 0) else never,
    stop_ids: stop_names.map(name => @stop_id(name)),
  }
}

pub fn Service.add_trip(self, day: Int, stop_names: [Str], hour: Int = 10) -> SeenTrip {
  plan = @plan(day, stop_names, hour)
  SeenTrip { id: @coordinator.send(Server.trips.add(plan))[0], plan }
}

// Has the driver record a promise, and returns its id.
pub fn Service.promise(self, title: Str, stop_name: Str, reader: Str = "") -> Text {
  @driver.send(Server.promises.record(PromiseDetails {
    stop_id: @stop_id(stop_name),
    title,
    reader,
  }))
}

pub fn Service.job(self, id: Str) -> ListedJob {
  @coordinator.send(Server.promises.story(id)).listed
}

// Omar reads it, so this works even in a scene that disables Pia.
pub fn Service.history(self, id: Str) -> List<HistoryLine> {
  @omar.send(Server.promises.story(id)).history
}

pub fn Service.happenings(self, id: Str) -> List<Happening> { @history(id).map(line => line.what) }

pub fn Service.timetable(self) -> Timetable { @pia.send(Server.trips.timetable()) }

// The day of the month of each trip that hasn't departed.
pub fn Service.planned_days(self) -> List<Int> {
  @timetable().at_depot.map(it => Int(it.trip.plan.date.day))
}

// The name and the stops of each trip that hasn't departed.
pub fn Service.planned_routes(self) -> List<(Text, Text)> {
  @timetable().at_depot.map(it => (it.trip.plan.name, it.stop_names.join(" ")))
}

// These return the call that a screen would make if it showed the job as it is now.
pub fn Service.stepping(self, id: Str, step: Step) -> ExportCall<()> {
  Server.work.take_step(Seen.of(@job(id).job), step)
}

pub fn Service.loading(self, id: Str, trip: SeenTrip) -> ExportCall<()> {
  Server.work.load(Seen.of(@job(id).job), calendar.departure(trip.id, trip.plan))
}

// Has Pia claim a job and prepare it.
pub fn Service.prepare(self, id: Str) {
  for step in [Step.take_on, Step.prepare] { @pia.send(@stepping(id, step)) }
}

// Returns the id of a new job that Pia has prepared.
pub fn Service.prepared(self, title: Str, stop_name: Str, reader: Str = "") -> Text {
  id = @promise(title, stop_name, reader)
  @prepare(id)
  id
}

pub fn Service.loaded(self, title: Str, stop_name: Str, trip: SeenTrip, reader: Str = "") -> Text {
  id = @prepared(title, stop_name, reader)
  @pia.send(@loading(id, trip))
  id
}

// Has someone edit a promise, as its form would.
pub fn amend(person: TestClient, id: Str, change: fn(edit PromiseDetails)) {
  was = person.send(Server.promises.story(id)).details
  var now = copy was
  change(edit now)
  _ = person.send(Server.promises.update(id, Edit.of(was, now)))
}

pub fn set_frequency(person: TestClient, id: Str, chosen: Frequency) {
  amend(person, id, details => { details.frequency = chosen })
}

// The jobs that the driver's question would count, or none if the trip isn't on their screen.
pub fn Service.staying_behind(self, trip: SeenTrip) -> List<Text>? {
  manifests = @driver.send(Server.van.round()).manifests
  shown = try manifests.first_where(it => it.listed.trip.id == trip.id)
  shown.stops.flat_map(stop => stop.at_depot).map(it => it.job.id)
}

// The yes to a question that's asked now.
pub fn Service.departing(self, trip: SeenTrip) -> ExportCall<()> {
  Server.van.depart(Seen.of(trip), @staying_behind(trip) else [])
}

pub fn Service.depart(self, trip: SeenTrip) { @driver.send(@departing(trip)) }

// Plays the service's first days, up to just after 09:00 on Wednesday, March 3. It leaves jobs and
// trips in every state, with figures that differ, so that a screen can't mix two up unnoticed.
pub fn midweek() -> Service {
  service = open_service()
  ashby = StopDetails { name: "Ashby", place: "" }
  parking = Edit.of(ashby, StopDetails { ..ashby, place: "By the hall" })
  _ = service.coordinator.send(Server.stops.update(service.stop_id("Ashby"), parking))
  (monday, tuesday) = (service.add_trip(1, ["Ashby", "Brook"]), service.add_trip(2, ["Brook"]))
  forgotten = service.add_trip(2, ["Carr"], hour: 15)
  today = service.add_trip(3, ["Brook", "Ashby", "Carr"], hour: 14)
  (next_week, _) = (service.add_trip(10, ["Ashby"]), service.add_trip(59, ["Brook"]))

  maps = service.loaded("Maps", "Ashby", monday, reader: "Mr. Roy")
  for title in ["Poems", "Plays"] { _ = service.loaded(title, "Ashby", monday) }
  atlas = service.loaded("Atlas", "Brook", monday)
  service.depart(monday)
  service.driver.send(service.stepping(maps, :deliver))
  service.driver.send(service.stepping(atlas, :bring_back))
  move_clock(24h)

  service.depart(tuesday)
  _ = service.loaded("Diaries", "Carr", forgotten)
  _ = service.loaded("Westerns", "Ashby", today)
  _ = service.loaded("Sagas", "Ashby", next_week)
  _ = service.driver.send(Server.promises.record(PromiseDetails {
    stop_id: service.stop_id("Ashby"),
    title: "Mysteries",
    note: "Large print",
    reader: "Mrs. Pryce",
  }))

  for (title, stop) in [("Hymns", "Eyam"), ("Comics", "Dale"), ("Songs", "Eyam")] {
    _ = service.promise(title, stop)
  }

  move_clock(24h)
  service
}

// Returns what the person is told, or "" if their call works.
pub fn refusal(person: TestClient, call: ExportCall<()>) -> Text {
  person.send(call) catch error { return error.message }
  ""
}

// A question's yes or a job's button takes no click until it's been in its place for a second.
pub fn look_and_click(tab: BrowserTab, target: Str) {
  wait(1s)
  tab.click(target)
}
