// Standing promises.
import calls { Edit, Seen }
import tasks
import test_tabs { css }
import server/scenarios { TestClient, move_clock }
import ./main { play }
import ./promises
import ./service { Service, amend, march, open_service, refusal, set_frequency }
import ./standing_scene { StandingScene, mysteries_on_board }
import ./state { Happening }
import ./trips { SeenTrip }
import ./van

with scenarios, test_tabs

test "how often can be changed at any stage, which adds one line and alters no stage" {
  play(() => {
    StandingScene { service, trips, first } = mysteries_on_board(:once)
    (claimed, withdrawn) = (service.promise("Maps", "Ashby"), service.promise("Odes", "Ashby"))
    service.pia.send(service.stepping(claimed, :take_on))
    service.driver.send(service.stepping(withdrawn, :withdraw))
    service.driver.send(service.stepping(first, :deliver))
    (prepared, loaded) =
      (service.prepared("Poems", "Ashby"), service.loaded("Plays", "Ashby", trips[1]))
    for id in [first, claimed, withdrawn, prepared, loaded] {
      before = service.pia.send(Server.promises.story(id))
      for _ in 0..2 { set_frequency(service.coordinator, id, :every_third) }
      after = service.pia.send(Server.promises.story(id))
      expect after.listed.job == before.listed.job and after.listed.frequency is :every_third
      expect after.history[before.history.size..].map(line => (line.what, line.who))
        == [(Happening.frequency_set(:every_third), "Coordinator")]
      expect set_frequency(service.pia, id, :once) fails e and e.kind is :forbidden
    }
  })
}

test "the driver chooses how often in the form, and each list says so" {
  play(() => {
    service = open_service()
    _ = service.add_trip(1, ["Ashby"])
    _ = service.promise("Maps", "Ashby")
    tab = service.driver.open_tab("/van")
    tab.click("Record a promise")
    expect tab.value("How often?") == "once"
    tab.type("What did you promise?", "Mysteries")
    tab.type("Stop", "Ashby")
    tab.type("How often?", "Every 2nd visit")
    tab.click("Save")
    for screen in ["Van", "Depot", "Promises"] {
      tab.click(screen)
      expect tab.texts(css(".frequency")) == ["Every 2nd visit"]
    }

    tab.click("Mysteries")
    for (chosen, shown) in [("Every 4th visit", 1), ("Once", 0)] {
      tab.click("Edit")
      expect tab.has_text(css("dialog"), "How often is for the whole promise.")
      tab.type("How often?", chosen)
      tab.click("Save")
      expect tab.count(css("dd", text: chosen)) == shown
    }

    expect tab.texts(css(".history span"))
      == ["dai made the promise", "dai set it to every 4th visit", "dai set it to once"]
  })
}

test "a delivery that two people confirm at once makes one new job" {
  play(() => {
    scene = mysteries_on_board(:every_visit)
    service = scene.service
    (racers, confirming) =
      ([service.driver, service.coordinator], service.stepping(scene.first, :deliver))
    told = simulate(only: [], () => tasks.map_index(2, i => refusal(racers[i], confirming)))
    expect told.sorted() == ["", "This job has already been delivered."]

    [_, second] = scene.job_ids() else panic("there's exactly one new job")
    story = service.driver.send(Server.promises.story(second))
    expect scene.is_fresh(second, 8) and story.listed.visits.extra_days() == 7
    expect story.details == service.driver.send(Server.promises.story(scene.first)).details
    expect (story.details.note, story.listed.reader) == ("Large print", "Mrs. Pryce")
    expect story.listed.frequency is :every_visit
    expect story.history.map(line => (line.what, line.who))
      == [(Happening.repeated, if told[0] == "" { "dai" } else { "Coordinator" })]
    expect not service.pia.post_call(Server.promises.story(second)).contains("Pryce")
  })
}

test "a canceled trip doesn't count, and a job hasn't missed the trip that made it" {
  play(() => {
    scene = mysteries_on_board(:every_third)
    scene.drive(scene.first, :deliver)
    scene.service.coordinator.send(Server.trips.cancel(Seen.of(scene.trips[1])))
    move_clock(168h)
    scene.next_week(2)
    expect scene.job_ids().size == 1

    move_clock(50m)
    scene.next_week(3)
    [_, second] = scene.job_ids() else panic("there's exactly one new job")
    expect scene.is_fresh(second, 29) and scene.service.job(second).visits.following is none
    expect scene.service.happenings(second) == [:repeated]
  })
}

test "a job that's brought back or misses a trip makes no second one" {
  play(() => {
    scene = mysteries_on_board(:every_visit)
    scene.drive(scene.first, :bring_back)
    scene.next_week(1)
    expect scene.job_ids().size == 1 and scene.service.job(scene.first).times_missed == 2
    scene.deliver_next_week(scene.first, 2)
    [_, second] = scene.job_ids() else panic("there's exactly one new job")
    expect scene.is_fresh(second, 22)
  })
}

test "a new choice makes a job that's due, and is made from any of the promise's jobs" {
  play(() => {
    scene = mysteries_on_board(:once)
    StandingScene { service, first, .. } = scene
    scene.drive(first, :deliver)
    scene.next_week(1)
    expect scene.job_ids().size == 1

    set_frequency(service.driver, first, :every_second)
    [_, second] = scene.job_ids() else panic("there's exactly one new job")
    expect scene.is_fresh(second, 15)
    service.prepare(second)
    set_frequency(service.driver, first, :every_visit)
    expect service.job(second).job.stage is :prepared and scene.job_ids().size == 2
    expect scene.service.happenings(second)
      == [:repeated, :claimed, :prepared, :frequency_set(:every_visit)]
    expect scene.service.happenings(first)[4..] == [:delivered, :frequency_set(:every_second)]
    expect set_frequency(service.pia, second, :once) fails e and e.kind is :forbidden
    expect [first, second].all(id => service.job(id).frequency is :every_visit)
  })
}

test "a job copies the latest, and editing one leaves the earlier ones alone" {
  play(() => {
    scene = mysteries_on_board(:every_visit)
    scene.drive(scene.first, :deliver)
    second = scene.job_ids()[1]
    amend(scene.service.driver, second, it => {
      (it.title, it.reader) = ("Westerns", "Mrs. Price")
    })

    scene.deliver_next_week(second, 1)
    expect scene.job_ids()
        .map(id => scene.service.job(id))
        .map(it => (it.job.promise.title, it.reader))
      == [("Mysteries", "Mrs. Pryce"), ("Westerns", "Mrs. Price"), ("Westerns", "Mrs. Price")]
    expect scene.is_fresh(scene.job_ids()[2], 15)
  })
}

test "a withdrawn job pauses the promise, and setting it to once ends it" {
  play(() => {
    scene = mysteries_on_board(:every_visit)
    scene.drive(scene.first, :deliver)
    second = scene.job_ids()[1]
    scene.drive(second, :withdraw)
    for trip in [1, 2] { scene.next_week(trip) }
    scene.drive(second, :reopen)
    expect scene.is_fresh(second, 22)

    set_frequency(scene.service.driver, second, :once)
    expect scene.is_fresh(second, 22)
    scene.deliver_next_week(second, 3)
    expect scene.job_ids().size == 2
  })
}

test "only a departed trip to its stop that's later in the timetable counts toward the next job" {
  play(() => {
    scene = mysteries_on_board(:every_second)
    service = scene.service
    scene.drive(scene.first, :deliver)
    service.depart(service.add_trip(1, ["Ashby"], hour: 8))
    service.depart(service.add_trip(1, ["Brook"], hour: 15))
    move_clock(192h)  // Nobody marked the trip on March 8.
    expect scene.job_ids().size == 1
    service.depart(scene.trips[1])
    expect scene.is_fresh(scene.job_ids()[1], 15)
  })
}

test "trips that left before a late confirmation count, and make just one job" {
  play(() => {
    scene = mysteries_on_board(each(:every_visit, :every_second, :every_third, :every_fourth))
    for trip in [1, 2, 3] { scene.next_week(trip) }
    scene.drive(scene.first, :deliver)
    [_, second] = scene.job_ids() else panic("there's exactly one new job")
    expect scene.is_fresh(second, 29)
  })
}

test "a reader who is corrected in the form that makes a job due is the one that it copies" {
  play(() => {
    scene = mysteries_on_board(:once)
    scene.drive(scene.first, :deliver)
    amend(scene.service.driver, scene.first, it => {
      (it.reader, it.frequency) = ("Mrs. Price", :every_visit)
    })

    expect scene.service.job(scene.job_ids()[1]).reader == "Mrs. Price"
  })
}

test "a departure is saved once with the job that it makes, even if the server crashes" {
  set_time_limit(120s)
  play(() => {
    scene = mysteries_on_board(:every_second)
    scene.drive(scene.first, :deliver)
    leaving = Server.van.depart(Seen.of(scene.service.add_trip(1, ["Ashby"], hour: 15)))
    same_call = scene.service.driver.with_header("idempotency-key", "leaving")
    _ = simulate(() => same_call.post_call(leaving))
    same_call.send(leaving)
    [_, second] = scene.job_ids() else panic("there's exactly one new job")
    expect scene.is_fresh(second, 8)
  })
}
