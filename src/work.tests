import calls { Edit }
import tasks
import server/scenarios { wait }
import ./main { play }
import ./promises { PromiseDetails }
import ./service { march, open_service, refusal }
import ./trips { SeenTrip }

with scenarios

test "a job goes from promise to delivery, and its history says who did what" {
  play(() => {
    service = open_service()
    trip = service.add_trip(1, ["Ashby"])
    id = service.prepared("Maps", "Ashby")
    service.omar.send(service.loading(id, trip))
    service.depart(trip)
    service.driver.send(service.stepping(id, :deliver))
    lines = service.history(id)
    expect lines.map(it => it.who) == ["dai", "pia", "pia", "omar", "dai"]
    expect lines.map(it => it.what)
      == [:promised, :claimed, :prepared, :loaded(march(1)), :delivered]
  })
}

test "at each stage, each person is offered just these steps, and is refused the rest" {
  play(() => {
    service = open_service()
    (trip, id) = (service.add_trip(1, ["Ashby"]), service.promise("Maps", "Ashby"))

    // What's done next, and what Pia, Omar and the driver may do until then.
    course = [
      ("withdraw", ["take_on", "take_on", "withdraw"]),
      ("reopen", ["", "", "reopen"]),
      ("take_on", ["take_on", "take_on", "withdraw"]),
      ("prepare", ["prepare release", "", "withdraw"]),
      ("load", ["unprepare load", "unprepare load", "withdraw"]),
      ("depart", ["unload", "unload", ""]),
      ("deliver", ["", "", "deliver bring_back"]),
      ("undeliver", ["", "", "undeliver"]),
      ("bring_back", ["", "", "deliver bring_back"]),
      ("unprepare", ["unprepare load", "unprepare load", "withdraw"]),
      ("release", ["prepare release", "", "withdraw"]),
    ]

    for (next, expected) in course {
      for i, person in [copy service.pia, copy service.omar, copy service.driver] {
        listed = person.send(Server.promises.story(id)).listed
        names = listed.steps.map(step => step.name).join(" ")
        expect "{names}{if listed.may_load { " load" } else { "" }}" == expected[i]
        if not listed.may_load { expect refusal(person, service.loading(id, trip)) != "" }
        for step in Step.all.filter(it => not listed.steps.has(it)) {
          expect person.send(service.stepping(id, step)) fails e and e.kind is :invalid | :forbidden
        }
      }

      match Step.from_name(next) {
        some(step) if step.duty is :packing => service.pia.send(service.stepping(id, step))
        some(step) => service.driver.send(service.stepping(id, step))
        none if next == "load" => service.pia.send(service.loading(id, trip))
        none => service.depart(trip)
      }
    }

    expect service.job(id).job.stage is :open
  })
}

test "a load is refused if the trip has left, has lapsed, is canceled or goes elsewhere" {
  play(() => {
    service = open_service()
    (gone, lapsed) = (service.add_trip(1, ["Ashby"]), service.add_trip(1, ["Ashby"], hour: 14))
    (canceled, elsewhere) = (service.add_trip(3, ["Ashby"]), service.add_trip(4, ["Brook"]))
    (id, person) = (service.prepared("Maps", "Ashby"), service.coordinator)
    service.depart(gone)
    person.send(Server.trips.cancel(Seen.of(canceled)))
    expect refusal(person, service.loading(id, gone))
      == "Trip 1 has already departed, so this wasn't loaded."
    wait(15h)
    expect refusal(person, service.loading(id, lapsed))
      == "That trip's day is over, so this wasn't loaded."
    expect refusal(person, service.loading(id, canceled)) == "That trip has been canceled."
    expect refusal(person, service.loading(id, elsewhere))
      == "Trip 4 doesn't visit this job's stop."
  })
}

test "if a load races the departure, the job is either on board or has missed it" {
  play(() => {
    service = open_service()
    (trip, id) = (service.add_trip(1, ["Ashby"]), service.prepared("Maps", "Ashby"))
    racers = [(service.pia, service.loading(id, trip)), (service.driver, service.departing(trip))]
    told = simulate(only: [], () => tasks.map_index(2, i => refusal(racers[i].0, racers[i].1)))
    listed = service.job(id)
    expect told[1] == ""
    expect listed.job.stage == if told[0] == "" { :loaded(trip.id) } else { :prepared }
    expect listed.times_missed == if told[0] == "" { 0 } else { 1 }
  })
}

test "of two people who claim a job at once, one gets it, and a coordinator can release it" {
  play(() => {
    service = open_service()
    id = service.promise("Maps", "Ashby")
    (racers, claiming) = ([service.pia, service.omar], service.stepping(id, :take_on))
    told = simulate(only: [], () => tasks.map_index(2, i => refusal(racers[i], claiming)))
    expect told.sorted() == ["", "{service.job(id).holder else "nobody"} has claimed this job."]
    service.coordinator.send(service.stepping(id, :release))
    expect service.job(id).holder is none
  })
}

test "a departure is saved once with its misses, even if the server crashes" {
  set_time_limit(120s)
  play(() => {
    service = open_service()
    (trip, id) = (service.add_trip(1, ["Ashby"]), service.prepared("Maps", "Ashby"))
    same_call = service.driver.with_header("idempotency-key", "leaving")
    leaving = service.departing(trip)
    _ = simulate(() => same_call.post_call(leaving))
    same_call.send(leaving)
    expect service.job(id).times_missed == 1
    expect refusal(service.pia, service.loading(id, trip)).contains("already departed")
  })
}

test "a job that's reworded has to be read and prepared again, and a loaded one can't be" {
  play(() => {
    service = open_service()
    (trip, id) = (service.add_trip(1, ["Ashby"]), service.prepared("Maps", "Ashby"))
    maps = service.driver.send(Server.promises.story(id)).details
    atlas = PromiseDetails { ..maps, title: "Atlas" }
    _ = service.driver.send(Server.promises.update(id, Edit.of(maps, atlas)))
    service.pia.send(service.stepping(id, :take_on))
    stale = service.stepping(id, :prepare)
    _ = service.driver.send(Server.promises.update(id, Edit.of(atlas, maps)))
    expect service.pia.send(stale) fails e and e.code == "changed_elsewhere"

    on_board = service.loaded("Maps", "Ashby", trip)
    expect service.driver.send(Server.promises.update(on_board, Edit.of(maps, atlas))) fails e
      and e.message.contains("no longer waiting")
  })
}

test "dropping a stop or canceling a trip gives its jobs back to the depot" {
  play(() => {
    service = open_service()
    trip = service.add_trip(2, ["Ashby", "Brook"])
    (maps, poems) = (service.loaded("Maps", "Ashby", trip), service.loaded("Poems", "Brook", trip))
    plan = service.plan(3, ["Brook"])
    _ = service.coordinator.send(Server.trips.update(trip.id, Edit.of(trip.plan, plan)))
    expect service.job(maps).job.stage is :prepared
    expect service.job(poems).ride?.departure.date == march(3)
    service.coordinator.send(Server.trips.cancel(Seen.of(SeenTrip { ..trip, plan })))
    expect service.job(poems).job.stage is :prepared
  })
}
