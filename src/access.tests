import calls { Edit, Seen }
import server/access_test { Customer }
import server/scenarios { Reply, anonymous }
import server/two_worlds
import ../share/stage { Step }
import ./account { signed_in }
import ./main { play }
import ./people { invited }
import ./promises { PromiseDetails }
import ./service { Service, open_service, set_frequency }
import ./stops { StopDetails }
import ./trips
import ./board

// This finds each export by itself. Everyone works on the same stops, trips and jobs, so what it
// checks is that visitors, people who have left and those in the wrong role are refused.
test "each route refuses those whom it isn't for" with scenarios {
  set_time_limit(5m)
  access_test.run(play, set_up_users, [:shared("/*")])
}

// This plays a scene twice, changing only a secret, and fails if any route then sends an outsider
// something different.
test "only coordinators can tell what someone's email address is" with scenarios {
  set_time_limit(5m)
  two_worlds.run(play, worlds => {
    (admin, (bo, _)) = (signed_in("admin"), invited("bo", :driver))
    _ = worlds.secretly_either(
      owner: admin,
      outsiders: [bo, anonymous()],
      () => admin.post_call(Server.people.invite("Ann", "ann@example.com", :depot)),
      () => admin.post_call(Server.people.invite("Ann", "amy@example.com", :depot)),
    )
  })
}

test "depot staff can't tell who a promise is for, at any stage" with scenarios {
  set_time_limit(5m)
  two_worlds.run(play, worlds => {
    service = open_service()
    (gone, coming) = (service.add_trip(1, ["Ashby"]), service.add_trip(2, ["Ashby"]))
    _ = worlds.secretly_either(
      owner: service.driver,
      outsiders: [service.pia, anonymous()],
      () => promise_many(service, ["Pryce", "", "Roy"]),
      () => promise_many(service, ["Haig", "Zola", ""]),
    )

    ids = service.pia.send(Server.board.show()).deadlines[0].waiting.map(it => it.job.id)
    [_, claimed, reworded, on_board, delivered, withdrawn] = ids else panic("six were promised")
    service.pia.send(service.stepping(claimed, :take_on))
    for id in [reworded, on_board, delivered] { service.prepare(id) }
    service.pia.send(service.loading(on_board, coming))
    service.pia.send(service.loading(delivered, gone))
    service.depart(gone)
    service.driver.send(service.stepping(delivered, :deliver))
    service.driver.send(service.stepping(withdrawn, :withdraw))
    for id in [claimed, delivered, withdrawn] { set_frequency(service.driver, id, :every_visit) }
    for step in [Step.undeliver, :deliver] {
      service.driver.send(service.stepping(delivered, step))
    }

    was = service.driver.send(Server.promises.story(reworded)).details
    now = PromiseDetails { ..was, title: "Atlas" }
    _ = service.driver.send(Server.promises.update(reworded, Edit.of(was, now)))
    service.prepare(reworded)
  })
}

// Records six promises, for each of these readers in turn.
fn promise_many(service: Service, readers: [Str]) -> Reply {
  for i in 0..6 {
    _ = service.promise("Maps", "Ashby", reader: readers[i % readers.size])
  }

  service.driver.post_call(Server.board.show())
}

test "depot staff can't tell that a reader's name was corrected, at any stage" with scenarios {
  set_time_limit(5m)
  two_worlds.run(play, worlds => {
    service = open_service()
    (gone, coming) = (service.add_trip(1, ["Ashby"]), service.add_trip(2, ["Ashby"]))
    ids = [
      service.prepared("Maps", "Ashby", reader: "Pryce"),
      service.loaded("Poems", "Ashby", coming),
      service.loaded("Plays", "Ashby", gone, reader: "Roy"),
    ]

    service.depart(gone)
    service.driver.send(service.stepping(ids[2], :deliver))
    for id in ids[1..] { set_frequency(service.driver, id, :every_second) }
    _ = worlds.secretly(owner: service.driver, outsiders: [service.pia, anonymous()], () => {
      for id in ids {
        was = service.driver.send(Server.promises.story(id)).details
        now = PromiseDetails { ..was, reader: "Haig" }
        _ = service.driver.send(Server.promises.update(id, Edit.of(was, now)))
      }

      service.driver.post_call(Server.board.show())
    })

    _ = service.pia.send(Server.account.rename(Edit.of("pia", "Pia")))
  })
}

// What the other roles may use follows `except`, so that a route that's added later is refused too.
const only_for_coordinators = """
  /_calls/stops/* /_calls/stretches/* /_calls/trips/*
  except /_calls/stops/list /_calls/trips/timetable
  """

const only_for_drivers = """
  /_calls/promises/* /_calls/van/* except /_calls/promises/story /_calls/van/round
  """

const only_with_an_account = """
  /_calls/* except /_calls/account/sign_in /_calls/account/has_accounts /_calls/reset/*
  /_calls/session /_calls/sign_out
  """

// This is called twice, on one server.
fn set_up_users(name: Str) -> Customer {
  (admin, (signed_out, _)) = (signed_in("admin"), invited("old-{name}"))
  expect signed_out.post("/_calls/sign_out", "").status() == 204
  ((packer, _), (driver, _)) = (invited(name), invited("driver-{name}", :driver))
  (leaver, leaver_id) = invited("left-{name}", :coordinator)
  do_some_work(Service { coordinator: admin, driver, pia: packer, omar: packer }, name)
  admin.send(Server.people.set_disabled(leaver_id, true))
  Customer {
    people: [copy packer, copy driver],
    staff: [copy admin],
    staff_only: ["/_calls/people/*"],
    refused: [
      (signed_out, only_with_an_account),
      (leaver, only_with_an_account),
      (packer, only_for_coordinators),
      (packer, only_for_drivers),
      (driver, only_for_coordinators),
      (driver, "/_calls/work/load"),
    ],
  }
}

// Makes the calls whose arguments the first test couldn't guess.
fn do_some_work(service: Service, village: Str) {
  _ = service.coordinator.send(Server.stops.add(StopDetails { name: village, place: "" }))
  hour = 10 + village.size  // so that two villages' trips don't clash
  (spare, trip) = (service.add_trip(2, [village], hour), service.add_trip(1, [village], hour))
  _ = service.coordinator.send(Server.trips.update(trip.id, Edit.of(trip.plan, trip.plan)))
  service.coordinator.send(Server.trips.cancel(Seen.of(spare)))

  id = service.promise("Maps for {village}", village)
  for step in [Step.withdraw, :reopen] { service.driver.send(service.stepping(id, step)) }
  for step in [Step.take_on, :release, :take_on, :prepare, :unprepare, :prepare] {
    service.pia.send(service.stepping(id, step))
  }

  leaving = service.add_trip(1, [village], hour - 10)
  service.pia.send(service.loading(id, leaving))
  service.pia.send(service.stepping(id, :unload))
  service.pia.send(service.loading(id, leaving))
  service.depart(leaving)
  for step in [Step.deliver, :undeliver, :bring_back] {
    service.driver.send(service.stepping(id, step))
  }
}
