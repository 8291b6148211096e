// What becomes of the jobs that someone holds, when they can no longer prepare them.
import calls { ExportCall }
import tasks
import test_tabs
import server/scenarios { wait }
import ./main { play }
import ./people { id_of }
import ./service { Service, look_and_click, open_service, refusal }
import ./promises

with scenarios, test_tabs

// Each of the ways to take Pia off the depot's work.
fn taking_pia_off_work(service: Service) -> ExportCall<()> {
  id = id_of(service.coordinator, "pia")
  each(Server.people.set_role(id, :driver), Server.people.set_disabled(id, true))
}

test "disabling someone releases the jobs that they've claimed, and no others" {
  play(() => {
    service = open_service()
    (office, trip) = (service.coordinator, service.add_trip(2, ["Ashby"]))
    (maps, poems) = (service.promise("Maps", "Ashby"), service.promise("Poems", "Ashby"))
    (atlas, sagas) = (service.prepared("Atlas", "Ashby"), service.loaded("Sagas", "Ashby", trip))
    plays = service.promise("Plays", "Ashby")
    for id in [maps, poems] { service.pia.send(service.stepping(id, :take_on)) }
    service.omar.send(service.stepping(plays, :take_on))
    stories = [atlas, sagas, plays].map(id => office.send(Server.promises.story(id)))

    office.send(Server.people.set_disabled(id_of(office, "pia"), true))
    for id in [maps, poems] {
      expect service.job(id).job.stage is :open
      expect service.history(id).map(it => it.who) == ["dai", "pia", "Coordinator"]
      expect service.history(id).last()?.what == :released
    }

    expect [atlas, sagas, plays].map(id => office.send(Server.promises.story(id))) == stories
    tab = service.omar.open_tab("/promises/{maps}")
    expect tab.is_visible("Unclaimed") and tab.is_visible("Coordinator released it")
    look_and_click(tab, "Claim: Maps")

    office.send(Server.people.set_disabled(id_of(office, "pia"), false))
    expect service.job(maps).holder == "omar" and service.job(poems).holder is none
    expect service.history(poems).size == 3
  })
}

test "a job stays with someone who becomes a coordinator, but not a driver" {
  play(() => {
    service = open_service()
    (plays, omar_id) = (service.promise("Plays", "Ashby"), id_of(service.coordinator, "omar"))
    service.omar.send(service.stepping(plays, :take_on))
    service.coordinator.send(Server.people.set_role(omar_id, :coordinator))
    service.coordinator.send(Server.people.set_role(omar_id, :depot))
    service.coordinator.send(Server.people.set_disabled(omar_id, false))
    expect service.job(plays).holder == "omar" and service.history(plays).size == 2

    service.coordinator.send(Server.people.set_role(omar_id, :driver))
    expect service.job(plays).job.stage is :open
    expect service.happenings(plays) == [:promised, :claimed, :released]
  })
}

test "a coordinator who is refused a change to their own account keeps their jobs" {
  play(() => {
    service = open_service()
    (office, maps) = (service.coordinator, service.promise("Maps", "Ashby"))
    office.send(service.stepping(maps, :take_on))
    id = id_of(office, "admin")
    leaving = each(Server.people.set_disabled(id, true), Server.people.set_role(id, :driver))
    expect office.send(leaving) fails e and e.kind is :forbidden
    expect service.job(maps).is_mine
  })
}

test "a claim that races its maker being stood down ends up unclaimed" {
  play(() => {
    service = open_service()
    maps = service.promise("Maps", "Ashby")
    racers = [
      (service.pia, service.stepping(maps, :take_on)),
      (service.coordinator, taking_pia_off_work(service)),
    ]
    told = simulate(only: [], () => tasks.map_index(2, i => refusal(racers[i].0, racers[i].1)))
    expect told[1] == "" and service.job(maps).job.stage is :open
    expect service.history(maps).size == if told[0] == "" { 3 } else { 1 }
  })
}

test "a claim that's still on its way when its maker is stood down is refused" {
  play(() => {
    service = open_service()
    (maps, atlas) = (service.promise("Maps", "Ashby"), service.prepared("Atlas", "Ashby"))
    claiming = each(service.stepping(maps, :take_on), service.stepping(atlas, :unprepare))
    id = id_of(service.coordinator, "pia")

    // The library answers 503 for someone who was disabled meanwhile, and their next try gets 401.
    (taking_off_work, status) =
      each((Server.people.set_role(id, :driver), 403), (Server.people.set_disabled(id, true), 503))
    racers = [(service.pia.with_slow_body(4s), claiming), (service.coordinator, taking_off_work)]
    statuses = tasks.map_index(2, i => {
      wait(2s * i)
      racers[i].0.post_call(racers[i].1).status()
    })

    expect service.job(maps).job.stage is :open and service.job(atlas).job.stage is :prepared
    expect statuses == [status, 200]
  })
}
