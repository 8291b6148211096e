// What happens at the depot while the driver is being asked whether a trip has left.
import calls { Seen }
import tasks
import test_tabs { BrowserTab, css }
import server/scenarios { move_clock, wait }
import ./main { play }
import ./promises
import ./service { Service, look_and_click, open_service, open_with_trips, refusal, set_frequency }
import ./trips { SeenTrip }
import ./van

with scenarios, test_tabs

const has_changed = "What's staying behind has changed, so this trip wasn't marked departed."

// Poems is on board today's trip to Ashby, and the next is a week later.
fn with_poems_on_board() -> (Service, SeenTrip, Text) {
  service = open_with_trips()
  trip = service.timetable().at_depot[0].trip
  poems = service.loaded("Poems", "Ashby", trip)
  (service, trip, poems)
}

fn ask(service: Service) -> BrowserTab {
  tab = service.driver.open_tab("/van")
  tab.click("Mark departed")
  tab
}

test "a yes is refused if a job was unloaded meanwhile, and asking again counts it" {
  play(() => {
    (service, _, poems) = with_poems_on_board()
    tab = ask(service)
    has_heard = each(true, false)
    if not has_heard { tab.set_network(:offline) }
    service.pia.send(service.stepping(poems, :unload))
    wait(3s)
    expect tab.has_text(css("dialog"), "No job is waiting for this trip.")
    expect tab.has_text(css("article:first-of-type .summary"), "1 still at the depot") == has_heard
    tab.click("Yes, it has left")
    tab.set_network(:ok)
    wait(10s)
    expect service.timetable().departed.size == 0 and service.job(poems).times_missed == 0
    expect tab.is_visible(has_changed)

    tab.click("Mark departed")
    expect tab.has_text(css("dialog"), "1 job isn't on board. Ashby will wait 7 more days.")
    look_and_click(tab, "Yes, it has left")
    expect service.timetable().departed.size == 1 and service.job(poems).times_missed == 1
  })
}

test "only a job that the question didn't count stops the yes" {
  set_time_limit(2m)
  play(() => {
    (service, trip, poems) = with_poems_on_board()
    maps = service.prepared("Maps", "Ashby")
    tab = ask(service)
    expect tab.has_text(css("dialog"), "1 job isn't on board.")
    (meanwhile, is_taken, misses) = each(
      ("load", true, 0),
      ("withdraw", true, 0),
      ("swap", false, 0),
      ("Ashby", false, 0),
      ("Brook", true, 1),
    )
    match meanwhile {
      "load" | "swap" => service.pia.send(service.loading(maps, trip))
      "withdraw" => service.coordinator.send(service.stepping(maps, :withdraw))
      else => _ = service.promise("Atlas", meanwhile)
    }

    if meanwhile == "swap" { service.pia.send(service.stepping(poems, :unload)) }
    wait(3s)
    tab.click("Yes, it has left")
    expect (service.timetable().departed.size == 1) == is_taken
      and tab.is_visible(has_changed) != is_taken
    expect service.job(maps).times_missed == misses and service.job(poems).times_missed == 0
  })
}

test "a job that's reopened meanwhile stops the yes" {
  play(() => {
    service = open_with_trips()
    maps = service.promise("Maps", "Ashby")
    service.driver.send(service.stepping(maps, :withdraw))
    tab = ask(service)
    service.coordinator.send(service.stepping(maps, :reopen))
    look_and_click(tab, "Yes, it has left")
    expect tab.is_visible(has_changed) and service.timetable().departed.is_empty()
    expect service.job(maps).times_missed == 0
  })
}

test "a counted job that's loaded for a later trip meanwhile doesn't stop the yes, or miss it" {
  play(() => {
    service = open_with_trips()
    (maps, later) = (service.prepared("Maps", "Ashby"), service.timetable().at_depot[1].trip)
    tab = ask(service)
    service.pia.send(service.loading(maps, later))
    look_and_click(tab, "Yes, it has left")
    expect service.timetable().departed.size == 1
    expect service.job(maps).job.stage == :loaded(later.id) and service.job(maps).times_missed == 0
  })
}

test "once a trip's day is over, a new promise doesn't stop its yes, or miss it" {
  play(() => {
    service = open_with_trips()
    maps = service.promise("Maps", "Ashby")
    move_clock(24h)
    tab = ask(service)
    expect tab.has_text(css("dialog"), "1 job isn't on board. Ashby will wait 7 more days.")
    poems = service.promise("Poems", "Ashby")
    look_and_click(tab, "Yes, it has left")
    expect service.timetable().departed.size == 1
    expect [maps, poems].map(id => service.job(id).times_missed) == [1, 0]
  })
}

test "a yes that leaves out what it counted is only taken if nothing stays behind" {
  play(() => {
    (service, trip, _) = with_poems_on_board()
    (maps, yes) = (service.prepared("Maps", "Ashby"), Server.van.depart(Seen.of(trip)))
    expect refusal(service.driver, yes) == has_changed
    service.pia.send(service.loading(maps, trip))
    expect refusal(service.driver, yes) == ""
  })
}

test "the job that a departure makes doesn't stop its yes" {
  play(() => {
    service = open_service()
    earlier = service.add_trip(1, ["Ashby"], hour: 10)
    for day in [1, 8] { _ = service.add_trip(day, ["Ashby"], hour: 14) }
    mysteries = service.loaded("Mysteries", "Ashby", earlier)
    set_frequency(service.driver, mysteries, :every_second)
    service.depart(earlier)
    service.driver.send(service.stepping(mysteries, :deliver))
    tab = ask(service)
    expect tab.has_text(css("dialog"), "No job is waiting for this trip.")
    look_and_click(tab, "Yes, it has left")
    next = service.pia.send(Server.promises.story(mysteries)).id_after else panic("it wasn't made")
    expect service.timetable().departed.size == 2 and service.job(next).times_missed == 0
  })
}

test "if an unload races the yes, just one of them is taken, and nothing is missed" {
  play(() => {
    (service, trip, poems) = with_poems_on_board()
    racers = [
      (service.pia, service.stepping(poems, :unload)),
      (service.driver, service.departing(trip)),
    ]
    told = simulate(only: [], () => tasks.map_index(2, i => refusal(racers[i].0, racers[i].1)))
    expect told == ["", has_changed] or told == ["This job has already left on the van.", ""]
    expect service.timetable().departed.size == if told[1] == "" { 1 } else { 0 }
    expect service.job(poems).times_missed == 0
  })
}
