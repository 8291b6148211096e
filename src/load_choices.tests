// Which trip a job's Load is for, when the van visits its stop more than once in a day.
import calls { Edit }
import test_tabs { css, role }
import server/scenarios
import ./main { play }
import ./service { Service, look_and_click, open_service }
import ./trips { Plan, SeenTrip }

with scenarios, test_tabs

fn add_today(service: Service, name: Str, hour: Int) -> SeenTrip {
  plan = Plan { ..service.plan(1, ["Ashby"], hour), name }
  SeenTrip { id: service.coordinator.send(Server.trips.add(plan))[0], plan }
}

test "Load under the later of a day's trips is for that trip, and says so" {
  play(() => {
    service = open_service()
    (early, late) = (add_today(service, "Early", 20), add_today(service, "Late", 22))
    maps = service.prepared("Maps", "Ashby")
    tab = service.pia.open_tab("/van")
    look_and_click(tab, css("article:last-of-type [aria-label='Load: Maps']"))
    expect service.job(maps).job.stage == :loaded(late.id)
    expect tab.is_visible("“Maps” is on board for Mon, Mar 1 at 10:00 PM.")
    expect tab.texts(css(".job-stage")) == ["On another trip, Mar 1 at 10:00 PM", "On board"]

    service.depart(early)
    expect service.job(maps).times_missed == 0
    service.pia.send(service.stepping(maps, :unload))
  })
}

test "the board's load choices give the time just if two trips share the day" {
  play(() => {
    service = open_service()
    _ = add_today(service, "Early", 20)
    _ = service.prepared("Maps", "Ashby")
    tab = service.pia.open_tab("/depot")
    expect tab.texts("Load: Maps") == ["Load for Mar 1"]

    _ = add_today(service, "Late", 22)
    tab.reload()
    look_and_click(tab, "More: Maps")
    expect tab.texts("Load: Maps") == ["Load for Mar 1 at 8:00 PM"]
    expect tab.texts(role(:menuitem)) == ["Load for Mar 1 at 10:00 PM instead", "Needs more work"]
  })
}
