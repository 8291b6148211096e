// Which trip a job's Load is for, when the van visits its stop more than once in a day.
import calls { Edit }
import random
import test_tabs { css, role }
import server/scenarios { move_clock, wait }
import ./main { play }
import ./service { Service, look_and_click, open_service }
import ./trips { Plan, SeenTrip }
import ./van

with scenarios, test_tabs

fn add_today(service: Service, name: Str, hour: Int) -> SeenTrip {
  plan = Plan { ..service.plan(1, ["Ashby"], hour), name }
  SeenTrip { id: service.coordinator.send(Server.trips.add(plan))[0], plan }
}

test "Load under the later of a day's trips is for that trip, and says so" {
  play(() => {
    service = open_service()
    (early, late) = (add_today(service, "Early", 20), add_today(service, "Late", 22))
    maps = service.prepared("Maps", "Ashby")
    tab = service.pia.open_tab("/van")
    look_and_click(tab, css("article:last-of-type [aria-label='Load: Maps']"))
    expect service.job(maps).job.stage == :loaded(late.id)
    expect tab.is_visible("“Maps” is on board for Mon, Mar 1 at 10:00 PM.")
    expect tab.texts(css(".job-stage")) == ["On another trip, Mar 1 at 10:00 PM", "On board"]

    service.depart(early)
    expect service.job(maps).times_missed == 0
    service.pia.send(service.stepping(maps, :unload))
  })
}

test "the board's load choices give the time just if two trips share the day" {
  play(() => {
    service = open_service()
    _ = add_today(service, "Early", 20)
    _ = service.prepared("Maps", "Ashby")
    tab = service.pia.open_tab("/depot")
    expect tab.texts("Load: Maps") == ["Load for Mar 1"]

    _ = add_today(service, "Late", 22)
    tab.reload()
    look_and_click(tab, "More: Maps")
    expect tab.texts("Load: Maps") == ["Load for Mar 1 at 8:00 PM"]
    expect tab.texts(role(:menuitem)) == ["Load for Mar 1 at 10:00 PM instead", "Needs more work"]
  })
}

test "on a job's page, Load gives the time only until the day's other trip has departed" {
  play(() => {
    service = open_service()
    (early, _) = (add_today(service, "Early", 20), add_today(service, "Late", 22))
    tab = service.pia.open_tab("/promises/{service.prepared("Maps", "Ashby")}")
    expect tab.texts("Load: Maps") == ["Load for Mar 1 at 8:00 PM"]
    service.depart(early)
    wait(5s)
    expect tab.texts("Load: Maps") == ["Load for Mar 1"]
    expect tab.is_visible("The van leaves today at 10:00 PM")
  })
}

// ## Any timetable

data Outing { id: Text, day: Int, hour: Int, visits_ashby: Bool }

// Up to three trips on each of four days, soonest first. With no gaps, all go to Ashby.
fn draw_timetable(service: Service, gaps: u8) -> List<Outing> {
  var rng = random.new(gaps), outings = List<Outing>()
  for day in 1..=4 {
    for hour in [13, 15, 17] {
      if rng.below(5) < gaps { continue }
      visits_ashby = rng.below(8) >= gaps
      trip = service.add_trip(day, if visits_ashby { ["Brook", "Ashby"] } else { ["Brook"] }, hour)
      outings.push(Outing { id: trip.id, day, hour, visits_ashby })
    }
  }

  outings
}

fn words_for(outing: Outing, coming: [Outing]) -> Text {
  shares_day = coming.count(other => other.day == outing.day) > 1 and coming.has(outing)
  "Mar {outing.day}{if shares_day { " at {outing.hour - 12}:00 PM" } else { "" }}"
}

test "under any trip, each load choice names one trip, and the job goes on that one" {
  set_time_limit(3m)
  play(() => {
    service = open_service()
    (outings, maps) = (draw_timetable(service, each(0, 1, 2, 3)), service.prepared("Maps", "Ashby"))
    move_clock(24h)  // Nobody marked March 1's trips.
    coming = outings.filter(it => it.visits_ashby and it.day > 1)
    next_two = coming[..min(2, coming.size)]
    tab = service.pia.open_tab("/van")
    for i, manifest in service.pia.send(Server.van.round()).manifests {
      under = outings.first_where(it => it.id == manifest.listed.trip.id) else never
      if not under.visits_ashby { continue }
      card = "article:nth-of-type({i + 1})"
      first = if coming.has(under) { under } else { next_two.first() else continue }
      for place, choice in [first] + next_two.filter(it => it != first) {
        words = words_for(choice, coming)
        tab.reload()
        if place == 0 {
          look_and_click(tab, css("{card} button", text: "Load for {words}"))
        } else {
          look_and_click(tab, css("{card} [aria-label='More: Maps']"))
          tab.click("Load for {words} instead")
        }

        expect service.job(maps).job.stage == :loaded(choice.id)
        expect tab.has_text(css(".toast"), ", {words}.")
        expect tab.texts(css("{card} .job-stage"))
          == [if choice == under { Text("On board") } else { "On another trip, {words}" }]
        service.pia.send(service.stepping(maps, :unload))
      }
    }
  })
}

test "on a small phone, a Load with a year and a time fits its row" {
  play(() => {
    service = open_service()
    for hour in [10, 22] { _ = service.add_trip(390, ["Ashby"], hour) }
    _ = service.prepared("Maps", "Ashby")
    tab = service.pia.open_tab("/depot")
    tab.resize(320, 568)
    expect tab.texts("Load: Maps") == ["Load for Mar 24, 2028 at 10:00 AM"]
    expect tab.bounding_box("Load: Maps").x >= tab.bounding_box(css(".job-text")).x
    expect not tab.overflows_horizontally(css(".job-buttons > button"))
  })
}
