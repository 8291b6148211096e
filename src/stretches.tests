// Canceling the trips for a stretch of days.
import calls { Edit, ExportCall }
import tasks
import test_tabs { BrowserTab, css }
import time { TimeOfDay }
import server/scenarios { becomes_true, move_clock, wait }
import ./board
import ./main { play, play_in_zone }
import ./service { Service, look_and_click, march, open_service }
import ./standing_scene { mysteries_on_board }
import ./state { Happening, Plan }
import ./people { invited }

with scenarios, test_tabs

// Trips leave at 10:00 for Ashby on March 8, 15, 22 and 29, and for Brook on March 10. Maps is on
// board the first, and Sagas is on board March 22's. Pia has claimed Poems, for Brook.
data Spring { service: Service, trips: Map<Int, SeenTrip>, maps: Text, sagas: Text, poems: Text }

fn spring() -> Spring {
  service = open_service()
  var by_day = Map.of([8, 15, 22, 29], day => (day, service.add_trip(day, ["Ashby"])))
  by_day[10] = service.add_trip(10, ["Brook"])
  maps = service.loaded("Maps", "Ashby", by_day[8])
  sagas = service.loaded("Sagas", "Ashby", by_day[22])
  poems = service.promise("Poems", "Brook")
  service.pia.send(service.stepping(poems, :take_on))
  Spring { service, trips: by_day, maps, sagas, poems }
}

fn days(first: Int, last: Int) -> Stretch {
  Stretch { first_day: march(first), last_day: march(last) }
}

fn ask(service: Service, first: Int, last: Int) -> Preview {
  service.coordinator.send(Server.stretches.preview(days(first, last)))
}

// Returns the call that a yes would make, if the question were asked now.
fn canceling(service: Service, first: Int, last: Int) -> ExportCall<Int> {
  Server.stretches.cancel(Seen.of(ask(service, first, last).shown))
}

const has_changed = "The timetable has changed, so nothing was canceled. Check the trips again."

// ## The question

test "the question has the trips in order, the jobs on board and the stops left with no trip" {
  play(() => {
    Spring { service, trips, .. } = spring()
    shown = SeenStretch { stretch: days(8, 15), trips: [trips[8], trips[10], trips[15]] }
    expect ask(service, 8, 15) == Preview { shown, on_board: 1, unserved: ["Brook"] }
    expect ask(service, 15, 15).on_board == 0

    // Ashby still has its trip of March 8, which comes before these days.
    expect ask(service, 9, 29).unserved == ["Brook"]

    _ = service.loaded("Plays", "Ashby", trips[22])
    early = service.add_trip(8, ["Eyam", "Carr", "Ashby"], hour: 7)
    everything = ask(service, -9_000, 9_000)
    expect everything.shown.trips == [early, trips[8], trips[10], trips[15], trips[22], trips[29]]
    expect everything.on_board == 3 and everything.unserved == ["Ashby", "Brook", "Carr", "Eyam"]
  })
}

test "a trip that has departed isn't listed, and nor does it or a lapsed one keep a stop served" {
  play(() => {
    Spring { service, trips, .. } = spring()
    (_, gone) = (service.add_trip(7, ["Brook"]), service.add_trip(8, ["Brook", "Dale"], hour: 8))
    _ = service.loaded("Plays", "Dale", gone)
    expect ask(service, 10, 10).unserved == []
    move_clock(168h)
    service.depart(gone)
    expect ask(service, 10, 10).unserved == ["Brook"]
    shown = SeenStretch { stretch: days(8, 8), trips: [trips[8]] }
    expect ask(service, 8, 8) == Preview { shown, on_board: 1, unserved: [] }
  })
}

test "another trip keeps a stop served until its day ends at the depot" {
  play_in_zone("HST10", () => {
    // It's just after 23:00 on February 28 there.
    service = open_service()
    _ = (service.add_trip(0, ["Ashby"]), service.add_trip(8, ["Ashby"]))
    expect ask(service, 8, 8).unserved == []
    move_clock(1h)
    expect ask(service, 8, 8).unserved == ["Ashby"]
  })
}

test "there's no question for days that are backward or empty, or for anyone but a coordinator" {
  play(() => {
    Spring { service, .. } = spring()
    expect ask(service, 15, 8) fails e and e.field == "last_day"
    expect ask(service, 2, 7) fails e and e.message == "There's nothing to cancel on those days."
    for person in [service.driver, service.pia] {
      expect person.send(Server.stretches.preview(days(8, 15))) fails e and e.kind is :forbidden
    }
  })
}

// ## Canceling

test "the trips go together, with the usual effect on jobs and deadlines" {
  play(() => {
    Spring { service, trips, maps, sagas, poems } = spring()
    before = [maps, sagas, poems].map(id => service.happenings(id))
    expect service.coordinator.send(canceling(service, 8, 15)) == 3
    expect service.planned_days() == [22, 29]
    expect [maps, sagas, poems].map(id => service.happenings(id))
      == [before[0] + [Happening.replanned], before[1], before[2]]

    work = service.pia.send(Server.board.show())
    ([deadline], [stranded]) = (work.deadlines, work.stranded) else panic("there's one of each")
    [waiting] = deadline.waiting else panic("one job came back")
    expect deadline.listed.trip == trips[22] and deadline.on_board.map(it => it.job.id) == [sagas]
    expect waiting.job.id == maps and waiting.job.stage is :prepared
    expect waiting.visits.extra_days() == 7 and waiting.times_missed == 0
    expect stranded.job.id == poems and stranded.is_mine

    _ = service.add_trip(9, ["Brook"])
    expect service.planned_days() == [9, 22, 29]
  })
}

test "the days run from midnight to midnight at the depot" {
  play_in_zone("NZST-12NZDT,M9.5.0,M4.1.0/3", () => {
    Spring { service, .. } = spring()
    for (day, hour, minute) in [(7, 23, 59), (8, 0, 0), (15, 23, 59), (16, 0, 0)] {
      at = TimeOfDay.of(hour, minute, 0) else never
      _ = service.coordinator.send(Server.trips.add(Plan {
        ..service.plan(day, ["Carr"]),
        time: at,
      }))
    }

    expect service.coordinator.send(canceling(service, 8, 15)) == 5
    expect service.planned_days() == [7, 16, 22, 29]
  })
}

test "one day can be canceled, and only by a coordinator" {
  play(() => {
    Spring { service, .. } = spring()
    yes = canceling(service, 10, 10)
    for person in [service.driver, service.pia] {
      expect person.send(yes) fails e and e.kind is :forbidden
    }

    expect service.coordinator.send(yes) == 1 and service.planned_days() == [8, 15, 22, 29]
  })
}

test "a yes that no question gave cancels nothing" {
  play(() => {
    Spring { service, trips, .. } = spring()
    gone = service.add_trip(1, ["Ashby"])
    service.depart(gone)
    forgeries: List<(Stretch, List<SeenTrip>, Text)> = [
      (days(15, 8), [], "The last day can't be before the first."),
      (days(2, 7), [], "There's nothing to cancel on those days."),
      (days(8, 10), [], has_changed),
      (days(8, 10), [trips[8], trips[8]], has_changed),
      (days(8, 8), [trips[8], trips[29]], has_changed),
      (days(1, 1), [gone], has_changed),
    ]

    for (stretch, listed, message) in forgeries {
      yes = Server.stretches.cancel(Seen.of(SeenStretch { stretch, trips: listed }))
      expect service.coordinator.send(yes) fails e and e.message == message
    }

    expect service.planned_days() == [8, 10, 15, 22, 29]
  })
}

type Meddling = added | moved_in | moved_out | renamed | rerouted | replaced | canceled | departed

fn meddle(scene: Spring, how: Meddling) {
  Spring { service, trips, .. } = scene
  (trip, plan) = match how {
    :added => {
      _ = service.add_trip(12, ["Carr"])
      return
    }
    :replaced | :canceled => {
      service.coordinator.send(Server.trips.cancel(Seen.of(trips[10])))
      if how is :replaced { _ = service.add_trip(10, ["Brook"]) }
      return
    }
    :departed => {
      move_clock(216h)
      return service.depart(trips[10])
    }
    :moved_in => (trips[29], service.plan(9, ["Ashby"]))
    :moved_out => (trips[15], service.plan(16, ["Ashby"]))
    :renamed => (trips[15], Plan { ..trips[15].plan, name: "Hills" })
    :rerouted => (trips[15], service.plan(15, ["Ashby", "Carr"]))
  }

  _ = service.coordinator.send(Server.trips.update(trip.id, Edit.of(trip.plan, plan)))
}

test "if the trips on those days change before the yes, nothing is canceled" {
  play(() => {
    scene = spring()
    service = scene.service
    yes = canceling(service, 8, 15)
    meddle(scene, Meddling.all[each(0..Meddling.all.size)])
    before = service.timetable()
    expect service.coordinator.send(yes) fails e and e.message == has_changed
    expect service.timetable() == before
    expect service.job(scene.maps).job.stage == :loaded(scene.trips[8].id)
  })
}

test "a trip on another day doesn't stop the yes, and nor does a load, which comes back" {
  play(() => {
    Spring { service, trips, .. } = spring()
    yes = canceling(service, 8, 15)
    _ = service.add_trip(20, ["Ashby"])
    plays = service.loaded("Plays", "Ashby", trips[15])
    expect service.coordinator.send(yes) == 3 and service.planned_days() == [20, 22, 29]
    expect service.job(plays).job.stage is :prepared
  })
}

test "days that are over can be canceled, and the board stops asking about them" {
  play(() => {
    Spring { service, trips, maps, .. } = spring()
    move_clock(240h)
    expect service.pia.send(Server.board.show()).lapsed.map(it => it.trip) == [trips[8], trips[10]]
    expect ask(service, 8, 10).unserved == ["Brook"]
    expect service.coordinator.send(canceling(service, 8, 10)) == 2
    work = service.pia.send(Server.board.show())
    expect work.lapsed.is_empty() and work.deadlines[0].listed.trip == trips[15]
    expect work.deadlines[0].waiting.map(it => (it.job.id, it.times_missed)) == [(maps, 0)]
    expect service.job(maps).job.stage is :prepared
  })
}

test "a standing promise's next box is put off, and no job is made" {
  play(() => {
    scene = mysteries_on_board(:every_second)
    scene.drive(scene.first, :deliver)
    expect scene.service.job(scene.first).next_box == :expected(march(15))
    expect scene.service.coordinator.send(canceling(scene.service, 8, 10)) == 1
    expect scene.job_ids() == [scene.first]
    expect scene.service.job(scene.first).next_box == :expected(march(22))
  })
}

test "a trip that has departed stays with its jobs, while the rest of its days are canceled" {
  play(() => {
    scene = mysteries_on_board(:once)
    expect scene.service.coordinator.send(canceling(scene.service, 1, 8)) == 1
    departed = scene.service.timetable().departed
    expect departed.map(it => (it.trip, it.on_board)) == [(scene.trips[0], 1)]
  })
}

// ## Races and crashes

test "if the yes races a load, a departure and another yes, no job is left on a canceled trip" {
  play(() => {
    Spring { service, trips, maps, .. } = spring()
    move_clock(168h)
    plays = service.prepared("Plays", "Ashby")
    (yes, loading) = (canceling(service, 8, 15), service.loading(plays, trips[15]))
    leaving = service.departing(trips[8])
    statuses = simulate(only: [], () => tasks.map_index(4, i => match i {
      0 => service.pia.post_call(loading).status()
      1 => service.driver.post_call(leaving).status()
      else => service.coordinator.post_call(yes).status()
    }))

    expect statuses.all(status => status < 500) and statuses[1..].count(it => it < 300) == 1
    stages = [maps, plays].map(id => service.job(id).job.stage)
    if statuses[1] < 300 {
      expect service.planned_days() == [10, 15, 22, 29]
      expect stages == [:loaded(trips[8].id), :loaded(trips[15].id)]
    } else {
      expect service.planned_days() == [22, 29] and stages == [:prepared, :prepared]
    }
  })
}

test "the trips are canceled all together or not at all, even if the server crashes" {
  set_time_limit(120s)
  play(() => {
    Spring { service, trips, maps, .. } = spring()
    (yes, before) = (canceling(service, 8, 15), service.happenings(maps))
    same_call = service.coordinator.with_header("idempotency-key", "snow")
    _ = simulate(() => same_call.post_call(yes))
    outcome = (service.planned_days(), service.job(maps).job.stage)
    expect outcome == ([22, 29], :prepared)
      or outcome == ([8, 10, 15, 22, 29], :loaded(trips[8].id))
    expect same_call.send(yes) == 3 and service.planned_days() == [22, 29]
    expect service.happenings(maps) == before + [Happening.replanned]
  })
}

// ## Through the page

fn open_form(service: Service) -> BrowserTab {
  tab = service.coordinator.open_tab("/trips")
  tab.click("Cancel trips")
  tab
}

fn choose(tab: BrowserTab, first: Int, last: Int) {
  tab.type("First day", "{march(first)}")
  tab.type("Last day", "{march(last)}")
  tab.click("Show the trips")
}

fn question(tab: BrowserTab) -> Text { tab.texts(css("dialog.confirm :is(h2, p)")).join(" ") }

test "a coordinator is asked once, says no, and then says yes" {
  play(() => {
    Spring { service, .. } = spring()
    (tab, before) = (open_form(service), service.pia.send(Server.board.show()))
    choose(tab, 8, 15)
    expect question(tab)
      == "Cancel 3 trips? 1 job on board will go back to the depot. "
        + "Brook will have no coming trip. • Mon, Mar 8 at 10:00 AM: Trip 8 "
        + "• Wed, Mar 10 at 10:00 AM: Trip 10 • Mon, Mar 15 at 10:00 AM: Trip 15"
    tab.click("Keep them")
    expect service.planned_days() == [8, 10, 15, 22, 29]
    expect service.pia.send(Server.board.show()) == before

    for button in ["Show the trips", "Cancel the trips"] { look_and_click(tab, button) }
    expect tab.is_visible("3 trips were canceled.") and tab.count(css("dialog")) == 0
    expect tab.texts(css(".date-stamp b")) == ["22", "29"]
  })
}

test "the form refuses backward and empty days, takes one day, and is for coordinators" {
  play(() => {
    Spring { service, .. } = spring()
    tab = open_form(service)
    choose(tab, 15, 8)
    expect tab.texts(css(".field-error")) == ["The last day can't be before the first."]
    expect tab.attribute("Last day", "aria-invalid") == "true"
    choose(tab, 2, 7)
    expect tab.is_visible("There's nothing to cancel on those days.") and question(tab) == ""
    choose(tab, 10, 10)
    expect question(tab)
      == "Cancel 1 trip? No job is on board. Brook will have no coming trip. "
        + "• Wed, Mar 10 at 10:00 AM: Trip 10"
    look_and_click(tab, "Cancel the trip")
    expect tab.is_visible("1 trip was canceled.") and service.planned_days() == [8, 15, 22, 29]
    for person in [service.driver, service.pia] {
      expect not person.open_tab("/trips").is_visible("Cancel trips")
    }
  })
}

test "an open question stays as it was asked, even once the page has heard of a change" {
  play(() => {
    Spring { service, maps, .. } = spring()
    (tab, other) = (open_form(service), invited("cy", :coordinator).0)
    choose(tab, 8, 15)
    asked = question(tab)
    _ = other.send(Server.trips.add(service.plan(12, ["Carr"])))
    wait(30s)
    expect tab.count(css("#planned > li")) == 6 and question(tab) == asked
    tab.click("Cancel the trips")
    expect tab.is_visible(has_changed) and not tab.screen().contains("were canceled")
    expect service.planned_days().size == 6 and service.job(maps).job.stage is :loaded(_)

    tab.click("Show the trips")
    expect question(tab).contains("Brook and Carr will have no coming trip.")
    _ = other.send(Server.trips.add(service.plan(20, ["Ashby"])))
    wait(30s)
    tab.click("Cancel the trips")
    expect tab.is_visible("4 trips were canceled.") and service.planned_days() == [20, 22, 29]
  })
}

test "a yes whose reply is lost still says how many trips were canceled" {
  play(() => {
    tab = open_form(spring().service)
    choose(tab, 15, 22)
    expect question(tab).contains("go back to the depot. • Mon, Mar 15")
    tab.set_network(:lost_reply(1))
    look_and_click(tab, "Cancel the trips")
    expect becomes_true(45s, () => tab.is_visible("2 trips were canceled."))
  })
}

test "on a small phone, a long question opens with its warnings and its buttons in sight" {
  play(() => {
    Spring { service, .. } = spring()
    _ = service.coordinator.send(Server.trips.add(service.plan(32, ["Carr"]), 26, 1))
    tab = open_form(service)
    tab.resize(320, 568)
    choose(tab, 8, 400)
    expect question(tab).starts_with("Cancel 31 trips? 2 jobs on board will go back")
    for part in [css("dialog.confirm h2"), "Keep them", "Cancel the trips"] {
      box = tab.bounding_box(part)
      expect box.y >= 0.0 and box.y + box.height <= 568.0 and box.x + box.width <= 320.0
    }
  })
}

test "Escape asks before it throws away the days, and answers no to the question" {
  play(() => {
    Spring { service, .. } = spring()
    tab = open_form(service)
    choose(tab, 8, 15)
    tab.press("escape")
    expect service.planned_days().size == 5 and tab.value("Last day") == "2027-03-15"
    tab.click("Close")
    tab.click("Cancel trips")
    expect tab.value("Last day") == ""
    tab.type("First day", "2027-03-08")
    tab.press("escape")
    expect tab.is_visible("Discard what you typed?")
  })
}
