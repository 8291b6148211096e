import test_tabs { css, role }
import server/scenarios { wait }
import ./main { play }
import ./service { look_and_click, march, midweek, open_service }

test "a trip that makes no sense is refused, and the coordinator is told why" with scenarios {
  play(() => {
    service = open_service()
    taken = service.add_trip(3, ["Ashby"]).plan
    mistakes = [
      (service.plan(0, ["Ashby"]), "That day has already passed."),
      (service.plan(733, ["Ashby"]), "Trips can be planned up to two years ahead."),
      (service.plan(2, []), "Choose at least one stop."),
      (service.plan(2, ["Ashby", "Brook", "Ashby"]), "List each stop once."),
      (Plan { ..taken, stop_ids: ["gone"] }, "One of those stops has been removed."),
      (service.plan(3, ["Brook"]), "Trip 3 already leaves at that time on 2027-03-03."),
    ]

    for (plan, message) in mistakes {
      expect service.coordinator.send(Server.trips.add(plan)) fails e and e.message == message
    }
  })
}

test "a repeating trip is added every time or not at all" with scenarios {
  play(() => {
    service = open_service()
    _ = service.add_trip(16, ["Brook"])
    plan = service.plan(2, ["Ashby"])
    expect service.coordinator.send(Server.trips.add(plan, 3, 2)) fails _
    _ = service.coordinator.send(Server.trips.add(plan, 3, 3))
    dates = service.timetable().at_depot.map(it => it.trip.plan.date)
    expect dates == [march(2), march(16), march(23), march(44)]
  })
}

test "trips can be planned right up to the limits" with scenarios {
  play(() => {
    service = open_service()
    expect service.coordinator.send(Server.trips.add(service.plan(2, ["Ashby"]), 26, 1)).size == 26
    expect service.coordinator.send(Server.trips.add(service.plan(3, ["Ashby"]), 2, 12)).size == 2
    last_day = service.plan(732, ["Ashby"])
    expect service.coordinator.send(Server.trips.add(last_day, 2, 1)) fails e
      and e.message == "Trips can be planned up to two years ahead."
    expect service.coordinator.send(Server.trips.add(last_day)).size == 1
  })
}

expect TripCount.of(each(0, 27)) is none and WeeksApart.of(each(0, 13)) is none

test "a screen that's out of date can't edit or cancel a trip" with scenarios {
  play(() => {
    service = open_service()
    trip = service.add_trip(2, ["Ashby"])
    moving = Server.trips.update(trip.id, Edit.of(trip.plan, service.plan(5, ["Ashby"])))
    _ = service.coordinator.send(moving)
    stale = Server.trips.update(trip.id, Edit.of(trip.plan, service.plan(2, ["Brook"])))
    expect service.coordinator.send(stale) fails e and e.code == "changed_elsewhere"
    expect service.coordinator.send(Server.trips.cancel(Seen.of(trip))) fails e
      and e.code == "changed_elsewhere"
  })
}

test "a trip lapses when its day ends, and can then be moved on but not back" with scenarios {
  play(() => {
    service = open_service()
    trip = service.add_trip(1, ["Ashby"])
    wait(14h)
    expect service.timetable().at_depot[0].status is :coming
    wait(1h)
    expect service.timetable().at_depot[0].status is :lapsed

    // Its route can still be corrected, before it's marked departed.
    rerouted = service.plan(1, ["Ashby", "Brook"])
    _ = service.coordinator.send(Server.trips.update(trip.id, Edit.of(trip.plan, rerouted)))
    _ = service.coordinator.send(Server.trips.update(trip.id, Edit.of(rerouted, trip.plan)))

    back = Server.trips.update(trip.id, Edit.of(trip.plan, service.plan(0, ["Ashby"])))
    expect service.coordinator.send(back) fails e and e.message == "That day has already passed."
    later = Server.trips.update(trip.id, Edit.of(trip.plan, service.plan(2, ["Ashby"])))
    _ = service.coordinator.send(later)
    expect service.timetable().at_depot[0].status is :coming
  })
}

// ## Through the page

test "a coordinator plans a repeating trip, edits one and cancels another"
    with scenarios, test_tabs {
  play(() => {
    service = open_service()
    tab = service.coordinator.open_tab("/trips")
    expect tab.has_text(css(".empty"), "No trips are planned")
    tab.click("Add a trip")
    tab.type("Name", "Hills")
    tab.type("Date", "2027-02-02")
    tab.type("Leaves the depot at", "08:30")
    for name in ["Carr", "Ashby"] {
      tab.type("Add a stop", name)
      tab.click(role(:option, name))
    }

    tab.click("Repeat this trip")
    tab.type("Trips in all", "3")
    tab.click("Save")
    expect tab.is_visible("That day has already passed.")
    tab.type("Date", "2027-03-02")
    tab.click("Save")
    expect tab.texts(css(".when"))
      == ["tomorrow at 8:30 AM", "Tue, Mar 16 at 8:30 AM", "Tue, Mar 30 at 8:30 AM"]

    tab.click("Edit Hills on Tue, Mar 30")
    tab.click("Drop Carr")
    tab.click("Save")
    tab.click("Cancel Hills on Tue, Mar 16")
    look_and_click(tab, "Cancel the trip")
    expect tab.texts(css(".route")) == ["Carr → Ashby", "Ashby"]

    tab.click("Edit Hills on Tue, Mar 2")
    tab.focus(css("dialog li:first-child > button"))
    for key in ["space", "arrowdown", "space"] { tab.press(key) }
    tab.click("Save")
    expect tab.texts(css(".route")) == ["Ashby → Carr", "Ashby"]
    expect service.driver.open_tab("/trips").count(css("main button")) == 0
  })
}

test "the timetable says what each trip carries, and a departed one has no buttons"
    with scenarios, test_tabs {
  play(() => {
    tab = midweek().coordinator.open_tab("/trips")
    expect tab.texts(css("#planned .badge"))
      == ["Never marked departed", "1 on board", "1 on board", "1 on board"]
    expect tab.texts(css("#departed .when")) == ["Tue, Mar 2 at 10:00 AM", "Mon, Mar 1 at 10:00 AM"]
    expect tab.texts(css("#departed .badge")) == ["2 on board", "1 delivered"]
    expect tab.count(css("#departed button")) == 0

    for button in ["Cancel Trip 10 on Wed, Mar 10", "Keep it", "Edit Trip 10 on Wed, Mar 10"] {
      tab.click(button)
    }

    expect tab.has_text(css("dialog"), "the jobs loaded for it go back to the depot")
    tab.type("Add a stop", "a")
    expect tab.texts(role(:option)) == ["Carr", "Dale", "Eyam"]
  })
}

test "a trip is added once, unless the coordinator says how to repeat it"
    with scenarios, test_tabs {
  play(() => {
    tab = open_service().coordinator.open_tab("/trips")
    tab.click("Add a trip")
    tab.type("Name", "Hills")
    tab.type("Date", "2027-03-04")
    tab.type("Leaves the depot at", "08:30")
    tab.type("Add a stop", "Carr")
    tab.click(role(:option, "Carr"))
    presses = each(0, 1, 2)
    if presses > 0 {
      tab.click("Repeat this trip")
      tab.type("Weeks between trips", "3")
      tab.type("Trips in all", "2")
    }

    if presses == 2 { tab.click("Repeat this trip") }
    tab.click("Save")
    expect tab.texts(css(".date-stamp b")).join(" ") == if presses == 1 { "4 25" } else { "4" }
  })
}

test "a coordinator who repeats a trip too often is told the limits" with scenarios, test_tabs {
  play(() => {
    tab = open_service().coordinator.open_tab("/trips")
    tab.click("Add a trip")
    tab.type("Name", "Hills")
    tab.type("Date", "2027-03-04")
    tab.type("Leaves the depot at", "08:30")
    tab.type("Add a stop", "Carr")
    tab.click(role(:option, "Carr"))
    tab.click("Repeat this trip")
    tab.type("Weeks between trips", "13")
    tab.type("Trips in all", "52")
    tab.click("Save")
    expect tab.is_visible("Choose from 1 to 12 weeks.")
    expect tab.is_visible("Choose from 1 to 26 trips.") and tab.count(css(".when")) == 0
  })
}
