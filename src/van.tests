import calls { Edit }
import test_tabs { css }
import extra/data_table { Query }
import server/scenarios { move_clock, wait }
import ./main { play, play_in_zone }
import ./service { look_and_click, midweek, open_service, refusal }
import ./ledger
import ./board

test "a trip can't depart before its day or twice, and is then fixed" with scenarios {
  play(() => {
    service = open_service()
    trip = service.add_trip(2, ["Ashby"])
    leaving = Server.van.depart(Seen.of(trip))
    expect refusal(service.driver, leaving).starts_with("That trip's day hasn't come yet.")
    wait(24h)
    expect refusal(service.pia, leaving) == "Only a driver or a coordinator can do that."
    service.depart(trip)
    expect refusal(service.driver, leaving) == "That trip has already been marked departed."

    fixed = "That trip has already departed, so it can't be changed."
    expect refusal(service.coordinator, Server.trips.cancel(Seen.of(trip))) == fixed
    moving = Server.trips.update(trip.id, Edit.of(trip.plan, service.plan(5, ["Ashby"])))
    expect service.coordinator.send(moving) fails e and e.message == fixed
  })
}

test "only a job that was waiting for a trip has missed it, even if it's marked late"
    with scenarios {
  play(() => {
    service = open_service()
    trip = service.add_trip(1, ["Ashby"])
    (left_behind, elsewhere) = (service.promise("Maps", "Ashby"), service.promise("Maps", "Brook"))
    on_board = service.loaded("Poems", "Ashby", trip)
    wait(2h)
    made_on_the_trip = service.promise("Atlas", "Ashby")
    wait(24h)
    service.depart(trip)
    expect [left_behind, elsewhere, on_board, made_on_the_trip].map(
      id => service.job(id).times_missed
    ) == [1, 0, 0, 0]
  })
}

test "the jobs that would stay behind go oldest first, even if the clock has been put back"
    with scenarios {
  play(() => {
    service = open_service()
    trip = service.add_trip(1, ["Ashby"])
    maps = service.promise("Maps", "Ashby")
    move_clock(-1h)
    poems = service.promise("Poems", "Ashby")
    expect maps < poems and service.staying_behind(trip) == [poems, maps]
  })
}

test "days and departures go by the depot's clock" with scenarios {
  play_in_zone("HST10", () => {
    // It's just after 23:00 on February 28 there.
    service = open_service()
    (tonight, tomorrow) = (service.add_trip(0, ["Ashby"]), service.add_trip(1, ["Ashby"], hour: 1))
    id = service.promise("Maps", "Ashby")
    expect service.job(id).visits.next?.trip_id == tonight.id
    expect service.job(id).promised_on == tonight.plan.date
    expect service.pia.send(Server.ledger.search(Query {})).rows[0].promised == tonight.plan.date
    first_line = service.history(id)[0]
    expect first_line.date == tonight.plan.date and first_line.time.hour == 23
    expect refusal(service.driver, Server.van.depart(Seen.of(tomorrow))).contains("hasn't come yet")
    wait(1h)
    service.depart(tomorrow)
    expect service.job(id).times_missed == 1 and service.job(id).visits.next is none
  })
}

test "a trip at a time that comes twice, as the clocks go back, is due at the first"
    with scenarios {
  play_in_zone("GMT0BST,M3.5.0/1,M10.5.0", () => {
    service = open_service()
    _ = service.add_trip(245, ["Ashby"], hour: 1)  // October 31
    _ = service.promise("Maps", "Ashby")
    due = service.pia.send(Server.board.show()).deadlines[0].leaves_at
    expect due == time.parse("2027-10-31T00:00:00Z")
  })
}

// ## Through the page

test "the driver is told who will wait, leaves, delivers and records a promise"
    with scenarios, test_tabs {
  play(() => {
    service = open_service()
    trip = service.add_trip(1, ["Brook", "Ashby"])
    for day in [15, 22] { _ = service.add_trip(day, ["Ashby"]) }
    _ = service.loaded("Maps", "Ashby", trip, reader: "Mr. Roy")
    poems = service.loaded("Poems", "Brook", trip)
    for (title, stop) in [("Atlas", "Ashby"), ("Globe", "Ashby"), ("Plays", "Brook")] {
      _ = service.promise(title, stop)
    }

    tab = service.driver.open_tab("/")
    expect tab.texts(css("h3")) == ["Brook", "Ashby"]
    expect tab.texts(css(".job-title")) == ["Poems", "Plays", "Maps", "Atlas", "Globe"]
    expect tab.texts(css(".summary")) == ["2 on board, 3 still at the depot"]
    tab.click("Mark departed")
    warning = "3 jobs aren't on board. Brook has no later trip. Ashby will wait 14 more days."
    expect tab.has_text(css("dialog"), warning)
    look_and_click(tab, "Yes, it has left")
    expect tab.is_visible("for Mr. Roy · promised Mar 1") and not tab.is_visible("Mark departed")

    look_and_click(tab, "Confirm delivery: Maps")
    look_and_click(tab, "More: Poems")
    tab.click("Bring back")
    expect service.job(poems).job.stage is :prepared and service.job(poems).times_missed == 1

    tab.click("Record a promise at Ashby")
    expect tab.is_visible("The next trip to Ashby is on Mon, Mar 15.")
    tab.type("What did you promise?", "Comics")
    tab.click("Save")
    expect tab.texts(css(".job-title")) == ["Maps", "Atlas", "Globe", "Comics"]
    expect tab.texts(css(".summary"))
      == ["Departed · 1 delivered, 0 to go", "0 on board, 3 still at the depot"]
  })
}

test "the driver is warned of a job that's loaded for another trip, later or never marked"
    with scenarios, test_tabs {
  play(() => {
    service = open_service()
    (lapsing, later) = (service.add_trip(1, ["Ashby"]), service.add_trip(16, ["Ashby"]))
    _ = service.loaded("Maps", "Ashby", each(later, lapsing))
    _ = service.add_trip(2, ["Ashby"])
    wait(24h)
    tab = service.driver.open_tab("/van")
    tab.click(css("article:last-of-type .depart"))
    expect tab.has_text(css("dialog"), "1 job isn't on board. Ashby will wait 14 more days.")
  })
}

test "the driver is warned of a job that will count as missed, though its deadline is another trip"
    with scenarios, test_tabs {
  play(() => {
    service = open_service()
    for hour in [10, 14] { _ = service.add_trip(1, ["Ashby"], hour) }
    _ = service.add_trip(15, ["Ashby"])
    id = service.promise("Maps", "Ashby")

    // Nobody marked the morning's trip. The afternoon's is marked on its day, or on the next.
    wait(each(5h, 24h))
    tab = service.driver.open_tab("/van")
    tab.click(css("article:nth-of-type(2) .depart"))
    expect tab.has_text(css("dialog"), "1 job isn't on board. Ashby will wait 14 more days.")
    look_and_click(tab, "Yes, it has left")
    expect service.job(id).times_missed == 1
  })
}

test "an earlier trip stays on the driver's screen until it's finished" with scenarios, test_tabs {
  play(() => {
    service = open_service()
    _ = service.loaded("Maps", "Ashby", service.add_trip(1, ["Ashby"]))
    wait(24h)
    expect not service.pia.open_tab("/van").is_visible("Mark departed")
    tab = service.driver.open_tab("/van")
    expect tab.is_visible("Nobody marked this trip departed. Did it go?")
    for button in ["Mark departed", "Yes, it has left", "Confirm delivery: Maps"] {
      look_and_click(tab, button)
    }

    expect tab.count(css("article")) == 0 and tab.is_visible("No more trips are planned.")
  })
}

test "a promise that's typed with no signal stays in the form, and is saved once"
    with scenarios, test_tabs {
  play(() => {
    service = open_service()
    tab = service.driver.open_tab("/van")
    tab.set_network(:offline)
    tab.click("Record a promise")
    tab.type("What did you promise?", "Comics")
    tab.type("Stop", "Carr")
    tab.click("Save")
    expect not tab.is_visible("The depot has your promise.")
    wait(1m)
    expect tab.value("What did you promise?") == "Comics"
    tab.set_network(:ok)
    tab.click("Save")
    wait(1m)
    expect service.pia.send(Server.board.show()).stranded.map(it => it.stop_name) == ["Carr"]
    tab.click("Record a promise")
    expect tab.value("What did you promise?") == ""
  })
}

test "a promise that couldn't be sent isn't lost to a tap beside the form"
    with scenarios, test_tabs {
  play(() => {
    tab = open_service().driver.open_tab("/van")
    tab.set_network(:offline)
    tab.click("Record a promise")
    tab.type("What did you promise?", "Comics")
    tab.type("Stop", "Carr")
    tab.click("Save")
    wait(1m)
    tab.point_at(css("dialog"), -20.0, 20.0)
    tab.pointer_down()
    tab.pointer_up()
    tab.click("Keep editing")
    expect tab.is_visible("Save") and tab.value("What did you promise?") == "Comics"
  })
}

test "the driver isn't given a day in next year as if it were this week" with scenarios, test_tabs {
  play(() => {
    service = open_service()
    _ = service.add_trip(370, ["Ashby"])
    tab = service.driver.open_tab("/van")
    tab.click("Record a promise")
    tab.type("Stop", "Ashby")
    expect tab.is_visible("The next trip to Ashby is on Sat, Mar 4, 2028.")
  })
}

test "the van's screen has each trip's stops and jobs, in a busy week" with scenarios, test_tabs {
  play(() => {
    service = midweek()
    tab = service.driver.open_tab("/van")
    expect tab.texts(css("h2")) == [
      "Trip 1, Mon, Mar 1 at 10:00 AM",
      "Trip 2, Tue, Mar 2 at 3:00 PM",
      "Trip 3, today at 2:00 PM",
    ]
    expect tab.texts(css(".summary"))[0] == "Departed · 1 delivered, 2 to go"
    expect tab.texts(css(".route-stop small"))[0] == "By the hall"
    expect tab.texts(css(".job-stage"))[..3] == ["Delivered", "On board", "On board"]

    // Today's trip would leave Atlas, Mysteries, Sagas and Diaries behind.
    expect tab.texts(css(".summary"))[2] == "1 on board, 4 still at the depot"
    expect tab.texts(css("article:last-of-type .job-stage"))
      == ["Prepared", "On board", "Unclaimed", "On another trip, Mar 10", "On another trip, Mar 2"]
    expect tab.texts(css(".wait")) == [
      "+56 days if missed, to Apr 28",
      "+7 days if missed, to Mar 10",
      "+7 days if missed, to Mar 10",
      "Stranded if missed",
    ]
    expect tab.count(css(".job", text: "Nothing to hand over.")) == 1

    depot = service.pia.open_tab("/van")
    expect not depot.screen().contains("Record a promise") and not depot.is_visible("Mark departed")
  })
}

test "a trip only departs once the driver has said yes" with scenarios, test_tabs {
  play(() => {
    service = open_service()
    _ = service.add_trip(1, ["Ashby"])
    tab = service.driver.open_tab("/van")
    tab.click("Mark departed")
    expect tab.has_text(css("dialog"), "No job is waiting for this trip.")
    tab.click("Not yet")
    expect tab.texts(css(".summary")) == ["0 on board, 0 still at the depot"]
    expect not tab.is_visible("No more trips are planned.")

    for button in ["Mark departed", "Yes, it has left"] { look_and_click(tab, button) }
    expect tab.texts(css(".summary")) == ["Departed · 0 delivered, 0 to go"]
    expect tab.is_visible("No more trips are planned.")
  })
}

test "the form sends the note to the depot, and keeps the reader's name from it"
    with scenarios, test_tabs {
  play(() => {
    service = open_service()
    tab = service.driver.open_tab("/van")
    for (title, button) in [("Poems", "Cancel"), ("Maps", "Save")] {
      tab.click("Record a promise")
      tab.type("What did you promise?", title)
      tab.type("Stop", "Carr")
      tab.type(css("input[autocomplete=off]"), "Mr. Roy")
      tab.type("Note for the depot", "Large print")
      tab.click(button)
    }

    expect tab.is_visible("The depot has your promise.")
    shown = service.driver.send(Server.board.show()).stranded
    expect shown.map(it => (it.job.promise.title, it.job.promise.note, it.reader))
      == [("Maps", "Large print", "Mr. Roy")]
    depot = service.pia.open_tab("/depot")
    expect depot.is_visible("Large print") and not depot.received_text().contains("Roy")
  })
}
