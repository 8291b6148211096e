import calls { Seen }
import test_tabs { css }
import server/scenarios { kill, move_clock, start, wait }
import ../share/stage { Step }
import ./main { play }
import ./service { look_and_click, march, midweek, open_service }
import ./trips

test "a job's deadline follows the timetable, and the calendar" with scenarios {
  play(() => {
    service = open_service()
    id = service.promise("Maps", "Ashby")
    _ = service.add_trip(2, ["Brook"])
    expect service.job(id).visits.next is none

    later = service.add_trip(9, ["Brook", "Ashby"])
    expect service.job(id).visits.next?.date == march(9)
    _ = service.add_trip(1, ["Ashby"])
    wait(3h)  // The van is two hours late.
    expect service.job(id).visits.next?.date == march(1)
    expect service.job(id).visits.extra_days() == 8

    wait(12h)
    expect service.job(id).visits.next?.date == march(9)
    service.coordinator.send(Server.trips.cancel(Seen.of(later)))
    expect service.job(id).visits.next is none
  })
}

test "a promise is recorded once, even if it's sent again after a restart" with scenarios {
  play(() => {
    service = open_service()
    details = PromiseDetails { stop_id: service.stop_id("Ashby"), title: "Maps", reader: "Mr. Roy" }
    same_call = service.driver.with_header("idempotency-key", "k1")
    id = same_call.send(Server.promises.record(details))
    kill()
    start([])
    expect same_call.send(Server.promises.record(details)) == id
    expect service.driver.send(Server.promises.story(id)).details == details
  })
}

test "depot staff aren't told who a promise is for" with scenarios {
  play(() => {
    service = open_service()
    id = service.promise("Maps", "Ashby", reader: "Mr. Roy")
    expect service.job(id).reader == "Mr. Roy"
    shown = service.pia.send(Server.promises.story(id))
    expect shown.details.reader == "" and shown.listed.reader == ""
  })
}

test "a promise needs a stop that exists, and an edit can't undo another" with scenarios {
  play(() => {
    service = open_service()
    id = service.promise("Maps", "Ashby")
    first = service.driver.send(Server.promises.story(id)).details
    nowhere = PromiseDetails { ..first, stop_id: "gone" }
    expect service.driver.send(Server.promises.record(nowhere)) fails e
      and e.message == "That stop has been removed."
    expect service.driver.send(Server.promises.update(id, Edit.of(first, nowhere))) fails e
      and e.message == "That stop has been removed."

    atlas = PromiseDetails { ..first, title: "Atlas", reader: "Mr. Roy" }
    globe = PromiseDetails { ..first, title: "Globe" }
    _ = service.coordinator.send(Server.promises.update(id, Edit.of(first, atlas)))
    expect service.driver.send(Server.promises.update(id, Edit.of(first, globe))) fails e
      and e.code == "changed_elsewhere"
    expect service.driver.send(Server.promises.story(id)).details == atlas
  })
}

test "a promise's screen has its deadline and history, and the driver can move it"
    with scenarios, test_tabs {
  play(() => {
    service = open_service()
    for day in [4, 18] { _ = service.add_trip(day, ["Ashby"]) }
    tab = service.driver.open_tab(
      "/promises/{service.prepared("Maps", "Ashby", reader: "Mr. Roy")}"
    )
    expect tab.texts(css("dd")) == [
      "Prepared",
      "The van leaves Thu, Mar 4 at 10:00 AM",
      "+14 days if missed, to Mar 18",
      "Mr. Roy",
    ]

    tab.click("Edit")
    expect tab.has_text(css("dialog"), "the depot will prepare it again.")
    tab.type("Stop", "Brook")
    expect tab.is_visible("No trip to Brook is planned yet, so this will be stranded.")
    tab.click("Save")
    expect tab.texts(css("dd"))
      == ["Unclaimed", "Stranded. No coming trip visits Brook.", "Mr. Roy"]
    for button in ["More: Maps", "Withdraw"] { look_and_click(tab, button) }
    expect tab.texts(css("dd")) == ["Withdrawn", "Mr. Roy"]
    expect tab.texts(css(".history span")) == [
      "dai made the promise",
      "pia claimed it",
      "pia prepared it",
      "dai changed the promise",
      "dai withdrew the promise",
    ]
  })
}

test "a promise's screen shows its note or its trip, and only the van's crew may edit it"
    with scenarios, test_tabs {
  play(() => {
    service = midweek()
    tab = service.pia.open_tab("/promises")
    tab.click("Mysteries")
    expect tab.is_visible("Promised at Ashby on Tue, Mar 2") and not tab.is_visible("Edit")
    expect tab.texts(css("dd")) == [
      "Unclaimed",
      "The van leaves today at 2:00 PM",
      "+7 days if missed, to Mar 10",
      "Large print",
    ]

    tab.back()
    tab.click("Sagas")
    expect tab.texts(css("dd")) == ["On board", "Wed, Mar 10 at 10:00 AM"]
  })
}

test "a promise's history tells each thing that happened, and when" with scenarios, test_tabs {
  play(() => {
    service = open_service()
    (first, second) = (service.add_trip(2, ["Ashby"]), service.add_trip(3, ["Ashby"]))
    (spare, id) = (service.add_trip(4, ["Ashby"]), service.promise("Maps", "Ashby"))
    for step in [Step.withdraw, :reopen] { service.driver.send(service.stepping(id, step)) }
    for step in [Step.take_on, :release, :take_on, :prepare, :unprepare, :prepare] {
      service.omar.send(service.stepping(id, step))
    }

    service.pia.send(service.loading(id, first))
    service.pia.send(service.stepping(id, :unload))
    service.pia.send(service.loading(id, spare))
    service.coordinator.send(Server.trips.cancel(Seen.of(spare)))
    move_clock(50h)
    service.depart(first)
    service.pia.send(service.loading(id, second))
    service.depart(second)
    for step in [Step.deliver, :undeliver, :bring_back] {
      service.driver.send(service.stepping(id, step))
    }

    tab = service.pia.open_tab("/promises/{id}")
    expect tab.texts(css(".history span")) == [
      "dai made the promise",
      "dai withdrew the promise",
      "dai reopened the promise",
      "omar claimed it",
      "omar released it",
      "omar claimed it",
      "omar prepared it",
      "omar took it back for more work",
      "omar prepared it",
      "pia loaded it for Tue, Mar 2",
      "pia unloaded it",
      "pia loaded it for Thu, Mar 4",
      "Coordinator changed the timetable, which took it off its trip",
      "The trip on Tue, Mar 2 left without it",
      "pia loaded it for Wed, Mar 3",
      "dai delivered it",
      "dai undid the delivery",
      "dai brought it back undelivered",
    ]
    expect tab.texts(css(".history small"))[12..14]
      == ["Mar 1, 2027 at 9:00 AM", "Mar 3, 2027 at 11:00 AM"]
  })
}
