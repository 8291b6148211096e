import calls { Seen }
import test_tabs { css }
import server/scenarios { kill, start, wait }
import ./main { play }
import ./service { march, open_service }
import ./trips

test "a job's deadline follows the timetable, and the calendar" with scenarios {
  play(() => {
    service = open_service()
    id = service.promise("Maps", "Ashby")
    _ = service.add_trip(2, ["Brook"])
    expect service.job(id).visits.next is none

    later = service.add_trip(9, ["Brook", "Ashby"])
    expect service.job(id).visits.next?.date == march(9)
    _ = service.add_trip(1, ["Ashby"])
    wait(3h)  // The van is two hours late.
    expect service.job(id).visits.next?.date == march(1)
    expect service.job(id).visits.extra_days() == 8

    wait(12h)
    expect service.job(id).visits.next?.date == march(9)
    service.coordinator.send(Server.trips.cancel(Seen.of(later)))
    expect service.job(id).visits.next is none
  })
}

test "a promise is recorded once, even if it's sent again after a restart" with scenarios {
  play(() => {
    service = open_service()
    details = PromiseDetails { stop_id: service.stop_id("Ashby"), title: "Maps", reader: "Mr. Roy" }
    same_call = service.driver.with_header("idempotency-key", "k1")
    id = same_call.send(Server.promises.record(details))
    kill()
    start([])
    expect same_call.send(Server.promises.record(details)) == id
    expect service.driver.send(Server.promises.story(id)).details == details
  })
}

test "depot staff aren't told who a promise is for" with scenarios {
  play(() => {
    service = open_service()
    id = service.promise("Maps", "Ashby", reader: "Mr. Roy")
    expect service.job(id).reader == "Mr. Roy"
    shown = service.pia.send(Server.promises.story(id))
    expect shown.details.reader == "" and shown.listed.reader == ""
  })
}

test "a promise needs a stop that exists, and an edit can't undo another" with scenarios {
  play(() => {
    service = open_service()
    id = service.promise("Maps", "Ashby")
    first = service.driver.send(Server.promises.story(id)).details
    nowhere = PromiseDetails { ..first, stop_id: "gone" }
    expect service.driver.send(Server.promises.record(nowhere)) fails e
      and e.message == "That stop has been removed."
    expect service.driver.send(Server.promises.update(id, Edit.of(first, nowhere))) fails e
      and e.message == "That stop has been removed."

    (atlas, globe) =
      (PromiseDetails { ..first, title: "Atlas" }, PromiseDetails { ..first, title: "Globe" })
    _ = service.coordinator.send(Server.promises.update(id, Edit.of(first, atlas)))
    expect service.driver.send(Server.promises.update(id, Edit.of(first, globe))) fails e
      and e.code == "changed_elsewhere"
  })
}

test "a promise's screen has its deadline and history, and the driver can move it"
    with scenarios, test_tabs {
  play(() => {
    service = open_service()
    for day in [4, 18] { _ = service.add_trip(day, ["Ashby"]) }
    tab = service.driver.open_tab(
      "/promises/{service.prepared("Maps", "Ashby", reader: "Mr. Roy")}"
    )
    expect tab.texts(css("dd")) == [
      "Prepared",
      "The van leaves Thu, Mar 4 at 10:00 AM",
      "+14 days if missed, to Mar 18",
      "Mr. Roy",
    ]

    tab.click("Edit")
    tab.type("Stop", "Brook")
    expect tab.is_visible("No trip to Brook is planned yet, so this will be stranded.")
    tab.click("Save")
    expect tab.texts(css("dd"))
      == ["Unclaimed", "Stranded. No coming trip visits Brook.", "Mr. Roy"]
    for button in ["More: Maps", "Withdraw"] { tab.click(button) }
    expect tab.texts(css("dd")) == ["Withdrawn", "Mr. Roy"]
    expect tab.texts(css(".history span")) == [
      "dai made the promise",
      "pia claimed it",
      "pia prepared it",
      "dai changed the promise",
      "dai withdrew the promise",
    ]
  })
}
