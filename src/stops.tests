import test_tabs { css }
import server/scenarios { move_clock, wait }
import ./account { signed_in }
import ./main { play }
import ./service { look_and_click, midweek, open_service, open_with_trips, refusal }

test "a coordinator adds stops, but not the same one twice" with scenarios, test_tabs {
  play(() => {
    tab = signed_in("admin").open_tab("/stops")
    for name in ["Elm Cross", "Ashby", " ASHBY"] {
      tab.click("Add a stop")
      tab.type("Village", name)
      tab.click("Save")
    }

    expect tab.is_visible("There's already a stop called Ashby.")
    tab.click("Cancel")
    expect tab.texts(css(".stop-name")) == ["Ashby", "Elm Cross"]
  })
}

test "each stop shows its jobs, its next visit and its wait" with scenarios, test_tabs {
  play(() => {
    service = open_service()
    trip = service.add_trip(15, ["Ashby", "Brook"])
    for day in [29, 90] { _ = service.add_trip(day, ["Ashby"]) }
    _ = service.loaded("Maps", "Ashby", trip)
    for stop in ["Ashby", "Carr", "Carr"] { _ = service.promise("Poems", stop) }

    tab = service.pia.open_tab("/stops")
    expect tab.texts(css("tr:nth-child(1) td"))[..4] == ["Ashby", "1", "Mon, Mar 15", "+14 days"]
    expect tab.texts(css("tr:nth-child(2) td"))[..4]
      == ["Brook", "0", "Mon, Mar 15", "No later trip"]
    expect tab.texts(css("tr:nth-child(3) td"))[..4] == ["Carr", "2", "None planned", "–"]
    expect tab.count(css(".visit-line > span")) == 3 and not tab.is_visible("Edit Ashby")
    expect tab.attribute(css(".visit-line > span:nth-child(2)"), "style")?.contains("50%") == true
  })
}

test "a stop's visits include each of today's trips, until the day is over"
    with scenarios, test_tabs {
  play(() => {
    service = open_with_trips()
    _ = service.add_trip(1, ["Ashby"], hour: 16)
    for (next_visit, if_missed, visits) in [
      ("Mon, Mar 1", "+0 days", "3 visits"),
      ("Mon, Mar 8", "No later trip", "1 visit"),
    ] {
      tab = service.pia.open_tab("/stops")
      expect tab.texts(css("tr:nth-child(1) td"))[..4] == ["Ashby", "0", next_visit, if_missed]
      expect tab.attribute(css("tr:nth-child(1) .visit-line"), "aria-label") == visits
      move_clock(24h)
      wait(1s)  // A tab that opened in the same instant would get the last answer again.
    }
  })
}

test "a stop can be renamed, and is only removed while nothing uses it" with scenarios, test_tabs {
  play(() => {
    service = open_service()
    (maps, _) = (service.promise("Maps", "Ashby"), service.add_trip(2, ["Brook"]))
    for name in ["Ashby", "Brook"] {
      removing = Server.stops.remove(Seen.of(SeenStop { id: service.stop_id(name), name }))
      expect refusal(service.coordinator, removing)
        == "{name} has trips or promises, so it has to stay."
    }

    stale = Seen.of(SeenStop { id: service.stop_id("Dale"), name: "Old Dale" })
    expect service.coordinator.send(Server.stops.remove(stale)) fails e
      and e.code == "changed_elsewhere"

    tab = service.coordinator.open_tab("/stops")
    expect not tab.is_visible("Remove Ashby") and not tab.is_visible("Remove Brook")
    for button in ["Remove Carr", "Remove", "Edit Ashby"] { look_and_click(tab, button) }
    tab.type("Village", "Great Ashby")
    tab.click("Save")
    expect tab.texts(css(".stop-name")) == ["Brook", "Dale", "Eyam", "Great Ashby"]
    expect service.job(maps).stop_name == "Great Ashby"
  })
}

test "the stops' screen warns of stranded villages, and a new name keeps the parking place"
    with scenarios, test_tabs {
  play(() => {
    service = midweek()
    _ = service.coordinator.send(Server.stops.add(StopDetails { name: "Fenwick", place: "" }))
    expect not service.driver.open_tab("/stops").is_visible("Add a stop")

    tab = service.coordinator.open_tab("/stops")
    expect tab.count(css(".badge")) == 3 and tab.count(css(".badge.danger")) == 2
    expect tab.attribute(css("tr:nth-child(2) .visit-line"), "aria-label") == "2 visits"
    expect not tab.is_visible("Remove Carr")
    for button in ["Remove Fenwick", "Cancel", "Edit Ashby"] { tab.click(button) }
    tab.type("Village", "Ashby Green")
    tab.click("Save")
    expect tab.texts(css(".stop-name"))
      == ["Ashby Green", "Brook", "Carr", "Dale", "Eyam", "Fenwick"]
    expect tab.texts(css(".village small"))[0] == "By the hall"
  })
}
