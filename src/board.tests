import calls { Edit }
import test_tabs { css, role }
import server/scenarios { becomes_true, wait }
import ./account { signed_in }
import ./main { play }
import ./service { look_and_click, midweek, open_service }
import ./trips

with scenarios

test "the board orders work by departure, then by wait, then by age" with test_tabs {
  play(() => {
    service = open_service()
    _ = service.add_trip(30, ["Brook", "Dale"])
    first = service.add_trip(2, ["Ashby", "Brook", "Carr"])
    _ = service.add_trip(9, ["Ashby", "Dale"])
    _ = service.promise("Hymns", "Eyam")
    _ = service.promise("Comics", "Dale")
    _ = service.prepared("Maps", "Ashby")
    _ = service.promise("Atlas", "Ashby")
    service.omar.send(service.stepping(service.promise("Poems", "Brook"), :take_on))
    service.pia.send(service.stepping(service.promise("Plays", "Carr"), :take_on))
    for _ in 0..4 { _ = service.loaded("Westerns", "Brook", first) }

    tab = service.pia.open_tab("/")
    expect tab.texts(css("h2"))
      == ["Trip 2, tomorrow at 10:00 AM", "Trip 9, Tue, Mar 9 at 10:00 AM", "Stranded"]
    expect tab.texts(css(".waiting .job-title"))
      == ["Plays", "Poems", "Maps", "Atlas", "Comics", "Hymns"]
    expect tab.texts(css(".wait")) == [
      "Stranded if missed",
      "+28 days if missed, to Mar 30",
      "+7 days if missed, to Mar 9",
      "+7 days if missed, to Mar 9",
      "+21 days if missed, to Mar 30",
    ]
    expect tab.attribute(css(".job:first-child .long .wait-bar > span"), "style")?.contains("50%")
      == true
    expect tab.texts(css(".waiting .job-stage"))[..3] == ["You have it", "omar has it", "Prepared"]
    expect tab.texts(css(".stats dd")) == ["3", "2", "1", "4"]
    expect tab.texts(css(".loading")) == ["4 of 8 on board", "0 of 1 on board"]
    expect tab.texts(css(".alert")) == ["1 job is stranded. No coming trip visits Eyam."]

    tab.click("Mine")
    expect tab.texts(css(".job-title")) == ["Plays"]
    tab.click("Unclaimed")
    expect tab.texts(css(".job-title")) == ["Atlas", "Comics", "Hymns"]
  })
}

test "a job is claimed, prepared, loaded, and moved to the following trip" with test_tabs {
  play(() => {
    service = open_service()
    tab = service.pia.open_tab("/depot")
    expect tab.has_text(css(".empty"), "Nothing is waiting.")
    for day in [2, 9] { _ = service.add_trip(day, ["Ashby"]) }
    _ = service.promise("Maps", "Ashby")
    expect becomes_true(15s, () => tab.is_visible("Maps"))

    tab.set_network(:lost_reply(1))
    look_and_click(tab, "Claim: Maps")
    wait(45s)
    for button in ["Mark prepared: Maps", "Load: Maps"] { look_and_click(tab, button) }
    expect tab.texts(css(".loading")) == ["1 of 1 on board"]
    expect tab.is_visible("“Maps” is on board for Tue, Mar 2.")
    for button in ["More: Maps", "Unload", "More: Maps", "Load for Mar 9 instead"] {
      look_and_click(tab, button)
    }

    expect tab.is_visible("A trip goes sooner, on Mar 2")
  })
}

test "someone who presses Load just as the van leaves is told, and sees the new deadline"
    with test_tabs {
  play(() => {
    service = open_service()
    (trip, _) = (service.add_trip(1, ["Ashby"]), service.add_trip(15, ["Ashby"]))
    _ = service.prepared("Maps", "Ashby")
    tab = service.pia.open_tab("/depot")
    tab.set_network(:late_request(2s))
    look_and_click(tab, "Load: Maps")
    service.depart(trip)
    expect becomes_true(
      5s,
      () => tab.is_visible("Trip 1 has already departed, so this wasn't loaded."),
    )
    expect not tab.screen().contains("is on board for")
    expect becomes_true(15s, () => tab.is_visible("Load for Mar 15"))
    expect tab.texts(css(".missed")) == ["missed 1 trip"]
  })
}

test "someone who presses Load just as the trip is put off is told, and nothing is loaded"
    with test_tabs {
  play(() => {
    service = open_service()
    (trip, _) = (service.add_trip(2, ["Ashby"]), service.add_trip(9, ["Ashby"]))
    id = service.prepared("Maps", "Ashby")
    putting_off = Edit.of(trip.plan, service.plan(30, ["Ashby"]))
    tab = service.pia.open_tab("/depot")
    tab.set_network(:late_request(2s))
    look_and_click(tab, "Load: Maps")
    _ = service.coordinator.send(Server.trips.update(trip.id, putting_off))
    wait(3s)
    expect not tab.screen().contains("is on board for") and service.job(id).job.stage is :prepared
    expect tab.is_visible("That trip has been moved, so this wasn't loaded.")
    expect becomes_true(15s, () => tab.is_visible("Load for Mar 9"))
  })
}

test "a board that's left open overnight warns of a trip that nobody marked departed"
    with test_tabs {
  play(() => {
    service = open_service()
    _ = service.loaded("Maps", "Ashby", service.add_trip(1, ["Ashby"]))
    _ = service.promise("Poems", "Ashby")
    wait(14h + 58m)
    tab = service.pia.open_tab("/depot")
    expect tab.count(css(".alert")) == 0
    wait(4m)
    expect tab.has_text(css(".alert.warning"), "was never marked departed, and has 1 job on board")
    expect tab.texts(css("#stranded .job-title")) == ["Poems"]
  })
}

test "the board's totals, warnings, cards and rows are right, in a busy week" with test_tabs {
  play(() => {
    tab = midweek().coordinator.open_tab("/")
    expect tab.texts(css(".stats dd")) == ["4", "0", "1", "2"]
    [lapsed, stranded] = tab.texts(css(".alert")) else panic("there should be two warnings")
    expect lapsed.starts_with("Trip 2 on Tue, Mar 2 was never marked departed, and has 1 job")
    expect stranded == "3 jobs are stranded. No coming trip visits Dale or Eyam."

    expect tab.texts(css(".date-stamp b")) == ["3", "10"]
    expect tab.texts(css("h2"))[0] == "Trip 3, today at 2:00 PM"
    expect tab.texts(css("article hgroup p"))[..2]
      == ["Due out in 4 hours · Brook → Ashby → Carr", "Ashby"]
    expect tab.attribute(css("article:first-of-type progress"), "value") == "1"

    expect tab.texts(css(".job-title"))[..4] == ["Atlas", "Mysteries", "Westerns", "Sagas"]
    expect tab.texts(css(".job-text small"))[..3] == [
      "Brook · promised Mar 1 · missed 2 trips",
      "Ashby · for Mrs. Pryce · promised Mar 2",
      "Large print",
    ]
    expect tab.texts(css(".job-stage"))[..3] == ["Prepared", "Unclaimed", "On board"]
    expect tab.attribute(css(".long .wait-bar > span"), "style")?.contains("100%") == true
    expect tab.texts(css(".settled .badge")) == ["A trip goes sooner, on Mar 3"]

    expect not tab.is_visible("None of these match the filter.")
    tab.click("Unclaimed")
    expect tab.texts(css(".segmented [aria-pressed=true]")) == ["Unclaimed"]
    expect tab.count(css(".job", text: "None of these match the filter.")) == 1
    tab.click("Mysteries")
    expect tab.texts(css("h1")) == ["Mysteries"]
  })
}

test "the board offers each person just their own steps" with test_tabs {
  play(() => {
    service = open_service()
    for day in [2, 9] { _ = service.add_trip(day, ["Ashby"]) }
    _ = service.prepared("Maps", "Ashby", reader: "Mr. Roy")
    service.pia.send(service.stepping(service.promise("Poems", "Ashby"), :take_on))

    depot = service.pia.open_tab("/depot")
    expect depot.texts(css(".job-buttons > button:not(.icon)"))
      == ["Load for Mar 2", "Mark prepared"]
    look_and_click(depot, "More: Poems")
    expect depot.texts(role(:menuitem)) == ["Release"]
    expect not depot.received_text().contains("Roy")

    van = service.driver.open_tab("/depot")
    expect van.count(css(".job-buttons > button:not(.icon)")) == 0
    look_and_click(van, "More: Maps")
    expect van.texts(role(:menuitem)) == ["Withdraw"]
  })
}

test "the board says how to begin, and doesn't call stranded work nothing" with test_tabs {
  play(() => {
    tab = signed_in("admin").open_tab("/depot")
    expect tab.has_text(css(".empty"), "To begin, a coordinator adds the stops")
    _ = open_service().promise("Maps", "Ashby")
    expect becomes_true(15s, () => tab.is_visible("Maps"))
    expect tab.count(css(".empty")) == 0
  })
}
