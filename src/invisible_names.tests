// Names that have nothing to see, or that only differ from another in what can't be seen.
import calls { Edit }
import test_tabs { css }
import server/scenarios
import ./account { signed_in }
import ./main { play }
import ./service { open_service }
import ./stops { StopDetails }
import ./trips { Plan }
import ./people

with scenarios, test_tabs

test "a stop isn't given a name that reads as another's" {
  play(() => {
    office = signed_in("admin")
    _ = office.send(Server.stops.add(StopDetails { name: "Ashby Green", place: "" }))
    other = StopDetails { name: "Ashby Greens", place: "" }
    id = office.send(Server.stops.add(other))
    twin = StopDetails { name: each("ashby  green", "Ash\u{200b}by Green"), place: "" }
    taken = "There's already a stop called Ashby Green."
    expect office.send(Server.stops.add(twin)) fails e and e.message == taken
    expect office.send(Server.stops.update(id, Edit.of(other, twin))) fails e and e.message == taken
    _ = office.send(Server.stops.update(id, Edit.of(other, StopDetails {
      ..other,
      name: "ASHBY  GREENS",
    })))
  })
}

test "each form refuses a name with nothing visible as it does a blank one, but takes a joiner" {
  play(() => {
    service = open_service()
    (_, id) = (service.add_trip(2, ["Ashby"]), service.promise("Maps", "Ashby"))
    (address, opener, field, button) = each(
      ("/stops", "Add a stop", "Village", "Save"),
      ("/stops", "Edit Ashby", "Village", "Save"),
      ("/trips", "Edit Trip 2 on Tue, Mar 2", "Name", "Save"),
      ("/van", "Record a promise", "What did you promise?", "Save"),
      ("/promises/{id}", "Edit", "What did you promise?", "Save"),
      ("/account", "Your name", "Your name", "Change name"),
    )
    tab = service.coordinator.open_tab(address)
    tab.click(opener)
    if address == "/van" { tab.type("Stop", "Ashby") }
    told = [" ", "\u{200b}", "\u{200e} \u{3164}"].map(name => {
      tab.type(field, name)
      tab.click(button)
      tab.texts(css(".field-error"))
    })

    expect told[0].size == 1 and told.all(it => it == told[0])

    // Persian for "library", and a woman who is teaching.
    real_name = "کتاب\u{200c}خانه 👩\u{200d}🏫"
    tab.type(field, real_name)
    tab.click(button)
    expect tab.count(css(".field-error")) == 0 and tab.screen().contains(real_name)
  })
}

test "a new trip or an invitation needs a name with something visible" {
  play(() => {
    service = open_service()
    plan = Plan { ..service.plan(2, ["Ashby"]), name: "\u{200b}" }
    expect service.coordinator.send(Server.trips.add(plan)) fails e
      and (e.field, e.message) == (some("name"), "Name the trip, in up to 60 characters.")
    expect service.coordinator.send(
      Server.people.invite("\u{200e}", "a@example.com", :depot)
    ) fails e and (e.field, e.message) == (some("name"), "Enter a name of up to 100 characters.")
  })
}
