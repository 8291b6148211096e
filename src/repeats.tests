// Standing promises. The numbered cases are the owner's.
import calls { Edit }
import test_tabs { css }
import server/scenarios { TestClient }
import ../share/stage { Step }
import ./main { play }
import ./promises { PromiseDetails }
import ./service { Service, open_service }
import ./state { Happening }
import ./trips { SeenTrip }

with scenarios, test_tabs

// Trips visit Ashby at 10:00 on March 1, 8, 15, 22 and 29. Mysteries is on board the first, which
// has departed.
pub data Regular { service: Service, trips: List<SeenTrip>, first: Text }

pub fn regular(how_often: Frequency) -> Regular {
  service = open_service()
  trips = [1, 8, 15, 22, 29].map(day => service.add_trip(day, ["Ashby"]))
  first = service.driver.send(Server.promises.record(PromiseDetails {
    stop_id: service.stop_id("Ashby"),
    title: "Mysteries",
    note: "Large print",
    reader: "Mrs. Pryce",
    frequency: how_often,
  }))

  service.prepare(first)
  service.pia.send(service.loading(first, trips[0]))
  service.depart(trips[0])
  Regular { service, trips, first }
}

pub fn Regular.drive(self, id: Str, step: Step) {
  @service.driver.send(@service.stepping(id, step))
}

pub fn Regular.lines(self, id: Str) -> List<Happening> {
  @service.pia.send(Server.promises.story(id)).history.map(line => line.what)
}

pub fn amend(person: TestClient, id: Str, change: fn(edit PromiseDetails)) {
  was = person.send(Server.promises.story(id)).details
  var now = copy was
  change(edit now)
  _ = person.send(Server.promises.update(id, Edit.of(was, now)))
}

pub fn set_frequency(person: TestClient, id: Str, chosen: Frequency) {
  amend(person, id, details => { details.frequency = chosen })
}

test "how often can be changed at any stage, which adds one line and alters no stage" {
  play(() => {
    Regular { service, trips, first } = regular(:once)
    (claimed, withdrawn) = (service.promise("Maps", "Ashby"), service.promise("Odes", "Ashby"))
    service.pia.send(service.stepping(claimed, :take_on))
    service.driver.send(service.stepping(withdrawn, :withdraw))
    service.driver.send(service.stepping(first, :deliver))
    (prepared, loaded) =
      (service.prepared("Poems", "Ashby"), service.loaded("Plays", "Ashby", trips[1]))
    for id in [first, claimed, withdrawn, prepared, loaded] {
      before = service.pia.send(Server.promises.story(id))
      for _ in 0..2 { set_frequency(service.coordinator, id, :every_third) }
      after = service.pia.send(Server.promises.story(id))
      expect after.listed.job == before.listed.job and after.listed.frequency is :every_third
      expect after.history[before.history.size..].map(line => (line.what, line.who))
        == [(Happening.frequency_set(:every_third), "Coordinator")]
      expect set_frequency(service.pia, id, :once) fails e and e.kind is :forbidden
    }
  })
}

test "the driver chooses how often in the form, and each list says so" {
  play(() => {
    service = open_service()
    _ = service.add_trip(1, ["Ashby"])
    _ = service.promise("Maps", "Ashby")
    tab = service.driver.open_tab("/van")
    tab.click("Record a promise")
    expect tab.value("How often?") == "once"
    tab.type("What did you promise?", "Mysteries")
    tab.type("Stop", "Ashby")
    tab.type("How often?", "Every 2nd visit")
    tab.click("Save")
    for screen in ["Van", "Depot", "Promises"] {
      tab.click(screen)
      expect tab.texts(css(".frequency")) == ["Every 2nd visit"]
    }

    tab.click("Mysteries")
    for (chosen, shown) in [("Every 4th visit", 1), ("Once", 0)] {
      tab.click("Edit")
      tab.type("How often?", chosen)
      tab.click("Save")
      expect tab.count(css("dd", text: chosen)) == shown
    }

    expect tab.texts(css(".history span"))
      == ["dai made the promise", "dai set it to every 4th visit", "dai set it to once"]
  })
}
