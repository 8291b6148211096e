// The list of standing promises.
import calls { Seen }
import test_tabs { css }
import server/scenarios { TestClient }
import ./main { play }
import ./service { amend, set_frequency }
import ./standing_scene { mysteries_on_board }
import ./stops { StopDetails }
import ./trips

with scenarios, test_tabs

fn cells(person: TestClient) -> List<Text> {
  tab = person.open_tab("/promises")
  tab.click("Standing")
  tab.texts(css("tbody tr:has(.row-link) td"))
}

test "a promise is listed once, as its latest job is, and Pia isn't told who it's for" {
  set_time_limit(120s)
  play(() => {
    scene = mysteries_on_board(:every_visit)
    service = scene.service
    expect cells(service.driver)
      == ["Mysteries for Mrs. Pryce", "Ashby", "Every visit", "Mon, Mar 1"]
    scene.drive(scene.first, :deliver)
    expect cells(service.driver)
      == ["Mysteries for Mrs. Pryce", "Ashby", "Every visit", "Mon, Mar 8"]
    expect cells(service.pia) == ["Mysteries", "Ashby", "Every visit", "Mon, Mar 8"]

    second = scene.job_ids()[1]
    amend(service.driver, second, it => { (it.title, it.reader) = ("Westerns", "Mrs. Price") })
    scene.deliver_next_week(second, 1)
    expect cells(service.driver)
      == ["Westerns for Mrs. Price", "Ashby", "Every visit", "Mon, Mar 15"]
    tab = service.pia.open_tab("/standing")
    tab.click("Westerns")
    expect tab.address() == "/promises/{scene.job_ids()[2]}"
    for screen in ["Depot", "Van", "Promises"] { tab.click(screen) }
    expect not tab.received_text().contains("Mrs.")
  })
}

test "the list says that a promise is paused, and drops one that's for once" {
  play(() => {
    scene = mysteries_on_board(:every_visit)
    scene.drive(scene.first, :deliver)
    second = scene.job_ids()[1]
    scene.drive(second, :withdraw)
    for trip in [1, 2] { scene.next_week(trip) }
    expect cells(scene.service.pia)[3] == "Paused"
    scene.drive(second, :reopen)
    expect cells(scene.service.pia)[3] == "Mon, Mar 22"
    set_frequency(scene.service.driver, second, :once)
    expect cells(scene.service.pia).is_empty()
    expect scene.service.pia.open_tab("/standing").screen().contains("There are none yet.")
  })
}

test "the list says if no trip is planned for a promise" {
  play(() => {
    scene = mysteries_on_board(each(:every_visit, :every_second))
    for trip in scene.trips[1..] {
      scene.service.coordinator.send(Server.trips.cancel(Seen.of(trip)))
    }

    scene.drive(scene.first, :deliver)
    expect cells(scene.service.pia)[3] == "No trip is planned for it"
  })
}

test "the list goes by stop, and then by a promise's age and not its latest job's" {
  play(() => {
    scene = mysteries_on_board(:every_visit)
    service = scene.service
    _ = service.coordinator.send(Server.stops.add(StopDetails { name: "abbey", place: "" }))
    _ = service.promise("Once", "Ashby")
    ids = [("Odes", "Brook"), ("Poems", "Ashby"), ("Atlas", "Ashby"), ("Maps", "abbey")].map(
      ((title, stop)) => service.promise(title, stop)
    )
    for id in ids.reversed() { set_frequency(service.driver, id, :every_fourth) }
    scene.drive(scene.first, :deliver)
    expect service.pia.open_tab("/standing").texts(css("td a"))
      == ["Maps", "Mysteries", "Poems", "Atlas", "Odes"]
  })
}

test "the list, the van and the bar that leads to them fit a phone, either way up" {
  set_time_limit(120s)
  play(() => {
    scene = mysteries_on_board(:every_third)
    scene.drive(scene.first, :deliver)
    tab = scene.service.coordinator.open_tab("/van")
    for width in [320, 667, 769, 844, 960] {
      tab.resize(width, 600)
      for screen in ["Standing", "Van"] {
        tab.click(screen)
        menu = tab.bounding_box("Account menu")
        expect not tab.overflows_horizontally(css("main")) and menu.x + menu.width <= F64(width)
      }
    }

    tab.resize(320, 600)
    tab.visit("/promises/{scene.service.promise("Maps", "Ashby")}")
    expect not tab.overflows_horizontally(css(".facts"))
  })
}
