// A tap that's meant for what was there a moment ago, on a phone.
import test_tabs { BrowserTab, css, open_blank_tab }
import server/scenarios { TestClient, wait }
import ./main { play }
import ./service { Service, open_service }
import ./trips
import ./promises

with scenarios, test_tabs

fn open_phone(person: TestClient, address: Str) -> BrowserTab {
  open_blank_tab(browser: "phone").add_touch_screen()
  tab = person.open_tab(address, browser: "phone")
  tab.resize(390, 760)
  wait(2s)
  tab
}

// A place on the screen.
data Point { x: F64, y: F64 }

// It's a little below the middle, where the controls of these tests overlap.
fn point_in(tab: BrowserTab, target: Str) -> Point {
  box = tab.bounding_box(target)
  Point { x: box.x + box.width / 2.0, y: box.y + box.height * 0.7 }
}

fn put_finger_on(tab: BrowserTab, point: Point) {
  layers = ["dialog.confirm", "dialog", "html"].map(selector => css(selector))
  top = layers.first_where(layer => tab.count(layer) > 0) else never
  box = tab.bounding_box(top)
  tab.finger_down(top, point.x - box.x, point.y - box.y)
}

// Unlike `tab.tap`, this neither looks at what's there nor waits for it.
fn tap_at(tab: BrowserTab, point: Point) {
  put_finger_on(tab, point)
  tab.finger_up()
}

fn is_at(tab: BrowserTab, target: Str, point: Point) -> Bool {
  box = tab.bounding_box(target)
  box.x < point.x < box.x + box.width and box.y < point.y < box.y + box.height
}

// Taps `first`, and then the same place again, by when `second` has come there.
fn tap_twice(tab: BrowserTab, first: Str, second: Str, gap: Duration, reply_time: Duration) {
  point = point_in(tab, first)
  tab.set_network(:late_reply(reply_time), only: "/_calls/")
  tap_at(tab, point)
  wait(gap)
  expect is_at(tab, second, point)
  tap_at(tab, point)
}

fn count_trips(service: Service) -> Int { service.pia.send(Server.trips.timetable()).at_depot.size }

test "a second tap on Show the trips leaves the question open" {
  play(() => {
    service = open_service()
    for day in 2..=11 { _ = service.add_trip(day, ["Ashby"], hour: 14) }
    tab = open_phone(service.coordinator, "/trips")
    tab.tap("Cancel trips")
    tab.type("First day", "2027-03-02")
    tab.type("Last day", "2027-03-11")
    (gap, reply_time) = each((1200ms, 1s), (500ms, 10ms))
    tap_twice(tab, "Show the trips", "Cancel the trips", gap, reply_time)
    wait(5s)
    expect count_trips(service) == 10 and tab.is_visible("Cancel 10 trips?")
    tab.tap("Cancel the trips")
    expect count_trips(service) == 0
  })
}

// Trips leave for Ashby at 14:00 on March 1 and 8.
fn open_with_trips() -> Service {
  service = open_service()
  for day in [1, 8] { _ = service.add_trip(day, ["Ashby"], hour: 14) }
  service
}

fn count_lines(service: Service, id: Str) -> Int {
  service.pia.send(Server.promises.story(id)).history.size
}

test "a second tap on Load leaves the next job on the shelf" {
  play(() => {
    service = open_with_trips()
    (maps, poems) = (service.prepared("Maps", "Ashby"), service.prepared("Poems", "Ashby"))
    (tab, lines) = (open_phone(service.pia, "/depot"), count_lines(service, poems))
    (gap, reply_time) = each((1200ms, 1s), (1600ms, 1s), (600ms, 10ms))
    tap_twice(tab, "Load: Maps", "Load: Poems", gap, reply_time)
    wait(2s)
    expect service.job(maps).job.stage is :loaded(_) and service.job(poems).job.stage is :prepared
    expect count_lines(service, poems) == lines

    van = service.driver.open_tab("/van")
    van.click("Mark departed")
    expect van.has_text(css("dialog"), "1 job isn't on board.")
    tap_at(tab, point_in(tab, "Load: Poems"))
    expect service.job(poems).job.stage is :loaded(_)
  })
}

test "a second tap on Mark prepared doesn't load the job" {
  play(() => {
    service = open_with_trips()
    maps = service.promise("Maps", "Ashby")
    service.pia.send(service.stepping(maps, :take_on))
    tab = open_phone(service.pia, "/depot")
    tap_twice(tab, "Mark prepared: Maps", "Load: Maps", 1200ms, 1s)
    wait(5s)
    expect service.job(maps).job.stage is :prepared
  })
}
