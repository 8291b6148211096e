// A tap that's meant for what was there a moment ago, on a phone.
import random
import test_tabs { BoundingBox, BrowserTab, css, open_blank_tab }
import server/scenarios { TestClient, becomes_true, wait }
import ./main { play }
import ./service { Service, look_and_click, open_service, open_with_trips }
import ./trips { SeenTrip }

with scenarios, test_tabs

fn open_phone(person: TestClient, address: Str) -> BrowserTab {
  open_blank_tab(browser: "phone").add_touch_screen()
  tab = person.open_tab(address, browser: "phone")
  tab.resize(390, 760)
  wait(2s)
  tab
}

// A place on the screen.
data Point { x: F64, y: F64 }

// It's a little below the middle, where the controls of these tests overlap.
fn point_in(tab: BrowserTab, target: Str) -> Point {
  box = tab.bounding_box(target)
  Point { x: box.x + box.width / 2.0, y: box.y + box.height * 0.7 }
}

// A step can only reach what's on top, and measures from that element's corner.
fn in_top_layer(tab: BrowserTab, point: Point) -> (Text, Point) {
  layers = ["dialog.confirm", "dialog", "html"].map(selector => css(selector))
  top = layers.first_where(layer => tab.count(layer) > 0) else never
  box = tab.bounding_box(top)
  (top, Point { x: point.x - box.x, y: point.y - box.y })
}

fn put_finger_on(tab: BrowserTab, point: Point) {
  (layer, within) = in_top_layer(tab, point)
  tab.finger_down(layer, within.x, within.y)
}

// Unlike `tab.tap`, this neither looks at what's there nor waits for it.
fn tap_at(tab: BrowserTab, point: Point) {
  put_finger_on(tab, point)
  tab.finger_up()
}

fn is_at(tab: BrowserTab, target: Str, point: Point) -> Bool {
  box = tab.bounding_box(target)
  box.x < point.x < box.x + box.width and box.y < point.y < box.y + box.height
}

// Taps `first`, and then the same place again, by when `second` has come there. A test's finger
// lets 0.7 seconds pass before it touches a new dialog, so there a shorter gap comes to that.
fn tap_twice(tab: BrowserTab, first: Str, second: Str, gap: Duration, reply_time: Duration) {
  point = point_in(tab, first)
  tab.set_network(:late_reply(reply_time), only: "/_calls/")
  tap_at(tab, point)
  wait(gap)
  expect is_at(tab, second, point)
  tap_at(tab, point)
}

test "a second tap on Show the trips leaves the question open" {
  play(() => {
    service = open_service()
    for day in 2..=11 { _ = service.add_trip(day, ["Ashby"], hour: 14) }
    tab = open_phone(service.coordinator, "/trips")
    tab.tap("Cancel trips")
    tab.type("First day", "2027-03-02")
    tab.type("Last day", "2027-03-11")
    (gap, reply_time) = each((1200ms, 1s), (500ms, 10ms))
    tap_twice(tab, "Show the trips", "Cancel the trips", gap, reply_time)
    wait(5s)
    expect service.timetable().at_depot.size == 10 and tab.is_visible("Cancel 10 trips?")
    tab.tap("Cancel the trips")
    expect service.timetable().at_depot.size == 0
  })
}

test "a second tap on Load leaves the next job on the shelf" {
  play(() => {
    service = open_with_trips()
    (maps, poems) = (service.prepared("Maps", "Ashby"), service.prepared("Poems", "Ashby"))
    (tab, lines) = (open_phone(service.pia, "/depot"), service.history(poems).size)
    (gap, reply_time) = each((1200ms, 1s), (1600ms, 1s), (600ms, 10ms))
    tap_twice(tab, "Load: Maps", "Load: Poems", gap, reply_time)
    wait(2s)
    expect service.job(maps).job.stage is :loaded(_) and service.job(poems).job.stage is :prepared
    expect service.history(poems).size == lines

    van = service.driver.open_tab("/van")
    van.click("Mark departed")
    expect van.has_text(css("dialog"), "1 job isn't on board.")
    tap_at(tab, point_in(tab, "Load: Poems"))
    expect service.job(poems).job.stage is :loaded(_)
  })
}

test "a second tap on Mark prepared doesn't load the job" {
  play(() => {
    service = open_with_trips()
    maps = service.promise("Maps", "Ashby")
    service.pia.send(service.stepping(maps, :take_on))
    tab = open_phone(service.pia, "/depot")
    tap_twice(tab, "Mark prepared: Maps", "Load: Maps", 1200ms, 1s)
    wait(5s)
    expect service.job(maps).job.stage is :prepared
  })
}

// ## Any question, and any change

fn click_at(tab: BrowserTab, point: Point) {
  (layer, within) = in_top_layer(tab, point)
  tab.point_at(layer, within.x, within.y)
  tab.pointer_down()
  tab.pointer_up()
}

test "a question's yes takes no tap or click that begins in its first second" {
  set_time_limit(3m)
  play(() => {
    tab = open_phone(open_with_trips().coordinator, "/")
    for (address, opener) in [
      ("/van", "Mark departed"),
      ("/trips", "Cancel Trip 8 on Mon, Mar 8"),
      ("/stops", "Remove Eyam"),
      ("/stops", "Add a stop"),
    ] {
      tab.visit(address)
      tab.click(opener)
      if opener == "Add a stop" {
        tab.type("Village", "Fenwick")
        tab.press("escape")
      }

      yes = point_in(tab, css("dialog.confirm :is(.primary, .danger)"))
      asked_at = Clock.now()
      tap_at(tab, yes)
      wait(asked_at + 850ms - Clock.now())
      click_at(tab, yes)
      put_finger_on(tab, yes)
      wait(300ms)
      tab.finger_up()
      wait(5s)
      expect (opener, tab.count(css("dialog.confirm"))) == (opener, 1)
      tap_at(tab, yes)
      expect (opener, tab.count(css("dialog"))) == (opener, 0)
    }
  })
}

// The button that moves a job forward, as the person sees it.
data Sight { label: Text, box: BoundingBox }

fn sight_of(tab: BrowserTab, id: Str) -> Sight? {
  button = css(".job:has(a[href$='{id}']) .job-buttons > button:not(.icon)")
  Sight { label: try tab.texts(button).first(), box: tab.bounding_box(button) }
}

fn is_unmoved(before: Sight?, after: Sight) -> Bool {
  before is some(was)
    and was.label == after.label
    and (was.box.x - after.box.x).abs() < 1.0
    and (was.box.y - after.box.y).abs() < 1.0
}

// The coordinator moves a job on or back, or records another.
fn change_something(service: Service, edit rng: random.Rng, edit ids: List<Text>, trip: SeenTrip) {
  id = ids[rng.below(ids.size)]
  listed = service.job(id)
  match rng.below(4) {
    0 => ids.push(service.prepared("Box {ids.size}", ["Ashby", "Brook"][rng.below(2)]))
    1 if listed.may_load => service.coordinator.send(service.loading(id, trip))
    else =>
      service.coordinator.send(service.stepping(id, listed.steps[rng.below(listed.steps.size)]))
  }
}

test "whatever has changed, a job's button takes a tap just if it's been in its place a second" {
  set_time_limit(5m)
  play(() => {
    service = open_service()
    trip = service.add_trip(1, ["Ashby", "Brook"], hour: 14)
    var ids = List.filled_by(8, n => service.promise("Box {n}", ["Ashby", "Brook"][n % 2]))
    var rng = random.new(1), outcomes = Set<(Bool, Bool)>()
    tab = open_phone(service.coordinator, each("/depot", "/van"))
    for _ in 0..30 {
      tab.reload()  // Otherwise a step could be stopped for an earlier round's change.
      wait(2s)
      tab.scroll_by(css("html"), 0.0, F64(rng.below(900) - 400))
      (before, shown) = (ids.map(id => sight_of(tab, id)), tab.screen())
      change_something(service, edit rng, edit ids, trip)
      expect becomes_true(3s, () => tab.screen() != shown)
      in_reach = ids.filter_map(id => {
        sight = try sight_of(tab, id)
        if 100.0 < sight.box.y < 620.0 { (id, sight) } else { none }
      })

      (id, sight) = in_reach.get(rng.below(max(in_reach.size, 1))) else continue
      has_moved = not is_unmoved(before.get(ids.find(id) else never) else none, sight)
      (is_soon, lines) = (rng.below(3) > 0, service.history(id).size)
      wait(if is_soon { 750ms } else { 1100ms })
      tap_at(tab, Point { x: sight.box.x + 10.0, y: sight.box.y + 10.0 })
      wait(3s)
      expect service.history(id).size == lines + if has_moved and is_soon { 0 } else { 1 }
      outcomes.add((has_moved, is_soon))
    }

    expect outcomes.size == 4
  })
}

// ## What counts as a change

test "an ignored tap leaves no mark, and a key doesn't have to wait" {
  play(() => {
    service = open_with_trips()
    maps = service.prepared("Maps", "Ashby")
    tab = open_phone(service.pia, "/trips")
    tab.tap("Depot")
    shown = tab.screen()
    for button in ["Load: Maps", "More: Maps"] { click_at(tab, point_in(tab, button)) }
    expect tab.screen() == shown and tab.count(css("[aria-busy=true], .job-buttons :focus")) == 0
    expect tab.attribute("Load: Maps", "aria-disabled") == "true"
    tab.press_in("Load: Maps", "enter")
    expect service.job(maps).job.stage is :loaded(_)
  })
}

test "scrolling a button under a finger doesn't stop it, even if the page then changes elsewhere" {
  play(() => {
    service = open_with_trips()
    ids = List.filled_by(6, n => service.prepared("Box {n}", "Ashby"))
    tab = open_phone(service.pia, "/depot")
    tab.scroll_by(css("html"), 0.0, 400.0)
    service.pia.send(service.stepping(ids[5], :unprepare))
    expect becomes_true(3s, () => tab.count("Mark prepared: Box 5") == 1)
    tap_at(tab, point_in(tab, "Load: Box 2"))
    expect service.job(ids[2]).job.stage is :loaded(_)
  })
}

test "a menu takes a tap as soon as it's opened, but not once a change has moved it" {
  play(() => {
    service = open_with_trips()
    (maps, poems) = (service.promise("Maps", "Ashby"), service.prepared("Poems", "Ashby"))
    tab = service.coordinator.open_tab("/depot")
    look_and_click(tab, "More: Poems")
    is_moved = each(false, true)
    if is_moved {
      service.driver.send(service.stepping(maps, :withdraw))
      expect becomes_true(3s, () => not tab.is_visible("Maps"))
      wait(750ms)
    }

    click_at(tab, point_in(tab, "Withdraw"))
    wait(3s)
    expect service.job(poems).job.stage == if is_moved { :prepared } else { :withdrawn }
  })
}

test "a button that was behind a menu takes no tap as the menu goes" {
  play(() => {
    service = open_with_trips()
    (_, poems) = (service.prepared("Maps", "Ashby"), service.prepared("Poems", "Ashby"))
    tab = open_phone(service.coordinator, "/depot")
    tab.resize(390, 1000)
    look_and_click(tab, "More: Maps")
    point = point_in(tab, "Load: Poems")
    expect tab.bounding_box(css(".floating-panel")).overlaps(tab.bounding_box("Load: Poems"))
    tab.press("escape")
    wait(750ms)
    tap_at(tab, point)
    wait(3s)
    expect service.job(poems).job.stage is :prepared
    tap_at(tab, point)
    expect service.job(poems).job.stage is :loaded(_)
  })
}

test "a new screen's buttons take no tap at first, wherever it's scrolled to" {
  play(() => {
    service = open_with_trips()
    ids = List.filled_by(30, n => service.promise("Box {n}", "Ashby"))
    tab = open_phone(service.pia, "/depot")
    tab.scroll_by(css("html"), 0.0, 9000.0)
    tab.tap("Van")
    click_at(tab, point_in(tab, "Claim: Box 0"))
    wait(3s)
    tab.back()
    click_at(tab, point_in(tab, "Claim: Box 28"))
    wait(3s)
    expect ids.all(id => service.job(id).job.stage is :open)
    click_at(tab, point_in(tab, "Claim: Box 28"))
    expect service.job(ids[28]).holder == "pia"
  })
}
