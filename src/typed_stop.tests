// A stop that's typed into a trip's form, but not picked from the list.
import random
import test_tabs { BrowserTab, css, role }
import server/scenarios
import ./main { play }
import ./service { march, open_service, open_with_trips }

with scenarios, test_tabs

const pick_or_clear = "Pick this stop from the list, or clear it."

fn is_refused_at_the_field(tab: BrowserTab) -> Bool {
  tab.texts(css(".field-error")) == [pick_or_clear]
    and tab.attribute("Add a stop", "aria-invalid") == "true"
}

fn pick(tab: BrowserTab, name: Str) {
  tab.type("Add a stop", name)
  tab.click(role(:option, name))
}

fn begin_new_trip(tab: BrowserTab) {
  tab.click("Add a trip")
  tab.type("Name", "Hills")
  tab.type("Date", "2027-03-02")
  tab.type("Leaves the depot at", "14:00")
  pick(tab, "Ashby")
}

fn repeat(tab: BrowserTab, count: Int) {
  tab.click("Repeat this trip")
  tab.type("Trips in all", "{count}")
}

test "an edit isn't saved until the stop that's typed has been picked" {
  play(() => {
    service = open_with_trips()
    (hymns, tab) = (service.promise("Hymns", "Dale"), service.coordinator.open_tab("/trips"))
    tab.click("Edit Trip 8 on Mon, Mar 8")
    tab.type("Name", "Hills")
    (typed, key) = each(("Dale", ""), ("Dale", "tab"), ("Dael", "enter"))
    tab.type("Add a stop", typed)
    if key != "" { tab.press(key) }
    if key != "enter" { tab.click("Save") }
    expect service.planned_routes() == [("Trip 1", "Ashby"), ("Trip 8", "Ashby")]
    expect tab.value("Name") == "Hills" and tab.value("Add a stop") == typed
    expect is_refused_at_the_field(tab)

    pick(tab, "Dale")
    expect tab.count(css(".field-error")) == 0
    tab.click("Save")
    expect service.planned_routes() == [("Trip 1", "Ashby"), ("Hills", "Ashby Dale")]
    expect service.job(hymns).visits.next?.date == march(8)
  })
}

test "a new trip and its repeats aren't added while a stop is typed, but spaces don't count" {
  play(() => {
    service = open_service()
    tab = service.coordinator.open_tab("/trips")
    begin_new_trip(tab)
    repeat(tab, 10)
    tab.type("Add a stop", "Dale")
    tab.click("Save")
    expect service.planned_routes() == [] and is_refused_at_the_field(tab)
    tab.type("Add a stop", "  ")
    expect tab.count(css(".field-error")) == 0
    tab.click("Save")
    expect service.planned_routes().size == 10
  })
}

test "Escape asks before it throws away a stop that's only typed" {
  play(() => {
    service = open_service()
    _ = service.add_trip(8, ["Ashby"])
    tab = service.coordinator.open_tab("/trips")
    tab.click(each("Edit Trip 8 on Mon, Mar 8", "Add a trip"))
    tab.type("Add a stop", "Dale")
    for key in ["tab", "escape"] { tab.press(key) }
    tab.click("Keep editing")
    expect tab.value("Add a stop") == "Dale"
  })
}

test "Cancel doesn't ask, and leaves neither the typed stop nor its refusal for the next time" {
  play(() => {
    service = open_with_trips()
    tab = service.coordinator.open_tab("/trips")
    tab.click("Edit Trip 8 on Mon, Mar 8")
    tab.type("Add a stop", "Dale")
    tab.click("Save")
    expect is_refused_at_the_field(tab)
    tab.click("Cancel")
    expect tab.count(css("dialog")) == 0

    tab.click("Edit Trip 8 on Mon, Mar 8")
    expect tab.value("Add a stop") == "" and tab.count(css(".field-error")) == 0
    expect service.planned_routes() == [("Trip 1", "Ashby"), ("Trip 8", "Ashby")]
  })
}

// Whole names, parts of several, one that's already on the route, no stop's, and blanks.
const texts: List<Text> = ["Dale", " carr ", "a", "Ashby", "Dael", "?", "", " ", "\u{a0}"]

fn fiddle(tab: BrowserTab, edit rng: random.Rng) {
  match rng.below(6) {
    0 => tab.press_in("Add a stop", "tab")
    1 => tab.press_in("Add a stop", "backspace")
    2 => tab.paste("Add a stop", texts[rng.below(texts.size)])
    3 if tab.count(role(:option)) > 0 => tab.press_in("Add a stop", "enter")
    else => tab.type("Add a stop", texts[rng.below(texts.size)])
  }
}

test "whatever is done in that field, a trip is saved just if it's left blank, and as it's shown" {
  set_time_limit(3m)
  play(() => {
    service = open_service()
    _ = service.add_trip(1, ["Ashby"])
    tab = service.coordinator.open_tab("/trips")
    var rng = random.new(1), outcomes = Set<(Bool, Bool)>()
    for round in 0..20 {
      (is_new, name, before) = (rng.below(2) == 0, "Round {round}", service.planned_routes())
      if is_new {
        begin_new_trip(tab)
      } else {
        tab.click(css("#planned > li:first-child .icon:first-child"))
      }

      if is_new { tab.type("Leaves the depot at", "14:{round.zero_pad(2)}") }
      if is_new and rng.below(2) == 0 { repeat(tab, 2) }
      tab.type("Name", name)
      for _ in 0..1 + rng.below(3) { fiddle(tab, edit rng) }

      (typed, route) = (tab.value("Add a stop"), tab.texts(css("dialog li .row")))
      if rng.below(2) == 0 { tab.press_in("Name", "enter") } else { tab.press_in("Save", "space") }
      if typed.is_blank() {
        expect service.planned_routes().has((name, route.join(" ")))
          and tab.count(css("dialog")) == 0
      } else {
        expect service.planned_routes() == before and is_refused_at_the_field(tab)
        expect (tab.value("Name"), tab.value("Add a stop")) == (name, typed)
        expect tab.texts(css("dialog li .row")) == route
        tab.press_in("Cancel", "space")
      }

      outcomes.add((is_new, typed.is_blank()))
    }

    expect outcomes.size == 4
  })
}
