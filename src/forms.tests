// What all the forms that open in a dialog have in common.
import test_tabs { BrowserTab, css }
import server/scenarios
import ./main { play }
import ./service { look_and_click, open_service }

with scenarios, test_tabs

// Opens each form in turn, and returns it with the label of a field.
fn open_each_form() -> (BrowserTab, Text) {
  service = open_service()
  (_, id) = (service.add_trip(2, ["Ashby"]), service.promise("Maps", "Ashby"))
  (address, button, field) = each(
    ("/van", "Record a promise", "What did you promise?"),
    ("/promises/{id}", "Edit", "What did you promise?"),
    ("/trips", "Add a trip", "Name"),
    ("/trips", "Edit Trip 2 on Tue, Mar 2", "Name"),
    ("/stops", "Add a stop", "Village"),
    ("/stops", "Edit Ashby", "Village"),
  )
  tab = service.coordinator.open_tab(address)
  tab.click(button)
  (tab, field)
}

test "Escape only throws away what was typed once the person has said so" {
  play(() => {
    (tab, field) = open_each_form()
    tab.type(field, "Comics")
    tab.press("escape")
    expect tab.is_visible("Discard what you typed?")
    tab.click("Keep editing")
    expect tab.value(field) == "Comics"
    tab.press("escape")
    look_and_click(tab, "Discard")
    expect tab.count(css("dialog")) == 0 and not tab.screen().contains("Comics")
  })
}

test "Escape closes a form that has nothing to lose" {
  play(() => {
    (tab, _) = open_each_form()
    tab.press("escape")
    expect tab.count(css("dialog")) == 0
  })
}

test "a change to a trip's route alone counts as something to lose" {
  play(() => {
    service = open_service()
    _ = service.add_trip(2, ["Ashby", "Brook"])
    tab = service.coordinator.open_tab("/trips")
    for button in ["Edit Trip 2 on Tue, Mar 2", "Drop Brook"] { tab.click(button) }
    tab.press("escape")
    expect tab.is_visible("Discard what you typed?")
  })
}
