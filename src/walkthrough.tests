// The example in README.md, step by step.
import test_tabs { css, open_tab, role }
import server/scenarios { move_clock }
import ./account { sign_in_by_form }
import ./main { play }
import ./service { look_and_click }

with scenarios, test_tabs

test "one coordinator takes a promise to a delivered box, before or after the trip is due out" {
  set_time_limit(2m)
  play(() => {
    move_clock(each(0h, 8h))
    tab = open_tab("/")
    sign_in_by_form(tab, "admin", "a-password")
    for button in ["Stops", "Add a stop"] { tab.click(button) }
    tab.type("Village", "Ashby")
    for button in ["Save", "Trips", "Add a trip"] { tab.click(button) }
    tab.type("Name", "Valley")
    tab.type("Date", "2027-03-01")
    tab.type("Leaves the depot at", "14:00")
    tab.type("Add a stop", "Ashby")
    for button in [role(:option, "Ashby"), "Repeat this trip"] { tab.click(button) }
    tab.type("Weeks between trips", "1")
    tab.type("Trips in all", "2")
    for button in ["Save", "Van", "Record a promise"] { tab.click(button) }
    tab.type("What did you promise?", "Mysteries")
    tab.type("Stop", "Ashby")
    for button in ["Save", "Depot"] { tab.click(button) }
    expect tab.texts(css("h2")) == ["Valley, today at 2:00 PM"]
    expect tab.texts(css(".wait")) == ["+7 days if missed, to Mar 8"]

    for step in ["Claim", "Mark prepared", "Load"] { look_and_click(tab, "{step}: Mysteries") }
    expect tab.has_text(css(".loading"), "1 of 1 on board")
    for button in ["Van", "Mark departed"] { tab.click(button) }
    expect tab.has_text(css("dialog"), "No job is waiting for this trip.")
    for button in ["Yes, it has left", "Confirm delivery: Mysteries"] {
      look_and_click(tab, button)
    }

    expect tab.texts(css(".job-stage")) == ["Delivered"]
    tab.click("Mysteries")
    expect tab.texts(css(".history span")).last() == "Coordinator delivered it"
  })
}
