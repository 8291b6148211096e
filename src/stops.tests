import test_tabs { css }
import server/scenarios
import ./account { signed_in }
import ./main { play }

test "a coordinator adds stops, but not the same one twice" with scenarios, test_tabs {
  play(() => {
    tab = signed_in("admin").open_tab("/stops")
    for name in ["Elm Cross", "Ashby", " ASHBY"] {
      tab.click("Add a stop")
      tab.type("Village", name)
      tab.click("Save")
    }

    expect tab.is_visible("There's already a stop called Ashby.")
    tab.click("Cancel")
    expect tab.texts(css(".stop-name")) == ["Ashby", "Elm Cross"]
  })
}
