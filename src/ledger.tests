import test_tabs { BrowserTab, TabStorageArea, css, role }
import server/scenarios { wait }
import ./main { play }
import ./service { midweek, open_service, open_with_trips }

test "the ledger says where each promise stands, newest first" with scenarios, test_tabs {
  play(() => {
    service = open_service()
    (trip, _) = (service.add_trip(1, ["Ashby"]), service.add_trip(4, ["Ashby"]))
    maps = service.loaded("Maps", "Ashby", trip, reader: "Mr. Roy")
    _ = service.loaded("Poems", "Ashby", trip)
    _ = service.prepared("Atlas", "Ashby")
    _ = service.promise("Hymns", "Eyam")
    service.driver.send(service.stepping(service.promise("Plays", "Eyam"), :withdraw))
    service.depart(trip)
    service.driver.send(service.stepping(maps, :deliver))

    tab = service.driver.open_tab("/promises")
    expect tab.texts(css("td a")) == ["Plays", "Hymns", "Atlas", "Poems", "Maps"]
    expect tab.texts(css("td .badge"))
      == ["Withdrawn", "Stranded", "At the depot", "On board", "Delivered"]
    expect tab.count(css("td", text: "Thu, Mar 4")) == 1
    tab.type(css("input[type=search]"), "roy")
    wait(1s)
    expect tab.texts(css("td a")) == ["Maps"]
    expect service.pia.send(Server.ledger.search(Query { search: "roy" })).total == 0

    both_words = service.pia.send(Server.ledger.search(Query { search: "eyam plays" }))
    expect both_words.rows.map(it => it.title) == ["Plays"]

    stranded = Query {}.with_filter("standing", "stranded", true)
    expect service.pia.send(Server.ledger.search(stranded)).rows.map(it => it.title) == ["Hymns"]
    second_page =
      service.pia.send(Server.ledger.search(Query { sort: "title", page: 2, page_size: 2 }))
    expect second_page.rows.map(it => it.title) == ["Maps", "Plays"] and second_page.total == 5
  })
}

test "the ledger's rows can be read, sorted, filtered and paged" with scenarios, test_tabs {
  play(() => {
    tab = midweek().driver.open_tab("/promises?page_size=10")
    expect tab.texts(css("tbody tr:nth-child(4) td"))
      == ["Mysteries for Mrs. Pryce", "Ashby", "Mar 2, 2027", "At the depot", "Wed, Mar 3"]
    expect tab.is_visible("1–10 of 11")
    tab.click("Next page")
    expect tab.texts(css("td a")) == ["Maps"]

    tab.click("Promise")
    expect tab.texts(css("td a"))[..3] == ["Atlas", "Comics", "Diaries"]
    tab.click("Stop")
    expect tab.texts(css("td:nth-child(2)"))[5..] == ["Ashby", "Brook", "Carr", "Dale", "Eyam"]
    tab.click("Status")
    expect tab.texts(css("td a"))[..5] == ["Hymns", "Comics", "Songs", "Atlas", "Mysteries"]

    tab.click("Filter by Status")
    tab.click(role(:checkbox, "At the depot"))
    expect tab.texts(css("td a")) == ["Atlas", "Mysteries"]
  })
}

test "an order and a filter by status go in the address, which opens the same list"
    with scenarios, test_tabs {
  play(() => {
    service = open_with_trips()
    for (title, stop) in [("Maps", "Ashby"), ("Hymns", "Dale"), ("Odes", "Eyam")] {
      _ = service.promise(title, stop)
    }

    tab = service.pia.open_tab("/promises")
    for button in ["Status", "Filter by Status", role(:checkbox, "Stranded")] { tab.click(button) }
    expect tab.address() == "/promises?sort=standing&filter=standing%3Astranded"
    expect service.pia.open_tab(tab.address()).texts(css("td a")) == ["Hymns", "Odes"]
  })
}

const search_box = "input[type=search]"

// Whether the tab's address, its title or anything that it has stored has this word.
fn has_kept(tab: BrowserTab, word: Str) -> Bool {
  var kept = "{tab.address()} {tab.title()}"
  for area in TabStorageArea.all {
    for key in tab.stored_keys(area) { kept.add(" {key} {tab.stored(area, key) else ""}") }
  }

  kept.lower_ascii().contains(word.lower_ascii())
}

test "a search for a reader isn't left in the browser, but its filter is"
    with scenarios, test_tabs {
  play(() => {
    service = midweek()
    service.driver.send(service.stepping(service.promise("Odes", "Ashby", "Mrs. Pryce"), :withdraw))
    tab = service.driver.open_tab("/promises")
    tab.click("Filter by Status")
    tab.click(role(:checkbox, "At the depot"))
    tab.press("escape")
    filtered = tab.address()
    tab.type(css(search_box), "Pryce")
    wait(1s)
    expect tab.texts(css("td a")) == ["Mysteries"]
    expect filtered.contains("waiting") and tab.address() == filtered
    expect tab.count(css("[data-never-store][autocomplete=off] {search_box}")) == 1

    tab.click("Mysteries")
    expect tab.is_visible("Mrs. Pryce") and not has_kept(tab, "Pryce")
    tab.back()
    expect tab.address() == filtered and not has_kept(tab, "Pryce")
    for button in ["Account menu", "Sign out"] { tab.click(button) }
    expect tab.is_visible("Forgot your password?") and not has_kept(tab, "Pryce")
  })
}

type Browsing = search | sort | turn_page | open_row | leave | back | reload | hide

test "whatever follows a search, the browser keeps none of it" (steps: [Browsing; 6])
    with scenarios, test_tabs {
  set_time_limit(120s)
  play(() => {
    service = open_service()
    for i in 0..11 {
      _ = service.promise("Box {i}", "Ashby", reader: "Mrs. Pryce")
    }

    tab = service.driver.open_tab("/promises?page_size=10")
    tab.type(css(search_box), "Pryce")
    for step in steps {
      is_listing = tab.is_visible(css(search_box))
      match step {
        :search if is_listing => tab.type(css(search_box), "mrs pryce")
        :sort if is_listing => tab.click("Promise")
        :turn_page if is_listing => {
          tab.click(if tab.is_enabled("Next page") { "Next page" } else { "Previous page" })
        }
        :open_row if is_listing => tab.click(css("tbody tr:first-child a"))
        :leave if is_listing => tab.click("Depot")
        :back if not is_listing => tab.back()
        :reload => tab.reload()
        :hide => {
          tab.hide()
          expect not has_kept(tab, "Pryce")
          tab.show()
        }
        else => tab.click("Promises")
      }

      wait(2s)
      expect not has_kept(tab, "Pryce")
    }
  })
}

test "a search's rows can be paged, follow changes, and go when it's reset"
    with scenarios, test_tabs {
  play(() => {
    service = midweek()
    for i in 0..10 {
      _ = service.promise("Box {i}", "Ashby", reader: "Mrs. Pryce")
    }

    tab = service.driver.open_tab("/promises?page=3&page_size=10")
    tab.type(css(search_box), "Pryce")
    tab.press("enter")
    wait(1s)
    expect tab.is_visible("1–10 of 11")
    tab.click("Next page")
    expect tab.texts(css("td a")) == ["Mysteries"] and tab.address().contains("page=2")
    _ = service.promise("Odes", "Brook", reader: "Mrs. Pryce")
    wait(5s)
    expect tab.texts(css("td a")) == ["Box 0", "Mysteries"]
    tab.click("Reset")
    expect tab.is_visible("1–10 of 22") and tab.value(css(search_box)) == ""
  })
}
