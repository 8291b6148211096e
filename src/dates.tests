// How days are written, on every screen.
import test_tabs
import server/scenarios { move_clock }
import ./account { signed_in }
import ./main { play }
import ./service { open_service }

test "a day has its year wherever it's shown, unless that's this year" with scenarios, test_tabs {
  play(() => {
    service = open_service()
    move_clock(24h)
    (_, later) = (service.add_trip(370, ["Ashby"]), service.add_trip(371, ["Ashby"]))
    _ = service.prepared("Maps", "Ashby")
    id = service.loaded("Poems", "Ashby", later)

    // The promises were made on March 2, 2027, and the trips are on March 4 and 5, 2028.
    (days_later, days, year) = each((0, "4 5", 2028), (310, "2", 2027))
    move_clock(24h * days_later)
    tab = signed_in("admin").open_tab("/")
    var shown = ""
    for address in ["/depot", "/van", "/trips", "/stops", "/promises", "/promises/{id}"] {
      tab.visit(address)
      shown += tab.screen()
    }

    for day in days.split(' ') {
      expect shown.contains("Mar {day}, {year}")
      expect not shown.replace("Mar {day}, {year}", "").contains("Mar {day}")
    }

    expect shown.contains(if year == 2028 { "promised Mar 2 " } else { "Sat, Mar 4 at" })
  })
}
