// The numbered cases are the owner's.
import server/scenarios { move_clock }
import ./main { play, play_in_zone }
import ./service { Service, march, open_service }

with scenarios

// Trips leave at 10:00 for Ashby on March 8, 15, 22 and 29, and for Brook on March 10. Maps is on
// board the first, and Sagas is on board March 22's. Pia has claimed Poems, for Brook.
data Spring { service: Service, trips: Map<Int, SeenTrip>, maps: Text, sagas: Text, poems: Text }

fn spring() -> Spring {
  service = open_service()
  var by_day = Map.of([8, 15, 22, 29], day => (day, service.add_trip(day, ["Ashby"])))
  by_day[10] = service.add_trip(10, ["Brook"])
  maps = service.loaded("Maps", "Ashby", by_day[8])
  sagas = service.loaded("Sagas", "Ashby", by_day[22])
  poems = service.promise("Poems", "Brook")
  service.pia.send(service.stepping(poems, :take_on))
  Spring { service, trips: by_day, maps, sagas, poems }
}

fn days(first: Int, last: Int) -> Stretch {
  Stretch { first_day: march(first), last_day: march(last) }
}

fn ask(service: Service, first: Int, last: Int) -> Preview {
  service.coordinator.send(Server.stretches.preview(days(first, last)))
}

// ## The question

test "the question has the trips in order, the jobs on board and the stops left with no trip" {
  play(() => {
    Spring { service, trips, .. } = spring()
    expect ask(service, 8, 15)
      == Preview { trips: [trips[8], trips[10], trips[15]], on_board: 1, unserved: ["Brook"] }
    expect ask(service, 15, 15) == Preview { trips: [trips[15]], on_board: 0, unserved: [] }

    // Ashby still has its trip of March 8, which comes before these days.
    expect ask(service, 9, 29).unserved == ["Brook"]

    _ = service.loaded("Plays", "Ashby", trips[22])
    early = service.add_trip(8, ["Eyam", "Carr", "Ashby"], hour: 7)
    everything = ask(service, -9_000, 9_000)
    expect everything.trips == [early, trips[8], trips[10], trips[15], trips[22], trips[29]]
    expect everything.on_board == 3 and everything.unserved == ["Ashby", "Brook", "Carr", "Eyam"]
  })
}

test "a trip that has departed isn't listed, and nor does it or a lapsed one keep a stop served" {
  play(() => {
    Spring { service, trips, .. } = spring()
    (_, gone) = (service.add_trip(7, ["Brook"]), service.add_trip(8, ["Brook", "Dale"], hour: 8))
    _ = service.loaded("Plays", "Dale", gone)
    expect ask(service, 10, 10).unserved == []
    move_clock(168h)
    service.depart(gone)
    expect ask(service, 10, 10).unserved == ["Brook"]
    expect ask(service, 8, 8) == Preview { trips: [trips[8]], on_board: 1, unserved: [] }
  })
}

test "another trip keeps a stop served until its day ends at the depot" {
  play_in_zone("HST10", () => {
    // It's just after 23:00 on February 28 there.
    service = open_service()
    _ = (service.add_trip(0, ["Ashby"]), service.add_trip(8, ["Ashby"]))
    expect ask(service, 8, 8).unserved == []
    move_clock(1h)
    expect ask(service, 8, 8).unserved == ["Ashby"]
  })
}

test "there's no question for days that are backward or empty, or for anyone but a coordinator" {
  play(() => {
    Spring { service, .. } = spring()
    expect ask(service, 15, 8) fails e and e.field == "last_day"
    expect ask(service, 2, 7) fails e and e.message == "There's nothing to cancel on those days."
    for person in [service.driver, service.pia] {
      expect person.send(Server.stretches.preview(days(8, 15))) fails e and e.kind is :forbidden
    }
  })
}
