import calls { Edit }
import server/scenarios { wait }
import ./main { play }
import ./service { open_service, refusal }

test "a trip can't depart before its day or twice, and is then fixed" with scenarios {
  play(() => {
    service = open_service()
    trip = service.add_trip(2, ["Ashby"])
    leaving = Server.van.depart(Seen.of(trip))
    expect refusal(service.driver, leaving).starts_with("That trip's day hasn't come yet.")
    wait(24h)
    expect refusal(service.pia, leaving) == "Only a driver or a coordinator can do that."
    service.depart(trip)
    expect refusal(service.driver, leaving) == "That trip has already been marked departed."

    fixed = "That trip has already departed, so it can't be changed."
    expect refusal(service.coordinator, Server.trips.cancel(Seen.of(trip))) == fixed
    moving = Server.trips.update(trip.id, Edit.of(trip.plan, service.plan(5, ["Ashby"])))
    expect service.coordinator.send(moving) fails e and e.message == fixed
  })
}

test "only a job that was waiting for a trip has missed it, even if it's marked late"
    with scenarios {
  play(() => {
    service = open_service()
    trip = service.add_trip(1, ["Ashby"])
    (left_behind, elsewhere) = (service.promise("Maps", "Ashby"), service.promise("Maps", "Brook"))
    on_board = service.loaded("Poems", "Ashby", trip)
    wait(2h)
    made_on_the_trip = service.promise("Atlas", "Ashby")
    wait(24h)
    service.depart(trip)
    expect [left_behind, elsewhere, on_board, made_on_the_trip].map(
      id => service.job(id).times_missed
    ) == [1, 0, 0, 0]
  })
}
