// What the driver can tell a reader about their next box.
import calls { Seen }
import test_tabs { css }
import server/scenarios { move_clock, wait }
import ./main { play }
import ./service { amend, look_and_click, march, set_frequency }
import ./standing_scene { StandingScene, mysteries_on_board }
import ./trips
import ./board

with scenarios, test_tabs

fn next_box(scene: StandingScene) -> Outlook? { scene.service.job(scene.first).next_box }

fn cancel(scene: StandingScene, trip: Int) {
  scene.service.coordinator.send(Server.trips.cancel(Seen.of(scene.trips[trip])))
}

test "the van and the job's page say when the next box is expected, once it's delivered" {
  play(() => {
    scene = mysteries_on_board(:every_visit)
    tab = scene.service.driver.open_tab("/van")
    expect tab.count(css(".next-box")) == 0
    look_and_click(tab, "Confirm delivery: Mysteries")
    expect tab.texts(css(".next-box")) == ["The next box is expected on Mon, Mar 8."]
    scene.drive(scene.job_ids()[1], :withdraw)
    wait(5s)
    expect tab.texts(css(".next-box")) == ["This promise is paused."]
    scene.drive(scene.job_ids()[1], :reopen)
    tab.visit("/promises/{scene.first}")
    expect tab.texts(css(".next-box")) == ["The next box is expected on Mon, Mar 8."]
  })
}

test "a job that isn't made yet is expected when it would be if every coming trip ran" {
  play(() => {
    scene = mysteries_on_board(:every_third)
    scene.drive(scene.first, :deliver)
    expect next_box(scene) == :expected(march(22))
    cancel(scene, 1)
    expect next_box(scene) == :expected(march(29))
    move_clock(168h)
    for trip in [2, 3] {
      scene.next_week(trip)
      expect next_box(scene) == :expected(march(29))
    }
  })
}

test "an earlier trip, another stop's or one whose day is over brings the next box no sooner" {
  play(() => {
    scene = mysteries_on_board(:every_second)
    scene.drive(scene.first, :deliver)
    _ = (scene.service.add_trip(1, ["Ashby"], hour: 8), scene.service.add_trip(2, ["Brook"]))
    expect next_box(scene) == :expected(march(15))
    move_clock(192h)
    expect next_box(scene) == :expected(march(22))
    scene.service.depart(scene.trips[1])
    expect next_box(scene) == :expected(march(15))
  })
}

test "the next box follows its job to another trip or stop, and only the latest delivery has one" {
  play(() => {
    scene = mysteries_on_board(each(:every_visit, :every_second))
    StandingScene { service, trips, first } = scene
    scene.drive(first, :deliver)
    scene.next_week(1)
    (second, _) = (scene.job_ids()[1], service.add_trip(17, ["Brook"]))
    for (stop, day) in [("Brook", 17), ("Ashby", 15)] {
      amend(service.driver, second, it => { it.stop_id = service.stop_id(stop) })
      expect next_box(scene) == :expected(march(day))
    }

    service.prepare(second)
    service.pia.send(service.loading(second, trips[3]))
    expect next_box(scene) == :expected(march(22)) and service.job(second).next_box is none
    move_clock(168h)
    scene.next_week(3)
    scene.drive(second, :deliver)
    expect next_box(scene) is none and service.job(second).next_box is not none
    set_frequency(service.driver, first, :once)
    expect service.job(second).next_box is none
  })
}

test "with no later trips, the van says that none is planned for the next box" {
  play(() => {
    is_weekly = each(true, false)
    scene = mysteries_on_board(if is_weekly { :every_visit } else { :every_second })
    for trip in 1..5 { cancel(scene, trip) }
    scene.drive(scene.first, :deliver)
    stranded = scene.service.pia.send(Server.board.show()).stranded.map(it => it.job.id)
    expect stranded == scene.job_ids()[1..] and stranded.size == if is_weekly { 1 } else { 0 }
    expect scene.service.driver.open_tab("/van").texts(css(".next-box"))
      == ["No trip is planned for the next box."]
  })
}
