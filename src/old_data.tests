// Data that today's rules would refuse, as commit cf059c2 saved it in test/old_data:
// - The driver (dai) and one of the depot staff (omar) are both called "Dai".
// - "Pia" is disabled and still holds Plays, and another "Pia" (ann) has been invited.
// - The stops are "Ashby", "Ashby" followed by U+200B, and U+200B alone.
// - Two trips, on March 1 and 2, and a promise at the last of those stops are all called U+200B.
import calls { Edit }
import test_tabs { css }
import extra/data_table { Query }
import server/scenarios { TestClient, anonymous, checkpoint }
import ./account { mailed_code, signed_in }
import ./main { play_on }
import ./promises { PromiseDetails }
import ./service { Service, march, set_frequency }
import ./stops { StopDetails }
import ./trips { Plan }
import ./reset
import ./ledger
import ./people
import ./board
import ./regulars

with scenarios, test_tabs

const unseen = "\u{200b}"
const snapshot: [u8] = embed "../test/old_data/state.0"
const journal: [u8] = embed "../test/old_data/state.1"
const journal_end: [u8] = embed "../test/old_data/state.end"

fn play(scene: fn()) {
  play_on(
    [("data/state.0", snapshot), ("data/state.1", journal), ("data/state.end", journal_end)],
    scene,
  )
}

// A scene can't check a real password's hash, so each person chooses theirs again.
fn returning(login: Str) -> TestClient {
  since = checkpoint()
  anonymous().send(Server.reset.send_link("{login}@example.com"))
  anonymous().send(Server.reset.set_password(mailed_code(login, since), "a-password"))
  signed_in(login)
}

// Omar does Pia's part too.
fn reopened() -> Service {
  omar = returning("omar")
  Service { coordinator: returning("admin"), driver: returning("dai"), pia: omar, omar }
}

fn job_called(service: Service, title: Str) -> Text {
  entries = service.driver.send(Server.ledger.search(Query {})).rows
  entries.first_where(it => it.title == title)?.id else panic("no such job")
}

test "people who share a name sign in and work, and can restyle it or give it up" {
  play(() => {
    service = reopened()
    id = service.prepared("Maps", "Ashby")
    expect service.history(id).map(it => it.who) == ["Dai", "Dai", "Dai"]

    service.coordinator.send(Server.people.invite("Pia", "ann@example.com", :depot))
    _ = service.driver.send(Server.account.rename(Edit.of("Dai", "DAI")))
    _ = service.omar.send(Server.account.rename(Edit.of("Dai", "Omar")))
    expect service.omar.send(Server.account.rename(Edit.of("Omar", "Dai"))) fails e
      and e.field == "name"
  })
}

test "a coordinator can release a claim that was already stuck" {
  play(() => {
    service = reopened()
    plays = job_called(service, "Plays")
    expect service.job(plays).holder == "Pia"
    service.coordinator.send(service.stepping(plays, :release))
    service.omar.send(service.stepping(plays, :take_on))
  })
}

test "an invisible stop and a twin can be edited and renamed" {
  play(() => {
    service = reopened()
    for name in ["Ashby", "Ashby{unseen}", unseen] {
      was = StopDetails { name, place: "" }
      parking = Edit.of(was, StopDetails { ..was, place: "By the hall" })
      _ = service.coordinator.send(Server.stops.update(service.stop_id(name), parking))
    }

    tab = service.coordinator.open_tab("/stops")
    for (odd_name, name) in [("Ashby\u{200b}", "Brook"), (unseen, "Carr")] {
      tab.click(css("[aria-label='Edit {odd_name}']"))
      tab.type("Village", "Ashby")
      tab.click("Save")
      expect tab.count(css(".field-error")) == 1
      tab.type("Village", name)
      tab.click("Save")
    }

    expect tab.texts(css(".stop-name")) == ["Ashby", "Brook", "Carr"]
  })
}

test "an invisible trip and title can be worked on, and a delivered one's reader corrected" {
  play(() => {
    service = reopened()
    (id, timetable) = (job_called(service, unseen), service.timetable())
    trip = timetable.at_depot[0].trip
    service.prepare(id)
    service.omar.send(service.loading(id, trip))
    service.depart(trip)
    service.driver.send(service.stepping(id, :deliver))
    was = service.driver.send(Server.promises.story(id)).details
    now = PromiseDetails { ..was, reader: "Mr. Roy" }
    expect service.driver.send(Server.promises.update(id, Edit.of(was, now))) == now
  })
}

test "an invisible trip can be moved and renamed, and an invisible title reworded" {
  play(() => {
    service = reopened()
    trip = service.timetable().at_depot[1].trip
    moved = Plan { ..trip.plan, date: march(3) }
    for change in [Edit.of(trip.plan, moved), Edit.of(moved, Plan { ..moved, name: "Hills" })] {
      _ = service.coordinator.send(Server.trips.update(trip.id, change))
    }

    tab = service.driver.open_tab("/promises/{job_called(service, unseen)}")
    tab.click("Edit")
    tab.type("What did you promise?", "Odes")
    tab.click("Save")
    expect tab.texts(css("h1")) == ["Odes"]
  })
}

test "an invisible title doesn't stop a standing promise's next job" {
  play(() => {
    service = reopened()
    id = job_called(service, unseen)
    trip = service.timetable().at_depot[0].trip
    set_frequency(service.driver, id, :every_visit)
    service.prepare(id)
    service.omar.send(service.loading(id, trip))
    service.depart(trip)
    service.driver.send(service.stepping(id, :deliver))
    next = job_called(service, unseen)
    expect next != id and service.job(next).job.stage is :open
  })
}

// Each job on the board, as its page shows it.
fn board_in_words(service: Service) -> List<Text> {
  work = service.driver.send(Server.board.show())
  listed = work.deadlines.flat_map(it => it.waiting + it.on_board) + work.stranded
  listed.map(it => {
    tab = service.driver.open_tab("/promises/{it.job.id}")
    (tab.texts(css("h1")) + tab.texts(css("dd")) + tab.texts(css(".history span"))).join("; ")
  })
}

test "promises from before they could stand are for once, with the same board and histories" {
  play(() => {
    service = reopened()

    // This is what the last release showed.
    due = "The van leaves today at 10:00 AM; +1 day if missed, to Mar 2"
    expect board_in_words(service) == [
      "{unseen}; Unclaimed; {due}; Dai made the promise",
      "Plays; Pia has it; {due}; Dai made the promise; Pia claimed it",
    ]
    expect service.driver.send(Server.regulars.list()).is_empty()
  })
}
