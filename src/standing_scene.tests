// A standing promise for scenes to start from, and the steps that take it through the weeks.
import extra/data_table { Query }
import server/scenarios { move_clock }
import ../share/frequency { Frequency }
import ../share/stage { Step }
import ./board
import ./ledger
import ./promises { PromiseDetails }
import ./service { Service, march, open_service }
import ./trips { SeenTrip }

// Trips visit Ashby at 10:00 on March 1, 8, 15, 22 and 29. Mysteries is on board the first, which
// has departed.
pub data StandingScene { service: Service, trips: List<SeenTrip>, first: Text }

pub fn mysteries_on_board(how_often: Frequency) -> StandingScene {
  service = open_service()
  trips = [1, 8, 15, 22, 29].map(day => service.add_trip(day, ["Ashby"]))
  first = service.driver.send(Server.promises.record(PromiseDetails {
    stop_id: service.stop_id("Ashby"),
    title: "Mysteries",
    note: "Large print",
    reader: "Mrs. Pryce",
    frequency: how_often,
  }))

  service.prepare(first)
  service.pia.send(service.loading(first, trips[0]))
  service.depart(trips[0])
  StandingScene { service, trips, first }
}

pub fn StandingScene.drive(self, id: Str, step: Step) {
  @service.driver.send(@service.stepping(id, step))
}

// Every job's id, oldest first.
pub fn StandingScene.job_ids(self) -> List<Text> {
  @service.pia.send(Server.ledger.search(Query { sort: "promised" })).rows.map(it => it.id)
}

// The job's under this day on the depot's board, unclaimed and with no misses.
pub fn StandingScene.is_fresh(self, id: Str, day: Int) -> Bool {
  deadlines = @service.pia.send(Server.board.show()).deadlines
  deadlines.any(deadline => {
    deadline.listed.trip.plan.date == march(day)
      and deadline.waiting.any(
        it => it.job.id == id and it.job.stage is :open and it.times_missed == 0
      )
  })
}

// Lets a week go by, and marks that day's trip departed at about 09:00.
pub fn StandingScene.next_week(self, trip: Int) {
  move_clock(168h)
  @service.depart(@trips[trip])
}

// The same, with this job on board, which is then delivered.
pub fn StandingScene.deliver_next_week(self, id: Str, trip: Int) {
  if @service.job(id).job.stage is :open { @service.prepare(id) }
  @service.pia.send(@service.loading(id, @trips[trip]))
  @next_week(trip)
  @drive(id, :deliver)
}
