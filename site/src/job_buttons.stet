// The buttons that move a job along. The server says which steps this person may take.
import calls
import icons { Icon }
import widgets/menus
import widgets/toasts
import ../../share/schedule { Departure }
import ../../share/stage { Step }
import ../../src/jobs { ListedJob }
import ../../src/work
import ./dates

// A step forward gets a button, and the rest go in a menu.
fn is_forward(step: Step) -> Bool { step is :take_on | :prepare | :deliver }

// A trip that a job is listed under on Van, though it isn't on board.
pub type TripAbove = taking_jobs(Departure) | not_taking_jobs

// Load is for the trip above if that's taking jobs, or else for the job's deadline. Whichever of
// its next two visits that leaves are in the menu.
pub view JobButtons(listed: ListedJob, trip_above: TripAbove? = none) {
  live decision = calls.deciding_on(listed.job)
  live title = listed.job.promise.title
  live other_steps = listed.steps.filter(step => not is_forward(step))
  live load_trip = if trip_above is some(:taking_jobs(trip)) { trip } else { listed.visits.next }
  live other_trips = [listed.visits.next, listed.visits.following]
    .filter_map(visit => visit)
    .filter(visit => visit != @load_trip)

  fn load(departure: Departure) {
    news = "“{@title}” is on board for {dates.day_of_trip(departure, listed.shared_days)}."
    await Server.work.load(@decision.seen, departure)
    toasts.show(news, kind: :success)
  }

  <span class="job-buttons">
    for step in listed.steps.filter(is_forward) key step {
      <button
        aria-label="{step.label}: {@title}"
        on.click={await Server.work.take_step(@decision.seen, step)}
      >
        {step.label}
      </button>
    }
    if listed.may_load and @load_trip is some(trip) {
      <button class="primary" aria-label="Load: {@title}" on.click={await load(trip)}>
        "Load for {dates.of_trip(trip, listed.shared_days)}"
      </button>
    }
    if not @other_steps.is_empty() {
      <menus.Menu class="ghost icon" aria-label="More: {@title}">
        view label() { <Icon name={icons.ellipsis}/> }
        for trip in @other_trips if listed.may_load key trip.trip_id {
          <menus.MenuItem on.click={await load(trip)}>
            "Load for {dates.of_trip(trip, listed.shared_days)} instead"
          </menus.MenuItem>
        }
        for step in @other_steps key step {
          <menus.MenuItem on.click={await Server.work.take_step(@decision.seen, step)}>
            {step.label}
          </menus.MenuItem>
        }
      </menus.Menu>
    }
  </span>
}
