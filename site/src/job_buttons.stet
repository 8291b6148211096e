// The buttons that move a job along. The server says which steps this person may take.
import calls
import icons { Icon }
import widgets/menus
import widgets/toasts
import ../../share/schedule { Departure }
import ../../share/stage { Step }
import ../../src/jobs { ListedJob }
import ../../src/work
import ./dates

// A step forward gets a button, and the rest go in a menu.
fn is_forward(step: Step) -> Bool { step is :take_on | :prepare | :deliver }

pub view JobButtons(listed: ListedJob) {
  live decision = calls.deciding_on(listed.job)
  live title = listed.job.promise.title
  live other_steps = listed.steps.filter(step => not is_forward(step))

  fn load(departure: Departure) {
    news = "“{@title}” is on board for {dates.day(departure.date)}."
    await Server.work.load(@decision.seen, departure)
    toasts.show(news, kind: :success)
  }

  <span class="job-buttons">
    for step in listed.steps.filter(is_forward) key step {
      <button
        aria-label="{step.label}: {@title}"
        on.click={await Server.work.take_step(@decision.seen, step)}
      >
        {step.label}
      </button>
    }
    if listed.may_load and listed.visits.next is some(next) {
      <button class="primary" aria-label="Load: {@title}" on.click={await load(next)}>
        "Load for {dates.short(next.date)}"
      </button>
    }
    if not @other_steps.is_empty() {
      <menus.Menu class="ghost icon" aria-label="More: {@title}">
        view label() { <Icon name={icons.ellipsis}/> }
        if listed.may_load and listed.visits.following is some(following) {
          <menus.MenuItem on.click={await load(following)}>
            "Load for {dates.short(following.date)} instead"
          </menus.MenuItem>
        }
        for step in @other_steps key step {
          <menus.MenuItem on.click={await Server.work.take_step(@decision.seen, step)}>
            {step.label}
          </menus.MenuItem>
        }
      </menus.Menu>
    }
  </span>
}
