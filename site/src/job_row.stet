// A job in a list.
import icons { Icon }
import ../../share/frequency { Frequency }
import ../../share/schedule { Visits }
import ../../src/jobs { ListedJob }
import ../../src/standing_outlook { Outlook }
import ./dates
import ./job_buttons { JobButtons, TripAbove }

// The children go between the job's description and its stage.
pub view JobRow(
  listed: ListedJob,
  shows_stop: Bool = true,
  trip_above: TripAbove? = none,
  children: view(),
) {
  <li class="job" tabindex="-1">
    <div class="job-text">
      <a class="job-title" href="/promises/{listed.job.id}">{listed.job.promise.title}</a>
      <small>
        if shows_stop { <b>{listed.stop_name}</b> " · " }
        if not listed.reader.is_empty() { "for {listed.reader} · " }
        "promised {dates.short(listed.promised_on)}"
        if listed.times_missed > 0 {
          " · "
          <span class="danger missed">
            "missed {listed.times_missed.with_noun("trip", "trips")}"
          </span>
        }
      </small>
      <HowOften frequency={listed.frequency}/>
      if not listed.job.promise.note.is_empty() {
        <small class="job-note">{listed.job.promise.note}</small>
      }
      if listed.next_box is some(outlook) { <NextBox outlook={outlook}/> }
    </div>
    children()
    <span class="job-stage">
      // Under a trip that the job isn't on, "On board" would mislead.
      if trip_above is not none and listed.ride?.departure is some(other) {
        <span class="status warning">
          "On another trip, {dates.of_trip(other, listed.shared_days)}"
        </span>
      } else {
        <StageBadge listed={listed}/>
      }
    </span>
    <JobButtons listed={listed} trip_above={trip_above}/>
  </li>
}

// A promise for once isn't marked.
pub view HowOften(frequency: Frequency) {
  if frequency.is_standing() {
    <small class="frequency"><Icon name={icons.repeat}/>{frequency.label}</small>
  }
}

// What the driver can tell the reader.
pub view NextBox(outlook: Outlook) {
  <strong class="next-box" class.danger={outlook is :no_trip}>
    match outlook {
      :expected(date) => "The next box is expected on {dates.day(date)}."
      :no_trip => "No trip is planned for the next box."
      :paused => "This promise is paused."
    }
  </strong>
}

pub view StageBadge(listed: ListedJob) {
  match listed.job.stage {
    :open => <span class="status">"Unclaimed"</span>
    :claimed(_) if listed.is_mine => <span class="status warning">"You have it"</span>
    :claimed(_) => <span class="status warning">"{listed.holder else ""} has it"</span>
    :prepared => <span class="status primary">"Prepared"</span>
    :loaded(_) => <span class="status success">"On board"</span>
    :delivered(_) => <span class="badge success">"Delivered"</span>
    :withdrawn => <span class="badge">"Withdrawn"</span>
  }
}

// A wait of this many days fills the bar, so that bars can be compared from one trip to another.
const full_bar_days = 42

const long_wait_days = 21

// What missing the next visit would cost the village.
pub view Wait(visits: Visits) {
  if visits.extra_days() is some(days) and visits.following is some(following) {
    <span class="wait" class.long={days >= long_wait_days}>
      <span>
        <b>"+{dates.days(days)}"</b>
        " if missed, to {dates.short(following.date)}"
      </span>
      <span class="wait-bar">
        <span style.width="{days.clamp(0, full_bar_days) * 100 / full_bar_days}%"></span>
      </span>
    </span>
  } else if visits.next is not none {
    <span class="wait endless">
      <span><b>"Stranded"</b> " if missed"</span>
      <span class="wait-bar"><span></span></span>
    </span>
  }
}
