// One promise: when it's due, and everything that has happened to it.
import icons { Icon }
import locale
import time { Date }
import ../../src/account
import ../../src/jobs { ListedJob }
import ../../src/promises { HistoryLine }
import ../../src/stops
import ./dates
import ./job_buttons { JobButtons }
import ./job_row { NextBox, StageBadge, Wait }
import ./layout { Shell }
import ./promise_form { EditPromiseDialog }

view PromiseScreen(id: Text) at "/promises/{id}" in Shell {
  live me = await Server.account.me()
  live story = await Server.promises.story(id)
  live all_stops = await Server.stops.list()
  live listed = @story.listed
  var is_editing = false

  <title>{@story.details.title}</title>
  <header>
    <hgroup>
      <h1>{@story.details.title}</h1>
      <p>"Promised at {@listed.stop_name} on {dates.day(@listed.promised_on)}"</p>
    </hgroup>
    if @me.duties.has(:driving) {
      <button class="ghost" on.click={@is_editing = true}><Icon name={icons.pencil}/>"Edit"</button>
    }
    <JobButtons listed={@listed}/>
  </header>
  if @story.id_before is not none or @story.id_after is not none {
    <div class="row">
      if @story.id_before is some(before) {
        <a class="button" href="/promises/{before}"><Icon name={icons.arrow_left}/>"Job before"</a>
      }
      if @story.id_after is some(after) {
        <a class="button" href="/promises/{after}">"Job after" <Icon name={icons.arrow_right}/></a>
      }
    </div>
  }
  <div class="columns">
    <Facts listed={@listed} today={@story.today}/>
    <div class="stack">
      <h2>"History"</h2>
      <ol class="history">
        for i, line in @story.history key i {
          <li>
            <span>{describe(line)}</span>
            <small>"{locale.date(line.date)} at {locale.time(line.time)}"</small>
          </li>
        }
      </ol>
    </div>
  </div>
  if @is_editing {
    <EditPromiseDialog
      job={@listed.job}
      details={@story.details}
      all_stops={@all_stops}
      on.close={@is_editing = false}
    />
  }
}

view Facts(listed: ListedJob, today: Date) {
  <dl class="card facts">
    <dt>"Stage"</dt>
    <dd><StageBadge listed={listed}/></dd>
    if listed.ride is some(ride) {
      <dt>"Trip"</dt>
      <dd>{dates.day_and_time(ride.departure.date, ride.departure.time)}</dd>
    }
    if listed.job.stage.is_waiting() {
      <dt>"Deadline"</dt>
      if listed.visits.next is some(next) {
        <dd><strong>"The van leaves {dates.leaving(next.date, next.time, today)}"</strong></dd>
        <dt>"Wait"</dt>
        <dd><Wait visits={listed.visits}/></dd>
      } else {
        <dd>
          <strong class="danger">"Stranded. No coming trip visits {listed.stop_name}."</strong>
        </dd>
      }
    }
    if listed.frequency.is_standing() {
      <dt>"How often"</dt>
      <dd>{listed.frequency.label}</dd>
    }
    if listed.next_box is some(outlook) {
      <dt>"Next"</dt>
      <dd><NextBox outlook={outlook}/></dd>
    }
    if not listed.reader.is_empty() {
      <dt>"For"</dt>
      <dd>{listed.reader}</dd>
    }
    if not listed.job.promise.note.is_empty() {
      <dt>"Note"</dt>
      <dd class="note">{listed.job.promise.note}</dd>
    }
  </dl>
}

fn describe(line: HistoryLine) -> Text {
  who = line.who
  match line.what {
    :promised => "{who} made the promise"
    :edited => "{who} changed the promise"
    :claimed => "{who} claimed it"
    :released => "{who} released it"
    :prepared => "{who} prepared it"
    :unprepared => "{who} took it back for more work"
    :loaded(date) => "{who} loaded it for {dates.day(date)}"
    :unloaded => "{who} unloaded it"
    :replanned => "{who} changed the timetable, which took it off its trip"
    :missed(date) => "The trip on {dates.day(date)} left without it"
    :delivered => "{who} delivered it"
    :undelivered => "{who} undid the delivery"
    :brought_back => "{who} brought it back undelivered"
    :withdrawn => "{who} withdrew the promise"
    :reopened => "{who} reopened the promise"
    :repeated => "It repeats an earlier job, and {who} made it due"
    :called_off => "{who} undid the delivery before it, which withdrew it for good"
    :frequency_set(chosen) => "{who} set it to {chosen.label.lower_ascii()}"
  }
}
