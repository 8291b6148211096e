// The driver's screen: each trip's stops in order, with what to hand over at each.
import calls
import icons { Icon }
import locale
import time { Date }
import widgets/dialog
import ../../src/account
import ../../src/manifests { Manifest, RouteStop }
import ../../src/stops
import ../../src/van
import ./dates { DateStamp }
import ./job_buttons { TripAbove }
import ./job_row { JobRow, Wait }
import ./layout { Shell }
import ./promise_form { NewPromiseDialog }

view VanScreen() at "/van" in Shell {
  live me = await Server.account.me()
  live round = await Server.van.round()
  live all_stops = await Server.stops.list()
  live may_drive = @me.duties.has(:driving)

  // The stop that a promise is being recorded for, or "" if the form has to ask.
  var promising_at: Text? = none

  <title>"Van"</title>
  <header>
    <hgroup><h1>"On the van"</h1><p>{locale.date(@round.today, :full)}</p></hgroup>
    if @may_drive {
      <button on.click={@promising_at = ""}><Icon name={icons.plus}/>"Record a promise"</button>
    }
  </header>
  for manifest in @round.manifests key manifest.listed.trip.id {
    <article class="card trip-card">
      <TripHeader manifest={manifest} today={@round.today} may_drive={@may_drive}/>
      for stop in manifest.stops {
        <StopCargo
          stop={stop}
          trip_above={as_trip_above(manifest, stop)}
          may_promise={@may_drive and manifest.listed.status is :departed}
          on.promise={@promising_at = stop.id}
        />
      }
    </article>
  }
  if not @round.manifests.any(it => it.listed.status is :coming) {
    <p class="empty">"No more trips are planned."</p>
  }
  if @promising_at is some(stop_id) {
    <NewPromiseDialog stop_id={stop_id} all_stops={@all_stops} on.close={@promising_at = none}/>
  }
}

view TripHeader(manifest: Manifest, today: Date, may_drive: Bool) {
  live listed = manifest.listed
  live plan = @listed.trip.plan
  live decision = calls.deciding_on(@listed.trip)

  action depart() {
    skip if running

    // The screen may change while the question is open, but the question doesn't.
    counted = manifest.stops.flat_map(stop => stop.at_depot.map(it => it.job.id))
    detail =
      "{cost_of_leaving(manifest.stops)} Nothing more can be loaded, and this can't be undone."
    if await dialog.confirm(
      "Has {@plan.name} left?",
      detail: detail,
      accept: "Yes, it has left",
      decline: "Not yet",
    ) {
      await Server.van.depart(@decision.seen, counted)
    }
  }

  <header>
    <DateStamp date={@plan.date}/>
    <hgroup>
      <h2>"{@plan.name}, {dates.leaving(@plan.date, @plan.time, today)}"</h2>
      <p class="summary">
        match @listed.status {
          :coming => "{@listed.on_board} on board, {count_left_behind(manifest.stops)} still at the depot"
          :lapsed => <span class="warning">"Nobody marked this trip departed. Did it go?"</span>
          :departed => "Departed · {@listed.delivered} delivered, {@listed.on_board} to go"
        }
      </p>
    </hgroup>
    if may_drive and @listed.status is not :departed and @plan.date <= today {
      <button class="primary depart" on.click={depart()}>
        <Icon name={icons.bus}/>"Mark departed"
      </button>
    }
  </header>
}

fn count_left_behind(route: [RouteStop]) -> Int { route.sum(stop => stop.at_depot.size) }

fn cost_of_leaving(route: [RouteStop]) -> Text {
  left_behind = count_left_behind(route)
  if left_behind == 0 { return "No job is waiting for this trip." }
  waits = route.filter(stop => not stop.at_depot.is_empty()).map(stop => {
    match stop.visits.extra_days() {
      some(days) => "{stop.name} will wait {days.with_noun("more day", "more days")}."
      none => "{stop.name} has no later trip."
    }
  })

  "{left_behind.with_noun("job isn't", "jobs aren't")} on board. {waits.join(" ")}"
}

fn as_trip_above(manifest: Manifest, stop: RouteStop) -> TripAbove {
  match (manifest.listed.status, stop.visits.next) {
    (:coming, some(departure)) => :taking_jobs(departure)
    else => :not_taking_jobs
  }
}

view StopCargo(stop: RouteStop, trip_above: TripAbove, may_promise: Bool, on.promise) {
  <div class="route-stop">
    <span class="stop-number"></span>
    <div class="grow"><h3>{stop.name}</h3><small>{stop.place}</small></div>
    if may_promise {
      <button class="ghost" aria-label="Record a promise at {stop.name}" on.click={on.promise()}>
        <Icon name={icons.plus}/>"Promise"
      </button>
    }
  </div>
  <ul class="jobs" aria-label="Jobs for {stop.name}" tabindex="-1">
    for listed in stop.cargo key listed.job.id { <JobRow listed={listed} shows_stop={false}/> }
    for listed in stop.at_depot key listed.job.id {
      <JobRow listed={listed} shows_stop={false} trip_above={trip_above}>
        <Wait visits={stop.visits}/>
      </JobRow>
    }
    if stop.cargo.is_empty() and stop.at_depot.is_empty() {
      <li class="job muted">"Nothing to hand over."</li>
    }
  </ul>
}
