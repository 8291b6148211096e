// The timetable. Everyone can read it, and coordinators change it.
import calls
import icons { Icon }
import time { Date }
import widgets/dialog
import ../../src/account
import ../../src/trips { ListedTrip }
import ./dates { DateStamp }
import ./layout { Shell }
import ./stretch_form { CancelStretchDialog }
import ./trip_form { TripDialog }

view TripsScreen() at "/trips" in Shell {
  live me = await Server.account.me()
  live timetable = await Server.trips.timetable()
  live may_plan = @me.duties.has(:planning)
  var is_adding = false
  var is_canceling = false

  <title>"Trips"</title>
  <header>
    <hgroup><h1>"Trips"</h1><p>"Every deadline comes from this timetable."</p></hgroup>
    if @may_plan {
      <div class="row">
        <button on.click={@is_canceling = true}>
          <Icon name={icons.calendar_x}/>"Cancel trips"
        </button>
        <button class="primary" on.click={@is_adding = true}>
          <Icon name={icons.plus}/>"Add a trip"
        </button>
      </div>
    }
  </header>
  if @timetable.at_depot.is_empty() {
    <p class="empty">"No trips are planned, so any job that's waiting is stranded."</p>
  }
  <ul class="list" id="planned" tabindex="-1">
    for listed in @timetable.at_depot key listed.trip.id {
      <TripRow listed={listed} today={@timetable.today} may_change={@may_plan}/>
    }
  </ul>
  if not @timetable.departed.is_empty() {
    <section>
      <h2>"Recently departed"</h2>
      <ul class="list" id="departed">
        for listed in @timetable.departed key listed.trip.id {
          <TripRow listed={listed} today={@timetable.today} may_change={false}/>
        }
      </ul>
    </section>
  }
  if @is_adding { <TripDialog on.close={@is_adding = false}/> }
  if @is_canceling { <CancelStretchDialog on.close={@is_canceling = false}/> }
}

view TripRow(listed: ListedTrip, today: Date, may_change: Bool) {
  live plan = listed.trip.plan

  <li>
    <DateStamp date={@plan.date}/>
    <div>
      <strong>{@plan.name}</strong>
      <span class="muted when">" {dates.leaving(@plan.date, @plan.time, today)}"</span>
      <small class="route">{listed.stop_names.join(" → ")}</small>
    </div>
    if listed.status is :lapsed { <span class="badge warning">"Never marked departed"</span> }
    if listed.on_board > 0 {
      <span class="badge primary">"{listed.on_board} on board"</span>
    }
    if listed.delivered > 0 {
      <span class="badge success">"{listed.delivered} delivered"</span>
    }
    if may_change { <TripButtons listed={listed}/> }
  </li>
}

view TripButtons(listed: ListedTrip) {
  live decision = calls.deciding_on(listed.trip)
  live label = "{listed.trip.plan.name} on {dates.day(listed.trip.plan.date)}"
  var is_editing = false

  action cancel() {
    skip if running

    is_sure = await dialog.confirm(
      "Cancel {@label}?",
      detail: "Its villages will wait for their next trip, and any jobs on board go back to the depot.",
      accept: "Cancel the trip",
      decline: "Keep it",
      is_destructive: true,
    )
    if is_sure { await Server.trips.cancel(@decision.seen) }
  }

  <span class="row">
    <button class="ghost icon" aria-label="Edit {@label}" on.click={@is_editing = true}>
      <Icon name={icons.pencil}/>
    </button>
    <button class="ghost icon" aria-label="Cancel {@label}" on.click={cancel()}>
      <Icon name={icons.trash_2}/>
    </button>
  </span>
  if @is_editing {
    <TripDialog trip={copy listed.trip} on_board={listed.on_board} on.close={@is_editing = false}/>
  }
}
