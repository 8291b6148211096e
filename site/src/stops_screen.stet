// The villages, and how well the timetable serves each.
import calls
import icons { Icon }
import extra/data_table { DataTable }
import widgets/dialog
import ../../src/account
import ../../src/stops { ListedStop, SeenStop }
import ./dates
import ./layout { Shell }
import ./stop_form { EditStopDialog, NewStopDialog }

const days_drawn = 56

live columns = [
  data_table.column("name", "Village", cell_class: "wrap", also_shows: ["place"]),
  data_table.column("jobs_waiting", "Jobs waiting"),
  data_table.column("next_visit", "Next visit"),
  data_table.column("extra_days", "Wait if missed"),
  data_table.column("visit_line", "Next eight weeks", has_data: false),
  data_table.actions_column("Actions", width: 104),
]

view StopsScreen() at "/stops" in Shell {
  live me = await Server.account.me()
  live all_stops = await Server.stops.list()
  live may_plan = @me.duties.has(:planning)
  live table = data_table.table(@all_stops, stop => stop.id, @columns, default_sort: "name")
  var is_adding = false
  var edited_id: Text? = none

  <title>"Stops"</title>
  <header>
    <hgroup>
      <h1>"Stops"</h1>
      <p>"When each village next sees the van, and how long until the time after."</p>
    </hgroup>
    if @may_plan {
      <button class="primary" on.click={@is_adding = true}>
        <Icon name={icons.plus}/>"Add a stop"
      </button>
    }
  </header>
  <DataTable table={@table} label="Stops" empty="No stops have been added yet.">
    view cell(stop, field) {
      match field {
        "name" => <div class="village">
          <strong class="stop-name">{stop.name}</strong><small>{stop.place}</small>
        </div>
        "jobs_waiting" => "{stop.jobs_waiting}"
        "next_visit" => <NextVisit stop={stop}/>
        "extra_days" => "{wait_text(stop)}"
        "visit_line" => <VisitLine days_to_visits={stop.days_to_visits}/>
        else => if @may_plan {
          <StopButtons stop={stop} on.edit={@edited_id = stop.id}/>
        }
      }
    }
  </DataTable>
  if @is_adding { <NewStopDialog on.close={@is_adding = false}/> }
  if @all_stops.first_where(it => @edited_id == it.id) is some(stop) {
    <EditStopDialog stop={stop} on.close={@edited_id = none}/>
  }
}

fn wait_text(stop: ListedStop) -> Text {
  if stop.extra_days is some(days) { return "+{dates.days(days)}" }
  if stop.next_visit is none { "–" } else { "No later trip" }
}

view NextVisit(stop: ListedStop) {
  if stop.next_visit is some(date) {
    {dates.day(date)}
  } else {
    <span class="badge" class.danger={stop.jobs_waiting > 0}>"None planned"</span>
  }
}

// A line that starts today, with a tick for each week and a dot for each visit.
view VisitLine(days_to_visits: List<Int>) {
  live drawn = days_to_visits.filter(days => days <= days_drawn)

  <span class="visit-line" role="img" aria-label={@drawn.size.with_noun("visit", "visits")}>
    for i, days in @drawn key i {
      <span style.inset-inline-start="{days.clamp(0, days_drawn) * 100 / days_drawn}%"></span>
    }
  </span>
}

view StopButtons(stop: ListedStop, on.edit) {
  live decision = calls.deciding_on(SeenStop { id: stop.id, name: stop.name })

  if not stop.is_used {
    <button
      class="ghost icon"
      aria-label="Remove {stop.name}"
      on.click={
        if await dialog.confirm("Remove {stop.name}?", accept: "Remove", is_destructive: true) {
          await Server.stops.remove(@decision.seen)
        }
      }
    >
      <Icon name={icons.trash_2}/>
    </button>
  }
  <button class="ghost icon" aria-label="Edit {stop.name}" on.click={on.edit()}>
    <Icon name={icons.pencil}/>
  </button>
}
