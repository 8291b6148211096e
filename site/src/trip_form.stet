// The form that adds a trip or changes one.
import calls
import editing { Draft }
import icons { Icon }
import text_search
import extra/sortable { Sortable }
import widgets/combobox { Combobox }
import ../../src/stops
import ../../src/trips { Plan, SeenTrip }
import ./form_dialog { CancelOrSave, FormDialog, form_id }
import ./layout { Field }

// A stop isn't part of the plan until it's picked, so saving would drop one that's only typed.
pub fn check_nothing_typed(typed_stop: Str) {
  claim succeeds == typed_stop.is_blank()

  if not typed_stop.is_blank() {
    fail calls.invalid("Pick this stop from the list, or clear it.", field: "typed_stop")
  }
}

// Edits `trip`, or adds one if there is none.
pub view TripDialog(trip: SeenTrip? = none, on_board: Int = 0, on.close) {
  live heading = if trip is none { "New trip" } else { "Edit trip" }
  var draft = Draft.of(copy trip?.plan)
  var typed_stop = ""

  <FormDialog label={@heading} has_other_typing={not @typed_stop.is_blank()} on.close={on.close()}>
    <form
      id={form_id}
      edits={edit @draft}
      key={trip?.id}
      on.submit={
        check_nothing_typed(@typed_stop)
        if trip is some(saved) {
          await Server.trips.update(saved.id, form)
        } else {
          _ = await Server.trips.add(form)
        }

        await on.close()
      }
    >
      <h2>{@heading}</h2>
      <Field label="Name" value={edit @draft.name} placeholder="Upper valley" required autofocus/>
      <div class="pair">
        <Field label="Date" type="date" value={edit @draft.date} required/>
        <Field label="Leaves the depot at" type="time" value={edit @draft.time} required/>
      </div>
      <RouteField route={edit @draft.stop_ids} typed_stop={edit @typed_stop}/>
      if trip is none { <RepeatFields/> }
      if on_board > 0 {
        <p class="muted">"If you drop a stop, the jobs loaded for it go back to the depot."</p>
      }
      <CancelOrSave on.cancel={on.close()}/>
    </form>
  </FormDialog>
}

view RepeatFields() {
  var repeats = false

  <label><input type="checkbox" role="switch" checked={edit @repeats}/>"Repeat this trip"</label>
  if @repeats {
    <div class="pair">
      <Field label="Weeks between trips" type="number" name="weeks_apart" value="2" required/>
      <Field label="Trips in all" type="number" name="count" value="4" required/>
    </div>
  }
}

view RouteField(edit route: Draft<List<Text>>, edit typed_stop: Text) {
  live all_stops = Server.stops.list()
  live names = Map.of(@all_stops else [], stop => (stop.id, stop.name))
  live chosen = @route.value() else []
  live offered = (@all_stops else []).filter(stop => {
    not @chosen.has(stop.id) and text_search.contains(stop.name, @typed_stop)
  })

  <fieldset class="stack" form-part={edit @route}>
    <legend>"Stops, in order"</legend>
    if not @chosen.is_empty() {
      <Sortable
        items={@chosen}
        id={id => id}
        name={id => @names.get(id) else ""}
        label="Route"
        on.move={
          var ids = copy @chosen
          value.apply(edit ids, id => id)
          @route.set(ids)
        }
      >
        view row(id) {
          name = @names.get(id) else "…"
          <span class="row grow">
            {name}
            <button
              type="button"
              class="ghost icon small end"
              aria-label="Drop {name}"
              on.click={@route.set(@chosen.filter(other => other != id))}
            >
              <Icon name={icons.x}/>
            </button>
          </span>
        }
      </Sortable>
    }
    <Combobox
      aria-label="Add a stop"
      name="typed_stop"
      placeholder="Add a stop…"
      text={@typed_stop}
      options={@offered}
      mode={:auto_highlight}
      no_options="No stop matches. Add it under Stops first."
      on.input={@typed_stop = value}
      on.pick={
        @route.set(@chosen + [value.id])
        @typed_stop = ""
      }
    >
      view row(stop) { {stop.name} }
    </Combobox>
  </fieldset>
}
