// The forms for a promise. Their screen fetches the stops, since a form may open with no signal.
import editing { Draft }
import icons { Icon }
import widgets/toasts
import ../../share/frequency { Frequency }
import ../../src/jobs { SeenJob }
import ../../src/promises { PromiseDetails }
import ../../src/stops { ListedStop }
import ./dates
import ./form_dialog { CancelOrSave, FormDialog, form_id }
import ./layout { Field }

pub view NewPromiseDialog(stop_id: Str, all_stops: List<ListedStop>, on.close) {
  var draft = Draft<PromiseDetails>.blank().preset((edit new) => new.stop_id.set(stop_id))

  <FormDialog label="New promise" on.close={on.close()}>
    <form
      id={form_id}
      edits={edit @draft}
      key={stop_id}
      on.submit={
        _ = await Server.promises.record(form)
        toasts.show("The depot has your promise.", kind: :success)
        await on.close()
      }
    >
      <h2>"New promise"</h2>
      <PromiseFields promise={edit @draft} all_stops={all_stops} on.close={on.close()}/>
    </form>
  </FormDialog>
}

pub view EditPromiseDialog(
  job: SeenJob,
  details: PromiseDetails,
  all_stops: List<ListedStop>,
  on.close,
) {
  var draft = Draft.of(details)

  <FormDialog label="Edit promise" on.close={on.close()}>
    <form
      id={form_id}
      edits={edit @draft}
      key={job.id}
      on.submit={
        await Server.promises.update(job.id, form)
        await on.close()
      }
    >
      <h2>"Edit promise"</h2>
      if details.frequency.is_standing() {
        <p class="muted">
          "How often is for the whole promise. The rest is for this job, and not for any other that's already been made."
        </p>
      }
      if job.stage is :prepared {
        <p class="muted">
          "If you change more than who it's for or how often, the depot will prepare it again."
        </p>
      }
      <PromiseFields promise={edit @draft} all_stops={all_stops} on.close={on.close()}/>
    </form>
  </FormDialog>
}

view PromiseFields(edit promise: Draft<PromiseDetails>, all_stops: List<ListedStop>, on.close) {
  <Field
    label="What did you promise?"
    value={edit @promise.title}
    placeholder="A box of large-print mysteries"
    required
    autofocus
  />
  <label>
    "Stop"
    <select value={edit @promise.stop_id} required>
      <option value="">"Choose a stop…"</option>
      for stop in all_stops { <option value={stop.id}>{stop.name}</option> }
    </select>
  </label>
  if all_stops.first_where(it => it.id == @promise.stop_id.text()) is some(stop) {
    <NextVisit stop={stop}/>
  }
  <label>
    "Who is it for?"
    <input value={edit @promise.reader} autocomplete="off"/>
    <small>"Optional. Depot staff don't see this."</small>
  </label>
  <label>
    "How often?"
    <select value={edit @promise.frequency}>
      for choice in Frequency.all key choice { <option value={choice}>{choice.label}</option> }
    </select>
  </label>
  <label>"Note for the depot" <textarea value={edit @promise.note}></textarea></label>
  <CancelOrSave on.cancel={on.close()}/>
}

// This lets the driver tell the reader when to expect it.
view NextVisit(stop: ListedStop) {
  if stop.next_visit is some(date) {
    <p class="alert primary" role="status">
      <Icon name={icons.calendar_check}/>
      "The next trip to {stop.name} is on {dates.day(date)}."
    </p>
  } else {
    <p class="alert warning" role="status">
      <Icon name={icons.map_pin_off}/>
      "No trip to {stop.name} is planned yet, so this will be stranded."
    </p>
  }
}
