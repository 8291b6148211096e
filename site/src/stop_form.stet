// The forms for a stop.
import editing { Draft }
import ../../src/stops { ListedStop, StopDetails }
import ./form_dialog { CancelOrSave, FormDialog, form_id }
import ./layout { Field }

pub view NewStopDialog(on.close) {
  var draft = Draft<StopDetails>.blank()

  <FormDialog label="New stop" on.close={on.close()}>
    <form
      id={form_id}
      edits={edit @draft}
      key={1}
      on.submit={
        _ = await Server.stops.add(form)
        await on.close()
      }
    >
      <h2>"New stop"</h2>
      <StopFields stop={edit @draft} on.close={on.close()}/>
    </form>
  </FormDialog>
}

pub view EditStopDialog(stop: ListedStop, on.close) {
  var draft = Draft.of(StopDetails { name: stop.name, place: stop.place })

  <FormDialog label="Edit stop" on.close={on.close()}>
    <form
      id={form_id}
      edits={edit @draft}
      key={stop.id}
      on.submit={
        await Server.stops.update(stop.id, form)
        await on.close()
      }
    >
      <h2>"Edit stop"</h2>
      <StopFields stop={edit @draft} on.close={on.close()}/>
    </form>
  </FormDialog>
}

view StopFields(edit stop: Draft<StopDetails>, on.close) {
  <Field label="Village" value={edit @stop.name} required autofocus/>
  <Field
    label="Where the van parks"
    value={edit @stop.place}
    placeholder="Outside the village hall"
  />
  <CancelOrSave on.cancel={on.close()}/>
}
