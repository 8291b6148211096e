// The form that cancels the trips for a stretch of days.
import calls { Seen }
import locale
import widgets/dialog
import widgets/toasts
import ../../src/stretches { Preview }
import ../../src/trips { Plan }
import ./dates
import ./form_dialog { FormDialog, form_id }
import ./layout { Field }

pub view CancelStretchDialog(on.close) {
  <FormDialog label="Cancel trips" on.close={on.close()}>
    <form
      id={form_id}
      on.submit={
        preview = await Server.stretches.preview(form)
        lines = preview.shown.trips.map(trip => line_for(trip.plan))
        is_sure = await dialog.confirm(
          "Cancel {lines.size.with_noun("trip", "trips")}?",
          detail: "{cost_of_canceling(preview)}\n\n{lines.join("\n")}",
          accept: if lines.size == 1 { "Cancel the trip" } else { "Cancel the trips" },
          decline: if lines.size == 1 { "Keep it" } else { "Keep them" },
          is_destructive: true,
        )
        if is_sure {
          // allow(unchecked-edit): the preview isn't live, so it's just what the question listed.
          count = await Server.stretches.cancel(Seen.of(preview.shown))
          toasts.show("{count.with_noun("trip was", "trips were")} canceled.", kind: :success)
          await on.close()
        }
      }
    >
      <h2>"Cancel trips"</h2>
      <p class="muted">"Both days are included. You'll see the trips before any is canceled."</p>
      <Field label="First day" type="date" name="first_day" required autofocus/>
      <Field label="Last day" type="date" name="last_day" required/>
      <footer>
        <button type="button" on.click={on.close()}>"Close"</button>
        <button class="primary">"Show the trips"</button>
      </footer>
    </form>
  </FormDialog>
}

fn cost_of_canceling(preview: Preview) -> Text {
  going_back = match preview.on_board {
    0 => Text("No job is on board.")
    else => "{preview.on_board.with_noun("job", "jobs")} on board will go back to the depot."
  }

  if preview.unserved.is_empty() { return going_back }
  "{going_back} {locale.list(preview.unserved)} will have no coming trip."
}

fn line_for(plan: Plan) -> Text { "• {dates.day_and_time(plan.date, plan.time)}: {plan.name}" }
