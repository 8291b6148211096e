// The dialog that goes round a form. package.stet lets no other file draw one.
import form_state
import widgets/dialog

// Give the form this id, by which the dialog knows whether it has unsaved changes.
pub const form_id = "dialog-form"

// Escape and a tap outside are easy to do by accident, so they ask before anything is lost.
// `has_other_typing` is for text that's no part of the form's draft.
pub view FormDialog(label: Str, has_other_typing: Bool = false, on.close, children: view()) {
  action dismiss() {
    skip if running

    if has_other_typing or form_state.is_dirty(form_id) {
      is_sure = await dialog.confirm(
        "Discard what you typed?",
        accept: "Discard",
        decline: "Keep editing",
        is_destructive: true,
      )
      if not is_sure { return }
    }

    await on.close()
  }

  <dialog.Dialog aria-label={label} on.close={dismiss()}>children()</dialog.Dialog>
}

// A form's last row. Cancel is no accident, so it doesn't ask.
pub view CancelOrSave(on.cancel) {
  <footer>
    <button type="button" on.click={on.cancel()}>"Cancel"</button>
    <button class="primary">"Save"</button>
  </footer>
}
