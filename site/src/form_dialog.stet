// The dialog that goes round a form. package.stet lets no other file draw one.
import widgets/dialog

pub view FormDialog(label: Str, on.close, children: view()) {
  <dialog.Dialog aria-label={label} on.close={on.close()}>children()</dialog.Dialog>
}
