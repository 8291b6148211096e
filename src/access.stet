// Who may see and do what. Everyone who is signed in works for the same service and sees the same
// rows, so what differs is which duties they have.
import calls
import server/backend { Tx }
import ../share/roles
import ../share/roles { Duty }

pub fn permit(tx: Tx, duty: Duty) {
  if not roles.has_duty(tx.role, duty) { fail calls.forbidden(duty.refusal) }
}
