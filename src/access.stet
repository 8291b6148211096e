// Who may see and do what. Everyone who is signed in works for the same service and sees the same
// rows, so what differs is which duties they have.
import calls
import server/backend { Tx }
import ../share/roles
import ../share/roles { Duty }
import ./state { State, Stop, Trip }

pub fn permit(tx: Tx, duty: Duty) {
  if not roles.has_duty(tx.role, duty) { fail calls.forbidden(duty.refusal) }
}

pub fn stop(db: State, id: Str) -> Stop {
  db.stops.get(id) else fail calls.not_found("That stop has been removed.")
}

pub fn trip(db: State, id: Str) -> Trip {
  db.trips.get(id) else fail calls.not_found("That trip has been canceled.")
}
