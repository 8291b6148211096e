// How far a job has got.

pub type Stage =
  | open
  | claimed(holder_id: Text)
  | prepared
  | loaded(trip_id: Text)
  | delivered(trip_id: Text)
  | withdrawn

// The trip that the job is on, or was delivered from.
pub fn Stage.trip(self) -> Text? {
  match self {
    :loaded(trip_id) | :delivered(trip_id) => trip_id
    else => none
  }
}

// Whether the depot still has to get the job onto a trip.
pub fn Stage.is_waiting(self) -> Bool { self is :open | :claimed(_) | :prepared }
