// How far a job has got, and the steps that move it.
import ./roles { Duty }

pub type Stage =
  | open
  | claimed(holder_id: Text)
  | prepared
  | loaded(trip_id: Text)
  | delivered(trip_id: Text)
  | withdrawn

// The trip that the job is on, or was delivered from.
pub fn Stage.trip(self) -> Text? {
  // The rule against loading onto a departed trip rests on this.
  claim if self is :loaded(id) | :delivered(id) { result == id } else { result is none }

  match self {
    :loaded(trip_id) | :delivered(trip_id) => trip_id
    else => none
  }
}

// Whether the depot still has to get the job onto a trip.
pub fn Stage.is_waiting(self) -> Bool { self is :open | :claimed(_) | :prepared }

// What someone can do to a job, apart from loading it, which needs a trip as well.
pub table Step | duty: Duty | label: Str {
  take_on      | :packing   | "Claim"
  prepare      | :packing   | "Mark prepared"
  release      | :packing   | "Release"
  unprepare    | :packing   | "Needs more work"
  unload       | :packing   | "Unload"
  deliver      | :driving   | "Confirm delivery"
  bring_back   | :driving   | "Bring back"
  undeliver    | :driving   | "Undo delivery"
  withdraw     | :driving   | "Withdraw"
  reopen       | :driving   | "Reopen"
}

// The stage that a step leads to, or none if it can't be taken from this one. `has_left` says
// whether the job's trip has departed.
pub fn Stage.after(self, step: Step, user_id: Str, has_left: Bool) -> Stage? {
  match (step, self) {
    (:take_on, :open) | (:unprepare, :prepared) => Stage.claimed(user_id)
    (:prepare, :claimed(_)) => Stage.prepared
    (:release, :claimed(_)) | (:reopen, :withdrawn) => Stage.open
    (:unload, :loaded(_)) if not has_left => Stage.prepared
    (:deliver, :loaded(trip_id)) if has_left => Stage.delivered(trip_id)
    (:bring_back, :loaded(_)) if has_left => Stage.prepared
    (:undeliver, :delivered(trip_id)) => Stage.loaded(trip_id)
    (:withdraw, _) if @is_waiting() => Stage.withdrawn
    else => none
  }
}
