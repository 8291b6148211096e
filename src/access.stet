// Who may see and do what. Everyone who is signed in works for the same service and sees the same
// rows, apart from readers' names. What differs is which duties they have.
import calls
import server/backend { Tx, User }
import server/private_rows
import server/private_rows { Private }
import server/store
import ../share/roles
import ../share/roles { Duty }
import ../share/stage { Step }
import ./state { Job, ReaderName, State, Stop, Trip }

pub fn permit(tx: Tx, duty: Duty) {
  if not roles.has_duty(tx.role, duty) { fail calls.forbidden(duty.refusal) }
}

pub fn stop(db: State, id: Str) -> Stop {
  db.stops.get(id) else fail calls.not_found("That stop has been removed.")
}

pub fn trip(db: State, id: Str) -> Trip {
  db.trips.get(id) else fail calls.not_found("That trip has been canceled.")
}

pub fn job(db: State, id: Str) -> Job {
  db.jobs.get(id) else fail calls.not_found("There's no such promise.")
}

// Readers' names belong to those who work on the van, and not to one of them.
const van_crew = "van"

// The readers' names that one person may see, which for depot staff is none of them.
pub type Readers { names: read store.Table<Text, Private<ReaderName>>? }

pub fn readers(db: State, user: User) -> Readers {
  claim if user.role == roles.Role.depot.rank { result.names is none }

  if not roles.has_duty(user.role, :driving) { return Readers { names: none } }
  Readers { names: db.readers }
}

// Returns who asked for a job. It's "" if that wasn't recorded, or if the person may not know.
pub fn Readers.name(self, job_id: Str) -> ReaderName {
  claim if @names is none { result == "" }

  stored = @names?.get(job_id) else return ""
  stored.read(private_rows.read_as(van_crew)) else ""
}

pub fn set_reader(edit db: State, job_id: Str, name: ReaderName) {
  db.readers.put(job_id, Private(van_crew, name))
}

// This moves the name without looking at it.
pub fn copy_reader(edit db: State, from_id: Str, to_id: Str) {
  if db.readers.get(from_id) is some(stored) { db.readers.put(to_id, stored) }
}

// Only its holder may prepare or release a claimed job, or a coordinator if they're away.
pub fn may_step(user_id: Str, rank: Int, job: Job, step: Step) -> Bool {
  needs_holder = step is :prepare | :release and not roles.has_duty(rank, :planning)
  roles.has_duty(rank, step.duty) and (not needs_holder or job.stage == :claimed(user_id))
}
