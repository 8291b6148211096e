// Proves that nothing which depot staff are sent depends on a reader's name. Nothing calls this
// code. Add a case for each new export that they may use.
import calls { Seen }
import extra/data_table { Query }
import server/backend { Now, ServerZone, Tx, User }
import ../share/roles { Role }
import ../share/schedule { Departure }
import ../share/stage { Step }
import ./access
import ./account
import ./board
import ./jobs { SeenJob }
import ./ledger
import ./promises
import ./regulars
import ./state { ReaderName, State }
import ./stops
import ./trips
import ./van
import ./work

pub type Question =
  | board
  | round
  | story(id: Text)
  | ledger(Query)
  | standing_list
  | stops
  | timetable
  | me

pub type Action = take_step(Step) | load(Departure)

// Any one job's reader is given any name.
pub data Renaming { job_id: Text, name: ReaderName }

pub fn no_query_tells_the_depot(
  edit db: State,
  renaming: Renaming,
  user: User,
  now: Now,
  zone: ServerZone,
  question: Question,
) -> ProofOnly<Bool> fails nothing {
  claim result

  if user.role != Role.depot.rank { return proof_only(true) }
  match question {
    :board => ignores(edit db, renaming, it => board.show(user, it, now, zone))
    :round => ignores(edit db, renaming, it => van.round(user, it, now, zone))
    :story(id) => ignores(edit db, renaming, it => promises.story(user, it, now, zone, id))
    :ledger(query) => ignores(edit db, renaming, it => ledger.search(user, it, now, zone, query))
    :standing_list => standing_list_ignores(edit db, renaming, user, now, zone)
    :stops => ignores(edit db, renaming, it => stops.list(user, it, now, zone))
    :timetable => ignores(edit db, renaming, it => trips.timetable(user, it, now, zone))
    :me => ignores(edit db, renaming, it => account.me(user, it))
  }
}

// The proof above would be too large with this in it.
fn standing_list_ignores(
  edit db: State,
  renaming: Renaming,
  user: User,
  now: Now,
  zone: ServerZone,
) -> ProofOnly<Bool> {
  proved require user.role == Role.depot.rank
  claim result

  ignores(edit db, renaming, it => regulars.list(user, it, now, zone))
}

// Whatever the name, a step is refused in the same words, or saves the same rows.
pub fn no_step_tells_the_depot(
  edit db: State,
  renaming: Renaming,
  edit tx: Tx,
  zone: ServerZone,
  seen: Seen<SeenJob>,
  action: Action,
) -> ProofOnly<Bool> fails nothing {
  claim result

  // One proof of all of these would be too large.
  match action {
    :take_step(:deliver) => delivery_ignores(edit db, renaming, edit tx, seen)
    :take_step(:undeliver) => undo_ignores(edit db, renaming, edit tx, seen)
    :take_step(step) => step_ignores(edit db, renaming, edit tx, seen, step)
    :load(chosen) => load_ignores(edit db, renaming, edit tx, zone, seen, chosen)
  }
}

fn delivery_ignores(
  edit db: State,
  renaming: Renaming,
  edit tx: Tx,
  seen: Seen<SeenJob>,
) -> ProofOnly<Bool> {
  claim result

  acts_alike(
    edit db,
    renaming,
    edit tx,
    (world, its_tx) => work.take_step(edit world, edit its_tx, seen, :deliver),
  )
}

fn undo_ignores(
  edit db: State,
  renaming: Renaming,
  edit tx: Tx,
  seen: Seen<SeenJob>,
) -> ProofOnly<Bool> {
  claim result

  acts_alike(
    edit db,
    renaming,
    edit tx,
    (world, its_tx) => work.take_step(edit world, edit its_tx, seen, :undeliver),
  )
}

fn step_ignores(
  edit db: State,
  renaming: Renaming,
  edit tx: Tx,
  seen: Seen<SeenJob>,
  step: Step,
) -> ProofOnly<Bool> {
  proved require step is not :deliver | :undeliver
  claim result

  acts_alike(
    edit db,
    renaming,
    edit tx,
    (world, its_tx) => work.take_step(edit world, edit its_tx, seen, step),
  )
}

fn load_ignores(
  edit db: State,
  renaming: Renaming,
  edit tx: Tx,
  zone: ServerZone,
  seen: Seen<SeenJob>,
  chosen: Departure,
) -> ProofOnly<Bool> {
  claim result

  acts_alike(
    edit db,
    renaming,
    edit tx,
    (world, its_tx) => work.load(edit world, edit its_tx, zone, seen, chosen),
  )
}

fn acts_alike<E: Owned>(
  edit db: State,
  renaming: Renaming,
  edit tx: Tx,
  act: fn(edit State, edit Tx) fails E,
) -> ProofOnly<Bool> {
  var other = copy db, other_tx = copy tx

  // allow(lost-edit): The other world is only there to be compared.
  access.set_reader(edit other, renaming.job_id, renaming.name)
  first = outcome(() => act(edit db, edit tx))

  // allow(lost-edit): The other world is only there to be compared.
  second = outcome(() => act(edit other, edit other_tx))
  proof_only(identical(first, second) and identical(db, State { ..other, readers: db.readers }))
}

// A refusal could give a name away too, so it's caught and compared.
type Outcome<T, E> = replied(T) | refused(E)

fn outcome<T, E>(ask: fn() -> T fails E) -> Outcome<T, E> {
  :replied(ask() catch refusal { return :refused(refusal) })
}

fn ignores<T: Owned, E: Owned>(
  edit db: State,
  renaming: Renaming,
  ask: fn(State) -> T fails E,
) -> ProofOnly<Bool> {
  before = outcome(() => ask(db))
  access.set_reader(edit db, renaming.job_id, renaming.name)
  after = outcome(() => ask(db))
  proof_only(identical(before, after))
}
