// Chooses each action of a long run. To add a kind, give it a row in `Kind` and an arm in `draw`.
import random
import ../share/stage { Step }
import ./model { Action, Model, Person, Village, day_of }

// With every kind of action, few promises get beyond their first job. So the `standing` mix keeps
// to four promises at two villages, whose trips are soon.
pub type Mix = everything | standing

// Each mix draws a kind in proportion to its weight there. Steps forward are the likeliest, so that
// jobs get as far as being delivered.
table Kind       | in_everything: Int | in_standing: Int {
  add_trip       | 3                  | 4
  replan         | 2                  | 0
  cancel         | 1                  | 0
  cancel_days    | 1                  | 1
  cancel_or_move | 0                  | 1
  depart_any     | 2                  | 1
  depart_next    | 0                  | 4
  ask            | 2                  | 2
  answer         | 2                  | 2
  promise        | 3                  | 0
  move_promise   | 1                  | 0
  set_frequency  | 1                  | 2
  take_on        | 3                  | 4
  prepare        | 3                  | 4
  load_on_any    | 4                  | 0
  load_on_next   | 0                  | 4
  deliver        | 1                  | 4
  release        | 1                  | 0
  unprepare      | 1                  | 0
  unload         | 1                  | 0
  bring_back     | 1                  | 0
  undeliver      | 1                  | 1
  withdraw       | 1                  | 0
  reopen         | 1                  | 0
  any_step       | 0                  | 3
  stand_down     | 1                  | 0
}

// Most actions that are drawn blindly are refused, so this usually looks for one that isn't.
pub fn choose(edit rng: random.Rng, model: Model, mix: Mix) -> (Person, Action) {
  tickets = Kind.all.flat_map(kind => {
    List.filled(if mix is :everything { kind.in_everything } else { kind.in_standing }, kind)
  })

  (kind, tries) = (one_of(edit rng, tickets), if rng.below(4) == 0 { 0 } else { 60 })
  for _ in 0..tries {
    (who, action) = (one_of(edit rng, Person.all), draw(edit rng, model, mix, kind))
    if model.accepts(who, action) { return (who, action) }
  }

  (one_of(edit rng, Person.all), draw(edit rng, model, mix, kind))
}

fn one_of<T: Copy>(edit rng: random.Rng, choices: [T]) -> T { choices[rng.below(choices.size)] }

// What a new or changed trip or promise is given.
data Details { village: Village, hour: Int, route: List<Village>, visits_apart: Int }

fn draw_details(edit rng: random.Rng, model: Model, mix: Mix) -> Details {
  match mix {
    :everything => Details {
      village: one_of(edit rng, Village.all),
      hour: model.hour - 12 + rng.below(72),
      route: List.filled_by(rng.below(4), _ => one_of(edit rng, Village.all)),
      visits_apart: max(rng.below(8) - 3, 0),
    }
    :standing => {
      both: List<Village> = [:ashby, :brook]
      village = one_of(edit rng, both)
      Details {
        village,
        hour: model.hour + rng.below(14),
        route: if rng.below(3) == 0 { [village] } else { both },
        visits_apart: rng.below(4),
      }
    }
  }
}

// A kind that has no trip or job to act on gives way to the one that makes them.
fn possible_kind(model: Model, mix: Mix, wanted: Kind, village: Village) -> Kind {
  if wanted is :ask | :answer and unmarked_on_van(model).is_empty() {
    return possible_kind(model, mix, :add_trip, village)
  }

  match (mix, wanted) {
    (_, :cancel_days | :ask | :answer) => wanted
    (:everything, _) if wanted is :add_trip or model.trips.is_empty() => :add_trip
    (:everything, _) if model.jobs.is_empty() => :promise
    (:standing, _) if model.visits_apart.size < 4 => :promise
    (:standing, _) if model.visits(village).is_empty() => :add_trip
    else => wanted
  }
}

fn unmarked_on_van(model: Model) -> List<Int> {
  model.on_the_van().filter(trip => model.is_planned(trip))
}

fn draw(edit rng: random.Rng, model: Model, mix: Mix, wanted: Kind) -> Action {
  Details { village, hour, route, visits_apart } = draw_details(edit rng, model, mix)
  kind = possible_kind(model, mix, wanted, village)

  // A kind that's possible doesn't use either of these unless there's one to draw.
  (job, trip) = (rng.below(max(model.jobs.size, 1)), rng.below(max(model.trips.size, 1)))
  match kind {
    :add_trip => :add_trip(hour, route)
    :replan => :replan(trip, hour, route)
    :cancel => :cancel(trip)
    :cancel_days => {
      first = day_of(model.hour) - 3 + rng.below(7)
      :cancel_days(first, first - 1 + rng.below(4))
    }
    :cancel_or_move => if job % 2 == 0 { :cancel(trip) } else { :move_promise(job, village) }
    :depart_any => :depart(trip)
    :depart_next => :depart(model.visits(village).first() else trip)
    :ask => :ask(one_of(edit rng, unmarked_on_van(model)))
    :answer => :answer(one_of(edit rng, unmarked_on_van(model)))
    :promise => :promise(village, visits_apart)
    :move_promise => :move_promise(job, village)
    :set_frequency => :set_frequency(job, rng.below(5))
    :load_on_any => :load(job, trip)
    :load_on_next => :load(job, model.visits(model.jobs[job].village).first() else trip)

    // These have the names of their steps.
    :take_on | :prepare | :deliver | :release | :unprepare | :unload | :bring_back | :undeliver
      | :withdraw | :reopen => :step(job, kind.name)
    :any_step => :step(job, one_of(edit rng, Step.all).name)
    :stand_down => :stand_down(one_of(edit rng, Person.all), rng.below(2) == 0)
  }
}
