// The kinds of people, and the work that each may do. A role is saved as its rank (`user.role`).

// The gap is for roles that are added later, since a saved rank can't change its meaning.
pub table Role | rank: Int | title: Str {
  depot        | 0         | "Depot staff"
  driver       | 1         | "Driver"
  coordinator  | 5         | "Coordinator"
}

pub table Duty | refusal: Str {
  packing      | "Only depot staff or a coordinator can do that."
  driving      | "Only a driver or a coordinator can do that."
  planning     | "Only a coordinator can do that."
}

pub fn with_rank(rank: Int) -> Role {
  if rank >= Role.coordinator.rank { return :coordinator }
  if rank >= Role.driver.rank { :driver } else { :depot }
}

table Role.has(self, duty: Duty) -> Bool {
  :coordinator | _        => true
  :driver      | :driving => true
  :depot       | :packing => true
  _            | _        => false
}

pub fn has_duty(rank: Int, duty: Duty) -> Bool {
  // The store's rules and the mutations both call this, so only these would notice a slip in it.
  claim if rank == Role.depot.rank { result == (duty is :packing) }
  claim if rank == Role.driver.rank { result == (duty is :driving) }
  claim if rank == Role.coordinator.rank { result }

  with_rank(rank).has(duty)
}
