// How often a promise is to be kept. `visits` is how many visits apart its boxes are.

pub table Frequency | visits: Int? | label: Str {
  once              | none         | "Once"
  every_visit       | 1            | "Every visit"
  every_second      | 2            | "Every 2nd visit"
  every_third       | 3            | "Every 3rd visit"
  every_fourth      | 4            | "Every 4th visit"
}

pub fn Frequency.is_standing(self) -> Bool { self is not :once }
