// A job's status on Promises, as someone would tell the reader who asks about it.
import ./stage { Stage }

pub table JobStatus | label: Str     | tone: Literal {
  stranded          | "Stranded"     | "danger"
  waiting           | "At the depot" | "warning"
  on_board          | "On board"     | "hue-1"
  delivered         | "Delivered"    | "success"
  withdrawn         | "Withdrawn"    | "muted"
}

pub fn JobStatus.of_job(stage: Stage, has_deadline: Bool) -> JobStatus {
  match stage {
    :open | :claimed(_) | :prepared => if has_deadline { :waiting } else { :stranded }
    :loaded(_) => :on_board
    :delivered(_) => :delivered
    :withdrawn => :withdrawn
  }
}
