// Which part of the plan is being worked on.
import ./spotlight

pub table Step | label: Str {
  totals       | "Totals"
  blocks       | "Blocks"
  bands        | "Age bands"
  checks       | "Checks"
  practice     | "Practice"
}

pub var current = Step.totals

pub fn go_to(step: Step) {
  // A row that disappears never hears the pointer leave it.
  spotlight.point_at(none)
  @current = step
}
