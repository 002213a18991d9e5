// Which part of the plan is being worked on.

pub table Step | label: Str {
  totals       | "Totals"
  blocks       | "Blocks"
  checks       | "Checks"
}

pub var current = Step.totals

pub fn go_to(step: Step) { @current = step }
