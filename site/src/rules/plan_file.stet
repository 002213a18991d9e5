// A plan as a file, to keep or to pass to another coordinator.
import json { Json }
import unicode
import ./plan { Plan }

const format_name = "village-tally-plan"

// Every field of a plan has a default, so without `format` any JSON would open as an empty plan.
data PlanFile { format: Text, plan: Plan }
PlanFile is Json { is_saved = true }

pub fn write(plan: Plan) -> Text { json.encode(PlanFile { format: format_name, plan }) }

pub fn read(text: Str) -> Plan? {
  file = try decode<PlanFile>(text)
  if file.format == format_name and not repeats_a_name(file.plan) { file.plan } else { none }
}

// The plan that the browser keeps has to pass the same check as a file.
pub fn read_kept(text: Str) -> Plan? {
  kept = try decode<Plan>(text)
  if repeats_a_name(kept) { none } else { kept }
}

// A misspelt key mustn't be skipped, or its field would quietly take its default.
fn decode<T: Json + Owned>(text: Str) -> T? {
  some(json.decode_strict<T>(text)) catch _ { none }
}

// The forms once let in names that only look alike, so a plan with those opens, and the checks
// report them.
fn repeats_a_name(plan: Plan) -> Bool {
  Set.of(plan.activities.map(it => unicode.name_key(it.name))).size < plan.activities.size
}
