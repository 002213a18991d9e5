import ./age_groups
import ./example { example, health_centre }
import ./people { Group }
import ./plan { Activity, Block, Counting, Estimate, Name, Total }
import ./samples { fever_cases, with_table }
import ./tables { Columns, Table }
import ./wording { Ending }

// Each text that differs from this one in a single place, where `from` has become `to`.
fn with_one_changed(text: Str, from: Str, to: Str) -> List<Text> {
  pieces = text.split_text(from).list()
  expect pieces.size > 1
  List.filled_by(
    pieces.size - 1,
    at => "{pieces[..at + 1].join(from)}{to}{pieces[at + 1..].join(from)}",
  )
}

test "a plan is refused if any one key is misspelt, or any one object has a key too many" {
  (from, to) = each((`":`, `x":`), (`":`, ` ":`), (`{`, `{"extra":null,`), (`}`, `,"extra":[]}`))
  plan = with_table(fever_cases())
  for damaged in with_one_changed(write(plan), from, to) { expect read(damaged) is none }
  for damaged in with_one_changed(json.encode(plan), from, to) { expect read_kept(damaged) is none }
}

test "whatever the page saves opens as the same plan" (
  block: Block,
  is_on_sheet: Bool,
  estimate: Estimate,
  name: Name,
  group: Group,
  counting: Counting,
) {
  var plan = example
  plan.put_block(block)
  home = if is_on_sheet { some(block.id) } else { none }
  expect plan.put_activity(Activity {
    id: 1 << 47,
    name: "Cough",
    block: home,
    workload: [estimate],
  })

  expect plan.put_total(Total {
    id: 50,
    office: health_centre,
    name,
    activities: [1 << 47],
    group,
    counting,
  })

  expect read(write(plan)) == plan
  expect read_kept(json.encode(plan)) == plan
}

test "a key that's left out takes its default, if it has one" {
  expect read(`{"format": "village-tally-plan", "plan": {}}`) == Plan()
  kept = read_kept(`{"activities": [{"id": 1, "name": "Cough"}]}`) else panic("it was refused")
  expect kept.activities == [Activity { id: 1, name: "Cough" }]
  expect read_kept(`{"activities": [{"id": 1}]}`) is none
}

test "a table opens as it was typed" (
  ending: Ending,
  columns: Columns,
  with_totals: Bool,
  counting: Counting,
) {
  groups = age_groups.read("5+ ,\n under 5,", ending)
  plan = with_table(Table { ..fever_cases(), groups, columns, with_totals, counting })
  expect read(write(plan)) == plan
  expect read_kept(json.encode(plan)) == plan
}

test "a table that breaks the rules makes the plan unreadable" {
  (right, wrong) = each(
    ("5-14", "4-14"),
    ("5-14", "6-14"),
    ("5-14", "5-14 days"),
    ("0-4, 5-14, 15+", ","),
    ("0-4, 5-14, 15+", "0,1,2,3,4,5,6,7,8,9,10,11,12,13,14,15,16,17,18,19,20"),
    ("includes", "stops"),
    ("female_male", "male_other"),
    (`"id":50,"office":3`, `"id":50,"office":9`),
    (`"Fever cases"`, `""`),
    (`"Fever cases","activities":[22]`, `"Fever cases","activities":[]`),
    (`"Fever cases","activities":[22]`, `"Fever cases","activities":[22,9]`),
  )
  plan = with_table(fever_cases())
  expect read(write(plan).replace(right, wrong)) is none
  expect read_kept(json.encode(plan).replace(right, wrong)) is none
}
