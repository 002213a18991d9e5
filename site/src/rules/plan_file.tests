import ./example { example }
import ./people { Group }
import ./plan { Activity, Block, Counting, Estimate, Name, Total }

// Each text that differs from this one in a single place, where `from` has become `to`.
fn with_one_changed(text: Str, from: Str, to: Str) -> List<Text> {
  pieces = text.split_text(from).list()
  expect pieces.size > 1
  List.filled_by(
    pieces.size - 1,
    at => "{pieces[..at + 1].join(from)}{to}{pieces[at + 1..].join(from)}",
  )
}

test "a plan is refused if any one key is misspelt, or any one object has a key too many" {
  (from, to) = each((`":`, `x":`), (`":`, ` ":`), (`{`, `{"extra":null,`), (`}`, `,"extra":[]}`))
  for damaged in with_one_changed(write(example), from, to) { expect read(damaged) is none }
  for damaged in with_one_changed(json.encode(example), from, to) {
    expect read_kept(damaged) is none
  }
}

test "whatever the page saves opens as the same plan" (
  block: Block,
  is_on_sheet: Bool,
  estimate: Estimate,
  name: Name,
  group: Group,
  counting: Counting,
) {
  var plan = example
  plan.put_block(block)
  home = if is_on_sheet { some(block.id) } else { none }
  expect plan.put_activity(Activity {
    id: 1 << 47,
    name: "Cough",
    block: home,
    workload: [estimate],
  })

  expect plan.put_total(Total { id: 50, office: 1, name, activities: [1 << 47], group, counting })
  expect read(write(plan)) == plan
  expect read_kept(json.encode(plan)) == plan
}

test "a key that's left out takes its default, if it has one" {
  expect read(`{"format": "village-tally-plan", "plan": {}}`) == Plan()
  kept = read_kept(`{"activities": [{"id": 1, "name": "Cough"}]}`) else panic("it was refused")
  expect kept.activities == [Activity { id: 1, name: "Cough" }]
  expect read_kept(`{"activities": [{"id": 1}]}`) is none
}
