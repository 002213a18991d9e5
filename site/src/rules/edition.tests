import ./example { example, meetings, mothers_meeting, supplies, youth_meeting }
import ./people { Group }
import ./plan { Activity, Block, Estimate, Kind, Marks, Name, Percent, Plan, Total }
import ./samples { pages_of, total_named, with_fevers }

fn edition_of(plan: Plan) -> Text { number(pages_of(plan)) }

test "the edition changes with the boxes' meanings, and not with their sizes" {
  expect edition_of(with_fevers(500)) == edition_of(example)
  var plan = example
  plan.remove_total(total_named("Fever in adults").id)
  expect edition_of(plan) != edition_of(example)
}

test "the edition changes when a name passes to another activity, or to another sex" {
  var swapped = example
  swapped.move_activity(youth_meeting, meetings, before: mothers_meeting)
  expect edition_of(swapped) != edition_of(example)

  var for_boys = example
  for_girls = total_named("Iron for adolescent girls")
  expect for_boys.put_total(Total {
    ..for_girls,
    group: Group { ..for_girls.group, sexes: :only(:male) },
  })

  expect edition_of(for_boys) != edition_of(example)
}

test "the edition changes when a mark comes to stand for something else" {
  var plan = example
  plan.put_block(Block { ..try example.block(supplies), kind: :visits })
  expect edition_of(plan) != edition_of(example)
}

type Pick = Int where 0 <= it < 100

type Edit =
  | rename_block(Pick, Name)
  | change_kind(Pick, Kind)
  | shift_block(Pick)
  | rename_activity(Pick, Name)
  | move_activity(Pick, block: Pick, before: Pick)
  | expect_marks(Pick, Marks)
  | regroup_total(Pick, Group)
  | change_spare_room(Percent)

// Two editions agree by chance once in a million, so the test keeps well short of that many.
type Edits = List<Edit> where it.size <= 4

fn picked<T: Copy>(items: [T], pick: Pick) -> T { items[pick % items.size] }

fn edited(plan: Plan, change: Edit) -> Plan {
  var next = plan
  match change {
    :rename_block(pick, name) => next.put_block(Block { ..picked(plan.blocks, pick), name })
    :change_kind(pick, kind) => next.put_block(Block { ..picked(plan.blocks, pick), kind })
    :shift_block(pick) => next.shift_block(picked(plan.blocks, pick).id, 1)
    :rename_activity(pick, name) =>
      _ = next.put_activity(Activity { ..picked(plan.activities, pick), name })
    :move_activity(pick, block, before) => next.move_activity(
      picked(plan.activities, pick).id,
      picked(plan.blocks, block).id,
      before: picked(plan.activities, before).id,
    )
    :expect_marks(pick, marks) => _ = next.put_activity(Activity {
      ..picked(plan.activities, pick),
      workload: [Estimate { marks }],
    })
    :regroup_total(pick, group) => _ = next.put_total(Total { ..picked(plan.totals, pick), group })
    :change_spare_room(percent) => next.spare_room = percent
  }

  next
}

// All that the paper tells a worker about which marks go in a box.
data Meaning { heading: Text, kind: Kind, row: Text, group: Group, name: Text }

fn meanings_on_paper(plan: Plan) -> List<Meaning> {
  pages_of(plan).flat_map(page => page).flat_map(placed => placed.strip.slots.map(slot => Meaning {
    heading: placed.block.name,
    kind: placed.block.kind,
    row: placed.activity.name,
    group: slot.need.box.group,
    name: slot.need.box.name,
  }))
}

test "an edit changes the edition just if the paper then says something else of a box" (
  edits: Edits,
) {
  var plan = example
  for change in edits {
    next = edited(plan, change)
    expect (edition_of(next) == edition_of(plan))
      == (meanings_on_paper(next) == meanings_on_paper(plan))
    plan = next
  }
}
