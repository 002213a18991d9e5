import ./example { example }
import ./people { Group }
import ./plan { Estimate, Marks, Percent, Total }

fn pages_of(plan: Plan) -> List<List<Row>> { pages(plan, tally.boxes(plan)) }

fn edition_of(plan: Plan) -> Text { edition(plan, tally.boxes(plan)) }

fn with_fevers(marks: Marks) -> Plan {
  var plan = example
  expect plan.put_activity(Activity {
    id: 22,
    name: "Fever",
    block: 11,
    workload: [Estimate { marks }],
  })

  plan
}

test "the example fits on one page, with a heading for each block" {
  [page] = pages_of(example) else panic("not one page")
  expect page.filter(row => row.has_heading).map(row => row.activity.name)
    == ["Diarrhoea", "Mothers’ meeting", "ORS packet"]
}

test "a block that runs over has its heading again" {
  found = pages_of(with_fevers(1000))
  expect found.size == 2
  expect found.all(page => page[0].has_heading)
}

test "every box is printed once, in order, with room for its marks" (
  marks: Marks,
  spare: Percent,
  groups: List<Group>,
) {
  var plan = with_fevers(marks)
  plan.spare_room = spare
  for at, group in groups {
    expect plan.put_total(Total {
      id: 100 + at,
      office: 1,
      name: "More",
      activities: [22, 27],
      group,
    })
  }

  printed = pages_of(plan).flat_map(page => page.map(row => row.strip))
  expect printed.flat_map(strip => strip.slots.map(slot => slot.need.box)) == tally.boxes(plan)
  for strip in printed {
    for slot in strip.slots {
      expect slot.columns * strip.lines * 5 * 100 >= slot.need.expected * (100 + spare)
    }
  }
}

test "the edition changes with the boxes' meanings, and not with their sizes" {
  expect edition_of(with_fevers(500)) == edition_of(example)
  var plan = example
  plan.remove_total(41)
  expect edition_of(plan) != edition_of(example)
}

test "the edition changes when a name passes to another activity, or to another sex" {
  var swapped = example
  swapped.move_activity(25, 12, before: 24)
  expect edition_of(swapped) != edition_of(example)

  var for_boys = example
  iron = try example.total(38)
  expect for_boys.put_total(Total { ..iron, group: Group { ..iron.group, sexes: :only(:male) } })
  expect edition_of(for_boys) != edition_of(example)
}

test "the edition changes when a mark comes to stand for something else" {
  var plan = example
  plan.put_block(Block { ..try example.block(13), kind: :visits })
  expect edition_of(plan) != edition_of(example)
}
