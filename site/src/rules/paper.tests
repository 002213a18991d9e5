import ./example {
  blank, example, fever, health_centre, home_visits, iron, meetings, mothers_meeting, supplies,
  youth_meeting,
}
import ./people { Ages, Group }
import ./plan { Estimate, Kind, Marks, Name, Office, Percent, Total }
import ./samples { total_named }

fn pages_of(plan: Plan) -> List<List<PlacedStrip>> { pages(plan, tally.boxes(plan)) }

fn edition_of(plan: Plan) -> Text { edition(pages_of(plan)) }

fn with_fevers(marks: Marks) -> Plan {
  var plan = example
  expect plan.put_activity(Activity {
    id: fever,
    name: "Fever",
    block: home_visits,
    workload: [Estimate { marks }],
  })

  plan
}

test "the example fits on one page, with a heading for each block" {
  [page] = pages_of(example) else panic("not one page")
  expect page.filter(placed => placed.has_heading).map(placed => placed.activity.name)
    == ["Diarrhoea", "Mothers’ meeting", "ORS packet"]
}

test "a block that runs over has its heading again" {
  found = pages_of(with_fevers(1000))
  expect found.size == 2
  expect found.all(page => page[0].has_heading)
}

test "every box is printed once, in order, with room for its marks" (
  marks: Marks,
  spare: Percent,
  groups: List<Group>,
) {
  var plan = with_fevers(marks)
  plan.spare_room = spare
  for at, group in groups {
    expect plan.put_total(Total {
      id: 100 + at,
      office: health_centre,
      name: "More",
      activities: [fever, iron],
      group,
    })
  }

  printed = pages_of(plan).flat_map(page => page.map(placed => placed.strip))
  expect printed.flat_map(strip => strip.slots.map(slot => slot.need.box)) == tally.boxes(plan)
  for strip in printed {
    for slot in strip.slots {
      expect slot.columns * strip.lines * 5 * 100 >= slot.need.expected * (100 + spare)
    }
  }
}

// The claims compare boxes that follow each other, so this looks for a band's boxes anywhere.
test "boxes of one activity and age are side by side on one strip" (groups: List<Group>) {
  var plan = example
  for at, group in groups {
    expect plan.put_total(Total {
      id: 100 + at,
      office: health_centre,
      name: "More",
      activities: [fever, iron],
      group,
    })
  }

  laid_out = pages_of(plan).flatten().map(placed => placed.strip.slots.map(slot => slot.need.box))
  runs = laid_out.flat_map(
    boxes => boxes.chunks_by(box => (box.activity, box.group.ages)).map(run => copy run[0])
  )
  expect Set.of(runs.map(box => (box.activity, box.group.ages))).size == runs.size
}

type Years = Int where 0 <= it <= 24
data Sample { marks: Marks, years: Years, is_supplied: Bool }
type Samples = List<Sample> where it.size <= 8

// Each row has a band of three boxes for each of its years, so that some are higher than a page.
fn plan_of(samples: [Sample]) -> Plan {
  var plan = blank
  plan.put_office(Office { id: 1, name: "Clinic" })
  for id, sample in samples {
    block = if sample.is_supplied { supplies } else { home_visits }
    workload = [Estimate { marks: sample.marks }]
    expect plan.put_activity(Activity { id, name: "Row {id}", block, workload })
    for year in 0..sample.years {
      group = Group {
        ages: Ages { from: year * 12, until: sample.years * 12 },
        sexes: :only(if year == 0 { :female } else { :male }),
      }

      expect plan.put_total(Total {
        id: id * 100 + year,
        office: 1,
        name: "Total",
        activities: [id],
        group,
      })
    }
  }

  plan
}

// How many strips each page gets, when whole rows are put on paper one at a time.
fn plain_pages(printed: [PlacedStrip]) -> List<Int> {
  var counts = List<Int>(), left = 0, block = -1
  for whole in printed.chunks_by(placed => placed.activity.id) {
    heights = whole.map(placed => 14 + 8 * placed.strip.lines)
    if whole[0].block.id != block { left -= 10 }
    block = whole[0].block.id
    if heights.sum() > left { left = 0 }
    for height in heights {
      if height > left {
        counts.push(0)
        left = 230
      }

      counts[counts.size - 1] += 1
      left -= height
    }
  }

  counts
}

test "pages break as they do when whole rows are put on paper one at a time" (samples: Samples) {
  plan = plan_of(samples)
  expect pages_of(plan).map(page => Int(page.size))
    == plain_pages(place_strips(plan, tally.boxes(plan)))
}

test "the edition changes with the boxes' meanings, and not with their sizes" {
  expect edition_of(with_fevers(500)) == edition_of(example)
  var plan = example
  plan.remove_total(total_named("Fever in adults").id)
  expect edition_of(plan) != edition_of(example)
}

test "the edition changes when a name passes to another activity, or to another sex" {
  var swapped = example
  swapped.move_activity(youth_meeting, meetings, before: mothers_meeting)
  expect edition_of(swapped) != edition_of(example)

  var for_boys = example
  for_girls = total_named("Iron for adolescent girls")
  expect for_boys.put_total(Total {
    ..for_girls,
    group: Group { ..for_girls.group, sexes: :only(:male) },
  })

  expect edition_of(for_boys) != edition_of(example)
}

test "the edition changes when a mark comes to stand for something else" {
  var plan = example
  plan.put_block(Block { ..try example.block(supplies), kind: :visits })
  expect edition_of(plan) != edition_of(example)
}

type Pick = Int where 0 <= it < 100

type Edit =
  | rename_block(Pick, Name)
  | change_kind(Pick, Kind)
  | shift_block(Pick)
  | rename_activity(Pick, Name)
  | move_activity(Pick, block: Pick, before: Pick)
  | expect_marks(Pick, Marks)
  | regroup_total(Pick, Group)
  | change_spare_room(Percent)

// Two editions agree by chance once in a million, so the test keeps well short of that many.
type Edits = List<Edit> where it.size <= 4

fn picked<T: Copy>(items: [T], pick: Pick) -> T { items[pick % items.size] }

fn edited(plan: Plan, change: Edit) -> Plan {
  var next = plan
  match change {
    :rename_block(pick, name) => next.put_block(Block { ..picked(plan.blocks, pick), name })
    :change_kind(pick, kind) => next.put_block(Block { ..picked(plan.blocks, pick), kind })
    :shift_block(pick) => next.shift_block(picked(plan.blocks, pick).id, 1)
    :rename_activity(pick, name) =>
      _ = next.put_activity(Activity { ..picked(plan.activities, pick), name })
    :move_activity(pick, block, before) => next.move_activity(
      picked(plan.activities, pick).id,
      picked(plan.blocks, block).id,
      before: picked(plan.activities, before).id,
    )
    :expect_marks(pick, marks) => _ = next.put_activity(Activity {
      ..picked(plan.activities, pick),
      workload: [Estimate { marks }],
    })
    :regroup_total(pick, group) => _ = next.put_total(Total { ..picked(plan.totals, pick), group })
    :change_spare_room(percent) => next.spare_room = percent
  }

  next
}

// All that the paper tells a worker about which marks go in a box.
data Meaning { heading: Text, kind: Kind, row: Text, group: Group, name: Text }

fn meanings_on_paper(plan: Plan) -> List<Meaning> {
  pages_of(plan).flat_map(page => page).flat_map(placed => placed.strip.slots.map(slot => Meaning {
    heading: placed.block.name,
    kind: placed.block.kind,
    row: placed.activity.name,
    group: slot.need.box.group,
    name: slot.need.box.name,
  }))
}

test "an edit changes the edition just if the paper then says something else of a box" (
  edits: Edits,
) {
  var plan = example
  for change in edits {
    next = edited(plan, change)
    expect (edition_of(next) == edition_of(plan))
      == (meanings_on_paper(next) == meanings_on_paper(plan))
    plan = next
  }
}
