import ./example { blank, example, fever, health_centre, home_visits, iron, supplies }
import ./people { Ages, Group }
import ./plan { Activity, Estimate, Marks, Office, Percent, Total }
import ./samples { pages_of, with_fevers }

test "the example fits on one page, with a heading for each block" {
  [page] = pages_of(example) else panic("not one page")
  expect page.filter(placed => placed.has_heading).map(placed => placed.activity.name)
    == ["Diarrhoea", "Mothers’ meeting", "ORS packet"]
}

test "a block that runs over has its heading again" {
  found = pages_of(with_fevers(1000))
  expect found.size == 2
  expect found.all(page => page[0].has_heading)
}

test "every box is printed once, in order, with room for its marks" (
  marks: Marks,
  spare: Percent,
  groups: List<Group>,
) {
  var plan = with_fevers(marks)
  plan.spare_room = spare
  for at, group in groups {
    expect plan.put_total(Total {
      id: 100 + at,
      office: health_centre,
      name: "More",
      activities: [fever, iron],
      group,
    })
  }

  printed = pages_of(plan).flat_map(page => page.map(placed => placed.strip))
  expect printed.flat_map(strip => strip.slots.map(slot => slot.need.box)) == tally.boxes(plan)
  for strip in printed {
    for slot in strip.slots {
      expect slot.columns * strip.lines * 5 * 100 >= slot.need.expected * (100 + spare)
    }
  }
}

// The claims compare boxes that follow each other, so this looks for a band's boxes anywhere.
test "boxes of one activity and age are side by side on one strip" (groups: List<Group>) {
  var plan = example
  for at, group in groups {
    expect plan.put_total(Total {
      id: 100 + at,
      office: health_centre,
      name: "More",
      activities: [fever, iron],
      group,
    })
  }

  laid_out = pages_of(plan).flatten().map(placed => placed.strip.slots.map(slot => slot.need.box))
  runs = laid_out.flat_map(
    boxes => boxes.chunks_by(box => (box.activity, box.group.ages)).map(run => copy run[0])
  )
  expect Set.of(runs.map(box => (box.activity, box.group.ages))).size == runs.size
}

type Years = Int where 0 <= it <= 24
data Sample { marks: Marks, years: Years, is_supplied: Bool }
type Samples = List<Sample> where it.size <= 8

// Each row has a band of three boxes for each of its years, so that some are higher than a page.
fn plan_of(samples: [Sample]) -> Plan {
  var plan = blank
  plan.put_office(Office { id: 1, name: "Clinic" })
  for id, sample in samples {
    block = if sample.is_supplied { supplies } else { home_visits }
    workload = [Estimate { marks: sample.marks }]
    expect plan.put_activity(Activity { id, name: "Row {id}", block, workload })
    for year in 0..sample.years {
      group = Group {
        ages: Ages { from: year * 12, until: sample.years * 12 },
        sexes: :only(if year == 0 { :female } else { :male }),
      }

      expect plan.put_total(Total {
        id: id * 100 + year,
        office: 1,
        name: "Total",
        activities: [id],
        group,
      })
    }
  }

  plan
}

// How many strips each page gets, when whole rows are put on paper one at a time.
fn plain_pages(printed: [PlacedStrip]) -> List<Int> {
  var counts = List<Int>(), left = 0, block = -1
  for whole in printed.chunks_by(placed => placed.activity.id) {
    heights = whole.map(placed => 14 + 8 * placed.strip.lines)
    if whole[0].block.id != block { left -= 10 }
    block = whole[0].block.id
    if heights.sum() > left { left = 0 }
    for height in heights {
      if height > left {
        counts.push(0)
        left = 230
      }

      counts[counts.size - 1] += 1
      left -= height
    }
  }

  counts
}

test "pages break as they do when whole rows are put on paper one at a time" (samples: Samples) {
  plan = plan_of(samples)
  expect pages_of(plan).map(page => Int(page.size))
    == plain_pages(place_strips(plan, tally.boxes(plan)))
}
