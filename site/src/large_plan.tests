import test_tabs { css }
import ./rules/example { blank, home_visits, supplies }
import ./rules/paper
import ./rules/people { Ages, Group }
import ./rules/placing { PlacedStrip }
import ./rules/plan { Activity, Estimate, Office, Plan, Total }
import ./rules/tally
import ./rules/wording
import ./views/helpers { in_mm, open_plan, sums }

with test_tabs

// Twelve activities, up to the busiest that's allowed, each with a total for five years of age.
fn large_plan() -> Plan {
  var plan = blank
  plan.spare_room = 100
  plan.put_office(Office { id: 1, name: "State office" })
  for row in 0..12 {
    workload = [Estimate { marks: if row == 0 { 1000 } else { row * 9 } }]
    expect plan.put_activity(Activity {
      id: row,
      name: "Activity {row}",
      block: home_visits,
      workload,
    })

    for year in 0..5 {
      group = Group { ages: Ages { from: year * 12, until: year * 12 + 12 } }
      expect plan.put_total(Total {
        id: row * 5 + year,
        office: 1,
        name: "Total {row}.{year}",
        activities: [row],
        group,
      })
    }
  }

  plan
}

test "the last of an office's sixty totals can be reached" {
  tab = open_plan(large_plan())
  for _ in 0..3 { tab.scroll_by(css(".editor .pane-body"), 0.0, 5000.0) }
  expect sums(tab).last() == "M5"
}

test "on each of several printed pages, the boxes end above the footer" {
  tab = open_plan(large_plan())
  tab.set_printing(true)
  expect tab.count(css(".sheet .box")) == 72
  expect tab.count(css(".sheet")) > 1
  for number in 1..=tab.count(css(".sheet")) {
    page = tab.bounding_box(css(".sheet:nth-child({number})"))
    footer = tab.bounding_box(css(".sheet:nth-child({number}) footer"))
    expect tab.has_text(css(".sheet:nth-child({number}) footer"), "Page {number} of")
    expect footer.y + footer.height <= page.y + page.height + 0.5
    expect tab.bounding_boxes(css(".sheet:nth-child({number}) .box"))
      .all(box => box.y + box.height <= footer.y)
  }
}

// The proofs stop at `paper.pages`, so this checks that each page draws just what that returns.
test "each page has the headings, rows, labels and squares that were laid out for it" {
  var plan = large_plan()
  for row in 6..12 { plan.move_activity(row, supplies) }
  tab = open_plan(plan)
  tab.set_printing(true)
  boxes = tally.boxes(plan)
  laid_out = paper.pages(plan, boxes)
  expect tab.count(css(".sheet")) == laid_out.size
  for at, strips in laid_out {
    page = ".sheet:nth-child({at + 1})"
    expect tab.texts(css("{page} :is(h3, h4, .who b, .name)"))
      == strips.flat_map(placed => words_of(placed, boxes))
    expect tab.bounding_boxes(css("{page} svg"))
        .map(grid => (in_mm(grid.width).round(), in_mm(grid.height).round()))
      == strips.flat_map(
        placed => placed.strip.slots.map(
          slot => (F64(slot.columns * 8), F64(placed.strip.lines * 8))
        )
      )
  }
}

test "a page says how to mark a visit for two activities just if it has a block of visits" {
  var plan = large_plan()
  for row in 4..12 { plan.move_activity(row, supplies) }
  tab = open_plan(plan)
  pages = List.filled_by(tab.count(css(".sheet")), at => ".sheet:nth-child({at + 1})")
  has_visits = pages.map(page => tab.texts(css("{page} h3")).has("Home visits"))
  expect has_visits.count(it => it) > 1 and has_visits.has(false)
  expect pages.map(page => tab.has_text(css(page), "gets a mark in each row")) == has_visits
}

fn words_of(placed: PlacedStrip, boxes: [tally.TallyBox]) -> List<Text> {
  var words = List<Text>()
  if placed.has_heading { words.push(placed.block.name) }
  is_first =
    boxes.first_where(box => box.activity == placed.activity.id) == placed.strip.slots[0].need.box
  words.push("{placed.activity.name}{if is_first { "" } else { " continued" }}")
  for slot in placed.strip.slots {
    words.append([wording.ages_label(slot.need.box.group.ages), slot.need.box.name])
  }

  words
}
