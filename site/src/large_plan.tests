import json
import test_tabs { BrowserTab, css, open_tab }
import ./rules/example { blank }
import ./rules/people { Ages, Group }
import ./rules/plan { Activity, Estimate, Office, Total }

with test_tabs

// Twelve activities, up to the busiest that's allowed, each with a total for five years of age.
fn open_large_plan() -> BrowserTab {
  var plan = blank
  plan.spare_room = 100
  plan.put_office(Office { id: 1, name: "State office" })
  for row in 0..12 {
    workload = [Estimate { marks: if row == 0 { 1000 } else { row * 9 } }]
    expect plan.put_activity(Activity { id: row, name: "Activity {row}", block: 11, workload })
    for year in 0..5 {
      group = Group { ages: Ages { from: year * 12, until: year * 12 + 12 } }
      expect plan.put_total(Total {
        id: row * 5 + year,
        office: 1,
        name: "Total {row}.{year}",
        activities: [row],
        group,
      })
    }
  }

  tab = open_tab("/")
  tab.store(:local, "plan", json.encode(plan))
  tab.reload()
  tab
}

test "the last of an office's sixty totals can be reached" {
  tab = open_large_plan()
  for _ in 0..3 { tab.scroll_by(css(".editor .pane-body"), 0.0, 5000.0) }
  expect tab.texts(css(".editor .sum")).last() == "M5"
}

test "on each of several printed pages, the boxes end above the footer" {
  tab = open_large_plan()
  tab.set_printing(true)
  expect tab.count(css(".sheet .box")) == 72
  expect tab.count(css(".sheet")) > 1
  for number in 1..=tab.count(css(".sheet")) {
    page = tab.bounding_box(css(".sheet:nth-child({number})"))
    footer = tab.bounding_box(css(".sheet:nth-child({number}) footer"))
    expect tab.has_text(css(".sheet:nth-child({number}) footer"), "Page {number} of")
    expect footer.y + footer.height <= page.y + page.height + 0.5
    expect tab.bounding_boxes(css(".sheet:nth-child({number}) .box"))
      .all(box => box.y + box.height <= footer.y)
  }
}
