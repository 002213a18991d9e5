// Measures, in print, that what the worker has to read stays inside its own part of the sheet.
import json
import test_tabs { BoundingBox, BrowserTab, css, open_tab }
import ./rules/example { blank }
import ./rules/people { Ages, Group, no_limit }
import ./rules/plan { Activity, Block, Estimate, Office, Plan, Total }
import ./rules/wording

with test_tabs

fn print(plan: Plan) -> BrowserTab {
  tab = open_tab("/")
  tab.store(:local, "plan", json.encode(plan))
  tab.reload()
  tab.set_printing(true)
  tab
}

// Whether each match of `inner` lies inside the corresponding match of `outer`.
fn are_inside(tab: BrowserTab, inner: Str, outer: Str) -> Bool {
  (parts, frames) = (tab.bounding_boxes(css(inner)), tab.bounding_boxes(css(outer)))
  parts.size == frames.size and every at, part in parts { is_inside(part, frames[at]) }
}

// A browser rounds lengths to a 64th of a pixel.
fn is_inside(part: BoundingBox, frame: BoundingBox) -> Bool {
  rounding = 0.05
  part.x >= frame.x - rounding
    and part.y >= frame.y - rounding
    and part.x + part.width <= frame.x + frame.width + rounding
    and part.y + part.height <= frame.y + frame.height + rounding
}

// Digits are all as wide as each other, so one range stands for all that differ only in those.
fn one_range_of_each_shape() -> List<Ages> {
  var shapes = Map<List<u8>, Ages>()
  for from in 0..no_limit {
    for until in from + 1..=no_limit {
      ages = Ages { from, until }
      label = wording.ages_label(ages)
      shape = label.bytes.map(byte => if byte.is_digit() { '0' } else { byte })

      // Two ones are set closer together than other digits.
      if not shapes.has(shape) or not label.contains("11") { shapes[shape] = ages }
    }
  }

  shapes.values()
}

test "every shape of label fits in the narrowest box that it can get" {
  set_time_limit(120s)
  ranges = one_range_of_each_shape()
  var plan = blank
  plan.put_office(Office { id: 1, name: "State office" })
  for id, ages in ranges {
    // The box for males takes all the room that it can, and squeezes the one beside it.
    group = Group { ages, sexes: :only(:male) }
    workload = [Estimate { marks: 100, group }]
    expect plan.put_activity(Activity { id, name: "Activity {id}", block: 11, workload })
    expect plan.put_total(Total { id, office: 1, name: "Total", activities: [id], group })
  }

  tab = print(plan)
  expect ranges.all(ages => tab.count(css(".who b", text: wording.ages_label(ages))) > 0)
  expect tab.count(css(".who span", text: "Female / other")) == ranges.size
  expect not tab.overflows_horizontally(css(".who > *"))
  expect are_inside(tab, ".who b", ".who")
  expect are_inside(tab, ".who span", ".who:has(span)")
  expect are_inside(tab, ".box .name", ".box .foot")
  expect are_inside(tab, ".box .count", ".box .foot")
}

test "the longest names stay in their places" {
  name = each(
    "W".repeat(36),
    "W".repeat(45),
    "W".repeat(70),
    "COMPLEMENTARY FEEDING DEMONSTRATION",
    "HOME VISITS TO MOTHERS AND NEWBORNS WHO WERE DISCHARGED FROM HOSPITAL",
    "MOTHERS WEIGHED MONTHLY THROUGH COMMONS WORKERS HOMEWARD PROGRAM",
  )
  var plan = blank
  plan.title = copy name
  plan.put_block(Block { id: 11, name, kind: :supplies })
  expect plan.put_activity(Activity { id: 1, name, block: 11 })

  tab = print(plan)
  expect tab.texts(css(".sheet :is(h2, h3, h4)")) == [name, name, name]
  expect not tab.overflows_horizontally(css(".sheet :is(h2, h3, h4)"))
  expect are_inside(tab, ".sheet header > :last-child", ".sheet header")
  expect are_inside(tab, ".sheet h3", ".block-heading")
  expect are_inside(tab, ".sheet h4 span", ".sheet h4")
}
