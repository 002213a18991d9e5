// Measures, in print, that what the worker has to read stays inside its own part of the paper.
import test_tabs { BoundingBox, BrowserTab, css }
import ./rules/example { blank, home_visits }
import ./rules/people { Ages, Group, no_limit }
import ./rules/plan { Activity, Block, Estimate, Kind, Office, Plan, Total }
import ./rules/wording
import ./views/helpers { in_mm, open_plan }

with test_tabs

fn print(plan: Plan) -> BrowserTab {
  tab = open_plan(plan)
  tab.set_printing(true)
  tab
}

// Whether each match of `inner` lies inside the corresponding match of `outer`.
fn are_inside(tab: BrowserTab, inner: Str, outer: Str) -> Bool {
  (parts, frames) = (tab.bounding_boxes(css(inner)), tab.bounding_boxes(css(outer)))
  parts.size == frames.size and every at, part in parts { is_inside(part, frames[at]) }
}

// A browser rounds lengths to a 64th of a pixel.
fn is_inside(part: BoundingBox, frame: BoundingBox) -> Bool {
  rounding = 0.05
  part.x >= frame.x - rounding
    and part.y >= frame.y - rounding
    and part.x + part.width <= frame.x + frame.width + rounding
    and part.y + part.height <= frame.y + frame.height + rounding
}

// Digits are all as wide as each other, so one range stands for all that differ only in those.
fn one_range_of_each_shape() -> List<Ages> {
  var shapes = Map<List<u8>, Ages>()
  for from in 0..no_limit {
    for until in from + 1..=no_limit {
      ages = Ages { from, until }
      label = wording.ages_label(ages)
      shape = label.bytes.map(byte => if byte.is_digit() { '0' } else { byte })

      // Two ones are set closer together than other digits.
      if not shapes.has(shape) or not label.contains("11") { shapes[shape] = ages }
    }
  }

  shapes.values()
}

test "every shape of label fits in the narrowest box that it can get" {
  set_time_limit(120s)
  ranges = one_range_of_each_shape()
  var plan = blank
  plan.put_office(Office { id: 1, name: "State office" })
  for id, ages in ranges {
    // The box for males takes all the room that it can, and squeezes the one beside it.
    group = Group { ages, sexes: :only(:male) }
    workload = [Estimate { marks: 100, group }]
    expect plan.put_activity(Activity { id, name: "Activity {id}", block: home_visits, workload })
    expect plan.put_total(Total { id, office: 1, name: "Total", activities: [id], group })
  }

  tab = print(plan)
  expect ranges.all(ages => tab.count(css(".who b", text: wording.ages_label(ages))) > 0)
  expect tab.count(css(".who span", text: "Female / other")) == ranges.size
  expect not tab.overflows_horizontally(css(".who > *"))
  expect are_inside(tab, ".who b", ".who")
  expect are_inside(tab, ".who span", ".who:has(span)")
  expect are_inside(tab, ".box .name", ".box .foot")
  expect are_inside(tab, ".box .count", ".box .foot")
}

test "the longest names stay in their places" {
  set_time_limit(120s)
  name = each(
    "W".repeat(35),
    "W".repeat(36),
    "W".repeat(45),
    "W".repeat(70),
    "COMPLEMENTARY FEEDING DEMONSTRATION",
    "HOME VISITS TO MOTHERS AND NEWBORNS WHO WERE DISCHARGED FROM HOSPITAL",
    "MOTHERS WEIGHED MONTHLY THROUGH COMMONS WORKERS HOMEWARD PROGRAM",
  )
  var plan = blank
  plan.title = copy name
  plan.put_block(Block { id: home_visits, name, kind: each(Kind.visits, Kind.supplies) })
  expect plan.put_activity(Activity { id: 1, name, block: home_visits })

  tab = print(plan)
  expect tab.texts(css(".sheet :is(h2, h3, h4)")) == [name, name, name]
  expect not tab.overflows_horizontally(css(".sheet :is(h2, h3, h4)"))
  expect are_inside(tab, ".sheet header > :last-child", ".sheet header")
  expect are_inside(tab, ".sheet h3", ".block-heading")
  expect are_inside(tab, ".sheet h4 span", ".sheet h4")
}

test "a long name and “continued” both fit on the lowest strip" {
  // The first two take as many lines as a first strip has room for, in each size of type.
  name = each(
    "W".repeat(36),
    "WWWWWWWWW ".repeat(6) + "WWWWWWWWWW",
    "COMPLEMENTARY FEEDING DEMONSTRATION",
    "HOME VISITS TO MOTHERS AND NEWBORNS WHO WERE DISCHARGED FROM HOSPITAL",
  )
  var plan = blank
  plan.put_office(Office { id: 1, name: "State office" })
  expect plan.put_activity(Activity { id: 1, name, block: home_visits, workload: [] })
  for id in 0..8 {
    group = Group { ages: Ages { from: id, until: id + 1 } }
    expect plan.put_total(Total { id, office: 1, name: "Month", activities: [1], group })
  }

  tab = print(plan)
  expect tab.texts(css(".sheet h4")) == [name, "{name} continued"]
  later = ".strip + .strip h4"
  expect in_mm(tab.bounding_box(css(later)).height).round() == 22.0
  expect are_inside(tab, "{later} span", later) and are_inside(tab, "{later} small", later)
  expect not tab.overflows_horizontally(css(later))
}

test "a long sum wraps inside the guide, clear of its total's name" {
  name = "W".repeat(70)
  var plan = blank
  plan.title = copy name
  plan.put_office(Office { id: 1, name })
  expect plan.put_activity(Activity { id: 1, name, block: home_visits })
  expect plan.put_activity(Activity { id: 2, name: "X".repeat(70) })
  expect plan.put_total(Total { id: 100, office: 1, name, activities: [1] })
  expect plan.put_total(Total { id: 101, office: 1, name, activities: [2] })
  for month in 0..40 {
    group = Group { ages: Ages { from: month, until: month + 1 } }
    expect plan.put_total(Total { id: month, office: 1, name: "Month", activities: [1], group })
  }

  tab = open_plan(plan)
  tab.click("Adding-up guide")
  tab.set_printing(true)
  paper = tab.bounding_box(css(".guide"))
  expect in_mm(paper.width).round() == 190.0
  expect not tab.overflows_horizontally(css(".guide, .guide :is(h3, h4, p, .sum)"))

  line = ".guide .on-each-page + .line"
  (heading, sum) = (tab.bounding_box(css("{line} h4")), tab.bounding_box(css("{line} .sum")))
  terms = tab.bounding_boxes(css("{line} .term"))
  expect terms.size == 41 + 1
  expect terms.all(term => is_inside(term, sum)) and is_inside(sum, paper)
  expect heading.x + heading.width <= sum.x

  // There's room to write a count in each blank.
  expect tab.bounding_boxes(css("{line} .figure")).all(it => in_mm(it.width) > 12.9)
}
