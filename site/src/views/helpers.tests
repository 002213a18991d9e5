// What the page tests of tables share.
import json
import test_tabs { BrowserTab, css, open_tab }
import ../rules/plan { Plan }

pub fn open_plan(plan: Plan) -> BrowserTab {
  tab = open_tab("/")
  tab.store(:local, "plan", json.encode(plan))
  tab.reload()
  tab
}

pub fn summary(tab: BrowserTab) -> Text { tab.texts(css(".summary"))[0] }

// What the tables' cells say in Totals, row by row.
pub fn cells(tab: BrowserTab) -> List<Text> { tab.texts(css(".table-entry .sum")) }

pub fn start_table(tab: BrowserTab, name: Str, activities: [Str], groups: Str) {
  tab.click(css("section:last-of-type .adders button", text: "Add a table"))
  tab.type("Name on the office’s form", name)
  for activity in activities {
    tab.type("Activities to count", activity)
    tab.press("enter")
  }

  tab.type("Age groups", groups)
}

// An Anganwadi form's table, in a plan that has nothing else.
pub fn add_weighed(tab: BrowserTab) {
  tab.click("Start my own")
  tab.click("Add an office")
  tab.type("Name of the office", "Anganwadi")
  tab.click("Save")
  start_table(tab, "Weighed", ["Weighing"], "0-6 months, 6 months-3 years, 3-6 years")
  tab.type("Ending", "3–6 stops at 6")
  tab.click("With totals")
  tab.click("Save")
}

pub fn move_weighing(tab: BrowserTab, block: Str) {
  tab.click("Blocks")
  tab.click("Change Weighing")
  tab.type("Block", block)
  tab.click("Save")
}
