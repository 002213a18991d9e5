// What the page tests share.
import json
import test_tabs { BrowserTab, css, open_tab }
import ../rules/plan { Plan }

pub fn open_plan(plan: Plan) -> BrowserTab {
  tab = open_tab("/")
  keep_plan(tab, plan)
  tab.reload()
  tab
}

// Opens the example at a step, such as "Blocks".
pub fn open_step(step: Str) -> BrowserTab {
  tab = open_tab("/")
  tab.click(step)
  tab
}

// Presses "Start my own", and adds one office.
pub fn start_own_plan(office: Str) -> BrowserTab {
  tab = open_tab("/")
  tab.click("Start my own")
  add_office(tab, office)
  tab
}

// Starts a plan that has just an Anganwadi form's table, whose activity isn't in a block yet.
pub fn start_with_weighed() -> BrowserTab {
  tab = start_own_plan("Anganwadi")
  start_table(tab, "Weighed", ["Weighing"], "0-6 months, 6 months-3 years, 3-6 years")
  tab.type("Ending", "3–6 stops at 6")
  tab.click("With totals")
  tab.click("Save")
  tab
}

// Puts the plan in the browser's storage, as another tab would.
pub fn keep_plan(tab: BrowserTab, plan: Plan) { tab.store(:local, "plan", json.encode(plan)) }

pub fn kept_text(tab: BrowserTab) -> Text {
  tab.stored(:local, "plan") else panic("nothing was kept")
}

pub fn kept_plan(tab: BrowserTab) -> Plan { json.decode<Plan>(kept_text(tab)) }

pub fn add_office(tab: BrowserTab, name: Str) {
  tab.click("Add an office")
  tab.type("Name of the office", name)
  tab.click("Save")
}

// Fills in the form for a new total, without saving it.
pub fn start_total(
  tab: BrowserTab,
  name: Str,
  activity: Str,
  ages: Str,
  office: Str = "District health office",
) {
  tab.click("Add a total for {office}")
  tab.type("Name on the office’s form", name)
  count_activity(tab, activity)
  tab.type("Ages", ages)
}

// Fills in the form for a new table of the last office, without saving it.
pub fn start_table(tab: BrowserTab, name: Str, activities: [Str], groups: Str) {
  tab.click(css("section:last-of-type .adders button", text: "Add a table"))
  tab.type("Name on the office’s form", name)
  for activity in activities { count_activity(tab, activity) }
  tab.type("Age groups", groups)
}

// Adds an activity to those that the open form counts.
pub fn count_activity(tab: BrowserTab, activity: Str) {
  tab.type("Activities to count", activity)
  tab.press("enter")
}

pub fn put_in_block(tab: BrowserTab, activity: Str, block: Str) {
  tab.click("Blocks")
  tab.click("Change {activity}")
  tab.type("Block", block)
  tab.click("Save")
}

pub fn summary(tab: BrowserTab) -> Text { tab.texts(css(".summary"))[0] }

// What Totals says of each total and each table's cell.
pub fn sums(tab: BrowserTab) -> List<Text> { tab.texts(css(".editor .sum")) }

// What it says of just the cells, row by row.
pub fn cells(tab: BrowserTab) -> List<Text> { tab.texts(css(".table-entry .sum")) }

pub fn in_mm(pixels: F64) -> F64 { pixels * 25.4 / 96.0 }
