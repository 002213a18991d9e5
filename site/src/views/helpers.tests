// What the page tests of tables share.
import json
import test_tabs { BrowserTab, css, open_tab }
import ../rules/plan { Plan }

pub fn open_plan(plan: Plan) -> BrowserTab {
  tab = open_tab("/")
  tab.store(:local, "plan", json.encode(plan))
  tab.reload()
  tab
}

pub fn summary(tab: BrowserTab) -> Text { tab.texts(css(".summary"))[0] }

// What the tables' cells say in Totals, row by row.
pub fn cells(tab: BrowserTab) -> List<Text> { tab.texts(css(".table-entry .sum")) }

pub fn start_table(tab: BrowserTab, name: Str, activities: [Str], groups: Str) {
  tab.click(css("section:last-of-type .adders button", text: "Add a table"))
  tab.type("Name on the office’s form", name)
  for activity in activities {
    tab.type("Activities to count", activity)
    tab.press("enter")
  }

  tab.type("Age groups", groups)
}
