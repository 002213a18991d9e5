// What the page tests of tables share.
import json
import test_tabs { BrowserTab, css, open_tab }
import ../rules/plan { Plan }

pub fn open_plan(plan: Plan) -> BrowserTab {
  tab = open_tab("/")
  tab.store(:local, "plan", json.encode(plan))
  tab.reload()
  tab
}

pub fn summary(tab: BrowserTab) -> Text { tab.texts(css(".summary"))[0] }

// What the tables' cells say in Totals, row by row.
pub fn cells(tab: BrowserTab) -> List<Text> { tab.texts(css(".table-entry .sum")) }
