import test_tabs { BrowserTab, css, open_tab }
import ../rules/example {
  blank, diarrhoea, district, fever, home_visits, mothers_meeting, ors, youth_meeting,
}
import ../rules/people { Ages, Group, no_limit }
import ../rules/plan { Activity, Block, Estimate, Marks, Office, Plan, Workload }
import ../rules/samples { fever_cases, with_table }
import ../rules/tables { Table }
import ./helpers {
  add_office, cells, count_activity, kept_text, open_plan, open_step, put_in_block, start_table,
  start_with_weighed, sums,
}

with test_tabs

test "an impossible total leads to its reason, and the remedy gives it a box" {
  tab = open_tab("/")
  tab.click("ORS for young babies is impossible. See why")
  expect tab.is_visible("The sheet gives 11 of 13 totals exactly.")
  expect tab.texts(css(".flag h3")) == ["ORS for young babies", "Pregnant women reached"]
  expect tab.texts(css(".flag small"))
    == ["Anganwadi office · Under 6 months", "District health office · All ages"]
  tab.click("Ask for age in months")
  expect tab.texts(css(".sheet .who b"))[14..16] == ["Under 6 months", "6+ months"]

  tab.click("Change the total")
  tab.type("The office wants", "How many times it was done")
  tab.click("Save")
  expect tab.is_visible("The sheet gives 13 of 13 totals exactly.")
  expect tab.is_visible("Nothing is missing, and no row is wasted. It’s ready to print.")
}

test "a reason that two activities share is given once" {
  tab = open_tab("/")
  tab.click("Change Meetings held")
  tab.type("Ages", "15-49")
  tab.type("Sex", "Female")
  tab.click("Save")
  tab.click("Checks 3")
  expect tab.texts(css(".flag .finding p"))[..2]
    == ["Ages aren’t known in “Meetings”.", "Sex isn’t known in “Meetings”."]
  tab.click("Ask for age in years")
  tab.click("Ask for sex")
  expect tab.count(css(".flag")) == 2
}

test "a row that no total counts can be taken off, and a total brings it back" {
  tab = open_tab("/")
  tab.click("Delete Iron for adolescent girls")
  tab.click("Checks 3")
  tab.click("Take it off the sheet")
  expect tab.texts(css(".sheet h4")).last() == "ORS packet"

  tab.click("Totals")
  add_office(tab, "School")
  tab.click("Checks 3")
  expect tab.is_visible("“School” has no totals yet.")
  tab.click("Add a total")
  tab.type("Name on the office’s form", "Iron given")
  tab.type("Activities to count", "iron")
  tab.click(css("[role=option]", text: "Strip of iron tablets"))
  tab.click("Save")
  tab.click("Put it in Supplies")
  expect tab.texts(css(".sheet h4")).last() == "Strip of iron tablets"
  expect tab.is_visible("Checks 2")
}

test "with no blocks, Checks offers to add one, and then to put the activity in it" {
  tab = open_step("Blocks")
  for block in ["Home visits", "Meetings", "Supplies"] {
    tab.click("More for {block}")
    tab.click("Delete")
  }

  tab.click("Checks 13")
  expect tab.is_visible("The sheet gives 0 of 13 totals exactly.")
  remedy = css("[aria-label='Child diarrhoea visits'] .finding button")
  expect tab.texts(remedy) == ["Add a block for it"]
  tab.click(remedy)
  tab.type("Heading on the sheet", "Camps")
  tab.click("Save")
  expect tab.texts(remedy) == ["Put it in Camps"]
  tab.click(remedy)
  expect tab.is_visible("The sheet gives 3 of 13 totals exactly.")
  expect tab.texts(css(".sheet .who b"))
    == ["Under 6 months", "6–35 months", "3–4 years", "5 years", "6+ years"]
}

test "a saved plan that has two rows which look alike opens, and the checks say so" {
  tab = open_tab("/")
  tab.click("Delete ORS for young babies")
  tab.click("Delete Pregnant women reached")
  kept = kept_text(tab)
  twin = each("Mothers’  meeting", "Mothers' meeting")
  tab.store(:local, "plan", kept.replace("Youth meeting", twin))
  tab.reload()
  tab.click("Checks 2")
  expect tab.count(css(".finding")) == 2
  expect tab.count(css(".alert.success")) == 0
  tab.click(css(".finding:last-child button"))
  tab.type("Name on the sheet", "Youth meeting")
  tab.click("Save")
  expect tab.count(css(".alert.success")) == 1
}

const mixed = "This adds visits to items given. Check that the office wants them in one figure."

fn add_diarrhoea(tab: BrowserTab, total: Str) {
  tab.click("Change {total}")
  count_activity(tab, "Diarrhoea")
}

test "adding visits to packets is warned of, and keeps its sum" {
  tab = open_tab("/")
  add_diarrhoea(tab, "ORS packets given")
  sum = "A1 + A2 + A3 + A4 + A5 + A6 + F1"
  expect tab.texts(css("dialog .alert"))
    == ["Adds up from {sum}. The sheet needs no more boxes.", mixed]
  tab.click("Save")
  expect sums(tab)[3] == sum
  tab.click("Checks 3")
  expect tab.is_visible("The sheet gives 11 of 13 totals exactly.")
  expect tab.texts(css(".flag:last-child :is(h3, p)")) == ["ORS packets given", mixed]
}

test "a flagged total isn't warned of as well" {
  tab = open_tab("/")
  add_diarrhoea(tab, "ORS for young babies")
  expect not tab.is_visible(mixed)
  tab.click("Save")
  tab.click("Checks 2")
  expect not tab.is_visible(mixed)
}

test "a plan that adds unlike things isn't ready to print until that total is changed" {
  tab = open_tab("/")
  tab.click("Delete ORS for young babies")
  tab.click("Delete Pregnant women reached")
  add_diarrhoea(tab, "ORS packets given")
  tab.click("Save")
  tab.click("Checks 1")
  expect not tab.has_text(css(".editor"), "ready to print")
  tab.click("Change the total")
  tab.click("Remove: Diarrhoea")
  tab.click("Save")
  expect tab.has_text(css(".editor"), "ready to print")
}

fn boxes(tab: BrowserTab) -> Text { tab.texts(css(".sheet :is(.who b, .name)")).join(" ") }

test "a table's flagged cells are one finding, and its one remedy mends them all" {
  by_months = "Under 6 months A1 6–35 months A2 3–5 years A3 6+ years A4"
  tab = start_with_weighed()
  tab.click("Weighed (3–5 years) needs a block. See why")
  expect tab.is_visible("Checks 1") and tab.is_visible("The sheet gives 0 of 4 totals exactly.")
  tab.click("Put it in Home visits")
  expect boxes(tab) == by_months
  expect tab.is_visible("The sheet gives 4 of 4 totals exactly.")
  expect tab.has_text(css(".editor"), "ready to print")

  put_in_block(tab, "Weighing", "Supplies")
  expect boxes(tab) == "Under 3 years A1 3–5 years A2 6+ years A3"
  tab.click("Totals")
  expect cells(tab) == ["Impossible", "Impossible", "A2", "A1 + A2"]
  tab.click("Checks 1")
  expect tab.is_visible("The sheet gives 2 of 4 totals exactly.")
  expect tab.texts(css(".flag :is(h3, p, li, .finding button)")) == [
    "Weighed",
    "2 cells can’t be obtained:",
    "Under 6 months",
    "6–35 months",
    "Ages are known only in whole years in “Supplies”.",
    "Ask for age in months",
  ]

  tab.click("Ask for age in months")
  expect boxes(tab) == by_months
  tab.click("Totals")
  expect cells(tab) == ["A1", "A2", "A3", "A1 + A2 + A3"]
}

test "each remedy that any cell needs is offered once" {
  tab = open_plan(with_table(Table {
    ..fever_cases("0-5 months, 6-11 months, 1-4"),
    activities: [mothers_meeting, youth_meeting],
  }))

  tab.click("Checks 3")
  expect tab.texts(css("[aria-label='Fever cases'] .finding:not(.cells) > *")) == [
    "Ages aren’t known in “Meetings”.", "Ask for age in months", "Ask for age in years",
    "Sex isn’t known in “Meetings”.", "Ask for sex",
  ]
}

test "where sex isn't known, only the Total column of all three sexes has sums" {
  var plan = with_table(Table { ..fever_cases(), columns: :female_male_other })
  plan.put_block(Block { id: home_visits, name: "Home visits", knows_sex: false })
  tab = open_plan(plan)
  expect cells(tab).chunks(4).map(row => row[3]) == ["B1 + B2", "B3", "B4", "B1 + B2 + B3 + B4"]
  expect cells(tab).count(it => it == "Impossible") == 12
  expect tab.has_text(css(".sheet footer"), "Edition 422568")
  tab.click("Checks 3")
  expect tab.is_visible("The sheet gives 15 of 29 totals exactly.")

  tab.click("Change the table")
  tab.type("Columns", "Female and Male")
  tab.click("Save")
  expect tab.is_visible("The sheet gives 11 of 25 totals exactly.")
  expect tab.count(css(".flag li")) == 12 and tab.is_visible("Checks 3")
}

test "a table that has all its sums is no finding, unless it adds unlike things" {
  tab = open_plan(with_table(fever_cases()))
  tab.click("Checks 2")
  expect tab.is_visible("The sheet gives 23 of 25 totals exactly.")

  ill = Table {
    ..fever_cases("under 1, 1-4"),
    activities: [diarrhoea, fever, ors],
    columns: :any_sex,
    with_totals: false,
  }

  other = open_plan(with_table(ill))
  other.click("Checks 3")
  expect other.is_visible("The sheet gives 13 of 15 totals exactly.")
  expect other.texts(css(".flag:last-child :is(h3, p)")) == ["Fever cases", mixed]
}

test "a table can have both flagged cells and the warning, once each" {
  ill = Table { ..fever_cases("0-5 months, 6-11 months, 1-4"), activities: [diarrhoea, ors] }
  tab = open_plan(with_table(ill))
  tab.click("Checks 4")
  expect tab.texts(css("[aria-label='Fever cases'] p"))
    == ["6 cells can’t be obtained:", "Ages are known only in whole years in “Supplies”.", mixed]
}

// A plan whose only row is Weighing, and whose only totals are a table of "under 1, 1-4".
fn weighing(workload: Workload, with_totals: Bool = false) -> Plan {
  var plan = blank
  plan.put_office(Office { id: district, name: "Clinic" })
  expect plan.put_activity(Activity { id: fever, name: "Weighing", block: home_visits, workload })
  expect plan.put_table(Table { ..fever_cases("under 1, 1-4"), columns: :any_sex, with_totals })
  plan
}

// What Checks says of the plan, which is either its findings or that it's ready.
fn verdict(tab: BrowserTab) -> List<Text> {
  tab.click(css("[role=tab]", showing: "Checks"))
  tab.texts(css(".editor :is(.finding p, .alert)"))
}

const ready: Text = "Nothing is missing, and no row is wasted. It’s ready to print."

fn cramped(marks: Str, room: Int) -> Text {
  "“Weighing” expects {marks} marks for everyone, but the boxes that your totals use have room for {room}. Say whom the marks are for."
}

test "a row whose marks won't fit in the boxes in use is listed until it says whom they're for" {
  tab = open_plan(weighing([Estimate { marks: 100 }], with_totals: each(false, true)))
  expect verdict(tab) == [cramped("100", 60)] and tab.is_visible("Checks 1")
  expect tab.has_text(css(".sheet footer"), "Edition 844301")

  tab.click("Change the activity")
  expect tab.value("Name on the sheet") == "Weighing"
  tab.type("Ages, line 1", "under 5")
  expect tab.texts(css(".room span"))[..2]
    == ["20 expected, room for 40", "80 expected, room for 130"]
  tab.click("Save")
  expect verdict(tab) == [ready]
  expect tab.has_text(css(".sheet footer"), "Edition 844301")
}

test "a row is listed only once its marks are more than the room, as printed" {
  cases: List<(Marks, Text)> = [
    (30, ready),
    (31, cramped("31", 30)),
    (60, ready),
    (61, cramped("61", 60)),
    (1000, cramped("1,000", 100)),
  ]
  (marks, words) = cases[each(0..cases.size)]
  expect verdict(open_plan(weighing([Estimate { marks }]))) == [words]
}

test "only the lines for all ages and any sex are marks for everyone, and they add up" {
  young = Estimate { marks: 10, group: Group { ages: Ages { from: 0, until: 60 } } }
  older = Estimate { marks: 90, group: Group { ages: Ages { from: 60, until: no_limit } } }
  women = Estimate { marks: 100, group: Group { sexes: :only(:female) } }
  expect verdict(open_plan(weighing([young, older]))) == [ready]
  expect verdict(open_plan(weighing([women]))) == [ready]
  expect verdict(open_plan(weighing([Estimate { marks: 50 }, young, Estimate { marks: 50 }])))
    == [cramped("100", 60)]
}

test "a row that no sum uses isn't said to be short of room as well" {
  var plan = weighing([Estimate { marks: 100 }])
  plan.remove_table(50)
  expect verdict(open_plan(plan))
    == ["“Clinic” has no totals yet.", "No total counts “Weighing”, so its marks would be wasted."]

  expect plan.put_table(Table { ..fever_cases("under 1"), columns: :any_sex, counting: :people })
  found = verdict(open_plan(plan))
  expect found.size == 2 and found[0] == "1 cell can’t be obtained:"
}

test "the findings come in order: flags, warnings, room, idle offices and then unused rows" {
  set_time_limit(120s)
  tab = open_tab("/")
  tab.click("Delete Iron for adolescent girls")
  add_diarrhoea(tab, "ORS packets given")
  tab.click("Save")
  start_table(tab, "Babies", ["ORS packet"], "0-5 months, 6-11 months")
  tab.click("Save")
  start_table(tab, "Ill", ["Diarrhoea", "ORS packet"], "all")
  tab.click("Save")
  start_table(tab, "Weighed", ["Weighing"], "under 1, 1-4")
  tab.click("Save")
  add_office(tab, "School")
  put_in_block(tab, "Weighing", "Home visits")
  tab.click("Change Weighing")
  tab.type("Marks, line 1", "100")
  tab.click("Save")

  tab.click("Checks 8")
  expect tab.is_visible("The sheet gives 13 of 17 totals exactly.")
  only_years = "Ages are known only in whole years in “Supplies”."
  expect tab.texts(css(".editor :is(.flag h3, .finding p)")) == [
    "ORS for young babies",
    only_years,
    "Pregnant women reached",
    "Marks have no names, so someone who is seen twice would be counted twice. This needs a register.",
    "Babies",
    "2 cells can’t be obtained:",
    only_years,
    "ORS packets given",
    mixed,
    "Ill",
    mixed,
    cramped("100", 60),
    "“School” has no totals yet.",
    "No total counts “Strip of iron tablets”, so its marks would be wasted.",
  ]
}
