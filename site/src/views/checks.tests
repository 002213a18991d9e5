import test_tabs { BrowserTab, css, open_tab }

with test_tabs

test "an impossible total leads to its reason, and the remedy gives it a box" {
  tab = open_tab("/")
  tab.click("ORS for young babies is impossible. See why")
  expect tab.is_visible("The sheet gives 11 of 13 totals exactly.")
  expect tab.texts(css(".flag h3")) == ["ORS for young babies", "Pregnant women reached"]
  expect tab.texts(css(".flag small"))
    == ["Anganwadi office · Under 6 months", "District health office · All ages"]
  tab.click("Ask for age in months")
  expect tab.texts(css(".sheet .who b"))[14..16] == ["Under 6 months", "6+ months"]

  tab.click("Change the total")
  tab.type("The office wants", "How many times it was done")
  tab.click("Save")
  expect tab.is_visible("The sheet gives 13 of 13 totals exactly.")
  expect tab.is_visible("Nothing is missing, and no row is wasted. It’s ready to print.")
}

test "a reason that two activities share is given once" {
  tab = open_tab("/")
  tab.click("Change Meetings held")
  tab.type("Ages", "15-49")
  tab.type("Sex", "Female")
  tab.click("Save")
  tab.click("Checks 3")
  expect tab.texts(css(".flag .finding p"))[..2]
    == ["Ages aren’t known in “Meetings”.", "Sex isn’t known in “Meetings”."]
  tab.click("Ask for age in years")
  tab.click("Ask for sex")
  expect tab.count(css(".flag")) == 2
}

test "a row that no total counts can be taken off, and a total brings it back" {
  tab = open_tab("/")
  tab.click("Delete Iron for adolescent girls")
  tab.click("Checks 3")
  tab.click("Take it off the sheet")
  expect tab.texts(css(".sheet h4")).last() == "ORS packet"

  tab.click("Totals")
  tab.click("Add an office")
  tab.type("Name of the office", "School")
  tab.click("Save")
  tab.click("Checks 3")
  expect tab.is_visible("“School” has no totals yet.")
  tab.click("Add a total")
  tab.type("Name on the office’s form", "Iron given")
  tab.type("Activities to count", "iron")
  tab.click(css("[role=option]", text: "Strip of iron tablets"))
  tab.click("Save")
  tab.click("Put it in Supplies")
  expect tab.texts(css(".sheet h4")).last() == "Strip of iron tablets"
  expect tab.is_visible("Checks 2")
}

test "a saved plan that has two rows which look alike opens, and the checks say so" {
  tab = open_tab("/")
  tab.click("Delete ORS for young babies")
  tab.click("Delete Pregnant women reached")
  kept = tab.stored(:local, "plan") else panic("nothing was kept")
  twin = each("Mothers’  meeting", "Mothers' meeting")
  tab.store(:local, "plan", kept.replace("Youth meeting", twin))
  tab.reload()
  tab.click("Checks 2")
  expect tab.count(css(".finding")) == 2
  expect tab.count(css(".alert.success")) == 0
  tab.click(css(".finding:last-child button"))
  tab.type("Name on the sheet", "Youth meeting")
  tab.click("Save")
  expect tab.count(css(".alert.success")) == 1
}

const mixed = "This adds visits to items given. Check that the office wants them in one figure."

fn add_diarrhoea(tab: BrowserTab, total: Str) {
  tab.click("Change {total}")
  tab.type("Activities to count", "Diarrhoea")
  tab.press("enter")
}

test "adding visits to packets is warned of, and keeps its sum" {
  tab = open_tab("/")
  add_diarrhoea(tab, "ORS packets given")
  sum = "A1 + A2 + A3 + A4 + A5 + A6 + F1"
  expect tab.texts(css("dialog .alert"))
    == ["Adds up from {sum}. The sheet needs no more boxes.", mixed]
  tab.click("Save")
  expect tab.texts(css(".editor .sum"))[3] == sum
  tab.click("Checks 3")
  expect tab.is_visible("The sheet gives 11 of 13 totals exactly.")
  expect tab.texts(css(".flag:last-child :is(h3, p)")) == ["ORS packets given", mixed]
}

test "a flagged total isn't warned of as well" {
  tab = open_tab("/")
  add_diarrhoea(tab, "ORS for young babies")
  expect not tab.is_visible(mixed)
  tab.click("Save")
  tab.click("Checks 2")
  expect not tab.is_visible(mixed)
}

test "a plan that adds unlike things isn't ready to print until that total is changed" {
  tab = open_tab("/")
  tab.click("Delete ORS for young babies")
  tab.click("Delete Pregnant women reached")
  add_diarrhoea(tab, "ORS packets given")
  tab.click("Save")
  tab.click("Checks 1")
  expect not tab.has_text(css(".editor"), "ready to print")
  tab.click("Change the total")
  tab.click("Remove: Diarrhoea")
  tab.click("Save")
  expect tab.has_text(css(".editor"), "ready to print")
}
