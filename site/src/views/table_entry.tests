import test_tabs { css }
import ../rules/example { diarrhoea, district, example, fever }
import ../rules/samples { fever_cases, total_named, with_table }
import ../rules/tables { Table }
import ./helpers { cells, open_plan, summary, sums }

with test_tabs

test "a table is one entry after its office's totals, and each cell is a sum" {
  tab = open_plan(with_table(fever_cases()))
  expect summary(tab).starts_with("25 totals for 3 offices → 27 boxes")
  expect tab.texts(css("[aria-label='District health office'] .titled:not(.ages) b"))[3..]
    == ["Pregnant women reached", "Fever cases"]
  expect tab.texts(css(".table-entry th")) == ["Ages", "Female", "Male", "Total"]
  expect tab.texts(css(".table-entry .ages")) == ["0-4", "5-14", "15+", "Total"]
  expect cells(tab) == [
    "B1 + B4",
    "B2 + B5",
    "B1 + B2 + B4 + B5",
    "B7",
    "B8",
    "B7 + B8",
    "B10",
    "B11",
    "B10 + B11",
    "B1 + B4 + B7 + B10",
    "B2 + B5 + B8 + B11",
    "B1 + B2 + B4 + B5 + B7 + B8 + B10 + B11",
  ]
  expect sums(tab)[9] == "B1 + B2 + B3 + B4 + B5 + B6"
}

test "pointing at a cell lights up its boxes, and no others" {
  tab = open_plan(with_table(fever_cases()))
  tab.hover(css(".table-entry tr:nth-child(1) td:nth-child(3) .cell"))
  expect tab.texts(css(".lit .name")) == ["B2", "B5"]
  tab.hover(css(".table-entry tr:nth-child(2) td:nth-child(4) .cell"))
  expect tab.texts(css(".lit .name")) == ["B7", "B8"]
  tab.hover(css(".titled b", text: "Fever in adults"))
  expect tab.texts(css(".lit .name")) == ["B10", "B11", "B12"]
  tab.hover(css(".titled b", text: "Fever cases"))
  expect tab.count(css(".lit")) == 0
}

test "a table that has a total's id is still pointed at and deleted by itself" {
  tab = open_plan(with_table(Table {
    ..fever_cases("under 1"),
    id: total_named("Fever in adults").id,
    name: "Babies",
    activities: [diarrhoea],
    columns: :any_sex,
  }))

  tab.hover(css(".table-entry .cell"))
  expect tab.texts(css(".lit .name")) == ["A1", "A2"]
  tab.hover(css(".titled b", text: "Fever in adults"))
  expect tab.texts(css(".lit .name")) == ["B4"]
  tab.click("Delete Babies")
  expect summary(tab).starts_with("13 totals") and cells(tab).is_empty()
}

test "a table is deleted whole or with its office, and one Undo brings it back" {
  tab = open_plan(with_table(fever_cases()))
  tab.click("Delete Fever cases")
  expect summary(tab).starts_with("13 totals for 3 offices → 19 boxes")
  tab.click("Undo")
  expect cells(tab).size == 12
  tab.click("More for District health office")
  tab.click("Delete, with its totals")
  expect summary(tab).starts_with("9 totals") and cells(tab).is_empty()
  tab.click("Undo")
  expect cells(tab).size == 12
}

test "an activity that only a table counts can't be deleted" {
  var plan = with_table(fever_cases())
  for total in example.totals_counting(fever) { plan.remove_total(total.id) }
  tab = open_plan(plan)
  tab.click("Blocks")
  tab.click("Delete Fever")
  expect tab.is_visible("“Fever cases” counts “Fever”. Change or delete that table first.")
  expect tab.is_visible("About 110 marks a month · in 12 totals")
  expect tab.is_disabled("Undo")
}

test "when an activity can't be deleted, a single total is named before any table" {
  tab = open_plan(with_table(fever_cases()))
  tab.click("Blocks")
  tab.click("Delete Fever")
  expect tab.is_visible(
    "“Infant illnesses seen” counts “Fever”. Change or delete that total first."
  )
  expect tab.texts(css(".activity b")).has("Fever")
}

test "an office that has only a table isn't said to have no totals" {
  var plan = with_table(fever_cases())
  for total in example.totals {
    if total.office == district { plan.remove_total(total.id) }
  }

  tab = open_plan(plan)
  expect not tab.is_visible("No totals yet.")
  tab.click("Delete Fever cases")
  expect tab.is_visible("No totals yet.")
}
