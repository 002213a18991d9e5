import test_tabs { BrowserTab, css, open_tab, role }
import ../rules/samples { fever_cases, with_table }
import ./helpers { cells, open_plan, start_table, summary }

with test_tabs

fn meanings(tab: BrowserTab) -> List<Text> { tab.texts(css("dialog :is(dt, dd)")) }

test "overlapping groups are refused until the coordinator chooses the other ending" {
  tab = open_tab("/")
  typed = "0-6 months, 6 months-3 years, 3-6 years"
  start_table(tab, "Weighed", ["Weighing"], typed)
  expect not tab.is_checked("With totals")
  tab.click("With totals")
  overlap = "“0-6 months” and “6 months-3 years” both take in babies of 6 months. The other ending, “3–6 stops at 6”, would fit."
  expect tab.texts(css("dialog .alert")) == [overlap]
  expect meanings(tab)[1] == "From birth until the day before they turn 7 months old."
  tab.click("Save")
  expect tab.texts(role(:alert)) == [overlap]
  expect tab.value("Ending") == "includes" and summary(tab).starts_with("13 totals")

  tab.type("Ending", "3–6 stops at 6")
  expect meanings(tab) == [
    "0-6 months",
    "From birth until the day before they turn 6 months old.",
    "6 months-3 years",
    "From the day they turn 6 months old until the day before they turn 3 years old.",
    "3-6 years",
    "From the day they turn 3 years old until the day before they turn 6 years old.",
  ]
  expect tab.texts(css("dialog .alert")) == [
    "This needs a block. “Weighing” isn’t on the sheet. Save the table, and then go to Blocks to put each of its activities in one. The sheet needs no more boxes.",
  ]
  tab.click("Save")
  expect cells(tab) == List.filled(4, "Needs a block")

  tab.reload()
  tab.click("Change Weighed")
  expect (tab.value("Age groups"), tab.value("Ending")) == (typed, "stops")
  expect tab.is_checked("With totals")
}

test "a table's mistake is shown only while the form is as it was refused" {
  tab = open_tab("/")
  start_table(tab, "", ["Fever"], "0-4")
  tab.click("Save")
  expect tab.texts(role(:alert)) == ["Give the table a name."]
  tab.type("Name on the office’s form", "Fevers")
  expect tab.texts(role(:alert)) == []
  tab.type("Name on the office’s form", "")
  expect tab.texts(role(:alert)) == ["Give the table a name."]
}

test "groups are listed youngest first, and reopen as they were typed" {
  tab = open_tab("/")
  typed = each("15+, 0-4, 5-14,", "15+\n0-4\n\n5-14")
  start_table(tab, "Fever cases", ["Fever"], typed)
  expect tab.texts(css("dialog dt")) == ["0-4", "5-14", "15+"]
  tab.click("Save")
  expect tab.texts(css(".table-entry .ages")) == ["0-4", "5-14", "15+"]
  tab.click("Change Fever cases")
  expect tab.value("Age groups") == typed
  tab.type("Ending", "3–6 stops at 6")
  tab.click("Save")
  expect tab.has_text(role(:alert), "people of 4 years, who fall between them. The other ending")
  tab.type("Age groups", "")
  tab.click("Save")
  expect tab.texts(role(:alert)) == ["Enter at least one age group."]
  tab.click("Cancel")
  expect cells(tab) == ["B1 + B2", "B3", "B4"]
}

test "a table of “<5, ≥5” is that of “under 5, 5+”, and reopens as it was typed" {
  tab = open_plan(with_table(fever_cases("under 5, 5+")))
  (sums, sheet) = (cells(tab), tab.texts(css(".sheet")))
  tab.click("Change Fever cases")
  tab.type("Age groups", "<5, ≥5")
  tab.type("Ending", each("3–6 includes 6", "3–6 stops at 6"))
  tab.click("Save")
  tab.reload()
  expect tab.texts(css(".table-entry .ages"))[..2] == ["<5", "≥5"]
  expect (cells(tab), tab.texts(css(".sheet"))) == (sums, sheet)
  tab.click("Change Fever cases")
  expect tab.value("Age groups") == "<5, ≥5"
}

test "the form says what a table does to the sheet, and each save is one step of Undo" {
  left_out = "Other sexes are left out of this table."
  tab = open_tab("/")
  start_table(tab, "Fever cases", ["Fever"], "0-4, 5-14, 15+")
  expect not tab.is_visible(left_out)
  tab.type("Columns", "Female and Male")
  expect tab.is_visible(left_out)
  tab.click("With totals")
  expect tab.texts(css("dialog .alert"))
    == ["Its 12 cells can be added up. The sheet gains 8 boxes."]
  tab.click("Save")
  expect summary(tab).starts_with("25 totals for 3 offices → 27 boxes")

  tab.click("Change Fever cases")
  tab.type("Office", "Anganwadi office")
  tab.type("The office wants", "How many different people it was done for")
  expect tab.has_text(css(".forecast"), "12 of 12 cells will be flagged. Marks have no names")
  expect tab.has_text(css(".forecast"), "The sheet loses 8 boxes.")
  tab.click("Save")
  expect tab.count(css("[aria-label='Anganwadi office'] .table-entry .badge")) == 12

  tab.click("Undo")
  expect cells(tab)[0] == "B1 + B4"
  tab.click("Undo")
  expect tab.has_text(css(".sheet footer"), "Edition 422568") and tab.is_disabled("Undo")
}

test "the form has the note and the warning once, even if the first cell earns neither" {
  tab = open_tab("/")
  start_table(tab, "Ill", ["Diarrhoea", "Fever", "ORS packet"], "0-5 months, 6-11 months, 1-4")
  cautions: List<Text> = [
    "This adds visits to items given. Check that the office wants them in one figure.",
    "“Diarrhoea” and “Fever”: A visit for two of these activities counts twice.",
  ]
  expect tab.texts(css("dialog .alert:not(.forecast)")) == cautions
  tab.type("Age groups", "0-5 months, 6-11 months")
  expect tab.count(css("dialog .alert:not(.forecast)")) == 0
  tab.type("Age groups", "under 1, 1-4")
  expect tab.texts(css("dialog .alert:not(.forecast)")) == cautions
  tab.click("Save")
  expect cells(tab) == ["A1 + A2 + B1 + F1", "A3 + A4 + B2 + F2"]
  expect summary(tab).starts_with("15 totals for 3 offices → 21 boxes")
}

test "two tabs keep each other's tables, even with a form open" {
  one = open_plan(with_table(fever_cases()))
  other = open_tab("/")
  start_table(one, "Elders", ["Fever"], "60+")
  other.click("Delete Fever cases")
  start_table(other, "Babies", ["Diarrhoea"], "under 1")
  other.click("Save")
  one.click("Save")
  expect other.texts(css(".table-entry header b")) == ["Babies", "Elders"]
}
