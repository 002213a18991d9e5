import test_tabs { css, open_tab, role }
import ./helpers { summary, sums }

with test_tabs

test "each total is listed with its boxes" {
  tab = open_tab("/")
  expect summary(tab) == "13 totals for 3 offices → 19 boxes on 1 page"
  expect sums(tab) == [
    "A1 + A2 + A3 + A4", "A1 + A2 + B1", "C1 + C2", "F1", "D1 + E1", "A2 + A3", "A4 + A5", "G2",
    "Impossible", "B1 + B2", "B4", "C1", "Impossible",
  ]
  expect tab.texts(css(".editor .group"))[6..8] == ["3–5 years", "10–19 years, female"]
  expect tab.texts(css(".editor .titled small"))[1] == "Diarrhoea + Fever"
}

test "pointing at a total lights up its boxes, and no others" {
  tab = open_tab("/")
  tab.hover(css(".titled b", text: "Infant illnesses seen"))
  expect tab.texts(css(".lit .name")) == ["A1", "A2", "B1"]
  tab.hover(css(".titled b", text: "ORS for young babies"))
  expect tab.count(css(".lit")) == 0
}

test "a total's boxes are lit while the keyboard's focus is on its button" {
  tab = open_tab("/")
  tab.focus("Change Infant illnesses seen")
  expect tab.texts(css(".lit .name")) == ["A1", "A2", "B1"]
  tab.focus("Add a total for Anganwadi office")
  expect tab.count(css(".lit")) == 0
}

test "deleting a total joins its bands again, and can be undone" {
  tab = open_tab("/")
  tab.click("Delete Fever in adults")
  expect tab.texts(css(".sheet .who b"))[8] == "5+ years"
  tab.click("Undo")
  expect tab.texts(css(".sheet .who b"))[8] == "5–14 years"
  tab.click("Redo")
  expect sums(tab).size == 12
}

test "an office can be added, renamed and deleted" {
  tab = open_tab("/")
  tab.click("Add an office")
  tab.click("Save")
  expect tab.texts(role(:alert)) == ["Give the office a name."]
  tab.type("Name of the office", "Panchayat")
  tab.click("Save")
  tab.click("More for Panchayat")
  tab.click("Rename")
  tab.type("Name of the office", "Gram panchayat")
  tab.click("Save")
  tab.click("More for Anganwadi office")
  tab.click("Delete, with its totals")
  expect tab.texts(css(".editor h3"))
    == ["Primary health centre", "District health office", "Gram panchayat"]
  expect sums(tab).size == 9
}
