import test_tabs { css, open_tab }

with test_tabs

test "the guide has every office's totals, each as a sum or with the reason that it has none" {
  tab = open_tab("/")
  tab.click("Adding-up guide")
  expect tab.texts(css(".guide h3"))
    == ["Primary health centre", "Anganwadi office", "District health office"]
  expect tab.count(css(".guide .line")) == 13
  expect tab.texts(css(".guide section:nth-of-type(2) h4")) == [
    "Diarrhoea in toddlers",
    "Diarrhoea in pre-schoolers",
    "Iron for adolescent girls",
    "ORS for young babies",
  ]
  expect tab.texts(css(".guide section:nth-of-type(2) .group"))
    == ["6–35 months", "3–5 years", "10–19 years, female", "Under 6 months"]
  expect tab.texts(css(".guide section:nth-of-type(2) .sum"))
    == ["A2 + A3 = Total", "A4 + A5 = Total", "G2 = Total"]
  expect tab.texts(css(".guide section:nth-of-type(2) .impossible"))
    == ["Can’t be obtained from this sheet. Ages are known only in whole years in “Supplies”."]
}

test "the guide names the edition that's on the sheet" {
  tab = open_tab("/")
  foot = tab.texts(css(".sheet footer span"))[1]
  tab.click("Adding-up guide")
  expect foot == "{tab.texts(css(".guide header b"))[0]} · Page 1 of 1"
}

const twice = "“Diarrhoea” and “Fever”: A visit for two of these activities counts twice."

test "only the line that adds two kinds of visit says that one can count twice" {
  tab = open_tab("/")
  tab.click("Adding-up guide")
  expect tab.texts(css(".guide .line:has(.note) :is(h4, .sum, .note)"))
    == ["Infant illnesses seen", "A1 + A2 + B1 = Total", twice]
  expect tab.is_visible("Checks 2")
}

test "visits in two blocks can count twice too, as the form and the guide say" {
  tab = open_tab("/")
  tab.click("Blocks")
  tab.click("Add a block")
  tab.type("Heading on the sheet", "Clinic")
  tab.click("Save")
  tab.click("Change Fever")
  tab.type("Block", "Clinic")
  tab.click("Save")
  expect tab.texts(css(".sheet h3")).last() == "Clinic"
  tab.click("Adding-up guide")
  expect tab.texts(css(".guide .note")) == [twice]
  expect tab.is_visible("Checks 2")
  tab.click("Totals")
  tab.click("Change Infant illnesses seen")
  expect tab.texts(css("dialog .alert"))
    == ["Adds up from A1 + A2 + G1. The sheet needs no more boxes.", twice]
  tab.click("Remove: Fever")
  expect tab.count(css("dialog .note")) == 0
}
