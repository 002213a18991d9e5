import test_tabs { BrowserTab, css }
import ../rules/samples { fever_cases, with_table }
import ./helpers { open_plan, open_step }

with test_tabs

fn mark(tab: BrowserTab, activity: Str, years: Int, months: Int, sex: Str) {
  tab.type("Activity", activity)
  tab.type("Years", "{years}")
  tab.type("Months", "{months}")
  tab.type("Sex", sex)
  tab.click("Make the mark")
}

fn column(tab: BrowserTab, number: Int) -> Text {
  tab.texts(css(".results td:nth-child({number})")).join(" ")
}

test "one mark is said to go in one box, and to feed several totals" {
  tab = open_step("Practice")
  expect tab.texts(css(".verdict p")) == [
    "One mark in A2 counts toward 3 totals: Child diarrhoea visits, Infant illnesses seen, Diarrhoea in toddlers.",
  ]
  tab.type("Years", "6")
  expect tab.texts(css(".verdict p")) == ["One mark in A6, which no total uses."]
  tab.type("Years", "")
  expect tab.is_disabled("Make the mark")
}

test "marks on either side of a birthday reach the right boxes and totals" {
  tab = open_step("Practice")
  mark(tab, "Diarrhoea", 0, 11, "Male")
  mark(tab, "Diarrhoea", 4, 11, "Female")
  mark(tab, "Diarrhoea", 5, 0, "Female")
  mark(tab, "Fever", 0, 0, "Other sex")
  mark(tab, "Strip of iron tablets", 19, 11, "Female")
  tab.click("Make the mark")
  mark(tab, "Strip of iron tablets", 19, 11, "Other sex")

  expect tab.texts(css(".sheet .count")).join(" ") == "0 1 0 1 1 0 1 0 0 0 0 0 0 0 0 0 2 1 0"
  expect tab.texts(css(".results h3")) == ["From 7 marks"]
  expect column(tab, 2) == "2 2 0 0 0 1 2 2 1 0 0"
  expect column(tab, 3) == "2 2 0 0 0 1 2 2 1 0 0"
  tab.click("Adding-up guide")
  expect tab.texts(css(".guide .figure"))[..5] == ["0", "1", "0", "1", "2"]
  expect tab.texts(css(".guide .answer .figure")).join(" ") == "2 2 0 0 0 1 2 2 1 0 0"
}

test "practice marks are labelled, and stay off the real sheet" {
  tab = open_step("Practice")
  tab.click("Make up a whole month")
  expect tab.texts(css(".results h3")) == ["From 427 marks"]
  expect tab.count(css(".sheet .marks")) == 19
  expect tab.is_visible("Practice only, with made-up numbers")
  tab.click("Totals")
  expect tab.count(css(".sheet .marks")) == 0
  expect not tab.is_visible("Practice only, with made-up numbers")
  tab.click("Practice")
  tab.click("Rub out the marks")
  expect tab.count(css(".sheet .marks")) == 0
}

test "a box that overflows is pointed out" {
  tab = open_step("Practice")
  for _ in 0..15 { tab.click("Make the mark") }
  expect tab.count(css(".alert.warning")) == 0
  tab.click("Make the mark")
  expect tab.has_text(css(".alert.warning"), "There’s no room for all the marks in A2.")
}

test "a box is drawn with as many strokes as it has marks" {
  tab = open_step("Practice")
  for _ in 0..7 { tab.click("Make the mark") }
  path = tab.attribute(css(".sheet .strip:nth-of-type(2) .box:nth-of-type(2) .marks"), "d") else ""
  expect path.bytes.count(byte => byte == 'M') == 7
}

test "practice fills in a table, and names each cell by its people" {
  tab = open_plan(with_table(fever_cases("0-4, 5-14")))
  tab.click("Practice")
  mark(tab, "Fever", 0, 3, "Female")
  mark(tab, "Fever", 4, 11, "Female")
  mark(tab, "Fever", 4, 11, "Male")
  mark(tab, "Fever", 5, 0, "Other sex")
  mark(tab, "Fever", 15, 0, "Male")
  mark(tab, "Fever", 14, 11, "Male")
  expect tab.texts(css(".verdict p")) == [
    "One mark in B8 counts toward 4 totals: Fever cases (5–14 years, male), Fever cases (5–14 years, female / male), Fever cases (Under 15 years, male), Fever cases (Under 15 years, female / male).",
  ]

  by_hand = "2 1 3 0 1 1 2 2 4"
  expect tab.texts(css(".results td:first-child"))[11] == "Fever cases (Under 5 years, female)"
  expect column(tab, 2).ends_with(by_hand) and column(tab, 3).ends_with(by_hand)
  tab.click("Adding-up guide")
  expect tab.texts(css(".guide table .answer .figure")).join(" ") == by_hand
  expect tab.texts(css(".guide tbody tr:first-child .figure")).join(" ") == "1 1 2 0 1 1 3"
}
