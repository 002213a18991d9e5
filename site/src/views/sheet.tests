import test_tabs { css, open_tab }
import ./helpers { in_mm }

with test_tabs

test "the sheet shows each box's name with the people that it's for" {
  tab = open_tab("/")
  expect tab.texts(css(".sheet h3")) == ["Home visits", "Meetings", "Supplies"]
  expect tab.texts(css(".block-heading span")) == [
    "One mark for each activity in a visit",
    "One mark for each meeting",
    "One mark for each item given",
  ]
  expect tab.texts(css(".sheet .name")).join(" ")
    == "A1 A2 A3 A4 A5 A6 B1 B2 B3 B4 C1 C2 D1 E1 F1 G1 G2 G3 G4"
  expect tab.texts(css(".sheet .who b"))[..6]
    == ["Under 6 months", "6–11 months", "1–2 years", "3–4 years", "5 years", "6+ years"]
  expect tab.texts(css(".sheet .who span")) == ["Female", "Male / other"]
}

test "the sheet and an activity's form both say how to mark a visit for two activities" {
  rule = "A visit for two activities gets a mark in each row."
  tab = open_tab("/")
  expect tab.texts(css(".sheet header b")) == [rule]
  expect tab.count(css(".sheet .box")) == 19
  expect tab.texts(css(".sheet footer span"))[1] == "Edition 422568 · Page 1 of 1"
  tab.click("Blocks")
  tab.click("Change Fever")
  expect tab.has_text(css("dialog"), rule)
}

test "a block that knows only whole years has no box that asks for months" {
  tab = open_tab("/")
  tab.click("Change ORS for young babies")
  tab.type("Ages", "1 year")
  tab.click("Save")
  expect tab.texts(css(".sheet .who b"))[14..17] == ["Under 1 year", "1 year", "2+ years"]
}

test "in print, a square is 8 mm and the boxes end above the footer" {
  tab = open_tab("/")
  tab.set_printing(true)

  // 110 packets and a quarter more take 28 squares, which is two lines of twenty.
  grid = tab.bounding_boxes(css(".sheet svg"))[14]
  expect in_mm(grid.width).round() == 160.0
  expect in_mm(grid.height).round() == 16.0

  footer = tab.bounding_box(css(".sheet footer"))
  expect tab.bounding_boxes(css(".sheet .box")).all(box => box.y + box.height <= footer.y)
}
