import test_tabs { css, role }
import ./helpers { open_step }

with test_tabs

test "more expected marks make a larger box" {
  tab = open_step("Blocks")
  tab.click("Change Pregnancy check")
  expect tab.texts(css(".room span")) == ["6 expected, room for 20", "34 expected, room for 80"]

  // 250 marks take 50 squares, which is three lines of the 17 columns that are left.
  tab.type("Marks, line 2", "200")
  expect tab.texts(css(".room span")) == ["6 expected, room for 45", "200 expected, room for 255"]
  tab.click("Save")
  expect tab.texts(css(".activity small"))[2] == "About 206 marks a month · in 3 totals"
}

test "an activity's lines can add up to 1,000 marks, and no more" {
  tab = open_step("Blocks")
  tab.click("Change Fever")
  tab.type("Marks, line 3", "941")
  tab.click("Save")
  expect tab.texts(role(:alert))
    == ["A sheet has room for 1,000 marks of one activity. For more, use several sheets a month."]
  tab.type("Marks, line 3", "940")
  tab.click("Save")
  expect tab.texts(css(".activity small"))[1] == "About 1,000 marks a month · in 3 totals"
}

test "a line's ages can be typed with “≥”" {
  tab = open_step("Blocks")
  tab.click("Change Fever")
  tab.type("Ages, line 3", "≥60")
  tab.click("Save")
  tab.click("Change Fever")
  expect tab.value("Ages, line 3") == "60+ years"
}

test "removing a line removes that one" {
  tab = open_step("Blocks")
  tab.click("Change Fever")
  tab.click("Remove line 2")
  expect (tab.value("Marks, line 2"), tab.value("Ages, line 2")) == ("50", "15+ years")
  tab.click("Add a line for other ages")
  tab.click("Save")
  expect tab.texts(role(:alert)) == ["Enter the number of marks on each line."]
}

test "a new activity goes at the end of its block, and can't take another's name" {
  tab = open_step("Blocks")
  tab.click("Add an activity to Home visits")
  tab.type("Name on the sheet", "fever ")
  tab.click("Save")
  expect tab.texts(role(:alert)) == ["There’s already an activity called “fever”."]
  tab.type("Name on the sheet", "Cough")
  tab.click("Save")
  expect tab.texts(css(".sheet h4"))[2..5] == ["Pregnancy check", "Cough", "Mothers’ meeting"]
  tab.click("Delete Cough")
  expect tab.count(css(".sheet h4")) == 7
}

test "an activity that a total counts can be taken off the sheet, but not deleted" {
  tab = open_step("Blocks")
  tab.click("Delete Youth meeting")
  expect tab.is_visible(
    "“Meetings held” counts “Youth meeting”. Change or delete that total first."
  )
  tab.click("Change Youth meeting")
  tab.type("Block", "Not on the sheet")
  tab.click("Save")
  expect tab.texts(css(".tray b")) == ["Youth meeting"]
}
