import test_tabs { BrowserTab, css, open_tab, role }

with test_tabs

fn open_blocks() -> BrowserTab {
  tab = open_tab("/")
  tab.resize(1440, 1200)
  tab.click("Blocks")
  tab
}

fn printed_rows(tab: BrowserTab) -> List<Text> { tab.texts(css(".sheet h4")) }

test "each activity shows its marks and how many totals count it" {
  expect open_blocks().texts(css(".activity small"))[..2]
    == ["About 56 marks a month · in 4 totals", "About 110 marks a month · in 3 totals"]
}

test "an activity that's dragged to a block without ages loses its bands and its totals" {
  tab = open_blocks()
  tab.drag(css(".activity b", text: "Fever"), css(".activity b", text: "Youth meeting"))
  expect printed_rows(tab)[..3] == ["Diarrhoea", "Pregnancy check", "Mothers’ meeting"]

  // Fever loses three boxes. Diarrhoea loses one, since the total for sick infants is now
  // impossible.
  expect tab.count(css(".sheet .box")) == 15
  tab.click("Totals")
  expect tab.count(css(".editor .sum", text: "Impossible")) == 5
}

test "a drag that's given up changes nothing" {
  tab = open_blocks()
  tab.point_at(css(".activity b", text: "Fever"), 5.0, 5.0)
  tab.pointer_down()
  tab.point_at(css(".activity b", text: "ORS packet"), 5.0, 5.0)
  tab.press("escape")
  tab.pointer_up()
  expect printed_rows(tab)[1] == "Fever" and tab.is_disabled("Undo")
}

test "blocks can be moved and deleted, and their activities are kept" {
  tab = open_blocks()
  tab.click("More for Supplies")
  tab.click("Move up")
  expect tab.texts(css(".sheet h3")) == ["Home visits", "Supplies", "Meetings"]
  tab.click("More for Meetings")
  tab.click("Delete")
  expect tab.texts(css(".sheet h3")) == ["Home visits", "Supplies"]
  expect tab.texts(css(".tray b")) == ["Mothers’ meeting", "Youth meeting"]
}

test "a block that doesn't know sex isn't split by it" {
  tab = open_blocks()
  tab.click("More for Supplies")
  tab.click("Change")
  tab.click("The person’s sex")
  tab.type("Age", "Age in months")
  tab.click("Save")
  expect tab.texts(css(".sheet .who b"))[14..] == ["Under 6 months", "6+ months", "All ages"]
}

test "the title and the spare room reach the sheet, and a blank title is refused" {
  tab = open_blocks()
  tab.type("Title of the sheet", "Sitapur")
  tab.press("enter")
  tab.type("Title of the sheet", " ")
  tab.press("enter")
  expect tab.texts(css(".sheet h2")) == ["Sitapur"]
  expect tab.is_visible("Give the sheet a name.")

  // 110 packets take 22 squares with no room to spare, and 44 with twice as much.
  tab.type("Spare room in boxes", "Twice as much")
  expect tab.attribute(css(".sheet .strip:nth-of-type(9) svg"), "viewBox") == "0 0 160 24"
}

test "a row can be moved up within its block" {
  tab = open_blocks()
  tab.drag(css(".activity b", text: "Pregnancy check"), css(".activity b", text: "Diarrhoea"))
  expect printed_rows(tab)[..3] == ["Pregnancy check", "Diarrhoea", "Fever"]
}

test "a new block is printed once it has an activity, wherever it's been moved" {
  tab = open_blocks()
  tab.click("Add a block")
  tab.type("Heading on the sheet", "Camps")
  tab.type("One mark for each", "meeting")
  tab.click("Save")
  expect tab.count(css(".sheet h3")) == 3
  tab.click("Change Youth meeting")
  tab.type("Block", "Camps")
  tab.click("Save")
  tab.click("More for Supplies")
  tab.click("Move down")
  expect tab.texts(css(".sheet h3")) == ["Home visits", "Meetings", "Camps", "Supplies"]
  expect tab.texts(css(".block-heading span"))[2] == "One mark for each meeting"
}

test "a block's heading can't be blank or too long" {
  tab = open_blocks()
  tab.click("Add a block")
  tab.click("Save")
  expect tab.texts(role(:alert)) == ["Give the block a name."]
  tab.type("Heading on the sheet", "a".repeat(71))
  tab.click("Save")
  expect tab.texts(role(:alert)) == ["Shorten the name of the block to 70 letters."]
}
