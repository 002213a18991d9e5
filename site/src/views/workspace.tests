import test_tabs { css, open_tab }

with test_tabs

test "the divider gives the paper more room" {
  tab = open_tab("/")
  tab.resize(1440, 900)
  before = tab.bounding_box(css(".sheet")).width
  tab.press_in(css(".divider"), "left")
  expect tab.bounding_box(css(".sheet")).width > before
}

test "a phone shows the plan or the paper, and each fits" {
  tab = open_tab("/")
  tab.resize(360, 740)
  expect not tab.is_visible("Print sheet")
  for step in ["Totals", "Blocks", "Age bands", "Checks 2", "Practice"] {
    tab.click(step)
    expect not tab.overflows_horizontally(css(".editor .pane-body"))
  }

  tab.click("See and print")
  expect tab.is_visible("Print sheet")
  expect not tab.overflows_horizontally(css(".preview .pane-body"))
  expect not tab.overflows_horizontally(css("html"))
}

test "only the paper is printed, even from a phone that's showing the plan" {
  tab = open_tab("/")
  tab.resize(360, 740)
  tab.click("Delete Meetings held")
  tab.set_printing(true)
  expect tab.screen().starts_with("at /\nRampur village health tally")
  expect tab.screen().trim().ends_with("Page 1 of 1")
}
