// The largest table that can be entered, with the longest name.
import test_tabs { BrowserTab, css, open_tab }
import ./views/helpers { cells, start_table, summary }

with test_tabs

const name = "MONTHLY CASES OF FEVER SEEN AT HOME, BY AGE GROUP AND SEX, WITH TOTALS"

fn fill_in_form(tab: BrowserTab) {
  expect name.size == 70
  groups = List.filled_by(19, at => "{at * 5}-{at * 5 + 4}").join(", ")
  start_table(tab, name, ["Fever"], "{groups}, 95+")
  tab.type("Columns", "Female, Male and Other sex")
  tab.click("With totals")
}

// Whether each of these lies within the width of the frame.
fn fit_in(tab: BrowserTab, parts: Str, frame: Str) -> Bool {
  outer = tab.bounding_box(css(frame))
  inner = tab.bounding_boxes(css(parts))
  not inner.is_empty()
    and inner.all(it => outer.x - 0.5 <= it.x and it.x + it.width <= outer.x + outer.width + 0.5)
}

test "the form can be filled in and every cell read, on a phone and in the narrowest pane" {
  set_time_limit(120s)
  tab = open_tab("/")
  tab.resize(each(360, 960), 740)
  fill_in_form(tab)
  expect tab.count(css("dialog dd")) == 20
  expect not tab.overflows_horizontally(css("dialog"))
  expect fit_in(tab, "dialog", "html")
  tab.click("Save")

  expect summary(tab).starts_with("97 totals for 3 offices → 78 boxes")
  expect cells(tab).size == 84
  expect cells(tab).last() == List.filled_by(63, at => "B{at + 1}").join(" + ")
  expect fit_in(tab, ".table-entry :is(.sum, b, button)", ".table-entry")
  places = tab.bounding_boxes(css(".table-entry td:has(.sum)"))
  for at, sum in tab.bounding_boxes(css(".table-entry .sum")) {
    cell = places[at]
    expect sum.x + sum.width <= cell.x + cell.width + 0.5
    expect sum.y + sum.height <= cell.y + cell.height + 0.5
  }

  for step in ["Totals", "Age bands", "Practice"] {
    tab.click(step)
    expect not tab.overflows_horizontally(css(".editor .pane-body"))
  }
}

test "in a practice month the corner is all of Fever's marks, and each blank is in its cell" {
  set_time_limit(120s)
  tab = open_tab("/")
  fill_in_form(tab)
  tab.click("Save")
  tab.click("Practice")
  tab.click("Make up a whole month")
  tab.click("Adding-up guide")
  figures = tab.texts(css(".guide table .answer .figure")).filter_map(it => it.to_int())
  answers = figures.chunks(4).list()
  expect answers.size == 21 and answers[20][3] == 35 + 25 + 50
  for row in answers { expect row[..3].sum() == row[3] }
  for column in 0..4 {
    expect answers[..20].sum(row => row[column]) == answers[20][column]
  }

  tab.set_printing(true)
  expect fit_in(tab, ".guide table", ".guide")
  for column in 2..=5 {
    expect fit_in(
      tab,
      ".guide td:nth-child({column}) :is(b, .blank)",
      ".guide thead th:nth-child({column})",
    )
  }
}
