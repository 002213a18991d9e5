// Where the sheet breaks its rows and its pages, as read from the page.
import test_tabs { BrowserTab, css, open_tab }
import ./rules/samples { fever_cases, with_table }
import ./views/helpers { open_plan, start_table }

with test_tabs

// Each page's headings and strips, from the top. A strip is one square high unless it says more.
fn pages(tab: BrowserTab) -> List<List<Text>> {
  List.filled_by(tab.count(css(".sheet")), at => {
    page = ".sheet:nth-child({at + 1})"
    List.filled_by(
      tab.count(css("{page} > div")),
      line => describe(tab, "{page} > div:nth-of-type({line + 1})"),
    )
  })
}

fn describe(tab: BrowserTab, part: Str) -> Text {
  if tab.texts(css("{part} h3")) is [heading] { return heading }

  names = tab.texts(css("{part} .name"))
  var words = names[0]
  if names.size > 1 { words.add("–{names[names.size - 1]}") }
  if tab.texts(css("{part} h4 small")) is [note] { words.add(" {note}") }
  grid = tab.attribute(css("{part} .box:first-of-type svg"), "viewBox") else panic("no grid")
  squares = (grid.words().list()[3].to_int() else panic("no height")) / 8
  if squares > 1 { words.add(", {squares} high") }
  words
}

fn feet(tab: BrowserTab) -> List<Text> { tab.texts(css(".sheet footer span:last-child")) }

// Starts a plan with one office, and fills in the form for its table.
fn start(activity: Str, groups: Str, columns: Str) -> BrowserTab {
  tab = open_tab("/")
  tab.click("Start my own")
  tab.click("Add an office")
  tab.type("Name of the office", "Clinic")
  tab.click("Save")
  start_table(tab, "Cases", [activity], groups)
  tab.type("Columns", columns)
  tab
}

fn save_in_home_visits(tab: BrowserTab, activity: Str) {
  tab.click("Save")
  tab.click("Blocks")
  tab.click("Change {activity}")
  tab.type("Block", "Home visits")
  tab.click("Save")
}

fn expect_marks(tab: BrowserTab, activity: Str, marks: Int, ages: Str = "") {
  tab.click("Change {activity}")
  tab.type("Marks, line 1", "{marks}")
  tab.type("Ages, line 1", ages)
  tab.click("Save")
}

test "a row of three boxes to a band breaks between its bands" {
  tab = start("Fever", "0-4, 5-14, 15+", "Female and Male")
  save_in_home_visits(tab, "Fever")
  expect pages(tab) == [["Home visits", "A1–A6", "A7–A9 continued"]]
  expect feet(tab) == ["Edition 529935 · Page 1 of 1"]
  expect_marks(tab, "Fever", 60, ages: "under 5")
  expect pages(tab) == [["Home visits", "A1–A3", "A4–A9 continued"]]
}

test "a busy last band makes its strip higher, and the break stays between bands" {
  tab = start("Weighing", "0-6 months, 6 months-3 years, 3-6 years", "Female and Male")
  tab.type("Ending", "3–6 stops at 6")
  save_in_home_visits(tab, "Weighing")
  expect pages(tab) == [["Home visits", "A1–A6", "A7–A10 continued"]]
  expect feet(tab) == ["Edition 106644 · Page 1 of 1"]
  expect_marks(tab, "Weighing", 60)
  expect pages(tab) == [["Home visits", "A1–A6", "A7–A10 continued, 2 high"]]
}

test "a box for females has the one for everyone else of that age beside it" {
  tab = start("Iron", "10-14, 15-19, 20-49", "Female")
  save_in_home_visits(tab, "Iron")
  expect pages(tab) == [["Home visits", "A1–A5", "A6–A8 continued"]]
  expect tab.texts(css(".sheet .who b"))[3..5] == ["15–19 years", "15–19 years"]
  expect tab.texts(css(".sheet .who span"))[2..4] == ["Female", "Male / other"]
}

test "a row of one box to a band is shared out evenly" {
  tab = start("Fever", "under 1, 1-4, 5-9, 10-14, 15-19, 20-29, 30-59, 60+", "Any sex")
  save_in_home_visits(tab, "Fever")
  expect pages(tab) == [["Home visits", "A1–A4", "A5–A8 continued"]]
}

test "the example keeps its layout, and stays on one page with a table of Fever" {
  tab = open_tab("/")
  expect pages(tab) == [
    [
      "Home visits", "A1–A6", "B1–B4, 2 high", "C1–C2", "Meetings", "D1", "E1", "Supplies",
      "F1, 2 high", "G1–G4, 2 high",
    ],
  ]
  expect feet(tab) == ["Edition 422568 · Page 1 of 1"]
  tab.click("Adding-up guide")
  expect tab.has_text(css(".guide"), "Guide code GTGBP")

  with_fever = open_plan(with_table(fever_cases()))
  expect pages(with_fever)[0][2..5] == ["B1–B6", "B7–B12 continued, 2 high", "C1–C2"]
  expect feet(with_fever) == ["Edition 962404 · Page 1 of 1"]
}
