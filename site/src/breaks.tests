// Where the sheet breaks its rows and its pages, as read from the page.
import random
import test_tabs { BrowserTab, css, open_tab }
import ./rules/example { blank, district, fever, home_visits }
import ./rules/people { Group }
import ./rules/plan { Activity, Estimate, Marks, Office, Percent, Plan }
import ./rules/samples { fever_cases, with_table }
import ./rules/tables { Table }
import ./views/helpers { open_plan, put_in_block, start_own_plan, start_table, summary }

with test_tabs

// Each page's headings and strips, from the top. A strip is one square high unless it says more.
fn pages(tab: BrowserTab) -> List<List<Text>> {
  List.filled_by(tab.count(css(".sheet")), at => {
    page = ".sheet:nth-child({at + 1})"
    List.filled_by(
      tab.count(css("{page} > div")),
      line => describe(tab, "{page} > div:nth-of-type({line + 1})"),
    )
  })
}

fn describe(tab: BrowserTab, part: Str) -> Text {
  if tab.texts(css("{part} h3")) is [heading] { return heading }

  names = tab.texts(css("{part} .name"))
  var words = names[0]
  if names.size > 1 { words.add("–{names[names.size - 1]}") }
  if tab.texts(css("{part} h4 small")) is [note] { words.add(" {note}") }
  grid = tab.attribute(css("{part} .box:first-of-type svg"), "viewBox") else panic("no grid")
  squares = (grid.words().list()[3].to_int() else panic("no height")) / 8
  if squares > 1 { words.add(", {squares} high") }
  words
}

fn feet(tab: BrowserTab) -> List<Text> { tab.texts(css(".sheet footer span:last-child")) }

// What each page's foot says between its warning about names and its edition.
fn turn_overs(tab: BrowserTab) -> List<Text> {
  tab.texts(css(".sheet footer")).map(foot => {
    (_, some(rest)) = foot.cut_text("on this sheet.") else panic("no warning")
    copy rest.cut_text("Edition").0.trim()
  })
}

// Starts a plan with one office, and fills in the form for its table.
fn start(activity: Str, groups: Str, columns: Str) -> BrowserTab {
  tab = start_own_plan("Clinic")
  start_table(tab, "Cases", [activity], groups)
  tab.type("Columns", columns)
  tab
}

fn expect_marks(tab: BrowserTab, activity: Str, marks: Int, ages: Str = "") {
  tab.click("Change {activity}")
  tab.type("Marks, line 1", "{marks}")
  tab.type("Ages, line 1", ages)
  tab.click("Save")
}

test "a row of three boxes to a band breaks between its bands" {
  tab = start("Fever", "0-4, 5-14, 15+", "Female and Male")
  tab.click("Save")
  put_in_block(tab, "Fever", "Home visits")
  expect pages(tab) == [["Home visits", "A1–A6", "A7–A9 continued"]]
  expect feet(tab) == ["Edition 529935 · Page 1 of 1"]
  expect_marks(tab, "Fever", 60, ages: "under 5")
  expect pages(tab) == [["Home visits", "A1–A3", "A4–A9 continued"]]
}

test "a busy last band makes its strip higher, and the break stays between bands" {
  tab = start("Weighing", "0-6 months, 6 months-3 years, 3-6 years", "Female and Male")
  tab.type("Ending", "3–6 stops at 6")
  tab.click("Save")
  put_in_block(tab, "Weighing", "Home visits")
  expect pages(tab) == [["Home visits", "A1–A6", "A7–A10 continued"]]
  expect feet(tab) == ["Edition 106644 · Page 1 of 1"]
  expect_marks(tab, "Weighing", 60)
  expect pages(tab) == [["Home visits", "A1–A6", "A7–A10 continued, 2 high"]]
}

test "a box for females has the one for everyone else of that age beside it" {
  tab = start("Iron", "10-14, 15-19, 20-49", "Female")
  tab.click("Save")
  put_in_block(tab, "Iron", "Home visits")
  expect pages(tab) == [["Home visits", "A1–A5", "A6–A8 continued"]]
  expect tab.texts(css(".sheet .who b"))[3..5] == ["15–19 years", "15–19 years"]
  expect tab.texts(css(".sheet .who span"))[2..4] == ["Female", "Male / other"]
}

test "a row of one box to a band is shared out evenly" {
  tab = start("Fever", "under 1, 1-4, 5-9, 10-14, 15-19, 20-29, 30-59, 60+", "Any sex")
  tab.click("Save")
  put_in_block(tab, "Fever", "Home visits")
  expect pages(tab) == [["Home visits", "A1–A4", "A5–A8 continued"]]
}

test "the example keeps its layout, and stays on one page with a table of Fever" {
  tab = open_tab("/")
  expect pages(tab) == [
    [
      "Home visits", "A1–A6", "B1–B4, 2 high", "C1–C2", "Meetings", "D1", "E1", "Supplies",
      "F1, 2 high", "G1–G4, 2 high",
    ],
  ]
  expect feet(tab) == ["Edition 422568 · Page 1 of 1"]
  tab.click("Adding-up guide")
  expect tab.has_text(css(".guide"), "Guide code GTGBP")

  with_fever = open_plan(with_table(fever_cases()))
  expect pages(with_fever)[0][2..5] == ["B1–B6", "B7–B12 continued, 2 high", "C1–C2"]
  expect feet(with_fever) == ["Edition 962404 · Page 1 of 1"]
}

// Home visits has a row that expects each of these numbers of marks, and then Fever with its table.
fn fever_after(marks: [Marks], groups: Str = "0-4, 5-14, 15+") -> Plan {
  var plan = blank
  plan.put_office(Office { id: district, name: "Clinic" })
  for id, count in marks {
    workload = [Estimate { marks: count }]
    expect plan.put_activity(Activity { id, name: "Row {id + 1}", block: home_visits, workload })
  }

  expect plan.put_activity(Activity { id: fever, name: "Fever", block: home_visits })
  expect plan.put_table(Table { ..fever_cases(groups), with_totals: false })
  plan
}

test "a row that would run past the foot starts the next page, and no later row takes its place" {
  var plan = fever_after([20; 9])
  expect plan.put_activity(Activity { id: 100, name: "Row 10", block: home_visits })
  tab = open_plan(plan)
  expect pages(tab) == [
    ["Home visits", "A1", "B1", "C1", "D1", "E1", "F1", "G1", "H1", "J1"],
    ["Home visits", "K1–K6", "K7–K9 continued", "L1"],
  ]
  expect feet(tab) == ["Edition 851652 · Page 1 of 2", "Edition 851652 · Page 2 of 2"]
  expect turn_overs(tab) == ["", ""]

  tab.click("Practice")
  tab.type("Activity", "Fever")
  tab.type("Years", "3")
  tab.type("Sex", "Female")
  tab.click("Make the mark")
  expect tab.texts(css(".sheet:nth-child(2) .name"))[0] == "K1"
  expect tab.texts(css(".sheet:nth-child(2) .count")).join(" ") == "1 0 0 0 0 0 0 0 0 0"
}

test "a row that just fits stays, and moves with its heading once it needs one" {
  tab = open_plan(fever_after([100, 100, 100, 100, 20, 20, 20]))
  earlier: List<Text> = [
    "Home visits", "A1, 2 high", "B1, 2 high", "C1, 2 high", "D1, 2 high", "E1", "F1", "G1",
  ]
  one_page = [earlier + ["H1–H6", "H7–H9 continued"]]
  expect pages(tab) == one_page
  expect summary(tab).ends_with("on 1 page")

  put_in_block(tab, "Fever", "Supplies")
  expect pages(tab) == [earlier, ["Supplies", "H1–H6", "H7–H9 continued"]]
  expect summary(tab).ends_with("on 2 pages")

  tab.click("Undo")
  expect pages(tab) == one_page
  expect summary(tab).ends_with("on 1 page")
}

test "a row that's higher than a page starts at the top of one, and runs on between bands" {
  groups = List.filled_by(20, at => "{at + 1}").join(", ")
  var plan = fever_after([20], groups: groups)
  expect plan.put_activity(Activity { id: 100, name: "Last", block: home_visits })
  [first, second, third] = pages(open_plan(plan)) else panic("not three pages")
  expect first == ["Home visits", "A1"]
  expect second.size == 11
  expect second[..3] == ["Home visits", "B1–B4", "B5–B10 continued"]
  expect third == ["Home visits", "B59–B62 continued", "C1"]
}

test "a very busy band has a whole page before it's parted" {
  var plan = fever_after([], groups: "all")
  girls = Group { sexes: :only(:female) }
  workload = [Estimate { marks: 940, group: girls }]
  expect plan.put_activity(Activity { id: fever, name: "Fever", block: home_visits, workload })
  plan.spare_room = 100
  tab = open_plan(plan)
  expect pages(tab) == [["Home visits", "A1–A3, 27 high"]]
  tab.set_printing(true)
  footer = tab.bounding_box(css(".sheet footer"))
  expect tab.bounding_boxes(css(".sheet .box")).all(box => box.y + box.height <= footer.y)

  tab.set_printing(false)
  tab.click("Blocks")
  expect_marks(tab, "Fever", 1000)
  expect pages(tab) == [["Home visits", "A1, 20 high", "A2–A3 continued"]]
}

fn busy_fever(marks: Marks, groups: Str, spare_room: Percent) -> BrowserTab {
  var plan = fever_after([], groups: groups)
  workload = [Estimate { marks }]
  expect plan.put_activity(Activity { id: fever, name: "Fever", block: home_visits, workload })
  plan.spare_room = spare_room
  open_plan(plan)
}

test "a strip of several bands is as high as it takes to keep its row on one page" {
  tab = busy_fever(1000, "0-4, 5-59", 100)
  expect pages(tab) == [["Home visits", "A1–A3, 2 high", "A4–A7 continued, 23 high"]]
  expect feet(tab) == ["Edition 473299 · Page 1 of 1"] and turn_overs(tab) == [""]

  other = busy_fever(900, "under 1, 1-4, 5-59", 100)
  expect pages(other) == [["Home visits", "A1–A6, 3 high", "A7–A10 continued, 21 high"]]
  expect feet(other) == ["Edition 346854 · Page 1 of 1"] and turn_overs(other) == [""]
}

test "a page whose last row runs on says where it continues" {
  groups = List.filled_by(19, at => "{at * 5}-{at * 5 + 4}").join(", ")
  tab = busy_fever(400, "{groups}, 95+", 25)
  expect tab.texts(css(".sheet:nth-child(1) .name")).last() == "A42"
  expect tab.texts(css(".sheet:nth-child(2) .name")) == List.filled_by(18, at => "A{at + 43}")
  expect feet(tab) == ["Edition 617840 · Page 1 of 2", "Edition 617840 · Page 2 of 2"]
  expect turn_overs(tab) == ["The last row continues on page 2.", ""]
  tab.click("Checks")
  expect tab.has_text(css(".editor"), "ready to print")
}

// The names of one row's boxes start with the same letter.
test "a page says that its last row continues just if the next page has more of that row" {
  set_time_limit(120s)
  var dice = random.new(u64(each(0..10))), plan = fever_after([])
  plan.spare_room = 100
  for id in 0..6 {
    workload = [Estimate { marks: dice.below(1001) }]
    groups = List.filled_by(dice.below(20) + 1, at => "{at}").join(", ")
    expect plan.put_activity(Activity { id, name: "Row {id}", block: home_visits, workload })
    expect plan.put_table(Table { ..fever_cases(groups), id, activities: [id], with_totals: false })
  }

  tab = open_plan(plan)
  said = turn_overs(tab)
  for at, words in said {
    last = tab.texts(css(".sheet:nth-child({at + 1}) .name")).last() else panic("an empty page")
    runs_on =
      at + 1 < said.size and tab.texts(css(".sheet:nth-child({at + 2}) .name"))[0][0] == last[0]
    expect words == if runs_on { "The last row continues on page {at + 2}." } else { "" }
  }
}
