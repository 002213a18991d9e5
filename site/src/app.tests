import json
import test_tabs { BrowserTab, css, open_tab }
import ./rules/example { blank, example }
import ./rules/plan { Office, Plan }
import ./rules/samples { fever_cases, with_table }
import ./views/helpers {
  kept_plan, kept_text, open_plan, start_own_plan, start_total, summary, sums,
}

with test_tabs

fn choose(tab: BrowserTab, item: Str) {
  tab.click("More")
  tab.click(item)
}

fn open_file(tab: BrowserTab, text: Str) {
  tab.add_file("plan.json", "application/json", text.bytes)
  tab.type(css("input[type=file]"), "plan.json")
}

// This is the example in README.md.
test "a coordinator goes from nothing to a sheet and a guide" {
  tab = open_tab("/")
  tab.click("Start my own")
  expect summary(tab) == "0 totals for 0 offices → 0 boxes on 0 pages"
  expect tab.is_disabled("Print sheet")

  for (office, ages) in [("Clinic", "under 5"), ("School", "3-14")] {
    tab.click("Add an office")
    tab.type("Name of the office", office)
    tab.press("enter")
    start_total(tab, "Coughs for the {office}", "Cough", ages, office: office)
    tab.click("Save")
  }

  expect sums(tab) == ["Needs a block", "Needs a block"]
  tab.click("Checks 2")
  tab.click(css(".flag:first-of-type button", text: "Put it in Home visits"))
  expect tab.texts(css(".sheet .who b"))
    == ["Under 3 years", "3–4 years", "5–14 years", "15+ years"]
  expect tab.texts(css(".sheet :is(h4, .name)")) == ["Cough", "A1", "A2", "A3", "A4"]
  expect tab.has_text(css(".editor"), "ready to print")
  tab.click("Adding-up guide")
  expect tab.texts(css(".guide h4")) == ["Coughs for the Clinic", "Coughs for the School"]
  expect tab.texts(css(".guide .sum")) == ["A1 + A2 = Total", "A2 + A3 = Total"]
  expect tab.is_enabled("Print guide")
}

test "new totals need a block, and their row then runs on to a second strip" {
  set_time_limit(120s)
  tab = start_own_plan("Clinic")
  for ages in ["0-4", "5-14", "15+"] {
    for sex in ["Male", "Female"] {
      start_total(tab, "{sex} {ages}", "Fever", ages, office: "Clinic")
      tab.type("Sex", sex)
      tab.click("Save")
    }
  }

  expect tab.is_visible("Checks 6")
  start_total(tab, "People", "Fever", "", office: "Clinic")
  tab.type("The office wants", "How many different people it was done for")
  tab.click("Save")
  expect sums(tab).join(", ") == "Needs a block, ".repeat(6) + "Impossible"

  tab.click("Checks 7")
  tab.click(css(".flag:first-of-type button", text: "Put it in Home visits"))
  expect tab.texts(css(".sheet .name")).join(" ") == "A1 A2 A3 A4 A5 A6 A7 A8 A9"
  expect tab.texts(css(".sheet h4")) == ["Fever", "Fever continued"]
}

test "every step of an empty plan says what to do" {
  tab = open_tab("/")
  tab.click("Start my own")
  expect tab.is_visible("The sheet appears here once an activity is in a block.")
  tab.click("Age bands")
  expect tab.is_visible("There’s nothing to cut until an activity is in a block.")
  tab.click("Checks")
  expect tab.is_visible("There are no totals to check yet.")
  tab.click("Practice")
  expect tab.is_visible("There’s nothing to mark until an activity is in a block.")
}

test "work is replaced only after a question, and the keys undo that" {
  tab = open_tab("/")
  tab.click("Delete Meetings held")
  choose(tab, "Start an empty plan")
  tab.click("Cancel")
  expect summary(tab).starts_with("12 totals")
  choose(tab, "Start an empty plan")
  tab.click("Replace it")
  expect summary(tab).starts_with("0 totals")
  tab.press("ctrl+z")
  expect summary(tab).starts_with("12 totals")
  tab.press("ctrl+shift+z")
  expect summary(tab).starts_with("0 totals")
  choose(tab, "Load the example")
  expect summary(tab).starts_with("13 totals")
}

// Starts a plan that has just an office, and then asks for it to be replaced.
fn ask_to_replace(way: Str) -> BrowserTab {
  tab = start_own_plan("Clinic")
  if way == "Open a file" {
    open_file(tab, `{"format": "village-tally-plan", "plan": {}}`)
  } else {
    choose(tab, way)
  }

  tab
}

test "each way of replacing a plan says how far Undo goes" {
  tab = ask_to_replace(each("Start an empty plan", "Load the example", "Open a file"))
  expect tab.texts(css("dialog :is(h2, p)")) == [
    "Replace your plan?",
    "Undo can bring it back, but it goes back only 200 steps, and forgets them if you close or reload this page or change the plan in another tab. To keep it for good, save a copy first.",
  ]
}

// What can happen after a plan is replaced, and the words that would warn of it.
table Sequel     | warning: Str {
  edits_199      | "only 199 steps"
  edits_200      | "only 200 steps"
  reload         | "reload this page"
  close          | "close"
  edit_elsewhere | "change the plan in another tab"
  look_elsewhere | "open another tab"
  hide           | "switch tabs"
  open_bad_file  | "open a file"
}

test "Undo brings back a replaced plan after anything that the question didn't warn of" {
  set_time_limit(180s)
  var tab = ask_to_replace("Start an empty plan")
  (replaced, question) = (kept_plan(tab), tab.texts(css("dialog p"))[0])
  tab.click("Replace it")

  sequel = Sequel.all[each(0..Sequel.all.size)]
  match sequel {
    :edits_199 => make_edits(tab, 199)
    :edits_200 => make_edits(tab, 200)
    :reload => tab.reload()
    :close => {
      tab.close()
      tab = open_tab("/")
    }
    :edit_elsewhere => make_edits(open_tab("/"), 1)
    :look_elsewhere => open_tab("/").click("Checks")
    :hide => {
      tab.hide()
      tab.show()
    }
    :open_bad_file => open_file(tab, "nonsense")
  }

  for _ in 0..200 {
    if kept_plan(tab) == replaced or tab.is_disabled("Undo") { break }
    tab.click("Undo")
  }

  expect (kept_plan(tab) != replaced) == question.contains(sequel.warning)
}

fn make_edits(tab: BrowserTab, count: Int) {
  tab.click("Blocks")
  for at in 0..count {
    tab.type("Spare room in boxes", if at % 2 == 0 { "None" } else { "Twice as much" })
  }
}

// A browser can freeze a tab that's in the background, which then misses what other tabs save.
fn miss_new_office(tab: BrowserTab) -> Plan {
  var theirs = example
  theirs.put_office(Office { id: 9, name: "Panchayat" })
  tab.store(:local, "plan", json.encode(theirs), is_heard: false)
  theirs
}

test "Undo in a tab that was frozen doesn't erase what another tab did meanwhile" {
  tab = open_tab("/")
  tab.click("Delete Meetings held")
  theirs = miss_new_office(tab)
  tab.click("Undo")
  expect kept_plan(tab) == theirs
}

test "no way of saving the plan loses unheard work, unless the person agrees to that" {
  set_time_limit(120s)
  tab = open_tab("/")

  // This leaves the example showing, with a step to undo and a step to redo.
  tab.click("Start my own")
  choose(tab, "Load the example")
  tab.click("Delete Meetings held")
  tab.click("Undo")

  theirs = miss_new_office(tab)
  match each("Undo", "Redo", "ctrl+z", "ctrl+shift+z", "edit", "Start my own", "open") {
    "ctrl+z" => tab.press("ctrl+z")
    "ctrl+shift+z" => tab.press("ctrl+shift+z")
    "edit" => tab.click("Delete Fever in adults")
    "open" => open_file(tab, `{"format": "village-tally-plan", "plan": {}}`)
    button => tab.click(button)
  }

  expect kept_plan(tab).offices == theirs.offices
  expect summary(tab).contains("for 4 offices")
}

test "a copy's file is named for its edition" {
  tab = open_tab("/")
  tab.click("Save a copy")
  expect tab.downloads()[0].name == "tally-plan-422568.json"
}

test "a saved file opens in another browser" {
  tab = open_tab("/")
  tab.click("Delete Fever in adults")
  tab.click("Save a copy")
  other = open_tab("/", browser: "colleague")
  open_file(other, tab.downloads()[0].text())
  expect summary(other) == "12 totals for 3 offices → 18 boxes on 1 page"
}

test "a file that isn't a sound plan changes nothing" {
  tab = open_tab("/")
  tab.click("Save a copy")
  saved = tab.downloads()[0].text()
  open_file(tab, each("\{}", saved[..100], saved.replace(`"Fever"`, `"diarrhoea"`)))
  expect tab.is_visible("That file isn’t a tally plan, or it has been damaged.")
  expect tab.is_disabled("Undo")
}

// The first "ages" in the example is that of "Child diarrhoea visits".
fn misspelt(saved: Str) -> Text {
  (right, wrong) = each((`"ages"`, `"age"`), (`"totals"`, `"total"`))
  (before, some(after)) = saved.cut_text(right) else panic("no such key")
  "{before}{wrong}{after}"
}

test "a file with a misspelt key is refused, and the unedited copy opens" {
  tab = open_tab("/")
  tab.click("Save a copy")
  saved = tab.downloads()[0].text()
  tab.click("Start my own")
  open_file(tab, misspelt(saved))
  expect tab.is_visible("That file isn’t a tally plan, or it has been damaged.")
  expect kept_plan(tab) == blank
  open_file(tab, saved)
  expect kept_plan(tab) == example
}

test "a copy with a table opens as the same plan, unless the table has been damaged" {
  plan = with_table(fever_cases("under 5, 5-14, 15+"))
  tab = open_plan(plan)
  tab.click("Save a copy")
  saved = tab.downloads()[0].text()
  other = open_tab("/", browser: "colleague")
  (right, wrong) = each(("5-14", "4-14"), ("with_totals", "with_total"))
  open_file(other, saved.replace(right, wrong))
  expect other.is_visible("That file isn’t a tally plan, or it has been damaged.")
  expect other.is_disabled("Undo")
  open_file(other, saved)
  expect kept_plan(other) == plan
}

test "a kept plan with a misspelt key is unreadable, and isn't thrown away" {
  tab = open_tab("/")
  damaged = misspelt(json.encode(example))
  tab.store(:local, "plan", damaged)
  tab.reload()
  expect tab.count(css(".alert.danger"), showing: "can’t be read") == 1
  tab.click("Delete Fever in adults")
  expect tab.stored(:local, "plan.unread") == damaged
}

test "a kept plan that can't be read is reported" {
  tab = open_tab("/")
  tab.store(:local, "plan", "nonsense")
  tab.reload()
  expect tab.has_text(css(".alert.danger"), "can’t be read")
}

test "a kept plan that has two rows with one name isn't drawn, and isn't thrown away" {
  tab = open_tab("/")
  tab.click("Delete Meetings held")
  kept = kept_text(tab)

  // The second pair is one Hindi word, with its dot typed as part of the letter and after it.
  (one, other) = each(("Fever", "fever "), ("बु\u{959}ार", "बुख\u{93c}ार"))
  doubled = kept.replace(`"Diarrhoea"`, "\"{other}\"").replace(`"Fever"`, "\"{one}\"")
  tab.store(:local, "plan", doubled)
  tab.reload()
  expect tab.has_text(css(".alert.danger"), "can’t be read")
  expect tab.texts(css(".sheet h4"))[..2] == ["Diarrhoea", "Fever"]
  tab.click("Delete Fever in adults")
  expect tab.stored(:local, "plan.unread") == doubled
}

test "no run of clicks and typing breaks the page" {
  set_time_limit(120s)
  open_tab("/").run_random_steps(120)
}
