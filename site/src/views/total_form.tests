import test_tabs { BrowserTab, css, open_tab, role }
import ../rules/example { blank, home_visits }
import ../rules/plan { Activity, Name, Office }
import ./helpers { count_activity, keep_plan, kept_plan, start_total, sums }

with test_tabs

test "a new age range splits one box, and the other totals follow" {
  tab = open_tab("/")
  start_total(tab, "Fever in elders", "fever", each("60+", ">=60", "≥ 60 years"))
  expect tab.texts(css(".meaning")) == ["From the day they turn 60 years old, with no upper limit."]
  expect tab.texts(css(".forecast")) == ["Adds up from B5. The sheet gains 1 box."]
  tab.click("Save")
  expect sums(tab)[10..] == ["B4 + B5", "C1", "Impossible", "B5"]
  expect tab.texts(css(".sheet .who b"))[9..11] == ["15–59 years", "60+ years"]
  tab.reload()
  expect sums(tab).last() == "B5"
}

test "a total for one sex splits only its own ages" {
  tab = open_tab("/")
  start_total(tab, "Fever in infant boys", "Fever", "under 1")
  tab.type("Sex", "Male")
  tab.click("Save")
  expect tab.texts(css(".sheet .who span")) == ["Male", "Female / other", "Female", "Male / other"]
  expect sums(tab)[1] == "A1 + A2 + B1 + B2"
}

test "a total for a new activity is flagged until that's on the sheet" {
  tab = open_tab("/")
  start_total(tab, "Coughs", "Cough", "")
  expect tab.texts(css(".forecast")) == [
    "This needs a block. “Cough” isn’t on the sheet. Save the total, and then go to Blocks to put each of its activities in one.",
  ]
  tab.click("Save")
  expect sums(tab).last() == "Needs a block"
  tab.click("Coughs needs a block. See why")
  expect tab.texts(css(".flag h3")).last() == "Coughs"
  tab.click("Adding-up guide")
  expect tab.texts(css(".guide .impossible")).last()
    == "Can’t be obtained from this sheet. “Cough” isn’t on the sheet."
}

test "a total that a block wouldn't mend is still called impossible" {
  tab = open_tab("/")
  tab.click("Change ORS for young babies")
  count_activity(tab, "Zinc")
  expect tab.texts(css(".forecast")) == [
    "This will be flagged as impossible. Ages are known only in whole years in “Supplies”. “Zinc” isn’t on the sheet.",
  ]
  tab.click("Save")
  expect sums(tab)[8] == "Impossible"
}

fn last_counted(tab: BrowserTab) -> Text? { tab.texts(css(".editor td small")).last() }

test "a name that's part of another activity's isn't taken for that one" {
  tab = open_tab("/")
  start_total(tab, "Whooping coughs", "Whooping cough", "")
  tab.click("Save")
  start_total(tab, "Coughs", "Cough", "")
  tab.click("Save")
  expect last_counted(tab) == "Cough"
}

test "a name with a comma is one activity" {
  tab = open_tab("/")
  start_total(tab, "Mild fevers", "Fever, mild", "")
  tab.click("Save")
  expect last_counted(tab) == "Fever, mild"
}

test "part of a name finds an activity to pick, and isn't counted as well" {
  tab = open_tab("/")
  tab.click("Change Fever in adults")
  tab.type("Activities to count", "meet")
  expect tab.texts(css("[role=option]"))
    == ["Add “meet” as a new activity", "Mothers’ meeting", "Youth meeting"]
  tab.click(css("[role=option]", text: "Youth meeting"))
  tab.click("Save")
  expect tab.texts(css(".editor td small"))[10] == "Fever + Youth meeting"
}

// Each is part of another, or could be taken for a list or for an activity's id.
const known_names: List<Name> = ["Dry cough", "Cough", "Cough, wet", "Dose; first", "Dose 2"]
const new_names: List<Name> = ["Dose", "Dry", "Cough, dry", "\"Dry\" cough", "1"]

type Finish = press_enter | leave_field | just_save

test "a total counts just the names that were typed, and the plan gains no others" {
  set_time_limit(120s)
  var plan = blank
  plan.put_office(Office { id: 1, name: "District health office" })
  for id, name in known_names {
    expect plan.put_activity(Activity { id, name, block: home_visits })
  }

  tab = open_tab("/")
  finish = each(Finish.press_enter, Finish.leave_field, Finish.just_save)
  for name in known_names + new_names {
    keep_plan(tab, plan)
    start_total(tab, "Typed", "Cough", "")
    tab.type("Activities to count", name)
    match finish {
      :press_enter => tab.press("enter")
      :leave_field => tab.focus("Name on the office’s form")
      :just_save => {}
    }

    tab.click("Save")
    expect last_counted(tab) == if name == "Cough" { "Cough" } else { "Cough + {name}" }
    saved = kept_plan(tab)
    expect saved.activities.map(it => it.name) == known_names + new_names.filter(it => it == name)
  }
}

test "ages that can't be read keep the form open, and Cancel leaves no trace" {
  tab = open_tab("/")
  start_total(tab, "Coughs", "Cough", "up to 5")
  tab.click("Save")
  expect tab.has_text(role(:alert), "That could be read two ways.")
  tab.click("Cancel")
  expect sums(tab).size == 13 and tab.is_disabled("Undo")
  tab.click("Add a total for Anganwadi office")
  expect tab.value("Name on the office’s form") == ""
}

test "a total's mistake stays while it's being mended" {
  tab = open_tab("/")
  start_total(tab, "", "Fever", "")
  tab.click("Save")
  expect tab.texts(role(:alert)) == ["Give the total a name."]
  tab.type("Name on the office’s form", "Fevers")
  expect tab.texts(role(:alert)) == ["Give the total a name."]
}

test "a total that will be flagged says nothing of the box that the sheet loses" {
  tab = open_tab("/")
  tab.click("Change Fever in adults")
  tab.type("The office wants", "How many different people it was done for")
  expect tab.texts(css("dialog .alert")) == [
    "This will be flagged as impossible. Marks have no names, so someone who is seen twice would be counted twice. This needs a register.",
  ]
  tab.click("Save")
  expect tab.count(css(".sheet .box")) == 18
}

test "a total can be changed, and moved to another office" {
  tab = open_tab("/")
  tab.click("Change Diarrhoea in pre-schoolers")
  expect tab.value("Ages") == "3–5 years"
  tab.type("Ages", "3-4")
  expect tab.texts(css(".forecast")) == ["Adds up from A4. The sheet loses 1 box."]
  tab.type("Office", "Primary health centre")
  tab.click("Save")
  expect sums(tab)[5..7] == ["A4", "A2 + A3"]
}

test "two tabs keep each other's work, even with a form open" {
  (one, other) = (open_tab("/"), open_tab("/"))
  one.click("Delete Meetings held")
  start_total(one, "Fever in elders", "Fever", "60+")
  other.click("More for District health office")
  other.click("Delete, with its totals")
  one.click("Save")
  expect one.texts(role(:alert)) == ["That office has been deleted. Choose another."]
  one.type("Office", "Anganwadi office")
  one.click("Save")
  expect sums(other).size == 9
  expect other.is_disabled("Undo")
}

// The last is a phone with its keyboard up, where the list has to open above the field.
test "no list hides whom the typed ages take in, and an empty one isn't shown" {
  set_time_limit(120s)
  (width, height) = each((1280, 800), (390, 800), (360, 400))
  tab = open_tab("/")
  tab.resize(width, height)
  tab.click("Change Child diarrhoea visits")
  cases: List<(Str, Int, Str)> = [
    (
      "3-6 years",
      0,
      "From the day they turn 3 years old until the day before they turn 7 years old.",
    ),
    ("under 6", 1, "From birth until the day before they turn 6 years old."),
    ("", 9, "Everyone, whatever their age."),
    ("6", 1, "From the day they turn 6 years old until the day before they turn 7 years old."),
  ]
  for (typed, offered, meaning) in cases {
    tab.type("Ages", typed)
    expect tab.is_focused("Ages") and tab.texts(css(".meaning")) == [meaning]
    expect tab.count(css("[role=option]")) == offered
    sentence = tab.bounding_box(css(".meaning"))
    form = tab.bounding_box(css("dialog"))
    expect form.y <= sentence.y and sentence.y + sentence.height <= form.y + form.height
    list = css(".floating-panel")
    expect tab.is_visible(list) == (offered > 0)
    if offered > 0 { expect not tab.bounding_box(list).overlaps(sentence) }
  }
}

test "ages that are in use can be picked by pointer or keys, and Escape closes only their list" {
  tab = open_tab("/")
  tab.click("Change Pregnancy checks")
  tab.click("Ages")
  tab.click(css("[role=option]", text: "15+ years"))
  expect tab.value("Ages") == "15+ years"
  tab.type("Ages", "under")
  tab.press("escape")
  expect tab.count(css("[role=option]")) == 0
  tab.type("Ages", "under 2")
  tab.press("down")
  tab.press("enter")
  expect tab.value("Ages") == "Under 20 years"
  tab.press("enter")
  expect sums(tab)[2] == "C1"
}
