import test_tabs { BrowserTab, css, open_tab }
import ../rules/age_groups
import ../rules/example {
  anganwadi, diarrhoea, example, fever, health_centre, home_visits, iron, mothers_meeting,
  youth_meeting,
}
import ../rules/people { Ages, Group }
import ../rules/plan { Activity, Block, Office, Plan, Total }
import ../rules/samples { fever_cases, total_named, with_table }
import ../rules/tables { Table }
import ./helpers { keep_plan, open_plan, put_in_block, start_with_weighed }

with test_tabs

test "the guide has every office's totals, each as a sum or with the reason that it has none" {
  tab = open_tab("/")
  tab.click("Adding-up guide")
  expect tab.texts(css(".guide h3"))
    == ["Primary health centre", "Anganwadi office", "District health office"]
  expect tab.count(css(".guide .line")) == 13
  expect tab.texts(css(".guide section:nth-of-type(2) h4")) == [
    "Diarrhoea in toddlers",
    "Diarrhoea in pre-schoolers",
    "Iron for adolescent girls",
    "ORS for young babies",
  ]
  expect tab.texts(css(".guide section:nth-of-type(2) .group"))
    == ["6–35 months", "3–5 years", "10–19 years, female", "Under 6 months"]
  expect tab.texts(css(".guide section:nth-of-type(2) .sum"))
    == ["A2 + A3 = Total", "A4 + A5 = Total", "G2 = Total"]
  expect tab.texts(css(".guide section:nth-of-type(2) .impossible"))
    == ["Can’t be obtained from this sheet. Ages are known only in whole years in “Supplies”."]
}

test "the guide names the edition that's on the sheet" {
  tab = open_tab("/")
  foot = tab.texts(css(".sheet footer span"))[1]
  tab.click("Adding-up guide")
  expect foot == "{tab.texts(css(".guide header b"))[0]} · Page 1 of 1"
}

const twice = "“Diarrhoea” and “Fever”: A visit for two of these activities counts twice."

test "only the line that adds two kinds of visit says that one can count twice" {
  tab = open_tab("/")
  tab.click("Adding-up guide")
  expect tab.texts(css(".guide .line:has(.note) :is(h4, .sum, .note)"))
    == ["Infant illnesses seen", "A1 + A2 + B1 = Total", twice]
  expect tab.is_visible("Checks 2")
}

test "visits in two blocks can count twice too, as the form and the guide say" {
  tab = open_tab("/")
  tab.click("Blocks")
  tab.click("Add a block")
  tab.type("Heading on the sheet", "Clinic")
  tab.click("Save")
  tab.click("Change Fever")
  tab.type("Block", "Clinic")
  tab.click("Save")
  expect tab.texts(css(".sheet h3")).last() == "Clinic"
  tab.click("Adding-up guide")
  expect tab.texts(css(".guide .note")) == [twice]
  expect tab.is_visible("Checks 2")
  tab.click("Totals")
  tab.click("Change Infant illnesses seen")
  expect tab.texts(css("dialog .alert"))
    == ["Adds up from A1 + A2 + G1. The sheet needs no more boxes.", twice]
  tab.click("Remove: Fever")
  expect tab.count(css("dialog .note")) == 0
}

fn code(tab: BrowserTab) -> Text { tab.texts(css(".guide header b"))[1] }

test "a corrected sum gets a new guide code, and the sheet is as it was" {
  tab = open_tab("/")
  sheet = tab.texts(css(".sheet"))
  tab.click("Adding-up guide")
  first = code(tab)
  expect tab.texts(css(".guide .code")) == [first, first, first]

  tab.click("Change Meetings held")
  tab.click("Remove: Youth meeting")
  tab.click("Save")
  expect tab.texts(css(".guide .sum"))[4] == "D1 = Total"
  expect tab.texts(css(".guide header b"))[0] == "Edition 422568"
  expect code(tab) != first
  tab.click("Tally sheet")
  expect tab.texts(css(".sheet")) == sheet

  tab.click("Adding-up guide")
  tab.click("Undo")
  expect code(tab) == first
}

test "spare room, practice and reloading change neither the edition nor the guide code" {
  tab = open_tab("/")
  tab.click("Adding-up guide")
  both = tab.texts(css(".guide header b"))
  tab.click("Blocks")
  tab.type("Spare room in boxes", "Twice as much")
  tab.click("Practice")
  tab.click("Make up a whole month")
  expect tab.texts(css(".guide header b")) == both
  tab.reload()
  tab.click("Adding-up guide")
  expect tab.texts(css(".guide header b")) == both
}

fn changed(change: fn(edit Plan)) -> Plan {
  var plan = example
  change(edit plan)
  expect plan != example
  plan
}

fn with_total(name: Str, change: fn(edit Total)) -> Plan {
  var total = total_named(name)
  change(edit total)
  changed(plan => _ = plan.put_total(total))
}

// Each differs from the example in one thing, which the guide may or may not print.
fn variations() -> List<Plan> {
  [
    example,
    changed(plan => plan.title = "Another village"),
    changed(plan => plan.put_office(Office { id: 9, name: "An office with no totals" })),
    changed(plan => plan.put_office(Office { id: health_centre, name: "Another office" })),
    changed(plan => plan.put_block(Block { id: home_visits, name: "Another heading" })),
    changed(plan => plan.put_block(Block { id: 19, name: "An empty block" })),
    changed(plan => _ =
      plan.put_activity(Activity { id: fever, name: "Fever", block: home_visits })),
    changed(plan => {
      plan.remove_total(total_named("Child diarrhoea visits").id)
      expect plan.put_total(total_named("Child diarrhoea visits"))
    }),
    changed(plan => {
      plan.remove_total(total_named("Meetings held").id)
      expect plan.put_total(total_named("Meetings held"))
    }),
    changed(plan => {
      plan.remove_office(health_centre)
      plan.put_office(example.offices[0])
      for total in example.totals[..5] { expect plan.put_total(total) }
    }),
    with_total("Meetings held", total => total.office = anganwadi),
    with_total("Meetings held", total => total.name = "Meetings  held"),
    with_total("Meetings held", total => total.name = "Gatherings"),
    with_total("Meetings held", total => total.activities = [youth_meeting]),
    with_total("Infant illnesses seen", total => total.activities = [fever, diarrhoea]),
    with_total("ORS for young babies", total => total.activities = [iron]),
    with_total("ORS for young babies", total => total.counting = :people),
    with_total("ORS for young babies", total => total.group = Group {
      ages: Ages { from: 0, until: 3 },
    }),
  ]
}

// All but one of these leave the sheet as it is, so that only the table can change the code.
fn table_variations() -> List<Plan> {
  plain = Table { ..fever_cases(), columns: :any_sex }
  flagged_rows = Table { ..plain, activities: [mothers_meeting] }
  tables = [
    plain,
    Table { ..plain, id: 51, groups: age_groups.read("15+\n0-4,, 5-14", :includes) },
    Table { ..plain, name: "Fevers" },
    Table { ..plain, office: anganwadi },
    Table { ..plain, with_totals: false },
    Table { ..plain, groups: age_groups.read("0-<5, 5-<15, 15+", :includes) },
    Table { ..plain, groups: age_groups.read("0-<5, 5-<15, 15+", :stops) },
    Table { ..plain, groups: age_groups.read("0-1", :stops) },
    Table { ..plain, groups: age_groups.read("0-1", :stops), activities: [diarrhoea] },
    Table { ..plain, groups: age_groups.read("0-1", :stops), activities: [diarrhoea, fever] },
    Table { ..plain, counting: :people },
    Table { ..plain, columns: :female_male },
    flagged_rows,
    Table { ..flagged_rows, activities: [youth_meeting] },
    Table { ..flagged_rows, columns: :female },
    Table { ..flagged_rows, columns: :male },
    Table { ..flagged_rows, groups: age_groups.read("0-4", :includes) },
    Table { ..flagged_rows, groups: age_groups.read("0-4", :stops) },
    Table { ..flagged_rows, groups: age_groups.read("0-4", :stops), counting: :people },
  ]
  tables.map(with_table)
}

test "two guides share a code just if they print the same edition, headings and lines" {
  set_time_limit(120s)
  expect count_like_first(variations()) == 9
}

test "two guides share a code just if they print the same tables too" {
  set_time_limit(120s)
  expect count_like_first(table_variations()) == 2
}

// Compares each pair of guides, and says how many are the same as the first.
fn count_like_first(plans: [Plan]) -> Int {
  tab = open_tab("/")
  tab.click("Adding-up guide")
  var seen = List<(Text, List<Text>)>()
  for plan in plans {
    keep_plan(tab, plan)
    letters: Text = code(tab).strip_prefix("Guide code ") else panic("it has no code")
    expect letters.size == 5 and letters.bytes.all(it => it is 'A'..='Z' and not "AEIOU".has(it))
    words = tab.texts(css(".guide :is(.office > :not(.code), .line, table)"))
    for (other, its_words) in seen { expect (letters == other) == (words == its_words) }
    seen.push((letters, words))
  }

  seen.count(it => it == seen[0])
}

fn open_guide(plan: Plan) -> BrowserTab {
  tab = open_plan(plan)
  tab.click("Adding-up guide")
  tab
}

fn grid(tab: BrowserTab) -> List<Text> { tab.texts(css(".guide tbody tr:not(.notes) > *")) }

fn notes(tab: BrowserTab) -> List<Text> { tab.texts(css(".guide table .note")) }

const flagged = "Can’t be obtained"

test "a table is printed after its office's totals, with Total cells to add across and down" {
  tab = open_guide(with_table(fever_cases()))
  expect tab.texts(css(".guide section:last-child h4"))[3..]
    == ["Pregnant women reached", "Fever cases"]
  expect tab.texts(css(".guide thead th")) == ["Ages", "Female", "Male", "Total"]
  expect grid(tab) == [
    "0-4", "B1 + B4 = Answer", "B2 + B5 = Answer", "Add across",
    "5-14", "B7 = Answer", "B8 = Answer", "Add across",
    "15+", "B10 = Answer", "B11 = Answer", "Add across",
    "Total", "Add down", "Add down", "Add down",
  ]
  expect tab.count(css(".guide table .blank")) == 8 + 12
  expect notes(tab) == ["Other sexes are left out of this table."]
}

test "rows say where they stop, and a Total lists its boxes if a cell above it is flagged" {
  tab = start_with_weighed()
  put_in_block(tab, "Weighing", "Home visits")
  tab.click("Adding-up guide")
  expect tab.is_enabled("Print guide")
  expect grid(tab) == [
    "0-6 months before turning 6 months",
    "A1 = Answer",
    "6 months-3 years before turning 3 years",
    "A2 = Answer",
    "3-6 years before turning 6 years",
    "A3 = Answer",
    "Total",
    "Add down",
  ]
  expect notes(tab) == []

  put_in_block(tab, "Weighing", "Supplies")
  expect grid(tab).chunks(2).map(row => row[1])
    == [flagged, flagged, "A2 = Answer", "A1 + A2 = Answer"]
  expect notes(tab)
    == ["Why a cell can’t be obtained: Ages are known only in whole years in “Supplies”."]
}

test "the corner adds down a Total column that lists its boxes" {
  var plan = with_table(Table { ..fever_cases(), columns: :female_male_other })
  plan.put_block(Block { id: home_visits, name: "Home visits", knows_sex: false })
  tab = open_guide(plan)
  expect grid(tab) == [
    "0-4", flagged, flagged, flagged, "B1 + B2 = Answer",
    "5-14", flagged, flagged, flagged, "B3 = Answer",
    "15+", flagged, flagged, flagged, "B4 = Answer",
    "Total", flagged, flagged, flagged, "Add down",
  ]
  expect notes(tab) == ["Why a cell can’t be obtained: Sex isn’t known in “Home visits”."]
}

test "a table of one row adds across, and has the note on counting twice once" {
  tab = open_guide(with_table(Table {
    ..fever_cases("9-11 months"),
    activities: [diarrhoea, fever],
  }))

  expect grid(tab) == ["9-11 months", "A3 + B2 = Answer", "A4 + B3 = Answer", "Add across"]
  expect notes(tab) == ["Other sexes are left out of this table.", twice]
}

test "a retyped heading gets a new guide code, and Undo brings back the old ones" {
  tab = open_guide(with_table(fever_cases()))
  first = code(tab)
  tab.click("Change Fever cases")
  tab.type("Age groups", "under 5, 5-14, 15+")
  tab.click("Save")
  expect tab.texts(css(".guide header b"))[0] == "Edition 962404"
  expect code(tab) != first
  tab.click("Undo")
  expect tab.texts(css(".guide header b")) == ["Edition 962404", first]
  tab.click("Delete Fever cases")
  expect tab.texts(css(".guide header b")) == ["Edition 422568", "Guide code GTGBP"]
}
