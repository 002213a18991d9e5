import json
import test_tabs { BrowserTab, css, open_tab }
import ../rules/example { example }
import ../rules/people { Ages, Group }
import ../rules/plan { Activity, Block, Office, Plan, Total }

with test_tabs

test "the guide has every office's totals, each as a sum or with the reason that it has none" {
  tab = open_tab("/")
  tab.click("Adding-up guide")
  expect tab.texts(css(".guide h3"))
    == ["Primary health centre", "Anganwadi office", "District health office"]
  expect tab.count(css(".guide .line")) == 13
  expect tab.texts(css(".guide section:nth-of-type(2) h4")) == [
    "Diarrhoea in toddlers",
    "Diarrhoea in pre-schoolers",
    "Iron for adolescent girls",
    "ORS for young babies",
  ]
  expect tab.texts(css(".guide section:nth-of-type(2) .group"))
    == ["6–35 months", "3–5 years", "10–19 years, female", "Under 6 months"]
  expect tab.texts(css(".guide section:nth-of-type(2) .sum"))
    == ["A2 + A3 = Total", "A4 + A5 = Total", "G2 = Total"]
  expect tab.texts(css(".guide section:nth-of-type(2) .impossible"))
    == ["Can’t be obtained from this sheet. Ages are known only in whole years in “Supplies”."]
}

test "the guide names the edition that's on the sheet" {
  tab = open_tab("/")
  foot = tab.texts(css(".sheet footer span"))[1]
  tab.click("Adding-up guide")
  expect foot == "{tab.texts(css(".guide header b"))[0]} · Page 1 of 1"
}

const twice = "“Diarrhoea” and “Fever”: A visit for two of these activities counts twice."

test "only the line that adds two kinds of visit says that one can count twice" {
  tab = open_tab("/")
  tab.click("Adding-up guide")
  expect tab.texts(css(".guide .line:has(.note) :is(h4, .sum, .note)"))
    == ["Infant illnesses seen", "A1 + A2 + B1 = Total", twice]
  expect tab.is_visible("Checks 2")
}

test "visits in two blocks can count twice too, as the form and the guide say" {
  tab = open_tab("/")
  tab.click("Blocks")
  tab.click("Add a block")
  tab.type("Heading on the sheet", "Clinic")
  tab.click("Save")
  tab.click("Change Fever")
  tab.type("Block", "Clinic")
  tab.click("Save")
  expect tab.texts(css(".sheet h3")).last() == "Clinic"
  tab.click("Adding-up guide")
  expect tab.texts(css(".guide .note")) == [twice]
  expect tab.is_visible("Checks 2")
  tab.click("Totals")
  tab.click("Change Infant illnesses seen")
  expect tab.texts(css("dialog .alert"))
    == ["Adds up from A1 + A2 + G1. The sheet needs no more boxes.", twice]
  tab.click("Remove: Fever")
  expect tab.count(css("dialog .note")) == 0
}

fn code(tab: BrowserTab) -> Text { tab.texts(css(".guide header b"))[1] }

test "a corrected sum gets a new guide code, and the sheet is as it was" {
  tab = open_tab("/")
  sheet = tab.texts(css(".sheet"))
  tab.click("Adding-up guide")
  first = code(tab)
  expect tab.texts(css(".guide .code")) == [first, first, first]

  tab.click("Change Meetings held")
  tab.click("Remove: Youth meeting")
  tab.click("Save")
  expect tab.texts(css(".guide .sum"))[4] == "D1 = Total"
  expect tab.texts(css(".guide header b"))[0] == "Edition 422568"
  expect code(tab) != first
  tab.click("Tally sheet")
  expect tab.texts(css(".sheet")) == sheet

  tab.click("Adding-up guide")
  tab.click("Undo")
  expect code(tab) == first
}

test "spare room, practice and reloading change neither the edition nor the guide code" {
  tab = open_tab("/")
  tab.click("Adding-up guide")
  both = tab.texts(css(".guide header b"))
  tab.click("Blocks")
  tab.type("Spare room in boxes", "Twice as much")
  tab.click("Practice")
  tab.click("Make up a whole month")
  expect tab.texts(css(".guide header b")) == both
  tab.reload()
  tab.click("Adding-up guide")
  expect tab.texts(css(".guide header b")) == both
}

fn changed(change: fn(edit Plan)) -> Plan {
  var plan = example
  change(edit plan)
  expect plan != example
  plan
}

fn with_total(id: Int, change: fn(edit Total)) -> Plan {
  var total: Total = copy example.total(id) else panic("no such total")
  change(edit total)
  changed(plan => _ = plan.put_total(total))
}

// Each differs from the example in one thing, which the guide may or may not print.
fn variations() -> List<Plan> {
  [
    example,
    changed(plan => plan.title = "Another village"),
    changed(plan => plan.put_office(Office { id: 9, name: "An office with no totals" })),
    changed(plan => plan.put_office(Office { id: 1, name: "Another office" })),
    changed(plan => plan.put_block(Block { id: 11, name: "Another heading" })),
    changed(plan => plan.put_block(Block { id: 19, name: "An empty block" })),
    changed(plan => _ = plan.put_activity(Activity { id: 22, name: "Fever", block: 11 })),
    changed(plan => {
      plan.remove_total(31)
      expect plan.put_total(example.totals[0])
    }),
    changed(plan => {
      plan.remove_total(35)
      expect plan.put_total(example.totals[4])
    }),
    changed(plan => {
      plan.remove_office(1)
      plan.put_office(example.offices[0])
      for total in example.totals[..5] { expect plan.put_total(total) }
    }),
    with_total(35, total => total.office = 2),
    with_total(35, total => total.name = "Meetings  held"),
    with_total(35, total => total.name = "Gatherings"),
    with_total(35, total => total.activities = [25]),
    with_total(32, total => total.activities = [22, 21]),
    with_total(39, total => total.activities = [27]),
    with_total(39, total => total.counting = :people),
    with_total(39, total => total.group = Group { ages: Ages { from: 0, until: 3 } }),
  ]
}

test "two guides share a code just if they print the same edition, headings and lines" {
  set_time_limit(120s)
  tab = open_tab("/")
  tab.click("Adding-up guide")
  var seen = List<(Text, List<Text>)>()
  for plan in variations() {
    tab.store(:local, "plan", json.encode(plan))
    letters: Text = code(tab).strip_prefix("Guide code ") else panic("it has no code")
    expect letters.size == 5 and letters.bytes.all(it => it is 'A'..='Z' and not "AEIOU".has(it))
    words = tab.texts(css(".guide :is(.office > :not(.code), .line)"))
    for (other, its_words) in seen { expect (letters == other) == (words == its_words) }
    seen.push((letters, words))
  }

  expect seen.count(it => it == seen[0]) == 9
}
