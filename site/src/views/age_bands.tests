import test_tabs { css }
import ../rules/samples { fever_cases, with_table }
import ./helpers { open_plan, open_step }

with test_tabs

test "each activity's cuts are shown, with the boxes between them" {
  tab = open_step("Age bands")
  expect tab.texts(css("[aria-label=Diarrhoea] .tick"))
    == ["birth", "6 mo", "1 yr", "3 yr", "5 yr", "6 yr"]
  expect tab.texts(css("[aria-label='Strip of iron tablets'] .band")) == ["G1", "G2 G3", "G4"]
  expect tab.texts(css(".uncut"))
    == ["No age cuts are needed for: Mothers’ meeting, Youth meeting, ORS packet."]
}

test "each bar lies over the bands that add up to its total" {
  tab = open_step("Age bands")
  expect tab.texts(css("[aria-label=Diarrhoea] .wanted b")) == [
    "Infant illnesses seen",
    "Child diarrhoea visits",
    "Diarrhoea in toddlers",
    "Diarrhoea in pre-schoolers",
  ]

  middles =
    tab.bounding_boxes(css("[aria-label=Diarrhoea] .band")).map(band => band.x + band.width / 2.0)
  covered = tab.bounding_boxes(css("[aria-label=Diarrhoea] .bar"))
    .map(bar => middles.map(x => if bar.x < x < bar.x + bar.width { "#" } else { "." }).join(""))
  expect covered == ["##....", "####..", ".##...", "...##."]
}

test "pointing at a bar lights up its boxes, until the step is left" {
  tab = open_step("Age bands")
  tab.hover(css(".wanted b", text: "Diarrhoea in toddlers"))
  expect tab.texts(css(".sheet .lit .name")) == ["A2", "A3"]
  tab.press_in("Age bands", "left")
  expect tab.count(css(".lit")) == 0
}

test "each bar has its office's color in the legend" {
  tab = open_step("Age bands")
  expect tab.texts(css(".legend .office-3")) == ["District health office"]
  expect tab.texts(css("[aria-label=Fever] .wanted:has(.office-3) b"))
    == ["Fever in young children", "Fever in adults"]
}

test "each cell of a table is a bar, with its table's name and its people" {
  tab = open_plan(with_table(fever_cases("5-14")))
  tab.click("Age bands")
  expect tab.texts(css("[aria-label=Fever] .wanted :is(b, small)"))[4..10] == [
    "Fever cases", "5–14 years, female",
    "Fever cases", "5–14 years, male",
    "Fever cases", "5–14 years, female / male",
  ]
  tab.hover(css(".wanted small", text: "5–14 years, male"))
  expect tab.texts(css(".sheet .lit .name")) == ["B4"]
}
