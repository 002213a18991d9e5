import test_tabs { css, open_tab }

with test_tabs

test "each total is listed with its boxes" {
  tab = open_tab("/")
  expect tab.texts(css(".summary")) == ["13 totals for 3 offices → 19 boxes on 1 page"]
  expect tab.texts(css(".editor .sum")) == [
    "A1 + A2 + A3 + A4", "A1 + A2 + B1", "C1 + C2", "F1", "D1 + E1", "A2 + A3", "A4 + A5", "G2",
    "Impossible", "B1 + B2", "B4", "C1", "Impossible",
  ]
  expect tab.texts(css(".editor .group"))[6..8] == ["3–5 years", "10–19 years, female"]
  expect tab.texts(css(".editor .titled small"))[1] == "Diarrhoea + Fever"
}

test "pointing at a total lights up its boxes, and no others" {
  tab = open_tab("/")
  tab.hover(css(".titled b", text: "Infant illnesses seen"))
  expect tab.texts(css(".lit .name")) == ["A1", "A2", "B1"]
  tab.hover(css(".titled b", text: "ORS for young babies"))
  expect tab.count(css(".lit")) == 0
}
