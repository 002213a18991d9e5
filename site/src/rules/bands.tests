import ./people { all_ages }

fn months(from: Edge, until: Edge, sexes: Sexes = :everyone) -> Group {
  Group { ages: Ages { from, until }, sexes }
}

test "an activity that no total wants has one box" {
  expect cut([]) == [Group {}]
  expect cut_ages([Group {}]) == [all_ages]
}

test "overlapping ranges are cut at each edge, in whatever order they come" {
  expect cut([months(6, 60), months(0, 12), months(0, 60), months(6, 60)])
    == [months(0, 6), months(6, 12), months(12, 60), months(60, no_limit)]
}

test "only the ages that ask for a sex are split by sex" {
  expect cut([months(120, 240, sexes: :only(:female))]) == [
    months(0, 120),
    months(120, 240, sexes: :only(:female)),
    months(120, 240, sexes: :all_but(:female)),
    months(240, no_limit),
  ]
}

test "when girls and boys are both wanted, everyone else still has a box" {
  boxes = cut([Group { sexes: :only(:male) }, Group { sexes: :only(:female) }])
  expect boxes.map(box => box.sexes) == [:only(:female), :only(:male), :only(:other)]
}

test "girls and everyone but girls take two boxes between them" {
  boxes = cut([Group { sexes: :all_but(:female) }, Group { sexes: :only(:female) }])
  expect boxes.map(box => box.sexes) == [:only(:female), :all_but(:female)]
}
