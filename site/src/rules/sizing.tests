import ./bands

fn years(from: Int, until: Int, sexes: Sexes = :everyone) -> Group {
  Group { ages: Ages { from: from * 12, until: until * 12 }, sexes }
}

test "an estimate is shared among the boxes that it overlaps" {
  workload: Workload = [Estimate { marks: 50, group: years(0, 5) }, Estimate { marks: 16 }]
  expect expected_marks(workload, years(0, 1)) == 10 + 1
  expect expected_marks(workload, years(40, 150)) == 8
  expect expected_marks(workload, years(0, 5, sexes: :only(:female))) == 25 + 1
}

test "an estimate for girls gives the boys' box nothing" {
  workload: Workload = [Estimate { marks: 60, group: years(10, 20, sexes: :only(:female)) }]
  expect expected_marks(workload, years(10, 20, sexes: :only(:female))) == 60
  expect expected_marks(workload, years(10, 20, sexes: :all_but(:female))) == 0
}

test "no expected mark is left without a box" (marks: Marks, group: Group, wanted: List<Group>) {
  boxes = bands.cut(wanted)
  shared = boxes.sum(box => expected_marks([Estimate { marks, group }], box))
  expect marks <= shared <= marks + boxes.size
}

test "spare room is added before rounding up to whole squares" {
  expect squares_for(0, 25) == 1
  expect squares_for(20, 25) == 5
  expect squares_for(21, 25) == 6
  expect squares_for(1000, 100) == 400
}
