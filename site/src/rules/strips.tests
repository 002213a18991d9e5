import ./people { Group }

fn needs(cells: [Cells]) -> List<Need> {
  box = TallyBox { name: "A1", activity: 1, group: Group {} }
  cells.map(count => Need { box, expected: 0, cells: count, least_columns: 3 })
}

fn shape(cells: [Cells]) -> List<(Int, List<Int>)> {
  lay_out(needs(cells)).map(strip => (Int(strip.lines), strip.slots.map(slot => slot.columns)))
}

test "a busier box is wider" {
  expect shape([2, 8]) == [(1, [4, 16])]
  expect shape([1, 30]) == [(2, [3, 17])]
}

test "a row is broken where that saves paper" {
  expect shape([1, 1, 1, 1, 1, 60]) == [(1, [4, 4, 4, 4, 4]), (3, [20])]
  expect shape([1, 1, 1, 1, 1, 6]) == [(2, [3, 3, 3, 3, 3, 5])]
}

test "a row that has to break doesn't leave one box by itself" {
  expect shape([1; 8]) == [(1, [5, 5, 5, 5]), (1, [5, 5, 5, 5])]
}

test "the largest boxes get a strip each" { expect shape([400, 400]) == [(20, [20]), (20, [20])] }

test "every strip fills the page's width" (cells: List<Cells>) {
  expect shape(cells).all(((_, columns)) => columns.sum() == page_columns)
}
