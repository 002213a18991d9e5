test "no two rows have the same letters" {
  expect [0, 7, 8, 23, 24, 25].map(row => row_letters(row)) == ["A", "H", "J", "Z", "AA", "AB"]
  expect Set.of(List.filled_by(2000, row => row_letters(row))).size == 2000
}
