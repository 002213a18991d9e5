// Names each box by its row's letters and its place in the row, as in "B3".

// I and O are left out, since they look like 1 and 0.
const letters = "ABCDEFGHJKLMNPQRSTUVWXYZ"

// Which row these letters stand for, counting from 1.
spec fn row_spelled(written: [u8]) -> Int {
  last = written.last() else return 0
  skipped = Int(last > 'I') + Int(last > 'O')
  row_spelled(written[..written.size - 1]) * 24 + (last - 'A' + 1 - skipped)
}

// Rows are lettered A to Z, and then AA, AB and so on.
fn row_letters(row: Size) -> Text {
  claim every letter in result.bytes { 'A' <= letter <= 'Z' }
  claim row_spelled(result) == row + 1

  last = letters[row % letters.size..row % letters.size + 1]
  if row < letters.size { last } else { row_letters(row / letters.size - 1) + last }
}

// A name's row and place can be read back from it, so no two places have the same name.
pub spec fn place_of(name: [u8]) -> (Int, Int?) {
  (row_spelled(name.filter(byte => byte >= 'A')) - 1, parsed_int(name.filter(byte => byte < 'A')))
}

pub fn box_name(row: Size, number: Size) -> Text {
  claim place_of(result) == (row, some(number))

  written = row_letters(row)
  proof letters_and_digits_part(written, signed_decimal(number))
  "{written}{number}"
}

proof fn letters_and_digits_part(written: [u8], digits: [u8]) {
  require written.all(byte => byte >= 'A'), digits.all(byte => byte < 'A')
  claim (written + digits).filter(byte => byte >= 'A') == written
  claim (written + digits).filter(byte => byte < 'A') == digits
}
