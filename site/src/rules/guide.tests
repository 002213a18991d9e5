import ./edition
import ./paper
import ./plan_file

const older_copy: [u8] = embed "golden/example-before-tables.json"

test "a copy that was saved before there were tables has the edition and code that it had" {
  plan = plan_file.read(older_copy.utf8_lossy()) else panic("it was refused")
  worked_out = tally.tally(plan)
  number = edition.number(paper.pages(plan, worked_out.boxes))
  expect (number, code(plan, worked_out, number)) == ("422568", "GTGBP")
}
