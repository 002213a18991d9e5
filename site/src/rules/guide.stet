// What the adding-up guide prints in a table's cells, and the code that follows all that it prints.
import crc
import ./adding { Adding, adding }
import ./advice
import ./names { as_printed }
import ./plan { Plan }
import ./tally { Grid, Line, Tally, TallyBox }
import ./wording

// A cell says to add up other cells, or names its boxes, or says that it can't be obtained.
pub type PrintedCell = add(way: Adding, parts: [TallyBox]) | boxes([TallyBox]) | flagged

pub fn printed_cell(grid: Grid, row: Int, column: Int) -> PrintedCell {
  :sum(parts) = grid.rows[row][column].answer else return :flagged
  if adding(grid, row, column) is some(way) { :add(way, parts) } else { :boxes(parts) }
}

const consonants = "BCDFGHJKLMNPQRSTVWXZ"
const letters = 5

// A short code that tells a corrected guide from the old one. It's in letters so that it isn't
// taken for an edition, and has no vowels so that it spells nothing.
pub fn code(plan: Plan, worked_out: Tally, edition: Str) -> Text {
  var printed: List<Text> = [edition]
  for office in plan.offices {
    lines = worked_out.lines_for(office.id)
    grids = worked_out.grids_for(office.id)
    if lines.is_empty() and grids.is_empty() { continue }
    printed.push(as_printed(office.name))
    for line in lines { printed.push(words_of(plan, line)) }
    for grid in grids { printed.push(table_words(plan, grid)) }
  }

  var rest = Int(crc.crc32(0, printed.join("\n"))), code = ""
  for _ in 0..letters {
    code.push(consonants[rest % consonants.size])
    rest /= consonants.size
  }

  code
}

// All that the guide prints on a total's line.
fn words_of(plan: Plan, line: Line) -> Text {
  answer = match line.answer {
    :sum(parts) => advice.sum_text(parts)
    :impossible(obstacles) => advice.reasons(plan, obstacles)
  }

  note = advice.twice_note(plan, line.total) else ""
  joined([line.total.name, wording.group_label(line.total.group), answer, note])
}

// All that it prints of a table. The empty part at the start tells it from a total's line.
fn table_words(plan: Plan, grid: Grid) -> Text {
  var parts: List<Text> = ["", grid.table.name]
  parts.append(grid.table.column_headings())
  for row, cells in grid.rows {
    heading = grid.table.row_heading(row)
    parts.append([heading.text, heading.note else ""])
    for column in 0..cells.size {
      parts.push(match printed_cell(grid, row, column) {
        :add(way, _) => way.label
        :boxes(boxes) => advice.sum_text(boxes)
        :flagged => ""
      })
    }
  }

  joined(parts + advice.table_notes(plan, grid))
}

// `as_printed` leaves no tab or new line in a part.
fn joined(parts: [Text]) -> Text { parts.map(part => as_printed(part)).join("\t") }
