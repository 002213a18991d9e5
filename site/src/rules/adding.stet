// Which of a table's Total cells the worker can get from the cells that she has already filled in.
import ./tally { Grid, Line }

pub table Adding | label: Str {
  across         | "Add across"
  down           | "Add down"
}

// The cells that are above this one, or to its left.
fn addends(grid: Grid, row: Int, column: Int, way: Adding) -> List<Line> {
  match way {
    :across => grid.rows[row][..column]
    :down => grid.rows[..row].map(cells => cells[column])
  }
}

// This is none for a cell that's printed as its boxes, or as a flag.
pub fn adding(grid: Grid, row: Int, column: Int) -> Adding? {
  way: Adding = if row == grid.table.groups.rows.size {
    :down
  } else if column == grid.table.columns.each().size {
    :across
  } else {
    return none
  }

  if addends(grid, row, column, way).all(line => line.answer is :sum(_)) { way } else { none }
}
