// Which of a table's Total cells the worker can get from the cells that she has already filled in.
import ./age_groups
import ./tables
import ./tally { Event, Grid, Line, is_counted }

pub table Adding | label: Str {
  across         | "Add across"
  down           | "Add down"
}

// The cells that are above this one, or to its left.
fn addends(grid: Grid, row: Int, column: Int, way: Adding) -> List<Line> {
  require 0 <= row < grid.rows.size, 0 <= column < grid.rows[row].size
  claim never panics

  match way {
    :across => grid.rows[row][..column]
    :down => grid.rows[..row].map(cells => cells[column])
  }
}

// This is none for a cell that's printed as its boxes, or as a flag.
pub fn adding(grid: Grid, row: Int, column: Int) -> Adding? {
  require 0 <= row < grid.rows.size, 0 <= column < grid.rows[row].size

  way: Adding = if row == grid.table.groups.rows.size {
    :down
  } else if column == grid.table.columns.each().size {
    :across
  } else {
    return none
  }

  if addends(grid, row, column, way).all(line => line.answer is :sum(_)) { way } else { none }
}

// Wherever the guide says to add, each cell to be added has a sum, and between them they count each
// thing that the Total cell does once, and nothing else.
pub proof fn adds_each_thing_once(grid: Grid, row: Int, column: Int, way: Adding, event: Event) {
  require 0 <= row < grid.rows.size, 0 <= column < grid.rows[row].size
  require adding(grid, row, column) == way
  claim addends(grid, row, column, way).all(line => line.answer is :sum(_))
  claim addends(grid, row, column, way).count(line => is_counted(line.total, event))
    == Int(is_counted(grid.rows[row][column].total, event))

  if way == :down {
    adds_down(grid, row, column, event)
  } else {
    adds_across(grid, row, column, event)
  }
}

proof fn adds_down(grid: Grid, row: Int, column: Int, event: Event) {
  require 0 <= row < grid.rows.size, 0 <= column < grid.rows[row].size
  require row == grid.table.groups.rows.size
  claim addends(grid, row, column, :down).count(line => is_counted(line.total, event))
    == Int(is_counted(grid.rows[row][column].total, event))

  spec table = grid.table
  spec sexes = table.column_sexes()[column]
  age_groups.each_age_has_one_row(table.groups, event.person.age)
  prove every at in 0..row {
    grid.rows[at][column].total == table.cell(table.groups.rows[at].ages, sexes)
  }

  prove grid.rows[row][column].total == table.cell(table.groups.ages(), sexes)
  prove addends(grid, row, column, :down).map(line => line.total)
    == table.groups.rows.map(group => table.cell(group.ages, sexes))
  prove addends(grid, row, column, :down).count(line => is_counted(line.total, event))
    == table.groups.rows.count(group => is_counted(table.cell(group.ages, sexes), event))
}

proof fn adds_across(grid: Grid, row: Int, column: Int, event: Event) {
  require 0 <= row < grid.rows.size, 0 <= column < grid.rows[row].size
  require column == grid.table.columns.each().size
  claim addends(grid, row, column, :across).count(line => is_counted(line.total, event))
    == Int(is_counted(grid.rows[row][column].total, event))

  spec table = grid.table
  spec ages = table.row_ages()[row]
  tables.each_sex_has_one_column(table.columns, event.person.sex)
  prove every at in 0..column {
    grid.rows[row][at].total == table.cell(ages, table.columns.each()[at])
  }

  prove grid.rows[row][column].total == table.cell(ages, table.columns.sexes)
  prove addends(grid, row, column, :across).map(line => line.total)
    == table.columns.each().map(sexes => table.cell(ages, sexes))
  prove addends(grid, row, column, :across).count(line => is_counted(line.total, event))
    == table.columns.each().count(sexes => is_counted(table.cell(ages, sexes), event))
}
