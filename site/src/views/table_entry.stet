// A table among its office's totals, as a grid of sums.
import fields
import extra/data_table
import widgets/toasts
import ../rules/advice
import ../rules/tables { Table }
import ../rules/tally { Grid, Line }
import ../spotlight
import ../workbench
import ./forms
import ./row_buttons { RowButtons }
import ./sum_or_flag { SumOrFlag }

pub data GridRow { at: Int, heading: Text, note: Text? }
pub GridRow is fields.Fields

fn row_of(table: Table, at: Int) -> GridRow {
  heading = table.row_heading(at)
  GridRow { at, heading: heading.text, note: heading.note }
}

// A column of sums has its heading for its field.
fn columns_of(table: Table) -> List<data_table.Column> {
  [data_table.column("heading", "Ages", sortable: false, width: 120)]
    + table.column_headings().map(heading => data_table.column(heading, heading, has_data: false))
}

fn line_at(grid: Grid, row: GridRow, heading: Str) -> Line? {
  column = try grid.table.column_headings().find_where(it => it == heading)
  (try grid.rows.get(row.at))[column]
}

fn delete_table(table: Table) {
  toasts.show("Deleted “{table.name}”. Undo brings it back.")
  spotlight.point_at(none)
  workbench.change(plan => plan.remove_table(table.id))
}

pub view TableEntry(grid: Grid) {
  live name = grid.table.name
  live rows = List.filled_by(grid.rows.size, at => row_of(grid.table, at))
  live columns = columns_of(grid.table)
  live sums = data_table.table(@rows, row => "{row.at}", @columns)

  <div class="table-entry">
    <header>
      <div class="titled">
        <b>{@name}</b><small>{advice.counted_names(workbench.plan, grid.table.activities)}</small>
      </div>
      <RowButtons
        name={@name}
        on.change={forms.change_table(grid.table.id)}
        on.delete={delete_table(grid.table)}
      />
    </header>
    <data_table.Table table={@sums} label={@name}>
      view cell(row, field) {
        if line_at(grid, row, field) is some(line) {
          <GridCell line={line}/>
        } else {
          <div class="titled ages">
            <b>{row.heading}</b>
            if row.note is some(note) { <small>{note}</small> }
          </div>
        }
      }
    </data_table.Table>
  </div>
}

view GridCell(line: Line) {
  <div
    class="cell"
    on.pointerenter={spotlight.point_at(line.total.id, cell: line.total.group)}
    on.pointerleave={spotlight.point_at(none)}
  >
    <SumOrFlag name={advice.cell_name(line.total)} answer={line.answer}/>
  </div>
}
