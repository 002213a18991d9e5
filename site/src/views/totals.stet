// The totals that each office wants, and the boxes that give them.
import fields
import icons { Icon }
import extra/data_table
import widgets/menus
import widgets/toasts
import ../rules/advice
import ../rules/plan { Id, Office, Total }
import ../rules/tally { Line }
import ../rules/wording
import ../spotlight
import ../workbench
import ./forms
import ./plan_menu { Welcome }
import ./row_buttons { RowButtons }
import ./sum_or_flag { SumOrFlag }
import ./table_entry { TableEntry }

// `at` is the total's place among its office's lines, from which its cells are drawn.
pub data TotalRow { at: Int, id: Id, name: Text }
pub TotalRow is fields.Fields

const columns = [
  data_table.column("name", "Total", sortable: false),
  data_table.column("group", "Who", width: 130, has_data: false),
  data_table.column("sum", "Add up", width: 150, has_data: false),
  data_table.actions_column("Actions", width: 64),
]

fn row_of(lines: [Line], at: Int) -> TotalRow {
  TotalRow { at, id: lines[at].total.id, name: lines[at].total.name }
}

fn delete_total(total: Total) {
  toasts.show("Deleted “{total.name}”. Undo brings it back.")
  spotlight.point_at(none)
  workbench.change(plan => plan.remove_total(total.id))
}

fn delete_office(office: Office) {
  toasts.show("Deleted “{office.name}” and its totals. Undo brings them back.")
  workbench.change(plan => plan.remove_office(office.id))
}

pub view Totals() {
  <Welcome/>
  <header class="intro">
    <h2>"Start with what each office wants"</h2>
    <p>
      "The sheet is worked out from these monthly totals. Point at one to see the boxes that add up to it."
    </p>
  </header>
  if workbench.plan.offices.is_empty() {
    <p>
      "Begin by adding an office that you report to, and then copy in the totals from its form. Your plan is kept in this browser as you work, and is sent nowhere."
    </p>
  }
  for office in workbench.plan.offices { <OfficeTotals office={office}/> }
  <button
    class.primary={workbench.plan.offices.is_empty()}
    on.click={forms.open(:office(workbench.new_id()))}
  >
    <Icon name={icons.plus}/>"Add an office"
  </button>
}

view OfficeTotals(office: Office) {
  live lines = workbench.lines_for(office.id)
  live rows = List.filled_by(@lines.size, at => row_of(@lines, at))
  live table = data_table.table(@rows, row => "{row.id}", columns, is_paged: false)
  live grids = workbench.grids_for(office.id)

  <section class="group-card" aria-label={office.name}>
    <header>
      <h3>{office.name}</h3>
      <div class="adders">
        <button
          class="small"
          aria-label="Add a total for {office.name}"
          on.click={forms.add_total(office.id)}
        >
          <Icon name={icons.plus}/>"Add a total"
        </button>
        <button
          class="small"
          aria-label="Add a table for {office.name}"
          on.click={forms.add_table(office.id)}
        >
          <Icon name={icons.plus}/>"Add a table"
        </button>
      </div>
      <menus.Menu class="ghost icon small" aria-label="More for {office.name}">
        view label() { <Icon name={icons.ellipsis}/> }
        <menus.MenuItem on.click={forms.open(:office(office.id))}>"Rename"</menus.MenuItem>
        <menus.MenuItem on.click={delete_office(office)}>"Delete, with its totals"</menus.MenuItem>
      </menus.Menu>
    </header>
    if not @rows.is_empty() or @grids.is_empty() {
      <data_table.Table
        class="singles"
        table={@table}
        label="Totals for {office.name}"
        empty="No totals yet."
      >
        view row(index, row) {
          <data_table.TableRow
            table={@table}
            index={index}
            row={row}
            on.pointerenter={spotlight.point_at(row.record.id)}
            on.pointerleave={spotlight.point_at(none)}
            on.focusin={spotlight.point_at(row.record.id)}
            on.focusout={spotlight.point_at(none)}
          >
            view cell(record, field) {
              if @lines.get(record.at) is some(line) { <TotalCell line={line} field={field}/> }
            }
          </data_table.TableRow>
        }
      </data_table.Table>
    }
    for grid in @grids key grid.table.id { <TableEntry grid={grid}/> }
  </section>
}

view TotalCell(line: Line, field: Str) {
  total = line.total

  match field {
    "name" => <div class="titled">
      <b>{total.name}</b><small>{advice.counted_names(workbench.plan, total.activities)}</small>
    </div>
    "group" => <span class="group">{wording.group_label(total.group)}</span>
    "actions" => <RowButtons
      name={total.name}
      on.change={forms.change_total(total.id)}
      on.delete={delete_total(total)}
    />
    else => <SumOrFlag name={total.name} answer={line.answer}/>
  }
}
