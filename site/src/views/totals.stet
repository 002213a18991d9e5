// The totals that each office wants, and the boxes that give them.
import fields
import icons { Icon }
import extra/data_table
import widgets/menus
import widgets/toasts
import ../rules/advice
import ../rules/obstacles { needs_only_a_block }
import ../rules/plan { Id, Office }
import ../rules/tally { Line }
import ../rules/wording
import ../spotlight
import ../steps
import ../workbench
import ./forms
import ./plan_menu { Welcome }
import ./table_entry { TableEntry }

// `sum` is empty if the total is flagged.
pub data TotalRow { id: Id, name: Text, counts: Text, group: Text, sum: Text, needs_block: Bool }
pub TotalRow is fields.Fields

const columns = [
  data_table.column("name", "Total", sortable: false),
  data_table.column("group", "Who", sortable: false, width: 130),
  data_table.column("sum", "Add up", sortable: false, width: 150),
  data_table.actions_column("Actions", width: 64),
]

fn row_of(line: Line) -> TotalRow {
  TotalRow {
    id: line.total.id,
    name: line.total.name,
    counts: advice.counted_names(workbench.plan, line.total.activities),
    group: wording.group_label(line.total.group),
    sum: if line.answer is :sum(parts) { advice.sum_text(parts) } else { "" },
    needs_block: line.answer is :impossible(found) and needs_only_a_block(found),
  }
}

fn delete_total(row: TotalRow) {
  toasts.show("Deleted “{row.name}”. Undo brings it back.")
  spotlight.point_at(none)
  workbench.change(plan => plan.remove_total(row.id))
}

fn delete_office(office: Office) {
  toasts.show("Deleted “{office.name}” and its totals. Undo brings them back.")
  workbench.change(plan => plan.remove_office(office.id))
}

pub view Totals() {
  <Welcome/>
  <header class="intro">
    <h2>"Start with what each office wants"</h2>
    <p>
      "The sheet is worked out from these monthly totals. Point at one to see the boxes that add up to it."
    </p>
  </header>
  if workbench.plan.offices.is_empty() {
    <p>
      "Begin by adding an office that you report to, and then copy in the totals from its form. Your plan is kept in this browser as you work, and is sent nowhere."
    </p>
  }
  for office in workbench.plan.offices { <OfficeTotals office={office}/> }
  <button
    class.primary={workbench.plan.offices.is_empty()}
    on.click={forms.open(:office(workbench.new_id()))}
  >
    <Icon name={icons.plus}/>"Add an office"
  </button>
}

view OfficeTotals(office: Office) {
  live rows = workbench.lines_for(office.id).map(row_of)
  live table = data_table.table(@rows, row => "{row.id}", columns, is_paged: false)
  live grids = workbench.grids_for(office.id)

  <section class="group-card" aria-label={office.name}>
    <header>
      <h3>{office.name}</h3>
      <div class="adders">
        <button
          class="small"
          aria-label="Add a total for {office.name}"
          on.click={forms.add_total(office.id)}
        >
          <Icon name={icons.plus}/>"Add a total"
        </button>
        <button
          class="small"
          aria-label="Add a table for {office.name}"
          on.click={forms.add_table(office.id)}
        >
          <Icon name={icons.plus}/>"Add a table"
        </button>
      </div>
      <menus.Menu class="ghost icon small" aria-label="More for {office.name}">
        view label() { <Icon name={icons.ellipsis}/> }
        <menus.MenuItem on.click={forms.open(:office(office.id))}>"Rename"</menus.MenuItem>
        <menus.MenuItem on.click={delete_office(office)}>"Delete, with its totals"</menus.MenuItem>
      </menus.Menu>
    </header>
    if not @rows.is_empty() or @grids.is_empty() {
      <data_table.Table
        class="singles"
        table={@table}
        label="Totals for {office.name}"
        empty="No totals yet."
      >
        view row(index, row) {
          <data_table.TableRow
            table={@table}
            index={index}
            row={row}
            cell={TotalCell}
            on.pointerenter={spotlight.point_at(row.record.id)}
            on.pointerleave={spotlight.point_at(none)}
            on.focusin={spotlight.point_at(row.record.id)}
            on.focusout={spotlight.point_at(none)}
          />
        }
      </data_table.Table>
    }
    for grid in @grids key grid.table.id { <TableEntry grid={grid}/> }
  </section>
}

view TotalCell(row: TotalRow, field: Text) {
  match field {
    "name" => <div class="titled"><b>{row.name}</b><small>{row.counts}</small></div>
    "group" => <span class="group">{row.group}</span>
    "actions" => <div class="row-buttons">
      <button
        class="ghost icon small"
        aria-label="Change {row.name}"
        on.click={forms.change_total(row.id)}
      >
        <Icon name={icons.pencil}/>
      </button>
      <button class="ghost icon small" aria-label="Delete {row.name}" on.click={delete_total(row)}>
        <Icon name={icons.trash_2}/>
      </button>
    </div>
    else => <SumOrFlag name={row.name} sum={row.sum} needs_block={row.needs_block}/>
  }
}

// `sum` is empty if the total is flagged.
pub view SumOrFlag(name: Str, sum: Str, needs_block: Bool) {
  if sum.is_empty() {
    <button
      class="plain"
      aria-label="{name} {if needs_block { "needs a block" } else { "is impossible" }}. See why"
      on.click={steps.go_to(:checks)}
    >
      <span class="sum badge warning">
        if needs_block { "Needs a block" } else { "Impossible" }
      </span>
    </button>
  } else {
    <span class="sum box-names">{sum}</span>
  }
}
