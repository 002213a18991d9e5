// The totals that each office wants, and the boxes that give them.
import fields
import extra/data_table
import ../rules/advice
import ../rules/plan { Id, Office }
import ../rules/tally { Line }
import ../rules/wording
import ../spotlight
import ../workbench

// `sum` is empty if the total is impossible.
pub data TotalRow { id: Id, name: Text, counts: Text, group: Text, sum: Text }
pub TotalRow is fields.Fields

const columns = [
  data_table.column("name", "Total"),
  data_table.column("group", "Who", sortable: false, width: 140),
  data_table.column("sum", "Add up", sortable: false, width: 160),
]

fn row_of(line: Line) -> TotalRow {
  TotalRow {
    id: line.total.id,
    name: line.total.name,
    counts: advice.counted_names(workbench.plan, line.total),
    group: wording.group_label(line.total.group),
    sum: if line.answer is :sum(parts) { parts.map(box => box.name).join(" + ") } else { "" },
  }
}

pub view Totals() {
  <header class="intro">
    <h2>"Start with what each office wants"</h2>
    <p>
      "The sheet is worked out from these monthly totals. Point at one to see the boxes that add up to it."
    </p>
  </header>
  for office in workbench.plan.offices { <OfficeTotals office={office}/> }
}

view OfficeTotals(office: Office) {
  live rows = workbench.lines_for(office.id).map(row_of)
  live table = data_table.table(@rows, row => "{row.id}", columns, is_paged: false)

  <section class="group-card" aria-label={office.name}>
    <header><h3>{office.name}</h3></header>
    <data_table.Table table={@table} label="Totals for {office.name}" empty="No totals yet.">
      view row(index, row) {
        <data_table.TableRow
          table={@table}
          index={index}
          row={row}
          cell={TotalCell}
          on.pointerenter={spotlight.point_at(row.record.id)}
          on.pointerleave={spotlight.point_at(none)}
          on.focusin={spotlight.point_at(row.record.id)}
          on.focusout={spotlight.point_at(none)}
        />
      }
    </data_table.Table>
  </section>
}

view TotalCell(row: TotalRow, field: Text) {
  match field {
    "name" => <div class="total"><b>{row.name}</b><small>{row.counts}</small></div>
    "group" => <span class="group">{row.group}</span>
    "sum" if row.sum.is_empty() => <span class="sum badge warning">"Impossible"</span>
    else => <span class="sum box-names">{row.sum}</span>
  }
}
