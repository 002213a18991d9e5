// The totals that can't be obtained, and whatever else is missing or wasted.
import icons { Icon }
import ../rules/advice
import ../rules/cautions
import ../rules/checks { Flag }
import ../rules/drafts { ActivityDraft }
import ../rules/obstacles { Obstacle }
import ../rules/plan { Id, Total }
import ../rules/tables { Table }
import ../rules/wording
import ../workbench
import ./forms

pub view Checks() {
  live found = workbench.findings
  live wanted = workbench.all_totals.size

  <header class="intro">
    <h2>"Check before you print"</h2>
    if @wanted == 0 {
      <p>"There are no totals to check yet."</p>
    } else {
      <p>
        "The sheet gives {@wanted - @found.flagged_count()} of {@wanted.with_noun("total", "totals")} exactly."
      </p>
    }
  </header>
  if @wanted > 0 and @found.size() == 0 {
    <p class="alert success">"Nothing is missing, and no row is wasted. It’s ready to print."</p>
  }
  for flag in @found.flags key flag.total.id {
    <TotalCard total={flag.total}><Reasons flags={[flag]}/></TotalCard>
  }
  for flagged in @found.flagged_tables key flagged.table.id {
    <TableCard table={flagged.table}>
      <div class="finding cells">
        <p>"{flagged.cells.size.with_noun("cell", "cells")} can’t be obtained:"</p>
        <ul>
          for at, cell in flagged.cells key at {
            <li class="badge warning">{wording.group_label(cell.total.group)}</li>
          }
        </ul>
      </div>
      <Reasons flags={flagged.cells}/>
    </TableCard>
  }
  for total in @found.mixed_totals {
    <TotalCard total={total}><MixedWarning total={total}/></TotalCard>
  }
  for table in @found.mixed_tables {
    <TableCard table={table}>
      if cautions.speaking_for(workbench.plan, table) is some(cell) { <MixedWarning total={cell}/> }
    </TableCard>
  }
  for row in @found.cramped_rows key row.activity.id {
    <div class="group-card finding">
      <p>
        "“{row.activity.name}” expects {row.marks.with_commas()} marks for everyone, but the boxes that your totals use have room for {row.room}. "
        "Say whom the marks are for."
      </p>
      <button class="small" on.click={forms.open(:activity(ActivityDraft.of(row.activity)))}>
        "Change the activity"
      </button>
    </div>
  }
  for row in @found.look_alike_rows {
    <div class="group-card finding">
      <p>"“{row.name}” looks like another row, so a mark could go in either."</p>
      <button class="small" on.click={forms.open(:activity(ActivityDraft.of(row)))}>
        "Rename it"
      </button>
    </div>
  }
  for office in @found.idle_offices {
    <div class="group-card finding">
      <p>"“{office.name}” has no totals yet."</p>
      <button class="small" on.click={forms.add_total(office.id)}>"Add a total"</button>
      <button class="small" on.click={forms.add_table(office.id)}>"Add a table"</button>
    </div>
  }
  for row in @found.unused_rows {
    <div class="group-card finding">
      <p>"No total counts “{row.name}”, so its marks would be wasted."</p>
      <button class="small" on.click={move_to(row.id, none)}>"Take it off the sheet"</button>
    </div>
  }
}

fn move_to(activity: Id, block: Id?) {
  workbench.change(plan => plan.move_activity(activity, block))
}

view Reasons(flags: [Flag]) {
  for at, obstacle in advice.distinct(flags.flat_map(flag => flag.obstacles)) key at {
    <div class="finding">
      <p>{advice.reason(workbench.plan, obstacle)}</p>
      <Remedies flags={flags} obstacle={obstacle}/>
    </div>
  }
}

view MixedWarning(total: Total) {
  if advice.mixed_warning(workbench.plan, total) is some(warning) {
    <div class="finding"><p>{warning}</p></div>
  }
}

view TotalCard(total: Total, children: view()) {
  <Card
    name={total.name}
    detail="{advice.office_name(workbench.plan, total.office)} · {wording.group_label(total.group)}"
    button="Change the total"
    on.change={forms.change_total(total.id)}
  >
    children()
  </Card>
}

view TableCard(table: Table, children: view()) {
  <Card
    name={table.name}
    detail={advice.office_name(workbench.plan, table.office)}
    button="Change the table"
    on.change={forms.change_table(table.id)}
  >
    children()
  </Card>
}

view Card(name: Str, detail: Str, button: Str, children: view(), on.change) {
  <section class="group-card flag" aria-label={name}>
    <header>
      <div class="titled">
        <h3><Icon name={icons.triangle_alert}/>{name}</h3>
        <small>{detail}</small>
      </div>
      <button class="ghost small" on.click={on.change()}>{button}</button>
    </header>
    children()
  </section>
}

view Remedies(flags: [Flag], obstacle: Obstacle) {
  for remedy in checks.remedies(workbench.plan, flags, obstacle) key remedy.label {
    <button class="small" on.click={workbench.change(plan => plan.put_block(remedy.block))}>
      {remedy.label}
    </button>
  }
  if obstacle is :off_sheet(activity) {
    for block in workbench.plan.blocks {
      <button class="small" on.click={move_to(activity, block.id)}>"Put it in {block.name}"</button>
    }
    if workbench.plan.blocks.is_empty() {
      <button class="small" on.click={forms.open(:block(workbench.new_id()))}>
        "Add a block for it"
      </button>
    }
  }
}
