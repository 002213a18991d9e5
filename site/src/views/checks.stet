// The totals that can't be obtained, and whatever else is missing or wasted.
import icons { Icon }
import ../rules/advice
import ../rules/checks { Flag }
import ../rules/drafts { ActivityDraft }
import ../rules/obstacles { Obstacle }
import ../rules/plan { Id, Total }
import ../rules/wording
import ../workbench
import ./forms

pub view Checks() {
  live found = workbench.findings
  live wanted = workbench.plan.totals.size

  <header class="intro">
    <h2>"Check before you print"</h2>
    if @wanted == 0 {
      <p>"There are no totals to check yet."</p>
    } else {
      <p>
        "The sheet gives {@wanted - @found.flags.size} of {@wanted.with_noun("total", "totals")} exactly."
      </p>
    }
  </header>
  if @wanted > 0 and @found.size() == 0 {
    <p class="alert success">"Nothing is missing, and no row is wasted. It’s ready to print."</p>
  }
  for flag in @found.flags key flag.total.id { <Flagged flag={flag}/> }
  for total in @found.mixed_totals {
    <TotalCard total={total}>
      if advice.mixed_warning(workbench.plan, total) is some(warning) {
        <div class="finding"><p>{warning}</p></div>
      }
    </TotalCard>
  }
  for row in @found.look_alike_rows {
    <div class="group-card finding">
      <p>"“{row.name}” looks like another row, so a mark could go in either."</p>
      <button class="small" on.click={forms.open(:activity(ActivityDraft.of(row)))}>
        "Rename it"
      </button>
    </div>
  }
  for office in @found.idle_offices {
    <div class="group-card finding">
      <p>"“{office.name}” has no totals yet."</p>
      <button class="small" on.click={forms.add_total(office.id)}>"Add a total"</button>
      <button class="small" on.click={forms.add_table(office.id)}>"Add a table"</button>
    </div>
  }
  for row in @found.unused_rows {
    <div class="group-card finding">
      <p>"No total counts “{row.name}”, so its marks would be wasted."</p>
      <button class="small" on.click={move_to(row.id, none)}>"Take it off the sheet"</button>
    </div>
  }
}

fn move_to(activity: Id, block: Id?) {
  workbench.change(plan => plan.move_activity(activity, block))
}

view Flagged(flag: Flag) {
  <TotalCard total={flag.total}>
    for at, obstacle in advice.distinct(flag.obstacles) key at {
      <div class="finding">
        <p>{advice.reason(workbench.plan, obstacle)}</p>
        <Remedies total={flag.total} obstacle={obstacle}/>
      </div>
    }
  </TotalCard>
}

view TotalCard(total: Total, children: view()) {
  <section class="group-card flag" aria-label={total.name}>
    <header>
      <div class="titled">
        <h3><Icon name={icons.triangle_alert}/>{total.name}</h3>
        <small>
          "{advice.office_name(workbench.plan, total.office)} · {wording.group_label(total.group)}"
        </small>
      </div>
      <button class="ghost small" on.click={forms.change_total(total.id)}>
        "Change the total"
      </button>
    </header>
    children()
  </section>
}

view Remedies(total: Total, obstacle: Obstacle) {
  if checks.remedy(workbench.plan, total, obstacle) is some(remedy) {
    <button class="small" on.click={workbench.change(plan => plan.put_block(remedy.block))}>
      {remedy.label}
    </button>
  }
  if obstacle is :off_sheet(activity) {
    for block in workbench.plan.blocks {
      <button class="small" on.click={move_to(activity, block.id)}>"Put it in {block.name}"</button>
    }
    if workbench.plan.blocks.is_empty() {
      <button class="small" on.click={forms.open(:block(workbench.new_id()))}>
        "Add a block for it"
      </button>
    }
  }
}
