// What saving a total or a table would do to the sheet. `trial` is the plan as it would then be.
import ../rules/advice
import ../rules/cautions
import ../rules/obstacles { Obstacle, needs_only_a_block }
import ../rules/plan { Id, Plan, Total }
import ../rules/tally { Tally }
import ../workbench

// This says how the number of boxes would change only if the total has a sum.
pub view TotalForecast(trial: Plan, id: Id) {
  result = tally.tally(trial)
  line = result.lines.first_where(it => it.total.id == id) else return

  match line.answer {
    :sum(parts) => <p class="alert success forecast">
      "Adds up from {advice.sum_text(parts)}. {growth(result)}"
    </p>
    :impossible(found) if needs_only_a_block(found) => <p class="alert warning forecast">
      {block_advice(trial, found, "total")}
    </p>
    :impossible(found) => <p class="alert warning forecast">
      "This will be flagged as impossible. {advice.reasons(trial, found)}"
    </p>
  }
  <Cautions plan={trial} total={line.total}/>
}

// This always says how the number of boxes would change, even if cells are flagged.
pub view TableForecast(trial: Plan, id: Id) {
  result = tally.tally(trial)
  grid = result.grids.first_where(it => it.table.id == id) else return
  found = grid.obstacles()
  cells = grid.lines().size.with_noun("cell", "cells")
  flagged = grid.lines().count(line => line.answer is :impossible(_))
  change = growth(result)

  if found.is_empty() {
    <p class="alert success forecast">"Its {cells} can be added up. {change}"</p>
  } else if needs_only_a_block(found) {
    <p class="alert warning forecast">"{block_advice(trial, found, "table")} {change}"</p>
  } else {
    <p class="alert warning forecast">
      "{flagged} of {cells} will be flagged. {advice.reasons(trial, found)} {change}"
    </p>
  }
  if cautions.speaking_for(trial, grid.table) is some(cell) {
    <Cautions plan={trial} total={cell}/>
  }
}

view Cautions(plan: Plan, total: Total) {
  if advice.mixed_warning(plan, total) is some(warning) { <p class="alert warning">{warning}</p> }
  if advice.twice_note(plan, total) is some(note) { <p class="alert note">{note}</p> }
}

fn block_advice(plan: Plan, found: [Obstacle], what: Str) -> Text {
  "This needs a block. {advice.reasons(plan, found)} Save the {what}, and then go to Blocks to put each of its activities in one."
}

fn growth(result: Tally) -> Text {
  extra = result.boxes.size - workbench.worked_out.boxes.size
  boxes = extra.abs().with_noun("box", "boxes")
  if extra == 0 { return "The sheet needs no more boxes." }
  if extra > 0 { "The sheet gains {boxes}." } else { "The sheet loses {boxes}." }
}
