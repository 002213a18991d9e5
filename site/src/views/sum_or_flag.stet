import ../rules/advice
import ../rules/obstacles { needs_only_a_block }
import ../rules/tally { Answer }
import ../steps

// What Totals shows for a total or a table's cell: its boxes, or a flag that leads to Checks.
pub view SumOrFlag(name: Str, answer: Answer) {
  match answer {
    :sum(parts) => <span class="sum box-names">{advice.sum_text(parts)}</span>
    :impossible(found) => <FlagButton name={name} needs_block={needs_only_a_block(found)}/>
  }
}

view FlagButton(name: Str, needs_block: Bool) {
  <button
    class="plain"
    aria-label="{name} {if needs_block { "needs a block" } else { "is impossible" }}. See why"
    on.click={steps.go_to(:checks)}
  >
    <span class="sum badge warning">
      if needs_block { "Needs a block" } else { "Impossible" }
    </span>
  </button>
}
