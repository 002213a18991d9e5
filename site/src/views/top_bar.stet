import icons { Icon }
import ../workbench
import ./plan_menu { PlanMenu }

pub view TopBar() {
  <header class="top-bar">
    <svg class="logo" viewBox="0 0 32 32" aria-hidden="true">
      <rect width="32" height="32" rx="7"/>
      <path d="M9.5 9v14M14 9v14M18.5 9v14M23 9v14M6 21L26 11"/>
    </svg>
    <h1>"Village Tally Sheet Builder"</h1>
    <Summary/>
    <button
      class="ghost"
      disabled={not workbench.can_undo}
      aria-label="Undo"
      on.click={workbench.step_back()}
    >
      <Icon name={icons.undo_2}/><span class="wide-only">"Undo"</span>
    </button>
    <button
      class="ghost"
      disabled={not workbench.can_redo}
      aria-label="Redo"
      on.click={workbench.step_forward()}
    >
      <Icon name={icons.redo_2}/><span class="wide-only">"Redo"</span>
    </button>
    <PlanMenu/>
  </header>
}

view Summary() {
  live totals = workbench.all_totals.size.with_noun("total", "totals")
  live offices = workbench.plan.offices.size.with_noun("office", "offices")
  live boxes = workbench.worked_out.boxes.size.with_noun("box", "boxes")
  live pages = workbench.pages.size.with_noun("page", "pages")

  <p class="summary">"{@totals} for {@offices} → {@boxes} on {@pages}"</p>
}
