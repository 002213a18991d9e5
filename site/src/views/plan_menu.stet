// Starts a plan afresh, and saves it to a file or opens one.
import browser
import icons { Icon }
import uploads
import widgets/dialog
import widgets/menus
import widgets/toasts
import ../rehearsal
import ../rules/example { blank, example }
import ../rules/plan { Plan }
import ../rules/plan_file
import ../steps
import ../workbench

action switch_to(next: Plan) {
  skip if running

  workbench.catch_up()
  has_work = workbench.plan != example and workbench.plan != blank and workbench.plan != next
  if has_work {
    is_sure = await dialog.confirm(
      "Replace your plan?",
      detail: "Undo can bring it back, but it goes back only {workbench.most_undo_steps} steps, and forgets them if you close or reload this page or change the plan in another tab. To keep it for good, save a copy first.",
      accept: "Replace it",
      is_destructive: true,
    )
    if not is_sure { return }
  }

  workbench.change(plan => plan = next)
  rehearsal.clear()
  steps.go_to(:totals)
}

action open_file(file: File) {
  queue if running

  if await Files.read_text(file) is some(text) and plan_file.read(text) is some(plan) {
    switch_to(plan)
  } else {
    toasts.show("That file isn’t a tally plan, or it has been damaged.", kind: :error)
  }
}

fn save_file() {
  Files.download(File([plan_file.write(workbench.plan)], "tally-plan-{workbench.edition}.json"))
}

pub view PlanMenu() {
  <uploads.FileButton
    class="ghost"
    aria-label="Open a file"
    accept=".json"
    multiple={false}
    on.files={for file in value { open_file(file) }}
  >
    <Icon name={icons.folder_open}/><span class="wide-only">"Open"</span>
  </uploads.FileButton>
  <button class="ghost" aria-label="Save a copy" on.click={save_file()}>
    <Icon name={icons.download}/><span class="wide-only">"Save a copy"</span>
  </button>
  <menus.Menu class="ghost icon" aria-label="More">
    view label() { <Icon name={icons.ellipsis}/> }
    <menus.MenuItem on.click={switch_to(blank)}>"Start an empty plan"</menus.MenuItem>
    <menus.MenuItem on.click={switch_to(example)}>"Load the example"</menus.MenuItem>
  </menus.Menu>
}

// Says whose plan this is, when it isn't the person's own.
pub view Welcome() {
  if workbench.is_unreadable {
    <p class="alert danger" role="alert">
      "The plan that this browser kept can’t be read, so this is the example. If you saved a copy of yours, open that."
    </p>
  } else if workbench.plan == example {
    <div class="welcome">
      <p>
        <b>"One mark, every report. "</b>
        "Three offices want the same work counted by different ages. This made-up example turns their totals into one sheet."
      </p>
      <button class="small" on.click={switch_to(blank)}>"Start my own"</button>
    </div>
  }
}
