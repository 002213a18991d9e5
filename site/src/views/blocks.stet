// The sheet's blocks, and the activities that are dragged among them.
import icons { Icon }
import extra/sortable
import widgets/menus
import widgets/toasts
import ../rules/advice
import ../rules/drafts { ActivityDraft }
import ../rules/plan { Activity, Block, Id }
import ../workbench
import ./forms
import ./row_buttons { RowButtons }

// There's a list for each block, and a last one for what's off the sheet.
live lists = workbench.plan.blocks.map(block => activities_in(block.id)) + [activities_in(none)]

fn activities_in(block: Id?) -> List<Activity> {
  workbench.plan.activities.filter(activity => workbench.plan.block_of(activity.id)?.id == block)
}

fn move_activity(move: sortable.Move<Id>) {
  workbench.change(
    plan => plan.move_activity(move.id, plan.blocks.get(move.to.list)?.id, before: move.before)
  )
}

fn delete_block(block: Block) {
  toasts.show("Deleted “{block.name}”. Its activities are now off the sheet.")
  workbench.change(plan => plan.remove_block(block.id))
}

fn delete_activity(activity: Activity) {
  if workbench.plan.totals_counting(activity.id).first() is some(total) {
    what = if workbench.plan.totals.has(total) { "total" } else { "table" }
    toasts.show(
      "“{total.name}” counts “{activity.name}”. Change or delete that {what} first.",
      kind: :warning,
    )
    return
  }

  toasts.show("Deleted “{activity.name}”. Undo brings it back.")
  workbench.change(plan => _ = plan.remove_activity(activity.id))
}

pub view Blocks() {
  live board = sortable.board(
    @lists,
    activity => activity.id,
    activity => activity.name,
    on.move: move_activity(value),
  )

  <header class="intro">
    <h2>"Arrange the sheet"</h2>
    <p>
      "Each activity is a row in one block. Drag rows to reorder them or to change their block."
    </p>
  </header>
  for at, block in workbench.plan.blocks {
    <section class="group-card" aria-label={block.name}>
      <BlockHeader block={block}/>
      <sortable.Column
        board={@board}
        index={at}
        label={block.name}
        row={ActivityRow}
        class="activities"
      />
    </section>
  }
  <button
    class.primary={workbench.plan.blocks.is_empty()}
    on.click={forms.open(:block(workbench.new_id()))}
  >
    <Icon name={icons.plus}/>"Add a block"
  </button>
  <section class="group-card tray" aria-label="Not on the sheet">
    <header><h3>"Not on the sheet"</h3></header>
    <sortable.Column
      board={@board}
      index={workbench.plan.blocks.size}
      label="Not on the sheet"
      row={ActivityRow}
      class="activities"
    />
  </section>
  <SheetSettings/>
}

view BlockHeader(block: Block) {
  <header>
    <div class="titled">
      <h3>{block.name}</h3>
      <small>
        "{advice.age_detail_label(block.age_detail)} · {if block.knows_sex { "Sex known" } else { "Sex not known" }}"
      </small>
    </div>
    <button
      class="small"
      aria-label="Add an activity to {block.name}"
      on.click={forms.open(:activity(ActivityDraft { id: workbench.new_id(), block: block.id }))}
    >
      <Icon name={icons.plus}/><span>"Add"<span class="wide-only">" an activity"</span></span>
    </button>
    <menus.Menu class="ghost icon small" aria-label="More for {block.name}">
      view label() { <Icon name={icons.ellipsis}/> }
      <menus.MenuItem on.click={forms.open(:block(block.id))}>"Change"</menus.MenuItem>
      <menus.MenuItem
        disabled={workbench.plan.blocks.first()?.id == block.id}
        on.click={workbench.change(plan => plan.shift_block(block.id, -1))}
      >
        "Move up"
      </menus.MenuItem>
      <menus.MenuItem
        disabled={workbench.plan.blocks.last()?.id == block.id}
        on.click={workbench.change(plan => plan.shift_block(block.id, 1))}
      >
        "Move down"
      </menus.MenuItem>
      <menus.MenuItem on.click={delete_block(block)}>"Delete"</menus.MenuItem>
    </menus.Menu>
  </header>
}

view ActivityRow(activity: Activity) {
  live marks = activity.workload.sum(estimate => estimate.marks).with_noun("mark", "marks")
  live totals = workbench.plan.totals_counting(activity.id).size.with_noun("total", "totals")

  <div class="titled activity">
    <b>{activity.name}</b>
    <small>"About {@marks} a month · in {@totals}"</small>
  </div>
  <RowButtons
    name={activity.name}
    on.change={forms.open(:activity(ActivityDraft.of(activity)))}
    on.delete={delete_activity(activity)}
  />
}

view SheetSettings() {
  fn set_title(typed: Str) {
    workbench.change(plan => plan.title = drafts.read_name(typed, "the sheet")) catch e {
      toasts.show(e.message, kind: :error)
    }
  }

  <div class="field-pair">
    <label>
      "Title of the sheet" <input value="{workbench.plan.title}" on.change={set_title(value)}/>
    </label>
    <label>
      "Spare room in boxes"
      <select
        value={workbench.plan.spare_room}
        on.change={workbench.change(plan => plan.spare_room = value)}
      >
        <option value="0">"None"</option>
        <option value="25">"A quarter more"</option>
        <option value="50">"Half as much again"</option>
        <option value="100">"Twice as much"</option>
      </select>
    </label>
  </div>
}
