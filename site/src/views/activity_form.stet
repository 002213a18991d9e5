// The form that adds or changes an activity, and says how many marks to expect for it.
import icons { Icon }
import ../rules/drafts { ActivityDraft, EstimateDraft }
import ../rules/placing
import ../rules/plan { Plan }
import ../rules/tally
import ../rules/wording
import ../workbench
import ./form_parts { AgesField, FormDialog, SexField }

pub view ActivityForm(initial: ActivityDraft, on.close) {
  var draft = initial

  <FormDialog
    title={if initial.name.is_empty() { "Add an activity" } else { "Change an activity" }}
    change={plan => plan = @draft.put_in(copy plan)}
    on.close={on.close()}
  >
    <div class="field-pair">
      <label>"Name on the sheet" <input autofocus value={edit @draft.name}/></label>
      <label>
        "Block"
        <select value={edit @draft.block}>
          for block in workbench.plan.blocks { <option value={block.id}>{block.name}</option> }
          <option value="">"Not on the sheet"</option>
        </select>
      </label>
      <small>
        "A visit for two activities gets a mark in each row. A meeting or an item given should fit just one row."
      </small>
    </div>
    <WorkloadFields lines={edit @draft.workload}/>
    <Room draft={@draft}/>
  </FormDialog>
}

view WorkloadFields(edit lines: List<EstimateDraft>) {
  <fieldset>
    <legend>"Marks to expect in a month"</legend>
    for at in 0..@lines.size {
      <div class="estimate">
        <input inputmode="numeric" aria-label="Marks, line {at + 1}" value={edit @lines[at].marks}/>
        <span>"for"</span>
        <div><AgesField aria-label="Ages, line {at + 1}" ages={edit @lines[at].group.ages}/></div>
        <SexField aria-label="Sex, line {at + 1}" sexes={edit @lines[at].group.sexes}/>
        <button
          type="button"
          class="ghost icon small"
          aria-label="Remove line {at + 1}"
          disabled={@lines.size == 1}
          on.click={_ = @lines.remove(at)}
        >
          <Icon name={icons.x}/>
        </button>
      </div>
    }
    <button type="button" class="link" on.click={@lines.push(EstimateDraft {})}>
      "Add a line for other ages"
    </button>
    <small class="muted">
      "Each line is spread evenly over its ages. It sizes the boxes, and never splits one."
    </small>
  </fieldset>
}

// Shows how large the activity's boxes would be, while the draft is being typed.
view Room(draft: ActivityDraft) {
  live trial: Plan? = some(draft.put_in(workbench.plan)) catch _ { none }

  if @trial is some(plan) {
    own = placing.place_strips(plan, tally.boxes(plan))
      .filter(placed => placed.activity.id == draft.id)
    <ul class="room" aria-label="Room in each box">
      for at, placed in own key at {
        for slot in placed.strip.slots key slot.need.box.name {
          <li>
            <b>{wording.group_label(slot.need.box.group)}</b>
            <span>"{slot.need.expected} expected, room for {placed.strip.room_in(slot)}"</span>
          </li>
        }
      }
    </ul>
  }
}
