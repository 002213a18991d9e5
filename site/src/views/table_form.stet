// The form that adds or changes a table.
import ../rules/advice
import ../rules/age_groups
import ../rules/cautions
import ../rules/drafts { TableDraft }
import ../rules/obstacles { needs_only_a_block }
import ../rules/plan { Id, Plan }
import ../rules/tables { Columns }
import ../rules/tally
import ../rules/wording { Ending }
import ../workbench
import ./form_parts { FormDialog }
import ./total_form { ActivitiesField, Cautions, CountingField, NameAndOffice, growth }

pub view TableForm(initial: TableDraft, on.close) {
  var draft = initial
  var typed = ""
  var refused: TableDraft? = none
  var first_new_id = workbench.new_id()

  // A name that's still in the field is counted too.
  live whole = TableDraft {
    ..@draft,
    activities: drafts.with_typed(@draft.activities, workbench.plan, @typed),
  }

  <FormDialog
    title={if initial.name.is_empty() { "Add a table" } else { "Change a table" }}
    change={plan => plan = @whole.put_in(copy plan, @first_new_id)}
    // A mistake goes once the draft changes, or it would still say that the other ending fits.
    shows_mistake={@refused == @whole}
    on.refuse={@refused = @whole}
    on.close={on.close()}
  >
    <NameAndOffice name={edit @draft.name} office={edit @draft.office}/>
    <ActivitiesField activities={edit @draft.activities} typed={edit @typed}/>
    <div class="field-pair">
      <div class="field">
        <label for="groups">"Age groups"</label>
        <textarea id="groups" placeholder="0-4, 5-14, 15+" value={edit @draft.groups}></textarea>
        <small>"Separate them by commas or new lines."</small>
      </div>
      <label>
        "Ending"
        <select value={edit @draft.ending}>
          for ending in Ending.all { <option value={ending.name}>{ending.label}</option> }
        </select>
      </label>
    </div>
    <Meanings draft={@draft}/>
    <div class="field-pair">
      <label>
        "Columns"
        <select value={edit @draft.columns}>
          for columns in Columns.all { <option value={columns.name}>{columns.label}</option> }
        </select>
      </label>
      <label class="with-totals">
        <input type="checkbox" checked={edit @draft.with_totals}/>"With totals"
      </label>
      if @draft.columns.note() is some(note) { <small>{note}</small> }
    </div>
    <CountingField counting={edit @draft.counting}/>
    <Forecast draft={@whole} first_new_id={@first_new_id}/>
  </FormDialog>
}

// Says whom each group takes in, and what's wrong with them together.
view Meanings(draft: TableDraft) {
  live groups = age_groups.readable(draft.groups, draft.ending)
  live misfit: Text? = {
    _ = draft.read_groups()
    none
  } catch e {
    some(e.message)
  }

  if not draft.groups.is_blank() {
    <div class="field" aria-live="polite">
      if @misfit is some(message) { <p class="alert warning misfit">{message}</p> }
      <dl>
        for at, group in @groups key at {
          <dt>{group.heading}</dt>
          <dd>{wording.spell_out(group.ages)}</dd>
        }
      </dl>
    </div>
  }
}

// Says what saving would do to the sheet, as soon as the draft is complete enough to tell.
view Forecast(draft: TableDraft, first_new_id: Id) {
  live trial: Plan? = some(
    TableDraft { ..draft, name: "Trial" }.put_in(workbench.plan, first_new_id)
  ) catch _ {
    none
  }

  if @trial is some(plan) {
    result = tally.tally(plan)
    grid = result.grids.first_where(it => it.table.id == draft.id) else return
    found = grid.obstacles()
    cells = grid.lines().size.with_noun("cell", "cells")
    flagged = grid.lines().count(line => line.answer is :impossible(_))
    change = growth(result.boxes.size - workbench.worked_out.boxes.size)
    if found.is_empty() {
      <p class="alert success forecast">"Its {cells} can be added up. {change}"</p>
    } else if needs_only_a_block(found) {
      <p class="alert warning forecast">
        "This needs a block. {advice.reasons(plan, found)} "
        "Save the table, and then go to Blocks to put each of its activities in one. {change}"
      </p>
    } else {
      <p class="alert warning forecast">
        "{flagged} of {cells} will be flagged. {advice.reasons(plan, found)} {change}"
      </p>
    }
    if cautions.speaking_for(plan, grid.table) is some(cell) {
      <Cautions plan={plan} total={cell}/>
    }
  }
}
