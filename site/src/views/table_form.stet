// The form that adds or changes a table.
import ../rules/age_groups
import ../rules/drafts { CellsDraft, TableDraft }
import ../rules/tables { Columns }
import ../rules/wording { Ending }
import ./forecasts { TableForecast }
import ./request_form { RequestForm }

pub view TableForm(initial: TableDraft, on.close) {
  var draft = initial

  <RequestForm
    what="table"
    draft={edit @draft}
    put={drafts.put_table}
    // A mistake goes once the draft changes, or it would still say that the other ending fits.
    hides_old_mistake={true}
    on.close={on.close()}
  >
    <div class="field-pair">
      <div class="field">
        <label for="groups">"Age groups"</label>
        <textarea
          id="groups"
          placeholder="0-4, 5-14, 15+"
          value={edit @draft.who.groups}
        ></textarea>
        <small>"Separate them by commas or new lines."</small>
      </div>
      <label>
        "Ending"
        <select value={edit @draft.who.ending}>
          for ending in Ending.all { <option value={ending.name}>{ending.label}</option> }
        </select>
      </label>
    </div>
    <Meanings draft={@draft.who}/>
    <div class="field-pair">
      <label>
        "Columns"
        <select value={edit @draft.who.columns}>
          for columns in Columns.all { <option value={columns.name}>{columns.label}</option> }
        </select>
      </label>
      <label class="with-totals">
        <input type="checkbox" checked={edit @draft.who.with_totals}/>"With totals"
      </label>
      if @draft.who.columns.note() is some(note) { <small>{note}</small> }
    </div>
    view forecast(trial) { <TableForecast trial={trial} id={@draft.id}/> }
  </RequestForm>
}

// Says whom each group takes in, and what's wrong with them together.
view Meanings(draft: CellsDraft) {
  live groups = age_groups.readable(draft.groups, draft.ending)
  live misfit: Text? = {
    _ = draft.read_groups()
    none
  } catch e {
    some(e.message)
  }

  if not draft.groups.is_blank() {
    <div class="field" aria-live="polite">
      if @misfit is some(message) { <p class="alert warning misfit">{message}</p> }
      <dl>
        for at, group in @groups key at {
          <dt>{group.heading}</dt>
          <dd>{wording.spell_out(group.ages)}</dd>
        }
      </dl>
    </div>
  }
}
