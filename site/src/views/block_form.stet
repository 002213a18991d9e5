// The form that adds or changes a block.
import ../rules/advice
import ../rules/drafts
import ../rules/plan { AgeDetail, Block, Id, Kind }
import ../workbench
import ./form_parts { FormDialog }

pub view BlockForm(id: Id, on.close) {
  var block = workbench.plan.block(id) else Block { id, name: "Untitled" }
  var name: Text = workbench.plan.block(id)?.name else ""

  <FormDialog
    title={if workbench.plan.block(id) is none { "Add a block" } else { "Change a block" }}
    change={plan => plan.put_block(Block { ..@block, name: drafts.read_name(@name, "the block") })}
    on.close={on.close()}
  >
    <div class="field-pair">
      <label>"Heading on the sheet" <input autofocus value={edit @name}/></label>
      <label>
        "One mark for each"
        <select value={edit @block.kind}>
          for kind in Kind.all { <option value={kind.name}>{kind.one}</option> }
        </select>
      </label>
    </div>
    <fieldset>
      <legend>"What does the worker know when she makes a mark?"</legend>
      <select aria-label="Age" value={edit @block.age_detail}>
        for detail in AgeDetail.all {
          <option value={detail.name}>{advice.age_detail_label(detail)}</option>
        }
      </select>
      <label><input type="checkbox" checked={edit @block.knows_sex}/>"The person’s sex"</label>
      <small class="muted">
        "Boxes never ask for more than this. A total that needs more is flagged."
      </small>
    </fieldset>
  </FormDialog>
}
