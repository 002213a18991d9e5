// The form that adds or renames an office.
import ../rules/drafts
import ../rules/plan { Id, Office }
import ../workbench
import ./form_parts { FormDialog }

pub view OfficeForm(id: Id, on.close) {
  var name: Text = workbench.plan.office(id)?.name else ""

  <FormDialog
    title={if workbench.plan.office(id) is none { "Add an office" } else { "Rename an office" }}
    change={plan => plan.put_office(Office { id, name: drafts.read_name(@name, "the office") })}
    on.close={on.close()}
  >
    <label>"Name of the office" <input autofocus value={edit @name}/></label>
  </FormDialog>
}
