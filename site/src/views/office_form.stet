// The form that adds or renames an office.
import ../rules/drafts
import ../rules/plan { Id, Office }
import ../workbench
import ./form_parts { FormDialog }

pub view OfficeForm(id: Id, on.close) {
  var name: Text = workbench.plan.office(id)?.name else ""
  var mistake = ""

  fn save() {
    workbench.change(plan => plan.put_office(Office {
      id,
      name: drafts.read_name(@name, "the office"),
    })) catch e {
      @mistake = e.message
      return
    }

    on.close()
  }

  <FormDialog
    title={if workbench.plan.office(id) is none { "Add an office" } else { "Rename an office" }}
    mistake={@mistake}
    on.save={save()}
    on.close={on.close()}
  >
    <label>"Name of the office" <input autofocus value={edit @name}/></label>
  </FormDialog>
}
