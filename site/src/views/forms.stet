// Which form is open, if any.
import ../rules/drafts { ActivityDraft, CellsDraft, GroupDraft, TableDraft, TotalDraft }
import ../rules/plan { Id }
import ../workbench
import ./activity_form { ActivityForm }
import ./block_form { BlockForm }
import ./office_form { OfficeForm }
import ./table_form { TableForm }
import ./total_form { TotalForm }

pub type Form =
  | office(Id)
  | total(TotalDraft)
  | table(TableDraft)
  | block(Id)
  | activity(ActivityDraft)

var current: Form? = none

pub fn open(form: Form) { @current = form }

pub fn add_total(office: Id) {
  open(:total(TotalDraft { id: workbench.new_id(), office, who: GroupDraft {} }))
}

pub fn change_total(id: Id) {
  total = workbench.plan.total(id) else return
  open(:total(drafts.of_total(workbench.plan, total)))
}

pub fn add_table(office: Id) {
  open(:table(TableDraft { id: workbench.new_id(), office, who: CellsDraft {} }))
}

pub fn change_table(id: Id) {
  table = workbench.plan.table(id) else return
  open(:table(drafts.of_table(workbench.plan, table)))
}

fn close() { @current = none }

pub view OpenForm() {
  match @current {
    some(:office(id)) => <OfficeForm id={id} on.close={close()}/>
    some(:total(draft)) => <TotalForm initial={draft} on.close={close()}/>
    some(:table(draft)) => <TableForm initial={draft} on.close={close()}/>
    some(:block(id)) => <BlockForm id={id} on.close={close()}/>
    some(:activity(draft)) => <ActivityForm initial={draft} on.close={close()}/>
    none => {}
  }
}
