// Which form is open, if any.
import ../rules/drafts { ActivityDraft, TotalDraft }
import ../rules/plan { Id }
import ../workbench
import ./activity_form { ActivityForm }
import ./block_form { BlockForm }
import ./office_form { OfficeForm }
import ./total_form { TotalForm }

pub type Form = office(Id) | total(TotalDraft) | block(Id) | activity(ActivityDraft)

var current: Form? = none

pub fn open(form: Form) { @current = form }

pub fn add_total(office: Id) { open(:total(TotalDraft { id: workbench.new_id(), office })) }

pub fn change_total(id: Id) {
  total = workbench.plan.total(id) else return
  open(:total(TotalDraft.of(workbench.plan, total)))
}

fn close() { @current = none }

pub view OpenForm() {
  match @current {
    some(:office(id)) => <OfficeForm id={id} on.close={close()}/>
    some(:total(draft)) => <TotalForm initial={draft} on.close={close()}/>
    some(:block(id)) => <BlockForm id={id} on.close={close()}/>
    some(:activity(draft)) => <ActivityForm initial={draft} on.close={close()}/>
    none => {}
  }
}
