// The plan that's being worked on, and all that follows from it.
import storage
import extra/undo
import ./rules/checks
import ./rules/edition
import ./rules/example { example }
import ./rules/guide
import ./rules/paper
import ./rules/plan { Id, Plan }
import ./rules/plan_file
import ./rules/tally { Grid, Line }

pub const most_undo_steps = 200

var history = undo.History<Plan>.new(max_steps: most_undo_steps)

// Undo would erase the work of another tab, so that tab's change ends this one's history.
live saved =
  storage.slot("plan", example, from_text: plan_file.read_kept, on.outside_change: @history.clear())

pub live plan = @saved.value
pub live is_unreadable = @saved.is_unreadable
pub live all_totals = @plan.all_totals()
pub live worked_out = tally.tally(@plan)
pub live pages = paper.pages(@plan, @worked_out.boxes)
pub live findings = checks.findings(@plan, @worked_out, @pages.flatten())
pub live edition = edition.number(@pages)
pub live guide_code = guide.code(@plan, @worked_out, @edition)

pub live can_undo = @history.can_undo()
pub live can_redo = @history.can_redo()

pub fn lines_for(office: Id) -> List<Line> { @worked_out.lines_for(office) }

pub fn grids_for(office: Id) -> List<Grid> { @worked_out.grids_for(office) }

// Ids are random, so that two tabs don't give the same one to different things.
pub fn new_id() -> Id { Random.below(1 << 48) }

// A tab that was frozen hasn't heard what the others saved, so this comes before any change.
pub fn catch_up() { @saved.read_again() }

// Makes one step that can be undone. If `make` fails, nothing changes.
pub fn change<E>(make: fn(edit Plan) fails E) fails E {
  catch_up()
  var next = copy @plan
  make(edit next)
  if next == @plan { return }
  @history.record(@plan)
  @saved.set(next)
}

pub fn step_back() {
  catch_up()
  var earlier = copy @plan
  if @history.undo(edit earlier) { @saved.set(earlier) }
}

pub fn step_forward() {
  catch_up()
  var later = copy @plan
  if @history.redo(edit later) { @saved.set(later) }
}
