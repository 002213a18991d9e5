// What's typed in the forms, and the checks that it passes on its way into the plan.
import ./age_groups { AgeGroups }
import ./names { as_printed, look_alike }
import ./people { Group, Sexes, all_ages }
import ./plan {
  Activity, Counting, Estimate, Id, Marks, Name, Plan, Total, Workload, longest_name, most_marks,
}
import ./tables { Columns, Table }
import ./wording { Ending }

pub data Mistake { message: Text }

// `what` finishes the sentence "Give … a name", as in "the total".
pub fn read_name(typed: Str, what: Str) -> Name {
  name = as_printed(typed)
  if names.is_blank(name) { fail Mistake { message: "Give {what} a name." } }
  Name.of(name)
    else fail Mistake { message: "Shorten the name of {what} to {longest_name} letters." }
}

pub data GroupDraft { ages: Text = "", sexes: Sexes = :everyone }

pub fn GroupDraft.of(group: Group) -> GroupDraft {
  GroupDraft {
    ages: if group.ages == all_ages { "" } else { wording.ages_label(group.ages) },
    sexes: group.sexes,
  }
}

pub fn GroupDraft.read(self) -> Group {
  ages = wording.read_ages(@ages) catch misread {
    fail Mistake { message: "The ages “{@ages}” can’t be used. {misread.advice}" }
  }

  Group { ages, sexes: @sexes }
}

// An activity that was picked from the plan, or else just typed.
pub data Choice { id: Id?, name: Text }

// The activity whose whole name this is, or else a new one.
pub fn Choice.named(plan: Plan, typed: Str) -> Choice {
  match plan.activities.first_where(it => look_alike(it.name, typed)) {
    some(known) => Choice { id: known.id, name: known.name }
    none => Choice { id: none, name: as_printed(typed) }
  }
}

fn choices_of(plan: Plan, activities: [Id]) -> List<Choice> {
  activities.filter_map(id => Choice { id, name: (try plan.activity(id)).name })
}

// The choices with one more, unless that's blank or has been chosen already.
pub fn with_typed(chosen: [Choice], plan: Plan, typed: Str) -> List<Choice> {
  choice = Choice.named(plan, typed)
  if names.is_blank(typed) or chosen.any(it => look_alike(it.name, choice.name)) { return chosen }
  chosen + [choice]
}

// What an office asks for. A single total and a table differ only in how they say `who` is counted.
pub data Request<Who> {
  id: Id,
  office: Id,
  name: Text = "",
  activities: List<Choice> = [],
  counting: Counting = :times,
  who: Who,
}

pub type TotalDraft = Request<GroupDraft>

pub fn of_total(plan: Plan, total: Total) -> TotalDraft {
  Request {
    id: total.id,
    office: total.office,
    name: total.name,
    activities: choices_of(plan, total.activities),
    counting: total.counting,
    who: GroupDraft.of(total.group),
  }
}

// Returns the plan with this total in it. A name that the plan doesn't have becomes a new activity,
// off the sheet, and those get their ids by counting up from `first_new_id`.
pub fn put_total(draft: TotalDraft, take plan: Plan, first_new_id: Id) -> Plan {
  claim if succeeds {
    keeps_settings_offices_and_blocks(old plan, result) and result.tables == (old plan).tables
  }

  claim if succeeds {
    result.totals.filter(it => it.id != draft.id)
      == (old plan).totals.filter(it => it.id != draft.id)
  }

  claim if succeeds {
    any saved in result.totals {
      saved.id == draft.id
        and saved.office == draft.office
        and saved.counting == draft.counting
        and saved.group == draft.who.read()
    }
  }

  claim if succeeds and are_free(old plan, first_new_id, first_new_id + draft.activities.size) {
    (old plan).activities.is_prefix_of(result.activities)
  }

  name = read_name(draft.name, "the total")
  activities = find_or_add_all(edit plan, draft.activities, first_new_id)
  group = draft.who.read()
  total = Total {
    id: draft.id,
    office: draft.office,
    name,
    activities,
    group,
    counting: draft.counting,
  }

  if not plan.put_total(total) { fail Mistake { message: office_has_gone } }
  plan
}

const office_has_gone = "That office has been deleted. Choose another."

// Whom a table's cells count.
pub data CellsDraft {
  groups: Text = "",
  ending: Ending = :includes,
  columns: Columns = :any_sex,
  with_totals: Bool = false,
}

pub fn CellsDraft.read_groups(self) -> AgeGroups {
  age_groups.read(@groups, @ending) catch misfit {
    fail Mistake { message: age_groups.refusal(@groups, misfit) }
  }
}

pub type TableDraft = Request<CellsDraft>

pub fn of_table(plan: Plan, table: Table) -> TableDraft {
  Request {
    id: table.id,
    office: table.office,
    name: table.name,
    activities: choices_of(plan, table.activities),
    counting: table.counting,
    who: CellsDraft {
      groups: table.groups.typed,
      ending: table.groups.ending,
      columns: table.columns,
      with_totals: table.with_totals,
    },
  }
}

// Returns the plan with this table in it, and any new activities, as for a total.
pub fn put_table(draft: TableDraft, take plan: Plan, first_new_id: Id) -> Plan {
  claim if succeeds {
    keeps_settings_offices_and_blocks(old plan, result) and result.totals == (old plan).totals
  }

  claim if succeeds {
    result.tables.filter(it => it.id != draft.id)
      == (old plan).tables.filter(it => it.id != draft.id)
  }

  // The groups are kept as they were typed, and the ending is never chosen for the coordinator.
  claim if succeeds {
    any saved in result.tables {
      (saved.id, saved.office, saved.counting) == (draft.id, draft.office, draft.counting)
        and (saved.columns, saved.with_totals) == (draft.who.columns, draft.who.with_totals)
        and (saved.groups.typed, saved.groups.ending) == (draft.who.groups, draft.who.ending)
    }
  }

  claim if succeeds and are_free(old plan, first_new_id, first_new_id + draft.activities.size) {
    (old plan).activities.is_prefix_of(result.activities)
  }

  table = Table {
    id: draft.id,
    office: draft.office,
    name: read_name(draft.name, "the table"),
    activities: find_or_add_all(edit plan, draft.activities, first_new_id),
    groups: draft.who.read_groups(),
    columns: draft.who.columns,
    with_totals: draft.who.with_totals,
    counting: draft.counting,
  }

  if not plan.put_table(table) { fail Mistake { message: office_has_gone } }
  plan
}

spec fn keeps_settings_offices_and_blocks(before: Plan, after: Plan) -> Bool {
  (after.title, after.spare_room) == (before.title, before.spare_room)
    and after.offices == before.offices
    and after.blocks == before.blocks
}

// Whether no activity has an id in this range.
spec fn are_free(plan: Plan, from: Int, until: Int) -> Bool {
  every activity in plan.activities { not (from <= activity.id < until) }
}

fn find_or_add_all(edit plan: Plan, chosen: [Choice], first_new_id: Id) -> List<Id> {
  if chosen.is_empty() {
    fail Mistake { message: "Choose at least one activity to count." }
  }

  var ids = List<Id>()
  for at, choice in chosen {
    id = find_or_add(edit plan, choice, first_new_id + at)
    if not ids.has(id) { ids.push(id) }
  }

  ids
}

fn find_or_add(edit plan: Plan, choice: Choice, new_id: Id) -> Id {
  if choice.id is some(id) and plan.activity(id) is not none { return id }
  name = read_name(choice.name, "the activity")
  if Choice.named(plan, name).id is some(known) { return known }
  put_named(edit plan, Activity { id: new_id, name })
  new_id
}

// Two rows with one name would leave the worker two boxes for the same thing.
fn put_named(edit plan: Plan, activity: Activity) {
  is_taken = plan.activities.any(it => it.id != activity.id and look_alike(it.name, activity.name))
  if is_taken or not plan.put_activity(activity) {
    fail Mistake { message: "There’s already an activity called “{activity.name}”." }
  }
}

pub data EstimateDraft { marks: Marks? = none, group: GroupDraft = GroupDraft {} }

pub data ActivityDraft {
  id: Id,
  name: Text = "",
  block: Id? = none,
  workload: List<EstimateDraft> = [EstimateDraft { marks: 20 }],
}

pub fn ActivityDraft.of(activity: Activity) -> ActivityDraft {
  ActivityDraft {
    id: activity.id,
    name: activity.name,
    block: activity.block,
    workload: activity.workload.map(it => EstimateDraft {
      marks: it.marks,
      group: GroupDraft.of(it.group),
    }),
  }
}

pub fn ActivityDraft.put_in(self, take plan: Plan) -> Plan {
  claim if succeeds {
    keeps_settings_offices_and_blocks(old plan, result)
      and result.totals == (old plan).totals
      and result.tables == (old plan).tables
  }

  claim if succeeds {
    result.activities.filter(it => it.id != @id) == (old plan).activities.filter(it => it.id != @id)
  }

  claim if succeeds {
    result.activity(@id) is some(saved) and saved.block == @block
  }

  name = read_name(@name, "the activity")
  activity = Activity { id: @id, name, block: @block, workload: read_workload(@workload) }
  changes_block = plan.activity(@id)?.block != @block
  put_named(edit plan, activity)
  if changes_block { plan.move_activity(@id, @block) }
  plan
}

fn read_workload(typed: [EstimateDraft]) -> Workload {
  estimates = typed.map(line => Estimate {
    marks: line.marks else fail Mistake { message: "Enter the number of marks on each line." },
    group: line.group.read(),
  })

  Workload.of(estimates) else fail Mistake {
    message: "A sheet has room for {most_marks.with_commas()} marks of one activity. For more, use several sheets a month.",
  }
}
