// Explains a total, and the obstacles to it.
import ./cautions
import ./obstacles { Obstacle }
import ./plan { AgeDetail, Id, Kind, Plan, Total }
import ./tally { Grid, TallyBox }
import ./wording

fn block_name(plan: Plan, id: Id) -> Text { plan.block(id)?.name else panic("no such block") }

pub fn office_name(plan: Plan, id: Id) -> Text {
  plan.office(id)?.name else panic("no such office")
}

pub fn activity_name(plan: Plan, id: Id) -> Text {
  plan.activity(id)?.name else panic("no such activity")
}

// Two activities in one block can meet the same obstacle, which needs saying only once.
pub fn distinct(obstacles: [Obstacle]) -> List<Obstacle> {
  claim every obstacle: Obstacle { result.count_of(obstacle) == Int(obstacles.has(obstacle)) }

  var kept = List<Obstacle>()
  for obstacle in obstacles {
    if not kept.has(obstacle) { kept.push(obstacle) }
  }

  kept
}

pub fn reason(plan: Plan, obstacle: Obstacle) -> Text {
  match obstacle {
    :counts_people => "Marks have no names, so someone who is seen twice would be counted twice. This needs a register."
    :off_sheet(id) => "“{activity_name(plan, id)}” isn’t on the sheet."
    :no_ages(id) => "Ages aren’t known in “{block_name(plan, id)}”."
    :only_years(id) => "Ages are known only in whole years in “{block_name(plan, id)}”."
    :no_sex(id) => "Sex isn’t known in “{block_name(plan, id)}”."
  }
}

pub fn reasons(plan: Plan, obstacles: [Obstacle]) -> Text {
  distinct(obstacles).map(obstacle => reason(plan, obstacle)).join(" ")
}

pub fn twice_note(plan: Plan, total: Total) -> Text? {
  names = cautions.counted_twice(plan, total).map(row => "“{row.name}”")
  if names.is_empty() { return none }
  "{listed(names)}: A visit for two of these activities counts twice."
}

// What the guide prints under a table.
pub fn table_notes(plan: Plan, grid: Grid) -> List<Text> {
  var notes = List<Text>()
  found = grid.obstacles()
  if not found.is_empty() {
    notes.push("Why a cell can’t be obtained: {reasons(plan, found)}")
  }

  if grid.table.columns.note() is some(note) { notes.push(note) }
  if cautions.speaking_for(plan, grid.table) is some(cell)
      and twice_note(plan, cell) is some(note) {
    notes.push(note)
  }

  notes
}

pub fn mixed_warning(plan: Plan, total: Total) -> Text? {
  kinds = cautions.mixed_kinds(plan, total).map(plural)
  first = try kinds.first()
  "This adds {first} to {listed(kinds[1..])}. Check that the office wants them in one figure."
}

table plural(kind: Kind) -> Text {
  :visits   => "visits"
  :meetings => "meetings"
  :supplies => "items given"
}

// Such as "A", "A and B" or "A, B and C".
fn listed(words: [Text]) -> Text {
  if words.size <= 2 { return words.join(" and ") }
  "{words[..words.size - 1].join(", ")} and {words[words.size - 1]}"
}

// What a total or a table counts, such as "Diarrhoea + Fever".
pub fn counted_names(plan: Plan, activities: [Id]) -> Text {
  activities.map(id => activity_name(plan, id)).join(" + ")
}

// A table's cell, where it's named away from its grid.
pub fn cell_name(cell: Total) -> Text { "{cell.name} ({wording.group_label(cell.group)})" }

pub fn sum_text(parts: [TallyBox]) -> Text { parts.map(box => box.name).join(" + ") }

pub table age_detail_label(detail: AgeDetail) -> Str {
  :months  => "Age in months"
  :years   => "Age in whole years"
  :unknown => "Age not known"
}
