// What's missing from a plan or wasted in it, and the changes that mend that.
import ./cautions { adds_unlike_things, mixed_kinds, speaking_for }
import ./crowding { CrampedRow, is_cramped, marks_for_everyone, rooms_in_use }
import ./names
import ./obstacles { Obstacle, are_the_reasons, is_obtainable }
import ./paper
import ./people { Ages }
import ./placing { PlacedStrip }
import ./plan { Activity, Block, Office, Plan, Total }
import ./tables { Table }
import ./tally { Grid, Line, Tally, TallyBox, is_right }

part proofs/checks

pub data Flag { total: Total, obstacles: List<Obstacle> }

// The flagged cells of one table, which are one finding between them.
pub data FlaggedTable { table: Table, cells: List<Flag> }

pub data Findings {
  flags: List<Flag>,
  flagged_tables: List<FlaggedTable>,
  mixed_totals: List<Total>,
  mixed_tables: List<Table>,
  idle_offices: List<Office>,
  unused_rows: List<Activity>,
  look_alike_rows: List<Activity>,
  cramped_rows: List<CrampedRow>,
}

pub fn Findings.size(self) -> Int {
  @flags.size
    + @flagged_tables.size
    + @mixed_totals.size
    + @mixed_tables.size
    + @idle_offices.size
    + @unused_rows.size
    + @look_alike_rows.size
    + @cramped_rows.size
}

// Here each cell counts as a total.
pub fn Findings.flagged_count(self) -> Int {
  @flags.size + @flagged_tables.sum(flagged => flagged.cells.size)
}

fn flag_of(line: Line) -> Flag? {
  match line.answer {
    :impossible(obstacles) => Flag { total: line.total, obstacles }
    :sum(_) => none
  }
}

fn flags_in(grid: Grid) -> FlaggedTable? {
  claim never panics

  cells = grid.lines().filter_map(flag_of)
  if cells.is_empty() { none } else { FlaggedTable { table: grid.table, cells } }
}

pub fn findings(plan: Plan, worked_out: Tally, printed: [PlacedStrip]) -> Findings {
  claim result.mixed_totals == plan.totals.filter(total => adds_unlike_things(plan, total))
  claim result.mixed_tables
    == plan.tables.filter(table => table.cells().any(cell => adds_unlike_things(plan, cell)))
  claim every office: Office {
    result.idle_offices.has(office)
      == (plan.offices.has(office) and every total in plan.wanted() { total.office != office.id })
  }

  claim every row: Activity {
    result.unused_rows.has(row)
      == (plan.activities.has(row)
        and plan.block_of(row.id) is not none
        and every total in plan.wanted() { not total.activities.has(row.id) })
  }

  claim result.cramped_rows.map(row => row.activity)
    == tally.rows(plan).filter(row => is_cramped(row, worked_out, printed))
  claim every row in result.cramped_rows {
    row.marks == marks_for_everyone(row.activity)
      and row.room == rooms_in_use(row.activity.id, worked_out, printed).sum()
  }

  wanted = plan.all_totals()
  Findings {
    flags: worked_out.lines.filter_map(flag_of),
    flagged_tables: worked_out.grids.filter_map(flags_in),
    mixed_totals: plan.totals.filter(total => not mixed_kinds(plan, total).is_empty()),
    mixed_tables: plan.tables.filter(table => is_mixed(plan, table)),
    idle_offices: plan.offices.filter(office => not wanted.any(total => total.office == office.id)),
    unused_rows: tally.rows(plan)
      .filter(row => not wanted.any(total => total.activities.has(row.id))),
    look_alike_rows: look_alikes(tally.rows(plan)),
    cramped_rows: crowding.cramped(tally.rows(plan), worked_out, printed),
  }
}

fn is_mixed(plan: Plan, table: Table) -> Bool {
  claim result == table.cells().any(cell => adds_unlike_things(plan, cell))

  speaking_for(plan, table) is some(cell) and not mixed_kinds(plan, cell).is_empty()
}

// The forms refuse such rows, but a plan that was saved earlier may have them.
fn look_alikes(rows: [Activity]) -> List<Activity> {
  var counts = Map<Text, Int>()
  for row in rows { counts.get_or_insert(names.key(row.name), 0) += 1 }
  rows.filter(row => counts.get(names.key(row.name)) != 1)
}

// A block as it would have to be, and the words on the button that makes it so.
pub data Remedy { label: Text, block: Block }

// Asks the worker for just as much more as the total needs. Not every obstacle has such a remedy.
pub fn remedy(plan: Plan, total: Total, obstacle: Obstacle) -> Remedy? {
  match obstacle {
    :no_ages(id) | :only_years(id) => ask_age(try plan.block(id), total.group.ages)
    :no_sex(id) => Remedy {
      label: "Ask for sex",
      block: Block { ..try plan.block(id), knows_sex: true },
    }
    :counts_people | :off_sheet(_) => none
  }
}

// The remedies for one obstacle that any of these totals needs, once each.
pub fn remedies(plan: Plan, flags: [Flag], obstacle: Obstacle) -> List<Remedy> {
  held_up = flags.filter(flag => flag.obstacles.has(obstacle))
  Set.of(held_up.filter_map(flag => remedy(plan, flag.total, obstacle))).keys()
}

fn ask_age(block: Block, ages: Ages) -> Remedy {
  if ages.is_in_whole_years() {
    Remedy { label: "Ask for age in years", block: Block { ..block, age_detail: :years } }
  } else {
    Remedy { label: "Ask for age in months", block: Block { ..block, age_detail: :months } }
  }
}

// The rest of this file states what else is proved of the findings.

// The checks list just the totals that can't be obtained, each with all of its reasons.
pub proof fn flags_are_complete(plan: Plan, printed: [PlacedStrip]) {
  spec flags = findings(plan, tally.tally(plan), printed).flags
  claim flags.map(flag => flag.total) == plan.totals.filter(total => not is_obtainable(plan, total))
  claim every flag in flags { are_the_reasons(plan, flag.total, flag.obstacles) }

  flags_follow_lines(plan, tally.tally(plan).lines)
}

// A table's flags are one finding, which is there just if it has a cell that can't be obtained.
pub proof fn table_flags_are_complete(plan: Plan, printed: [PlacedStrip]) {
  require tally.tally(plan) returns _
  require every grid in tally.tally(plan).grids {
    grid.lines() returns _ and flags_in(grid) returns _
  }

  spec found = findings(plan, tally.tally(plan), printed).flagged_tables
  claim found.map(flagged => flagged.table)
    == plan.tables.filter(table => table.cells().any(cell => not is_obtainable(plan, cell)))
  claim every flagged in found { is_complete(plan, flagged) }

  flags_follow_grids(plan, tally.tally(plan).boxes, tally.tally(plan).grids)
}

// Whether it lists just the cells that can't be obtained, each with all of its reasons.
spec fn is_complete(plan: Plan, flagged: FlaggedTable) -> Bool {
  flagged.cells.map(flag => flag.total)
      == flagged.table.cells().filter(cell => not is_obtainable(plan, cell))
    and every flag in flagged.cells { are_the_reasons(plan, flag.total, flag.obstacles) }
}

// On a sheet that's ready to print, the boxes in use can take all of a row's marks for everyone.
pub proof fn ready_means_room(plan: Plan, activity: Activity) {
  require tally.rows(plan).has(activity)

  spec worked_out = tally.tally(plan)
  spec printed = paper.pages(plan, worked_out.boxes).flatten()
  spec rooms = rooms_in_use(activity.id, worked_out, printed)
  claim if findings(plan, worked_out, printed).size() == 0 {
    rooms.is_empty() or rooms.sum() >= marks_for_everyone(activity)
  }
}
