// What's missing from a plan or wasted in it, and the changes that mend that.
import ./cautions { adds_unlike_things, mixed_kinds, speaking_for }
import ./names
import ./obstacles { Obstacle, are_the_reasons, is_obtainable }
import ./people { Ages }
import ./plan { Activity, Block, Office, Plan, Total }
import ./tables { Table }
import ./tally { Grid, Line, Tally }

pub data Flag { total: Total, obstacles: List<Obstacle> }

// The flagged cells of one table, which are one finding between them.
pub data FlaggedTable { table: Table, cells: List<Flag> }

pub data Findings {
  flags: List<Flag>,
  flagged_tables: List<FlaggedTable>,
  mixed_totals: List<Total>,
  mixed_tables: List<Table>,
  idle_offices: List<Office>,
  unused_rows: List<Activity>,
  look_alike_rows: List<Activity>,
}

pub fn Findings.size(self) -> Int {
  @flags.size
    + @flagged_tables.size
    + @mixed_totals.size
    + @mixed_tables.size
    + @idle_offices.size
    + @unused_rows.size
    + @look_alike_rows.size
}

// Here each cell counts as a total.
pub fn Findings.flagged_count(self) -> Int {
  @flags.size + @flagged_tables.sum(flagged => flagged.cells.size)
}

fn flag_of(line: Line) -> Flag? {
  match line.answer {
    :impossible(obstacles) => Flag { total: line.total, obstacles }
    :sum(_) => none
  }
}

fn flags_in(grid: Grid) -> FlaggedTable {
  FlaggedTable { table: grid.table, cells: grid.lines().filter_map(flag_of) }
}

pub fn findings(plan: Plan, worked_out: Tally) -> Findings {
  claim result.mixed_totals == plan.totals.filter(total => adds_unlike_things(plan, total))
  claim result.mixed_tables
    == plan.tables.filter(table => table.cells().any(cell => adds_unlike_things(plan, cell)))
  claim every office: Office {
    result.idle_offices.has(office)
      == (plan.offices.has(office)
        and every total in plan.all_totals() { total.office != office.id })
  }

  claim every row: Activity {
    result.unused_rows.has(row)
      == (plan.activities.has(row)
        and plan.block_of(row.id) is not none
        and every total in plan.all_totals() { not total.activities.has(row.id) })
  }

  prove every row: Activity {
    plan.totals_counting(row.id).is_empty()
      == every total in plan.all_totals() { not total.activities.has(row.id) }
  }

  wanted = plan.all_totals()
  Findings {
    flags: worked_out.lines.filter_map(flag_of),
    flagged_tables: worked_out.grids.map(flags_in).filter(flagged => not flagged.cells.is_empty()),
    mixed_totals: plan.totals.filter(total => not mixed_kinds(plan, total).is_empty()),
    mixed_tables: plan.tables.filter(
      table => speaking_for(plan, table) is some(cell) and not mixed_kinds(plan, cell).is_empty()
    ),
    idle_offices: plan.offices.filter(office => not wanted.any(total => total.office == office.id)),
    unused_rows: tally.rows(plan).filter(row => plan.totals_counting(row.id).is_empty()),
    look_alike_rows: look_alikes(tally.rows(plan)),
  }
}

// The forms refuse such rows, but a plan that was saved earlier may have them.
fn look_alikes(rows: [Activity]) -> List<Activity> {
  var counts = Map<Text, Int>()
  for row in rows { counts.get_or_insert(names.key(row.name), 0) += 1 }
  rows.filter(row => counts.get(names.key(row.name)) != 1)
}

// The checks list just the totals that can't be obtained, each with all of its reasons.
pub proof fn flags_are_complete(plan: Plan) {
  spec flags = findings(plan, tally.tally(plan)).flags
  claim flags.map(flag => flag.total) == plan.totals.filter(total => not is_obtainable(plan, total))
  claim every flag in flags { are_the_reasons(plan, flag.total, flag.obstacles) }

  flags_follow_lines(plan, tally.tally(plan).lines)
}

proof fn flags_follow_lines(plan: Plan, lines: [Line]) {
  require every line in lines { (line.answer is :sum(_)) == is_obtainable(plan, line.total) }
  claim lines.filter_map(flag_of).map(flag => flag.total)
    == lines.map(line => line.total).filter(total => not is_obtainable(plan, total))

  if lines.size > 0 { flags_follow_lines(plan, lines[..lines.size - 1]) }
}

// A block as it would have to be, and the words on the button that makes it so.
pub data Remedy { label: Text, block: Block }

// Asks the worker for just as much more as the total needs. Not every obstacle has such a remedy.
pub fn remedy(plan: Plan, total: Total, obstacle: Obstacle) -> Remedy? {
  match obstacle {
    :no_ages(id) | :only_years(id) => ask_age(try plan.block(id), total.group.ages)
    :no_sex(id) => Remedy {
      label: "Ask for sex",
      block: Block { ..try plan.block(id), knows_sex: true },
    }
    :counts_people | :off_sheet(_) => none
  }
}

// The remedies for one obstacle that any of these totals needs, once each.
pub fn remedies(plan: Plan, flags: [Flag], obstacle: Obstacle) -> List<Remedy> {
  held_up = flags.filter(flag => flag.obstacles.has(obstacle))
  Set.of(held_up.filter_map(flag => remedy(plan, flag.total, obstacle))).keys()
}

fn ask_age(block: Block, ages: Ages) -> Remedy {
  if ages.is_in_whole_years() {
    Remedy { label: "Ask for age in years", block: Block { ..block, age_detail: :years } }
  } else {
    Remedy { label: "Ask for age in months", block: Block { ..block, age_detail: :months } }
  }
}
