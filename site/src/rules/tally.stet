// Works out a plan's boxes, and which of them add up to each total.
import ./bands
import ./box_names { box_name, place_of }
import ./obstacles {
  Obstacle, are_the_reasons, asks_only_what_is_known, is_obtainable, no_obstacle_is_false,
  obstacles,
}
import ./people { Ages, Group, Person, Sex, no_limit }
import ./plan { Activity, Id, Plan, Total }
import ./tables { Table }

// One thing that the worker did for one person, which gets one mark.
pub data Event { activity: Id, person: Person }

pub fn is_counted(total: Total, event: Event) -> Bool {
  total.activities.has(event.activity) and total.group.has(event.person)
}

pub data TallyBox { name: Text, activity: Id, group: Group }

pub fn TallyBox.holds(self, event: Event) -> Bool {
  @activity == event.activity and @group.has(event.person)
}

pub type Answer = sum(List<TallyBox>) | impossible(List<Obstacle>)

// Whether the boxes hold each thing that the total counts just once, and nothing else.
pub spec fn is_exact(boxes: [TallyBox], total: Total) -> Bool {
  every event: Event {
    boxes.count(box => box.holds(event)) == Int(is_counted(total, event))
  }
}

// The totals that an activity's boxes have to serve. One that's impossible anyway gets no say.
pub fn totals_served(plan: Plan, activity: Id) -> List<Total> {
  claim every total: Total {
    result.has(total)
      == (plan.wanted().has(total)
        and total.activities.has(activity)
        and is_obtainable(plan, total))
  }

  plan.totals_counting(activity).filter(total => obstacles(plan, total).is_empty())
}

fn row_boxes(plan: Plan, activity: Id, row: Size) -> List<TallyBox> {
  claim every event: Event {
    result.count(box => box.holds(event)) == Int(event.activity == activity)
  }

  claim every box in result {
    box.activity == activity and is_needed(plan, box) and serves_all(plan, box)
  }

  claim every box in result { can_be_marked(plan, box) }
  claim every box in result { is_band(plan, activity, box.group.ages) }
  claim every box in result { needs_its_sexes(plan, box) }
  claim every at, box in result { place_of(box.name) == (row, some(at + 1)) }

  served = totals_served(plan, activity)
  prove every total in served {
    if plan.block_of(activity) is some(block) { asks_only_what_is_known(block, total.group) }
  } by {
    if plan.block_of(activity) is some(block) { no_obstacle_is_false(block, total.group) }
  }

  groups = bands.cut(served.map(total => total.group))
  prove every group in groups {
    needs_its_sexes(plan, TallyBox { name: "", activity, group })
  } by {
    split_is_needed(plan, activity, served, group)
  }

  var boxes = List<TallyBox>()
  for at, group in groups {
    invariant boxes.map(box => box.group) == groups[..at]
    invariant every box in boxes { box.activity == activity }
    invariant every event: Event {
      boxes.count(box => box.holds(event))
        == if event.activity == activity {
          groups[..at].count(it => it.has(event.person))
        } else {
          0
        }
    }

    boxes.push(TallyBox { name: box_name(row, at + 1), activity, group })
  }

  boxes
}

// Whether a total that can be obtained, and counts this activity, starts or stops at this age.
spec fn needs_edge(plan: Plan, activity: Id, edge: Int) -> Bool {
  any total in plan.wanted() {
    total.activities.has(activity)
      and is_obtainable(plan, total)
      and total.group.ages.has_edge(edge)
  }
}

spec fn is_needed(plan: Plan, box: TallyBox) -> Bool {
  (box.group.ages.from == 0 or needs_edge(plan, box.activity, box.group.ages.from))
    and (box.group.ages.until == no_limit or needs_edge(plan, box.activity, box.group.ages.until))
}

// Whether no total that the activity has to serve starts or stops inside these ages.
pub spec fn is_band(plan: Plan, activity: Id, ages: Ages) -> Bool {
  every edge in ages.from + 1..ages.until { not needs_edge(plan, activity, edge) }
}

// Two people of one age are kept apart only if some total counts one of them and not the other.
spec fn needs_its_sexes(plan: Plan, box: TallyBox) -> Bool {
  every inside: Person {
    every sex: Sex {
      if box.group.has(inside) and not box.group.sexes.has(sex) {
        any total in plan.wanted() {
          total.activities.has(box.activity)
            and is_obtainable(plan, total)
            and total.group.has(inside) != total.group.has(Person { ..inside, sex })
        }
      }
    }
  }
}

proof fn split_is_needed(plan: Plan, activity: Id, served: [Total], group: Group) {
  require bands.has_no_needless_split(group, served.map(total => total.group))
  require every total in served {
    plan.wanted().has(total) and total.activities.has(activity) and is_obtainable(plan, total)
  }

  claim needs_its_sexes(plan, TallyBox { name: "", activity, group })
}

// The worker never has to guess, since no box turns on something that she doesn't know.
spec fn can_be_marked(plan: Plan, box: TallyBox) -> Bool {
  if plan.block_of(box.activity) is some(block) {
    asks_only_what_is_known(block, box.group)
  } else {
    true
  }
}

spec fn serves_all(plan: Plan, box: TallyBox) -> Bool {
  every total in plan.wanted() {
    if is_obtainable(plan, total) {
      every event: Event {
        if box.holds(event) { is_counted(total, event) == is_part(box, total) }
      }
    }
  }
}

pub fn is_part(box: TallyBox, total: Total) -> Bool {
  total.activities.has(box.activity) and total.group.covers(box.group)
}

// The activities that are on the sheet, from its top to its bottom.
pub fn rows(plan: Plan) -> List<Activity> {
  claim every id: Id {
    result.count(row => row.id == id) == Int(plan.block_of(id) is not none)
  }

  claim every row: Activity {
    result.has(row) == (plan.activities.has(row) and plan.block_of(row.id) is not none)
  }

  var listed = List<Activity>()
  for at, activity in plan.activities {
    invariant every id: Id {
      listed.count(row => row.id == id)
        == Int(plan.block_of(id) is not none and plan.activities[..at].any(it => it.id == id))
    }

    if plan.block_of(activity.id) is not none { listed.push(activity) }
  }

  listed.sorted_by(activity => plan.blocks.find_where(block => block.id == activity.block) else 0)
}

// Whatever is done for anyone belongs in exactly one box, if its activity is on the sheet.
pub spec fn has_one_box_each(plan: Plan, boxes: [TallyBox]) -> Bool {
  every event: Event {
    boxes.count(box => box.holds(event)) == Int(plan.block_of(event.activity) is not none)
  }
}

pub fn boxes(plan: Plan) -> List<TallyBox> {
  claim has_one_box_each(plan, result)

  // An age band is split only where some report needs the boundary.
  claim every box in result { is_needed(plan, box) }
  claim every box in result { serves_all(plan, box) and can_be_marked(plan, box) }

  claim every box in result { is_band(plan, box.activity, box.group.ages) }
  claim every box in result { needs_its_sexes(plan, box) }

  claim every box in result { plan.block_of(box.activity) is not none }

  // The guide gives only a box's name, so that has to be enough to find it.
  claim result.all_distinct(box => box.name)

  listed = rows(plan)
  var all = List<TallyBox>()
  for at, activity in listed {
    invariant every event: Event {
      all.count(box => box.holds(event)) == listed[..at].count(row => row.id == event.activity)
    }

    invariant every box in all { place_of(box.name).0 < at }

    all.append(row_boxes(plan, activity.id, at))
  }

  all
}

// Take the different ranges of ages that an activity's boxes have. Any other bands that leave no
// age out and serve its totals are at least as many.
pub proof fn no_fewer_bands_serve(plan: Plan, activity: Id, ours: [Ages], others: [Ages]) {
  require ours.all_distinct(band => band)
  require every band in ours {
    any box in boxes(plan) { box.activity == activity and box.group.ages == band }
  }

  require every age in 0..no_limit { others.any(band => band.has(age)) }
  require every band in others { is_band(plan, activity, band) }
  claim ours.size <= others.size

  // Wherever one of our bands starts, one of the others has to start too.
  prove every band in ours {
    any theirs in others { theirs.has(band.from) }
  }

  pigeonhole(ours, band => band.from, others.map(band => band.from))
}

// A line of the adding-up guide.
pub data Line { total: Total, answer: Answer }

// A table, with a line for each of its cells, in that cell's own row and column.
pub type Grid { pub readonly table: Table, pub readonly rows: List<List<Line>> }
  claim @rows.size == @table.row_ages().size
  claim every at, row in @rows {
    row.map(line => line.total) == @table.cells_in(@table.row_ages()[at])
  }

pub fn Grid.lines(self) -> List<Line> {
  claim never panics
  claim result.size <= 4 * @rows.size
  claim result.map(line => line.total) == @table.cells()

  proof flat_map_same(
    @rows,
    row => row.map(line => line.total),
    @table.row_ages(),
    ages => @table.cells_in(ages),
  )
  proof totals_row_by_row(@rows)
  @rows.flat_map(row => row)
}

proof fn totals_row_by_row(rows: [List<Line>]) {
  claim rows.flat_map(row => row).map(line => line.total)
    == rows.flat_map(row => row.map(line => line.total))

  if rows.size > 0 { totals_row_by_row(rows[..rows.size - 1]) }
}

// What stands in the way of any of the cells, with repeats.
pub fn Grid.obstacles(self) -> List<Obstacle> {
  @lines().flat_map(line => if line.answer is :impossible(found) { found } else { [] })
}

// `lines` are those of the single totals.
pub data Tally { boxes: List<TallyBox>, lines: List<Line>, grids: List<Grid> }

pub fn Tally.all_lines(self) -> List<Line> { @lines + @grids.flat_map(grid => grid.lines()) }

// The total is an exact sum of the sheet's boxes, or is flagged because it can't be had.
pub spec fn is_right(plan: Plan, boxes: [TallyBox], line: Line) -> Bool {
  (line.answer is :sum(_)) == is_obtainable(plan, line.total) and match line.answer {
    :sum(parts) => is_exact(parts, line.total) and parts.all(box => boxes.has(box))
    :impossible(reasons) => not reasons.is_empty() and are_the_reasons(plan, line.total, reasons)
  }
}

pub fn tally(plan: Plan) -> Tally {
  claim never panics except ["deep recursion"]
  claim result.boxes == boxes(plan)
  claim result.lines.map(line => line.total) == plan.totals
  claim result.grids.map(grid => grid.table) == plan.tables

  claim every line in result.lines { is_right(plan, result.boxes, line) }
  claim every grid in result.grids {
    every line in grid.lines() { is_right(plan, result.boxes, line) }
  }

  all = boxes(plan)
  Tally {
    boxes: all,
    lines: lines_of(plan, all, plan.totals),
    grids: plan.tables.map(table => grid_of(plan, all, table)),
  }
}

fn grid_of(plan: Plan, all: [TallyBox], table: Table) -> Grid {
  proved require has_one_box_each(plan, all), plan.tables.has(table)
  proved require every box in all { serves_all(plan, box) }
  claim result.table == table
  claim every line in result.lines() { is_right(plan, all, line) }

  prove every cell in table.cells() { plan.wanted().has(cell) }
  prove every ages in table.row_ages() {
    every cell in table.cells_in(ages) { table.cells().has(cell) }
  }

  Grid { table, rows: table.row_ages().map(ages => lines_of(plan, all, table.cells_in(ages))) }
}

fn lines_of(plan: Plan, all: [TallyBox], totals: [Total]) -> List<Line> {
  proved require has_one_box_each(plan, all), totals.all(total => plan.wanted().has(total))
  proved require every box in all { serves_all(plan, box) }
  claim result.map(line => line.total) == totals
  claim every line in result { is_right(plan, all, line) }

  totals.map(total => Line { total, answer: answer(plan, all, total) })
}

pub fn Tally.lines_for(self, office: Id) -> List<Line> {
  @lines.filter(line => line.total.office == office)
}

pub fn Tally.grids_for(self, office: Id) -> List<Grid> {
  @grids.filter(grid => grid.table.office == office)
}

// The guide goes office by office, and that reaches each total once, under its own office.
pub proof fn each_total_is_listed_once(plan: Plan, total: Total) {
  require plan.totals.has(total)
  claim plan.offices.count(office => office.id == total.office) == 1
  claim every office in plan.offices {
    tally(plan).lines_for(office.id).count(line => line.total == total)
      == Int(office.id == total.office)
  }
}

// So is each table.
pub proof fn each_table_is_listed_once(plan: Plan, table: Table) {
  require plan.tables.has(table)
  claim plan.offices.count(office => office.id == table.office) == 1
  claim every office in plan.offices {
    tally(plan).grids_for(office.id).count(grid => grid.table == table)
      == Int(office.id == table.office)
  }
}

fn answer(plan: Plan, all: [TallyBox], total: Total) -> Answer {
  proved require has_one_box_each(plan, all), plan.wanted().has(total)
  proved require every box in all { serves_all(plan, box) }
  claim if result is :sum(parts) { is_exact(parts, total) }

  found = obstacles(plan, total)
  if found.is_empty() { :sum(all.filter(box => is_part(box, total))) } else { :impossible(found) }
}

// However the month goes, the marks in the boxes add up to just what the total asks for.
pub proof fn marks_add_up(parts: [TallyBox], total: Total, month: [Event]) {
  require is_exact(parts, total)
  claim parts.sum(box => month.count(event => box.holds(event)))
    == month.count(event => is_counted(total, event))

  if month.is_empty() { return }
  marks_add_up(parts, total, month[..month.size - 1])
  one_more_mark(parts, month)
}

proof fn one_more_mark(parts: [TallyBox], month: [Event]) {
  require month.size > 0
  claim parts.sum(box => month.count(event => box.holds(event)))
    == parts.sum(box => month[..month.size - 1].count(event => box.holds(event)))
      + parts.count(box => box.holds(month[month.size - 1]))

  if parts.size > 0 { one_more_mark(parts[..parts.size - 1], month) }
}
