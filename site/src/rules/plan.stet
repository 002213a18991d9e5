// Everything that the coordinator enters. The sheet and the guide are worked out from this.
import json { Json }
import unicode
import ./people { Group }
import ./tables { Table }

pub type Id = Int

pub const longest_name = 70

pub type Name = Text where 1 <= it.char_count() <= longest_name

// A plan's claim can't use `unicode.name_key`, which isn't proved to return. So other ways for
// names to look alike are left to `names.look_alike`.
pub fn is_spelled_alike(one: Str, other: Str) -> Bool {
  unicode.equals_no_case(unicode.trim(one), unicode.trim(other))
}

// With the most spare room, a box for this many marks fills a page.
pub const most_marks = 1000

pub type Marks = Int where 0 <= it <= most_marks, "Enter a whole number from 0 to 1,000."
pub type Percent = Int where 0 <= it <= 100

pub data Office { key id: Id, name: Name }

// A mark stands for one time that something was done. A report may want different people instead.
pub type Counting = times | people

pub data Total {
  key id: Id,
  office: Id,
  name: Name,
  activities: List<Id>,
  group: Group = Group {},
  counting: Counting = :times,
} where not activities.is_empty()

pub table Kind | one: Str {
  visits       | "activity in a visit"
  meetings     | "meeting"
  supplies     | "item given"
}

// How closely the worker knows a person's age when she makes the mark.
pub type AgeDetail = months | years | unknown

pub data Block {
  key id: Id,
  name: Name,
  kind: Kind = :visits,
  age_detail: AgeDetail = :months,
  knows_sex: Bool = true,
}

// How many marks a group of people is likely to get in a month. It only affects the sizes of boxes.
pub data Estimate { marks: Marks, group: Group = Group {} }

pub type Workload = List<Estimate> where it.sum(estimate => estimate.marks) <= most_marks

// `block` is none while the activity is off the sheet.
pub data Activity {
  key id: Id,
  name: Name,
  block: Id? = none,
  workload: Workload = [Estimate { marks: 20 }],
}

pub type Plan {
  pub title: Name = "Monthly tally sheet",
  pub spare_room: Percent = 25,
  pub readonly offices: List<Office> = [],
  pub readonly totals: List<Total> = [],
  pub readonly tables: List<Table> = [],
  pub readonly blocks: List<Block> = [],
  pub readonly activities: List<Activity> = [],
}
  claim has_distinct_ids(@offices, office => office.id)
  claim has_distinct_ids(@totals, total => total.id)
  claim has_distinct_ids(@tables, table => table.id)
  claim has_distinct_ids(@blocks, block => block.id)
  claim has_distinct_ids(@activities, activity => activity.id)
  // Two rows with one name would leave the worker two boxes for the same thing.
  // allow(slow-guard): A sheet has tens of rows.
  claim every one in @activities {
    every other in @activities {
      one.id == other.id or not is_spelled_alike(one.name, other.name)
    }
  }
  // No total drops out of sight, or quietly loses part of what it counts.
  // allow(slow-guard): A plan is typed by hand, and has tens of totals.
  claim every total in @totals { @offices.any(office => office.id == total.office) }
  // allow(slow-guard): The same goes for its activities.
  claim every total in @totals {
    every id in total.activities { @activities.any(activity => activity.id == id) }
  }
  // allow(slow-guard): It has fewer tables than that.
  claim every table in @tables { @offices.any(office => office.id == table.office) }
  // allow(slow-guard): The same goes for their activities.
  claim every table in @tables {
    every id in table.activities { @activities.any(activity => activity.id == id) }
  }

pub Plan is Json

pub fn Plan.new() -> Plan { Plan {} }

fn has_distinct_ids<T>(items: [T], id: fn(T) -> Id) -> Bool {
  every later in 0..items.size {
    every earlier in 0..later { id(items[earlier]) != id(items[later]) }
  }
}

pub fn Plan.office(self, id: Id) -> read Office? { @offices.first_where(it => it.id == id) }

pub fn Plan.total(self, id: Id) -> read Total? { @totals.first_where(it => it.id == id) }

pub fn Plan.table(self, id: Id) -> read Table? { @tables.first_where(it => it.id == id) }

pub fn Plan.block(self, id: Id) -> read Block? { @blocks.first_where(it => it.id == id) }

pub fn Plan.activity(self, id: Id) -> read Activity? { @activities.first_where(it => it.id == id) }

// This is none if the activity isn't on the sheet.
pub fn Plan.block_of(self, activity: Id) -> read Block? {
  // The other claims say "on the sheet" by calling this.
  claim every block: Block {
    (result == block)
      == (@blocks.has(block) and @activities.any(it => it.id == activity and it.block == block.id))
  }

  @block(try (try @activity(activity)).block)
}

// The single totals, and then the cells of each table. The claims use this in place of
// `all_totals`, which could run out of memory.
pub spec fn Plan.wanted(self) -> [Total] { @totals + @tables.flat_map(table => table.cells()) }

pub fn Plan.all_totals(self) -> List<Total> {
  claim result == @wanted()

  @totals + @tables.flat_map(table => table.cells())
}

pub fn Plan.totals_counting(self, activity: Id) -> List<Total> {
  @all_totals().filter(total => total.activities.has(activity))
}

// Each `put_` replaces the item that has this id, or else adds it at the end.
pub spec fn with_put<T>(items: [T], item: T, id: fn(T) -> Id) -> [T] {
  if not items.any(it => id(it) == id(item)) { return items + [item] }
  items.map(it => if id(it) == id(item) { item } else { it })
}

pub fn Plan.put_office(edit self, office: Office) {
  claim identical(self, Plan { ..old self, offices: @offices })
  claim @offices == with_put(old @offices, office, it => it.id)

  match @offices.find_where(it => it.id == office.id) {
    some(at) => @offices[at] = office
    none => @offices.push(office)
  }
}

pub fn Plan.put_block(edit self, block: Block) {
  claim identical(self, Plan { ..old self, blocks: @blocks })
  claim @blocks == with_put(old @blocks, block, it => it.id)

  match @blocks.find_where(it => it.id == block.id) {
    some(at) => @blocks[at] = block
    none => @blocks.push(block)
  }
}

// Returns false, and changes nothing, if another activity has that name.
pub fn Plan.put_activity(edit self, activity: Activity) -> Bool {
  claim result == every other in old @activities {
    other.id == activity.id or not is_spelled_alike(other.name, activity.name)
  }

  claim identical(self, Plan { ..old self, activities: @activities })
  claim if result {
    @activities == with_put(old @activities, activity, it => it.id)
  } else {
    identical(self, old self)
  }

  if @activities.any(it => it.id != activity.id and is_spelled_alike(it.name, activity.name)) {
    return false
  }

  match @activities.find_where(it => it.id == activity.id) {
    some(at) => @activities[at] = activity
    none => @activities.push(activity)
  }

  true
}

// Returns false, and changes nothing, if the total's office or one of its activities has gone.
pub fn Plan.put_total(edit self, total: Total) -> Bool {
  claim if result { @totals.has(total) } else { identical(self, old self) }
  claim result
    == (@office(total.office) is not none and total.activities.all(id => @activity(id) is not none))
  claim identical(self, Plan { ..old self, totals: @totals })
  claim if result { @totals == with_put(old @totals, total, it => it.id) }

  if @office(total.office) is none { return false }
  if total.activities.any(id => @activity(id) is none) { return false }
  match @totals.find_where(it => it.id == total.id) {
    some(at) => @totals[at] = total
    none => @totals.push(total)
  }

  true
}

pub fn Plan.remove_total(edit self, id: Id) {
  claim identical(self, Plan { ..old self, totals: @totals })
  claim @totals == (old @totals).filter(total => total.id != id)

  @totals.retain(total => total.id != id)
}

// Returns false, and changes nothing, if the table's office or one of its activities has gone.
pub fn Plan.put_table(edit self, table: Table) -> Bool {
  claim if result { @tables.has(table) } else { identical(self, old self) }
  claim result
    == (@office(table.office) is not none and table.activities.all(id => @activity(id) is not none))
  claim identical(self, Plan { ..old self, tables: @tables })
  claim if result { @tables == with_put(old @tables, table, it => it.id) }

  if @office(table.office) is none { return false }
  if table.activities.any(id => @activity(id) is none) { return false }
  match @tables.find_where(it => it.id == table.id) {
    some(at) => @tables[at] = table
    none => @tables.push(table)
  }

  true
}

pub fn Plan.remove_table(edit self, id: Id) {
  claim identical(self, Plan { ..old self, tables: @tables })
  claim @tables == (old @tables).filter(table => table.id != id)

  @tables.retain(table => table.id != id)
}

// The office's own totals and tables go with it, and no others.
pub fn Plan.remove_office(edit self, id: Id) {
  claim identical(self, Plan { ..old self, offices: @offices, totals: @totals, tables: @tables })
  claim @offices == (old @offices).filter(office => office.id != id)
  claim @totals == (old @totals).filter(total => total.office != id)
  claim @tables == (old @tables).filter(table => table.office != id)

  @totals.retain(total => total.office != id)
  @tables.retain(table => table.office != id)
  @offices.retain(office => office.id != id)
}

// The block's activities are kept, off the sheet.
pub fn Plan.remove_block(edit self, id: Id) {
  claim identical(self, Plan { ..old self, blocks: @blocks, activities: @activities })
  claim @blocks == (old @blocks).filter(block => block.id != id)
  claim @activities.size == (old @activities).size
  claim every at, was in old @activities {
    @activities[at] == Activity { ..was, block: if was.block == id { none } else { was.block } }
  }

  @blocks.retain(block => block.id != id)
  @activities =
    @activities.map(it => if it.block == id { Activity { ..it, block: none } } else { it })
}

// Returns false, and changes nothing, while a total or a table counts the activity.
pub fn Plan.remove_activity(edit self, id: Id) -> Bool {
  claim result
    == (@totals.all(it => not it.activities.has(id))
      and @tables.all(it => not it.activities.has(id)))
  claim identical(self, Plan { ..old self, activities: @activities })
  claim if result {
    @activities == (old @activities).filter(activity => activity.id != id)
  } else {
    identical(self, old self)
  }

  if @totals.any(total => total.activities.has(id)) { return false }
  if @tables.any(table => table.activities.has(id)) { return false }
  @activities.retain(activity => activity.id != id)
  true
}

// Puts the activity in a block, in front of the activity `before`, or else last.
pub fn Plan.move_activity(edit self, id: Id, block: Id?, before: Id? = none) {
  claim identical(self, Plan { ..old self, activities: @activities })
  claim @activities.filter(it => it.id != id) == (old @activities).filter(it => it.id != id)
  claim @activity(id) == (old self).activity(id).map(was => Activity { ..was, block })
  claim every at, moved in @activities {
    if moved.id == id {
      is_in_front = before != id and @activities.any(it => it.id == before)
      if is_in_front { @activities.get(at + 1)?.id == before } else { at == @activities.size - 1 }
    }
  }

  from = @activities.find_where(it => it.id == id) else return
  moved = Activity { ..@activities.remove(from), block }
  spec others = @activities
  spec placed = moved
  prove every other in others { other.id != id }
  prove others.filter(it => it.id != id) == (old @activities).filter(it => it.id != id)
  to = @activities.find_where(it => it.id == before) else @activities.size
  @activities.insert(to, moved)
  prove @activities == others[..to] + [placed] + others[to..]
  prove others == others[..to] + others[to..]
  prove @activities[to] == placed
  prove every at, it in @activities { (it.id == id) == (at == to) }
  prove @activities.filter(it => it.id != id) == others.filter(it => it.id != id)
}

// Swaps the block with the one that's `step` places further down, if there is one.
pub fn Plan.shift_block(edit self, id: Id, step: Int) {
  claim identical(self, Plan { ..old self, blocks: @blocks })
  claim is_permutation(@blocks, old @blocks)
  claim every at, was in old @blocks {
    if was.id == id {
      @blocks[if 0 <= at + step < @blocks.size { at + step } else { at }] == was
    } else {
      @blocks[at] == was or @blocks[at].id == id
    }
  }

  from = @blocks.find_where(it => it.id == id) else return
  if 0 <= from + step < @blocks.size { @blocks.swap(from, from + step) }
}
