// Everything that the coordinator enters. The sheet and the guide are worked out from this.
import json { Json }
import ./people { Group }

pub type Id = Int

pub const longest_name = 70

pub type Name = Text where 1 <= it.char_count() <= longest_name

// With the most spare room, a box for this many marks fills a page.
pub const most_marks = 1000

pub type Marks = Int where 0 <= it <= most_marks, "Enter a whole number from 0 to 1,000."
pub type Percent = Int where 0 <= it <= 100

pub data Office { key id: Id, name: Name }

// A mark stands for one time that something was done. A report may want different people instead.
pub type Counting = times | people

pub data Total {
  key id: Id,
  office: Id,
  name: Name,
  activities: List<Id>,
  group: Group = Group {},
  counting: Counting = :times,
} where not activities.is_empty()

pub table Kind | one: Str {
  visits       | "visit"
  meetings     | "meeting"
  supplies     | "item given"
}

// How closely the worker knows a person's age when she makes the mark.
pub type AgeDetail = months | years | unknown

pub data Block {
  key id: Id,
  name: Name,
  kind: Kind = :visits,
  age_detail: AgeDetail = :months,
  knows_sex: Bool = true,
}

// How many marks a group of people is likely to get in a month. It only affects the sizes of boxes.
pub data Estimate { marks: Marks, group: Group = Group {} }

pub type Workload = List<Estimate> where it.sum(estimate => estimate.marks) <= most_marks

// `block` is none while the activity is off the sheet.
pub data Activity {
  key id: Id,
  name: Name,
  block: Id? = none,
  workload: Workload = [Estimate { marks: 20 }],
}

pub type Plan {
  pub title: Name = "Monthly tally sheet",
  pub spare_room: Percent = 25,
  pub readonly offices: List<Office> = [],
  pub readonly totals: List<Total> = [],
  pub readonly blocks: List<Block> = [],
  pub readonly activities: List<Activity> = [],
}
  claim has_distinct_ids(@offices, office => office.id)
  claim has_distinct_ids(@totals, total => total.id)
  claim has_distinct_ids(@blocks, block => block.id)
  claim has_distinct_ids(@activities, activity => activity.id)
  // No total drops out of sight, or quietly loses part of what it counts.
  // allow(slow-guard): A plan is typed by hand, and has tens of totals.
  claim every total in @totals { @offices.any(office => office.id == total.office) }
  // allow(slow-guard): The same goes for its activities.
  claim every total in @totals {
    every id in total.activities { @activities.any(activity => activity.id == id) }
  }

pub Plan is Json

pub fn Plan.new() -> Plan { Plan {} }

fn has_distinct_ids<T>(items: [T], id: fn(T) -> Id) -> Bool {
  every later in 0..items.size {
    every earlier in 0..later { id(items[earlier]) != id(items[later]) }
  }
}

pub fn Plan.office(self, id: Id) -> read Office? { @offices.first_where(it => it.id == id) }

pub fn Plan.total(self, id: Id) -> read Total? { @totals.first_where(it => it.id == id) }

pub fn Plan.block(self, id: Id) -> read Block? { @blocks.first_where(it => it.id == id) }

pub fn Plan.activity(self, id: Id) -> read Activity? { @activities.first_where(it => it.id == id) }

// This is none if the activity isn't on the sheet.
pub fn Plan.block_of(self, activity: Id) -> read Block? {
  @block(try (try @activity(activity)).block)
}

pub fn Plan.totals_counting(self, activity: Id) -> List<Total> {
  @totals.filter(total => total.activities.has(activity))
}

// Each `put_` replaces the item that has this id, or else adds it at the end.
pub fn Plan.put_office(edit self, office: Office) {
  match @offices.find_where(it => it.id == office.id) {
    some(at) => @offices[at] = office
    none => @offices.push(office)
  }
}

pub fn Plan.put_block(edit self, block: Block) {
  match @blocks.find_where(it => it.id == block.id) {
    some(at) => @blocks[at] = block
    none => @blocks.push(block)
  }
}

pub fn Plan.put_activity(edit self, activity: Activity) {
  match @activities.find_where(it => it.id == activity.id) {
    some(at) => @activities[at] = activity
    none => @activities.push(activity)
  }
}

// Returns false, and changes nothing, if the total's office or one of its activities has gone.
pub fn Plan.put_total(edit self, total: Total) -> Bool {
  claim if result { @totals.has(total) } else { identical(self, old self) }

  if @office(total.office) is none { return false }
  if total.activities.any(id => @activity(id) is none) { return false }
  match @totals.find_where(it => it.id == total.id) {
    some(at) => @totals[at] = total
    none => @totals.push(total)
  }

  true
}

pub fn Plan.remove_total(edit self, id: Id) { @totals.retain(total => total.id != id) }

pub fn Plan.remove_office(edit self, id: Id) {
  @totals.retain(total => total.office != id)
  @offices.retain(office => office.id != id)
}

// The block's activities are kept, off the sheet.
pub fn Plan.remove_block(edit self, id: Id) {
  @blocks.retain(block => block.id != id)
  @activities =
    @activities.map(it => if it.block == id { Activity { ..it, block: none } } else { it })
}

// Returns false, and changes nothing, while a total counts the activity.
pub fn Plan.remove_activity(edit self, id: Id) -> Bool {
  if @totals.any(total => total.activities.has(id)) { return false }
  @activities.retain(activity => activity.id != id)
  true
}

// Puts the activity in a block, in front of the activity `before`, or else last.
pub fn Plan.move_activity(edit self, id: Id, block: Id?, before: Id? = none) {
  from = @activities.find_where(it => it.id == id) else return
  moved = Activity { ..@activities.remove(from), block }
  to = @activities.find_where(it => it.id == before) else @activities.size
  @activities.insert(to, moved)
}

// Swaps the block with the one that's `step` places further down, if there is one.
pub fn Plan.shift_block(edit self, id: Id, step: Int) {
  from = @blocks.find_where(it => it.id == id) else return
  if 0 <= from + step < @blocks.size { @blocks.swap(from, from + step) }
}
