// Finds out why a total can't be obtained from the sheet, if it can't.
import ./people { Edge, Group, Person, Sex, all_ages, no_limit }
import ./plan { Block, Id, Plan, Total }

pub type Obstacle =
  | counts_people
  | off_sheet(activity: Id)
  | no_ages(block: Id)
  | only_years(block: Id)
  | no_sex(block: Id)

// Whether these two people are the same, for all that the worker knows in this block.
pub spec fn seem_the_same(block: Block, one: Person, other: Person) -> Bool {
  same_age = match block.age_detail {
    :months => one.age == other.age
    :years => one.age / 12 == other.age / 12
    :unknown => true
  }

  same_age and (one.sex == other.sex or not block.knows_sex)
}

// Whether the worker always knows enough to say if someone is in the group.
pub spec fn can_tell(block: Block, group: Group) -> Bool {
  every one: Person {
    every other: Person {
      if seem_the_same(block, one, other) { group.has(one) == group.has(other) }
    }
  }
}

// A reason about ages is true if knowing sex wouldn't help, and one about sex if knowing ages
// wouldn't.
pub spec fn is_true_in(block: Block, group: Group, obstacle: Obstacle) -> Bool {
  lacks_age = not can_tell(Block { ..block, knows_sex: true }, group)
  lacks_sex = not can_tell(Block { ..block, age_detail: :months }, group)
  match obstacle {
    :no_ages(id) => id == block.id and block.age_detail == :unknown and lacks_age
    :only_years(id) => id == block.id and block.age_detail == :years and lacks_age
    :no_sex(id) => id == block.id and not block.knows_sex and lacks_sex
    :counts_people | :off_sheet(_) => false
  }
}

fn obstacles_in(block: Block, group: Group) -> List<Obstacle> {
  claim result.is_empty() == can_tell(block, group)
  claim every obstacle: Obstacle { result.has(obstacle) == is_true_in(block, group, obstacle) }

  proof no_obstacle_is_false(Block { ..block, knows_sex: true }, group)
  proof no_obstacle_is_false(Block { ..block, age_detail: :months }, group)
  var found = List<Obstacle>()
  match block.age_detail {
    :unknown if group.ages != all_ages => found.push(:no_ages(block.id))
    :years if not group.ages.is_in_whole_years() => found.push(:only_years(block.id))
    else => {}
  }

  if group.sexes != :everyone and not block.knows_sex { found.push(:no_sex(block.id)) }
  found
}

// Marks have no names, so they can't show that two of them are for the same person.
pub spec fn is_obtainable(plan: Plan, total: Total) -> Bool {
  total.counting == :times and every id in total.activities {
    plan.block_of(id) is some(block) and can_tell(block, total.group)
  }
}

pub spec fn is_true_for(plan: Plan, activity: Id, group: Group, obstacle: Obstacle) -> Bool {
  match plan.block_of(activity) {
    some(block) => is_true_in(block, group, obstacle)
    none => obstacle == :off_sheet(activity)
  }
}

// Whether each of these reasons is true, and no true one is left out.
pub spec fn are_the_reasons(plan: Plan, total: Total, given: [Obstacle]) -> Bool {
  every obstacle: Obstacle {
    given.has(obstacle)
      == if obstacle == :counts_people {
        total.counting == :people
      } else {
        any id in total.activities { is_true_for(plan, id, total.group, obstacle) }
      }
  }
}

pub fn obstacles(plan: Plan, total: Total) -> List<Obstacle> {
  claim result.is_empty() == is_obtainable(plan, total)
  claim are_the_reasons(plan, total, result)

  found = total.activities.flat_map(id => obstacles_to(plan, id, total.group))
  if total.counting == :people { [Obstacle.counts_people] + found } else { found }
}

// Whether all that's in the way is that some activities aren't in a block.
pub fn needs_only_a_block(found: [Obstacle]) -> Bool {
  not found.is_empty() and found.all(obstacle => obstacle is :off_sheet(_))
}

fn obstacles_to(plan: Plan, activity: Id, group: Group) -> List<Obstacle> {
  claim result.is_empty() == (plan.block_of(activity) is some(block) and can_tell(block, group))
  claim every obstacle: Obstacle {
    result.has(obstacle) == is_true_for(plan, activity, group, obstacle)
  }

  obstacles_in(plan.block_of(activity) else return [:off_sheet(activity)], group)
}

// Each obstacle stands for two people who seem the same, though just one of them counts. They're a
// month apart across an edge, or of one age and different sexes.
pub proof fn no_obstacle_is_false(block: Block, group: Group) {
  claim if can_tell(block, group) { asks_only_what_is_known(block, group) }

  if not can_tell(block, group) { return }
  inside = Sex.all.first_where(sex => group.sexes.has(sex)) else Sex.female
  edge_is_known(block, group, group.ages.from, inside)
  edge_is_known(block, group, group.ages.until, inside)
  if Sex.all.first_where(sex => not group.sexes.has(sex)) is some(outside) {
    age = group.ages.from
    prove not seem_the_same(block, Person { age, sex: inside }, Person { age, sex: outside })
  }
}

pub spec fn asks_only_what_is_known(block: Block, group: Group) -> Bool {
  knows_edge(block, group.ages.from)
    and knows_edge(block, group.ages.until)
    and (group.sexes == :everyone or block.knows_sex)
}

spec fn knows_edge(block: Block, edge: Int) -> Bool {
  edge == 0
    or edge == no_limit
    or block.age_detail == :months
    or (block.age_detail == :years and edge % 12 == 0)
}

proof fn edge_is_known(block: Block, group: Group, edge: Edge, sex: Sex) {
  require can_tell(block, group), group.sexes.has(sex)
  claim if 0 < edge < no_limit and group.ages.has_edge(edge) {
    not seem_the_same(block, Person { age: edge - 1, sex }, Person { age: edge, sex })
  }
}
