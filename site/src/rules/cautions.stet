// A total can be an exact sum of marks, and still not be the figure that its office means.
import ./obstacles { is_obtainable, obstacles }
import ./plan { Activity, Id, Kind, Plan, Total }
import ./tables { Table }
import ./tally

spec fn counts_as_visits(plan: Plan, total: Total, activity: Id) -> Bool {
  total.activities.has(activity)
    and plan.block_of(activity) is some(block)
    and block.kind == :visits
}

// The rows that one visit could be marked in twice, and so count twice, in the sheet's order.
pub fn counted_twice(plan: Plan, total: Total) -> List<Activity> {
  spec has_two = any one in total.activities {
    any other in total.activities {
      one != other and counts_as_visits(plan, total, one) and counts_as_visits(plan, total, other)
    }
  }

  claim result.is_empty() != (is_obtainable(plan, total) and has_two)
  claim if not result.is_empty() {
    every id: Id {
      result.count(row => row.id == id) == Int(counts_as_visits(plan, total, id))
    }
  }

  visits = total.activities.filter(id => plan.block_of(id)?.kind == :visits)
  if visits.all(id => id == visits[0]) or not obstacles(plan, total).is_empty() { return [] }
  tally.rows(plan).filter(row => visits.has(row.id))
}

pub spec fn adds_unlike_things(plan: Plan, total: Total) -> Bool {
  is_obtainable(plan, total) and any one in total.activities {
    any other in total.activities { plan.block_of(one)?.kind != plan.block_of(other)?.kind }
  }
}

// The kinds of thing that the total's sum adds together, if there's more than one.
pub fn mixed_kinds(plan: Plan, total: Total) -> List<Kind> {
  claim result.is_empty() != adds_unlike_things(plan, total)
  claim if not result.is_empty() {
    every kind: Kind {
      result.has(kind) == any id in total.activities { plan.block_of(id)?.kind == kind }
    }
  }

  kinds = Kind.all.filter(kind => total.activities.any(id => plan.block_of(id)?.kind == kind))
  if kinds.size > 1 and obstacles(plan, total).is_empty() { kinds } else { [] }
}

// A table's cells all count the same activities, so one that has a sum can speak for them all.
pub fn speaking_for(plan: Plan, table: Table) -> Total? {
  claim (result is none) == table.cells().all(cell => not is_obtainable(plan, cell))
  claim if result is some(chosen) { table.cells().has(chosen) }
  claim every cell in table.cells() {
    if is_obtainable(plan, cell) {
      result is some(chosen)
        and is_obtainable(plan, chosen)
        and chosen.activities == cell.activities
    }
  }

  table.cells().first_where(cell => obstacles(plan, cell).is_empty())
}
