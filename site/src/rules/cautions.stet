// A total can be an exact sum of marks, and still not be the figure that its office means.
import ./obstacles { is_obtainable, obstacles }
import ./plan { Activity, Id, Plan, Total }
import ./tally

spec fn counts_as_visits(plan: Plan, total: Total, activity: Id) -> Bool {
  total.activities.has(activity)
    and plan.block_of(activity) is some(block)
    and block.kind == :visits
}

// The rows that one visit could be marked in twice, and so count twice, in the sheet's order.
pub fn counted_twice(plan: Plan, total: Total) -> List<Activity> {
  spec has_two = any one in total.activities {
    any other in total.activities {
      one != other and counts_as_visits(plan, total, one) and counts_as_visits(plan, total, other)
    }
  }

  claim result.is_empty() != (is_obtainable(plan, total) and has_two)
  claim if not result.is_empty() {
    every id: Id {
      result.count(row => row.id == id) == Int(counts_as_visits(plan, total, id))
    }
  }

  visits = total.activities.filter(id => plan.block_of(id)?.kind == :visits)
  if visits.all(id => id == visits[0]) or not obstacles(plan, total).is_empty() { return [] }
  tally.rows(plan).filter(row => visits.has(row.id))
}
