// Estimates how many marks each box will get, and how much room that takes.
import ./people { Ages, Group, Sex, Sexes, no_limit }
import ./plan { Estimate, Marks, Percent, Workload }

// A cell of the printed grid holds four strokes and one across them.
pub const marks_per_cell = 5

pub type Cells = Int where 1 <= it <= 400

// A range with no upper end is taken to stop at 80, or else ten years after it starts.
pub fn likely_ages(ages: Ages) -> Ages {
  if ages.until < no_limit { return ages }
  Ages { from: ages.from, until: min(max(80 * 12, ages.from + 120), no_limit) }
}

// Roughly how many in a hundred people are of this sex. It's never zero, so that it can divide.
pub table weight(sex: Sex) -> Int {
  :female or :male => 50
  :other           => 1
}

fn weight_of_both(one: Sexes, other: Sexes) -> Int {
  Sex.all.filter(sex => one.has(sex) and other.has(sex)).sum(weight)
}

// An estimate's marks are spread evenly over its ages and sexes. This is the box's part, rounded
// up.
fn share(estimate: Estimate, box: Group) -> Marks {
  ages = likely_ages(estimate.group.ages)
  sexes = estimate.group.sexes
  months_shared = max(0, min(ages.until, box.ages.until) - max(ages.from, box.ages.from))
  part = months_shared * weight_of_both(sexes, box.sexes)
  whole = (ages.until - ages.from) * weight_of_both(sexes, sexes)
  (estimate.marks * part).ceil_div(whole)
}

pub fn expected_marks(workload: Workload, box: Group) -> Marks {
  workload.sum(estimate => share(estimate, box))
}

pub fn cells_for(expected: Marks, spare_room: Percent) -> Cells {
  claim result * marks_per_cell * 100 >= expected * (100 + spare_room)

  max(1, (expected * (100 + spare_room)).ceil_div(100 * marks_per_cell))
}
