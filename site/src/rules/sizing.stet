// Estimates how many marks each box will get, and how much room that takes.
import ./people { Age, Ages, Group, Person, Sex, Sexes, no_limit }
import ./plan { Estimate, Marks, Percent, Workload }

part proofs/sizing

// A square of the printed grid holds four strokes and one across them.
pub const marks_per_square = 5

pub type Squares = Int where 1 <= it <= 400

// A range with no upper end is taken to stop at 80, or else ten years after it starts.
pub fn likely_ages(ages: Ages) -> Ages {
  if ages.until < no_limit { return ages }
  Ages { from: ages.from, until: min(max(80 * 12, ages.from + 120), no_limit) }
}

// Roughly how many in a hundred people are of this sex. It's never zero, so that it can divide.
pub table weight(sex: Sex) -> Int {
  :female or :male => 50
  :other           => 1
}

fn weight_of_both(one: Sexes, other: Sexes) -> Int {
  Sex.all.sum(sex => if one.has(sex) and other.has(sex) { weight(sex) } else { 0 })
}

// An estimate's marks are spread evenly over its ages and sexes. This is the box's part, rounded
// up.
fn share(estimate: Estimate, box: Group) -> Marks {
  claim never panics
  claim result <= estimate.marks
  claim if box.covers(estimate.group) { result == estimate.marks }
  claim result * part_of(estimate, Group {}) >= estimate.marks * part_of(estimate, box)

  ages = likely_ages(estimate.group.ages)
  sexes = estimate.group.sexes
  months_shared = max(0, min(ages.until, box.ages.until) - max(ages.from, box.ages.from))
  part = months_shared * weight_of_both(sexes, box.sexes)
  whole = (ages.until - ages.from) * weight_of_both(sexes, sexes)
  prove 0 <= part <= whole
  prove estimate.marks * part <= estimate.marks * whole
  (estimate.marks * part).ceil_div(whole)
}

pub fn expected_marks(workload: Workload, box: Group) -> Marks {
  claim never panics

  // A box that takes in all of an estimate's people expects all of its marks.
  claim result
    >= workload.sum(estimate => if box.covers(estimate.group) { estimate.marks } else { 0 })

  prove every estimate in workload { 0 <= share(estimate, box) <= estimate.marks }
  prove workload.sum(estimate => share(estimate, box)) <= workload.sum(estimate => estimate.marks)
  workload.sum(estimate => share(estimate, box))
}

// The weight of the people of these ages and sexes who are in the box.
spec fn overlap(from: Int, until: Int, sexes: Sexes, box: Group) -> Int {
  max(0, min(until, box.ages.until) - max(from, box.ages.from)) * weight_of_both(sexes, box.sexes)
}

spec fn part_of(estimate: Estimate, box: Group) -> Int {
  ages = likely_ages(estimate.group.ages)
  overlap(ages.from, ages.until, estimate.group.sexes, box)
}

// If everyone has one box, the boxes between them expect all of the activity's marks.
pub proof fn no_mark_is_lost(workload: Workload, boxes: [Group]) {
  require every person: Person { boxes.count(box => box.has(person)) == 1 }
  claim boxes.sum(box => expected_marks(workload, box)) >= workload.sum(estimate => estimate.marks)

  all_are_shared_out(workload, boxes)
  prove every box in boxes {
    expected_marks(workload, box) == workload.sum(estimate => share(estimate, box))
  }
}

pub fn squares_for(expected: Marks, spare_room: Percent) -> Squares {
  claim result * marks_per_square * 100 >= expected * (100 + spare_room)

  max(1, (expected * (100 + spare_room)).ceil_div(100 * marks_per_square))
}
