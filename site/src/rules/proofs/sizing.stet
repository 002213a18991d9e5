// The steps toward `no_mark_is_lost`. Each month of age and each sex is in just one box, so the
// boxes' parts of an estimate add up to the whole of it.
part of sizing

proof fn all_are_shared_out(estimates: [Estimate], boxes: [Group]) {
  require every person: Person { boxes.count(box => box.has(person)) == 1 }
  claim boxes.sum(box => estimates.sum(estimate => share(estimate, box)))
    >= estimates.sum(estimate => estimate.marks)

  last = estimates.last() else return
  all_are_shared_out(estimates[..estimates.size - 1], boxes)
  one_is_shared_out(last, boxes)
}

proof fn one_is_shared_out(estimate: Estimate, boxes: [Group]) {
  require every person: Person { boxes.count(box => box.has(person)) == 1 }
  claim boxes.sum(box => share(estimate, box)) >= estimate.marks

  ages = likely_ages(estimate.group.ages)
  overlaps_add_up(ages.from, ages.until, estimate.group.sexes, boxes)
  prove boxes.sum(box => part_of(estimate, box)) == part_of(estimate, Group {})
  scaled_sums(
    boxes,
    box => share(estimate, box),
    part_of(estimate, Group {}),
    estimate.marks,
    box => part_of(estimate, box),
  )
}

proof fn scaled_sums(
  boxes: [Group],
  left: fn(Group) -> Int,
  by_left: Int,
  by_right: Int,
  right: fn(Group) -> Int,
) {
  require every box in boxes { left(box) * by_left >= by_right * right(box) }
  claim boxes.sum(left) * by_left >= by_right * boxes.sum(right)

  if boxes.size > 0 {
    scaled_sums(boxes[..boxes.size - 1], left, by_left, by_right, right)
  }
}

proof fn overlaps_add_up(from: Int, until: Int, sexes: Sexes, boxes: [Group]) {
  require 0 <= from <= until <= no_limit
  require every person: Person { boxes.count(box => box.has(person)) == 1 }
  claim boxes.sum(box => overlap(from, until, sexes, box)) == overlap(from, until, sexes, Group {})
  decreases until

  if until == from { return }
  overlaps_add_up(from, until - 1, sexes, boxes)
  one_more_month(from, until - 1, sexes, boxes)
  weight_is_counted_once(until - 1, :female, sexes, boxes)
  weight_is_counted_once(until - 1, :male, sexes, boxes)
  weight_is_counted_once(until - 1, :other, sexes, boxes)
  prove overlap(from, until, sexes, Group {})
    == overlap(from, until - 1, sexes, Group {}) + weight_of_both(sexes, :everyone)
}

spec fn weight_at(age: Age, sex: Sex, sexes: Sexes, boxes: [Group]) -> Int {
  if sexes.has(sex) {
    weight(sex) * boxes.count(box => box.has(Person { age, sex }))
  } else {
    0
  }
}

proof fn weight_is_counted_once(age: Age, sex: Sex, sexes: Sexes, boxes: [Group]) {
  require every person: Person { boxes.count(box => box.has(person)) == 1 }
  claim weight_at(age, sex, sexes, boxes) == if sexes.has(sex) { weight(sex) } else { 0 }

  spec person = Person { age, sex }
  prove boxes.count(box => box.has(person)) == 1
}

proof fn one_more_month(from: Int, age: Age, sexes: Sexes, boxes: [Group]) {
  require from <= age
  claim boxes.sum(box => overlap(from, age + 1, sexes, box))
    == boxes.sum(box => overlap(from, age, sexes, box))
      + weight_at(age, :female, sexes, boxes)
      + weight_at(age, :male, sexes, boxes)
      + weight_at(age, :other, sexes, boxes)

  if boxes.size > 0 { one_more_month(from, age, sexes, boxes[..boxes.size - 1]) }
}
