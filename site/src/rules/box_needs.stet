// Works out the least room that a box needs, for its marks and for its label.
import ./plan { Activity, Plan }
import ./sizing
import ./strips { Need, Width }
import ./tally { TallyBox }
import ./wording

pub fn need_of(plan: Plan, activity: Activity, box: TallyBox) -> Need {
  claim result.box == box and is_enough(plan, activity, result)

  expected = sizing.expected_marks(activity.workload, box.group)
  Need {
    box,
    expected,
    squares: sizing.squares_for(expected, plan.spare_room),
    least_columns: columns_for(wording.ages_label(box.group.ages).char_count()),
  }
}

// How many columns a label needs, by its number of letters. labels.tests measures that they fit.
table columns_for(letters: Size) -> Width {
  0..=14  => 3
  15..=20 => 4
  else    => 5
}

// At five marks to a square, there's room for the box's expected marks, and the spare room.
pub spec fn is_enough(plan: Plan, activity: Activity, need: Need) -> Bool {
  need.expected == sizing.expected_marks(activity.workload, need.box.group)
    and need.squares * 5 * 100 >= need.expected * (100 + plan.spare_room)
}
