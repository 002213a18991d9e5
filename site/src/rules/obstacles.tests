import ./people { Ages }
import ./plan { Activity, Counting }

fn obstacles_for(block: Block, group: Group, counting: Counting = :times) -> List<Obstacle> {
  var plan = Plan()
  plan.put_block(block)
  expect plan.put_activity(Activity { id: 2, name: "Fever", block: 1 })
  obstacles(plan, Total { id: 3, office: 4, name: "Fevers", activities: [2], group, counting })
}

const visits = Block { id: 1, name: "Visits" }
const baby_girls = Group { ages: Ages { from: 0, until: 6 }, sexes: :only(:female) }
const under_five = Group { ages: Ages { from: 0, until: 60 } }

test "a total can ask only for what the worker knows" {
  expect obstacles_for(visits, baby_girls) == []
  expect obstacles_for(Block { ..visits, age_detail: :years }, under_five) == []
  expect obstacles_for(Block { ..visits, age_detail: :years }, baby_girls) == [:only_years(1)]
  expect obstacles_for(Block { ..visits, age_detail: :unknown }, Group {}) == []
  expect obstacles_for(Block { ..visits, age_detail: :unknown, knows_sex: false }, baby_girls)
    == [:no_ages(1), :no_sex(1)]
}

test "marks can't count different people, or what isn't on the sheet" {
  expect obstacles_for(visits, Group {}, counting: :people) == [:counts_people]
  expect obstacles_for(Block { ..visits, id: 9 }, Group {}) == [:off_sheet(2)]
}
