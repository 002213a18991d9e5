// A made-up month of work, for trying a sheet before it's printed.
import random
import ./people { Group, Person, Sex }
import ./plan { Plan, Total }
import ./sizing
import ./tally { Event, TallyBox, is_counted }

pub fn marks_in(month: [Event], box: TallyBox) -> Int { month.count(event => box.holds(event)) }

// What the worker gets by following the guide.
pub fn add_up(month: [Event], parts: [TallyBox]) -> Int { parts.sum(box => marks_in(month, box)) }

// What she would get from a register, with no boxes at all.
pub fn count_directly(month: [Event], total: Total) -> Int {
  month.count(event => is_counted(total, event))
}

// Has just as many events as the plan expects, for people who are drawn at random.
pub fn make_up(plan: Plan, seed: u64) -> List<Event> {
  var dice = random.new(seed), month = List<Event>()
  for activity in tally.rows(plan) {
    for estimate in activity.workload {
      ages = sizing.likely_ages(estimate.group.ages)
      sexes = weighted_sexes(estimate.group)
      for _ in 0..estimate.marks {
        person = Person {
          age: ages.from + dice.below(ages.until - ages.from),
          sex: sexes[dice.below(sexes.size)],
        }

        month.push(Event { activity: activity.id, person })
      }
    }
  }

  month
}

fn weighted_sexes(group: Group) -> List<Sex> {
  Sex.all.filter(sex => group.sexes.has(sex)).flat_map(sex => List.filled(sizing.weight(sex), sex))
}
