// The example's parts and variations, which several files of tests share.
import ./age_groups
import ./example { district, example, fever, home_visits }
import ./paper
import ./placing { PlacedStrip }
import ./plan { Activity, Estimate, Marks, Plan, Total }
import ./tables { Table }
import ./tally

pub fn total_named(name: Str) -> Total {
  example.totals.first_where(total => total.name == name) else panic("no such total")
}

// A plan that takes this table needs an office with the id `district`, and an activity `fever`.
pub fn fever_cases(typed: Str = "0-4, 5-14, 15+") -> Table {
  Table {
    id: 50,
    office: district,
    name: "Fever cases",
    activities: [fever],
    groups: age_groups.read(typed, :includes),
    columns: :female_male,
    with_totals: true,
  }
}

pub fn with_table(table: Table) -> Plan {
  var plan = example
  expect plan.put_table(table)
  plan
}

pub fn with_fevers(marks: Marks) -> Plan {
  var plan = example
  expect plan.put_activity(Activity {
    id: fever,
    name: "Fever",
    block: home_visits,
    workload: [Estimate { marks }],
  })

  plan
}

pub fn pages_of(plan: Plan) -> List<List<PlacedStrip>> { paper.pages(plan, tally.boxes(plan)) }
