// What the tests take from the example, and tables for them to add to it.
import ./age_groups
import ./example { district, example, fever }
import ./plan { Plan, Total }
import ./tables { Table }

pub fn total_named(name: Str) -> Total {
  example.totals.first_where(total => total.name == name) else panic("no such total")
}

// A plan that takes this table needs an office with the id `district`, and an activity `fever`.
pub fn fever_cases(typed: Str = "0-4, 5-14, 15+") -> Table {
  Table {
    id: 50,
    office: district,
    name: "Fever cases",
    activities: [fever],
    groups: age_groups.read(typed, :includes),
    columns: :female_male,
    with_totals: true,
  }
}

pub fn with_table(table: Table) -> Plan {
  var plan = example
  expect plan.put_table(table)
  plan
}
