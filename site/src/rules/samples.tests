// Tables for the tests to add to the example.
import ./age_groups
import ./example { example }
import ./plan { Plan }
import ./tables { Table }

pub fn fever_cases(typed: Str = "0-4, 5-14, 15+") -> Table {
  Table {
    id: 50,
    office: 3,
    name: "Fever cases",
    activities: [22],
    groups: age_groups.read(typed, :includes),
    columns: :female_male,
    with_totals: true,
  }
}

pub fn with_table(table: Table) -> Plan {
  var plan = example
  expect plan.put_table(table)
  plan
}
