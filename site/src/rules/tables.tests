import ./example { district, example, fever, health_centre, home_visits, ors }
import ./plan { AgeDetail, Block }
import ./samples { fever_cases, with_table }
import ./tally
import ./wording { group_label }

fn people_in(table: Table) -> List<Text> { table.cells().map(cell => group_label(cell.group)) }

test "a Total cell takes in just the people of its row or column" {
  expect people_in(fever_cases("5-9, 1-4")) == [
    "1–4 years, female", "1–4 years, male", "1–4 years, female / male",
    "5–9 years, female", "5–9 years, male", "5–9 years, female / male",
    "1–9 years, female", "1–9 years, male", "1–9 years, female / male",
  ]
}

test "there's a Total row only for several groups, and a Total column only for several columns" {
  expect people_in(fever_cases("9-11 months"))
    == ["9–11 months, female", "9–11 months, male", "9–11 months, female / male"]
  expect people_in(Table { ..fever_cases("0, 1"), columns: :male })
    == ["Under 1 year, male", "1 year, male", "Under 2 years, male"]
  expect people_in(Table { ..fever_cases("60+"), columns: :any_sex }) == ["60+ years"]
  expect fever_cases().cells().size == 12
  expect Table { ..fever_cases(), with_totals: false }.cells().size == 6
}

test "a table goes with its office, and its activities can't be deleted until then" {
  var plan = with_table(fever_cases())
  for total in example.totals { plan.remove_total(total.id) }
  expect not plan.remove_activity(fever)
  plan.remove_office(health_centre)
  expect plan.tables.size == 1
  plan.remove_office(district)
  expect plan.tables.is_empty() and plan.remove_activity(fever)
}

// The people of each cell, worked out from README.md's rules, with none of the page's code.
fn cells_by_hand(edges: [Int], columns: Columns, with_totals: Bool) -> List<Group> {
  var rows = List.filled_by(edges.size - 1, at => Ages { from: edges[at], until: edges[at + 1] })
  if with_totals and rows.size > 1 { rows.push(Ages { from: edges[0], until: edges[rows.size] }) }
  var sexes: List<Sexes> = match columns {
    :any_sex => [:everyone]
    :female => [:only(:female)]
    :male => [:only(:male)]
    :female_male => [:only(:female), :only(:male), :all_but(:other)]
    :female_male_other => [:only(:female), :only(:male), :only(:other), :everyone]
  }

  if sexes.size > 1 and not with_totals { _ = sexes.pop() }
  rows.flat_map(ages => sexes.map(it => Group { ages, sexes: it }))
}

type HalfYears = Int where 1 <= it <= 8
type Widths = List<HalfYears> where 1 <= it.size <= 20

test "a table gives the same boxes, sums and flags as its cells entered singly" (
  start: HalfYears,
  widths: Widths,
  columns: Columns,
  with_totals: Bool,
  counting: Counting,
  age_detail: AgeDetail,
  knows_sex: Bool,
  counts_packets: Bool,
) {
  edges = List.filled_by(widths.size + 1, at => (start - 1 + widths[..at].sum()) * 6)
  typed = List.filled_by(widths.size, at => "{edges[at]}-{edges[at + 1] - 1} months").join(",")
  activities: List<Id> = if counts_packets { [fever, ors] } else { [fever] }
  var whole = with_table(Table { ..fever_cases(typed), activities, columns, with_totals, counting })
  var singly = example
  for at, group in cells_by_hand(edges, columns, with_totals) {
    expect singly.put_total(Total {
      id: 100 + at,
      office: district,
      name: "One",
      activities,
      group,
      counting,
    })
  }

  whole.put_block(Block { id: home_visits, name: "Home visits", age_detail, knows_sex })
  singly.put_block(whole.blocks[0])
  (ours, theirs) = (tally.tally(whole), tally.tally(singly))
  expect ours.boxes == theirs.boxes
  expect ours.all_lines().map(line => (line.total.group, line.answer))
    == theirs.lines.map(line => (line.total.group, line.answer))
}
