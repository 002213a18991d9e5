import ./example { example }

// In the example, 21 to 23 are visits, 24 and 25 are meetings, and 26 and 27 are supplies.
fn total_of(activities: List<Id>) -> Total {
  Total { id: 50, office: 1, name: "Trial", activities }
}

fn named(total: Total) -> List<Text> { counted_twice(example, total).map(row => row.name) }

test "only visits can count twice, and they're named once each, in the sheet's order" {
  expect named(total_of([23, 26, 21, 23])) == ["Diarrhoea", "Pregnancy check"]
  expect named(total_of([21, 21])) == []
  expect named(total_of([21, 24, 25, 26, 27])) == []
  expect named(Total { ..total_of([21, 22]), counting: :people }) == []
}

test "kinds are mixed only in a total that has a sum" {
  expect mixed_kinds(example, total_of([27, 24, 26, 21])) == [:visits, :meetings, :supplies]
  expect mixed_kinds(example, total_of([26, 27])) == []
  var plan = example
  plan.move_activity(22, none)
  expect mixed_kinds(plan, total_of([21, 22, 26])) == []
}
