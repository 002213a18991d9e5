import ./example {
  diarrhoea, example, fever, health_centre, iron, mothers_meeting, ors, pregnancy, youth_meeting,
}

fn total_of(activities: List<Id>) -> Total {
  Total { id: 50, office: health_centre, name: "Trial", activities }
}

fn named(total: Total) -> List<Text> { counted_twice(example, total).map(row => row.name) }

test "only visits can count twice, and they're named once each, in the sheet's order" {
  expect named(total_of([pregnancy, ors, diarrhoea, pregnancy])) == ["Diarrhoea", "Pregnancy check"]
  expect named(total_of([diarrhoea, diarrhoea])) == []
  expect named(total_of([diarrhoea, mothers_meeting, youth_meeting, ors, iron])) == []
  expect named(Total { ..total_of([diarrhoea, fever]), counting: :people }) == []
}

test "kinds are mixed only in a total that has a sum" {
  expect mixed_kinds(example, total_of([iron, mothers_meeting, ors, diarrhoea]))
    == [:visits, :meetings, :supplies]
  expect mixed_kinds(example, total_of([ors, iron])) == []
  var plan = example
  plan.move_activity(fever, none)
  expect mixed_kinds(plan, total_of([diarrhoea, fever, ors])) == []
}
