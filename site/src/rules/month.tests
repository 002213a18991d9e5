import ./example { diarrhoea, example, fever, health_centre }

test "a made-up month has the marks that the plan expects" (seed: u64) {
  month = make_up(example, seed)
  expect month.size == 56 + 110 + 40 + 4 + 2 + 110 + 105
  expect month.count(event => event.activity == diarrhoea and event.person.age < 12) == 12
}

test "the guide agrees with a register, whatever the offices want" (
  seed: u64,
  groups: List<Group>,
) {
  var plan = example
  for at, group in groups {
    expect plan.put_total(Total {
      id: 100 + at,
      office: health_centre,
      name: "More",
      activities: [diarrhoea, fever],
      group,
    })
  }

  month = make_up(plan, seed)
  worked_out = tally.tally(plan)
  expect add_up(month, worked_out.boxes) == month.size
  for line in worked_out.lines {
    if line.answer is :sum(parts) {
      expect add_up(month, parts) == count_directly(month, line.total)
    }
  }
}
