import ./example { diarrhoea, example, health_centre, mothers_meeting, ors }
import ./people { Group }

test "remedies make any total of the sheet's activities obtainable" (group: Group) {
  var plan = example
  total = Total {
    id: 50,
    office: health_centre,
    name: "Everything",
    activities: [diarrhoea, mothers_meeting, ors],
    group,
  }

  expect plan.put_total(total)
  for obstacle in obstacles.obstacles(copy plan, total) {
    plan.put_block((remedy(plan, total, obstacle) else panic("no remedy")).block)
  }

  expect obstacles.obstacles(plan, total) == []
}
