import ./example { example }
import ./people { Group }

test "remedies make any total of the sheet's activities obtainable" (group: Group) {
  var plan = example
  total = Total { id: 50, office: 1, name: "Everything", activities: [21, 24, 26], group }
  expect plan.put_total(total)
  for obstacle in obstacles.obstacles(copy plan, total) {
    plan.put_block((remedy(plan, total, obstacle) else panic("no remedy")).block)
  }

  expect obstacles.obstacles(plan, total) == []
}
