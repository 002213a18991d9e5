import json

fn small_plan() -> Plan {
  var plan = Plan()
  plan.put_office(Office { id: 1, name: "Health centre" })
  plan.put_block(Block { id: 2, name: "Visits" })
  plan.put_block(Block { id: 3, name: "Supplies" })
  expect plan.put_activity(Activity { id: 4, name: "Fever", block: 2 })
  expect plan.put_activity(Activity { id: 5, name: "Cough", block: 2 })
  expect plan.put_total(Total { id: 6, office: 1, name: "Fevers", activities: [4] })
  plan
}

test "saving something twice keeps one copy, in its place" {
  var plan = small_plan()
  expect plan.put_activity(Activity { id: 4, name: "High fever", block: 2 })
  expect plan.activities.map(it => it.name) == ["High fever", "Cough"]
}

test "an activity can't take another's name, however that's typed" {
  var plan = small_plan()
  expect not plan.put_activity(Activity { id: each(5, 9), name: each("Fever", "FEVER", " fever ") })
  expect plan == small_plan()
  expect plan.put_activity(Activity { id: 4, name: "FEVER", block: 2 })
}

test "an activity can't be deleted while a total counts it" {
  var plan = small_plan()
  expect not plan.remove_activity(4)
  plan.remove_office(1)
  expect plan.totals.is_empty()
  expect plan.remove_activity(4)
}

test "a total needs its office and its activities" {
  var plan = small_plan()
  expect not plan.put_total(Total { id: 7, office: 9, name: "Lost", activities: [4] })
  expect not plan.put_total(Total { id: 7, office: 1, name: "Lost", activities: [4, 9] })
}

test "deleting a block keeps its activities, off the sheet" {
  var plan = small_plan()
  plan.move_activity(5, 3, before: 4)
  plan.remove_block(2)
  expect plan.activities.map(it => (it.id, it.block)) == [(5, some(3)), (4, none)]
}

test "a block can't be shifted past either end" {
  var plan = small_plan()
  plan.shift_block(2, -1)
  expect plan.blocks.map(it => it.id) == [2, 3]
  plan.shift_block(2, 1)
  expect plan.blocks.map(it => it.id) == [3, 2]
}

test "a saved plan reads back, unless it has been damaged" {
  saved = json.encode(small_plan())
  expect json.try_decode<Plan>(saved) == small_plan()
  expect json.try_decode<Plan>(saved.replace(`"id":5`, `"id":4`)) is none
  expect json.try_decode<Plan>(saved.replace(`"activities":[4]`, `"activities":[8]`)) is none
  expect json.try_decode<Plan>(saved.replace(`"office":1`, `"office":8`)) is none
  expect json.try_decode<Plan>(saved.replace(`"Cough"`, `"fever"`)) is none
}
