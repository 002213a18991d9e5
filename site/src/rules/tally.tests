import ./example {
  diarrhoea, example, fever, health_centre, iron, mothers_meeting, ors, pregnancy, supplies,
  youth_meeting,
}
import ./samples { total_named }
import ./wording { group_label }

fn written(answer: Answer) -> Text {
  match answer {
    :sum(parts) => parts.map(box => box.name).join("+")
    :impossible(_) => "impossible"
  }
}

test "the example's boxes are the ones worked out by hand" {
  expect boxes(example).map(box => "{box.name} {group_label(box.group)}") == [
    "A1 Under 6 months", "A2 6–11 months", "A3 1–2 years", "A4 3–4 years", "A5 5 years",
    "A6 6+ years",
    "B1 Under 1 year", "B2 1–4 years", "B3 5–14 years", "B4 15+ years",
    "C1 Under 20 years", "C2 20+ years",
    "D1 All ages", "E1 All ages",
    // The total for young babies is impossible, so it doesn't split this row.
    "F1 All ages",
    "G1 Under 10 years", "G2 10–19 years, female", "G3 10–19 years, male / other", "G4 20+ years",
  ]
}

test "the example's sums are the ones worked out by hand" {
  expect tally(example).lines.map(line => written(line.answer)) == [
    "A1+A2+A3+A4", "A1+A2+B1", "C1+C2", "F1", "D1+E1", "A2+A3", "A4+A5", "G2", "impossible",
    "B1+B2", "B4", "C1", "impossible",
  ]
}

test "rows are lettered down the sheet, block by block" {
  var plan = example
  plan.shift_block(supplies, -1)
  plan.move_activity(fever, none)
  expect rows(plan).map(row => row.id)
    == [diarrhoea, pregnancy, ors, iron, mothers_meeting, youth_meeting]
}

test "an activity that a total names twice is still counted once" {
  var plan = example
  expect plan.put_total(Total {
    id: total_named("Child diarrhoea visits").id,
    office: health_centre,
    name: "Twice",
    activities: [mothers_meeting, mothers_meeting],
  })

  expect written(tally(plan).lines[0].answer) == "D1"
}

test "an empty plan has an empty tally" {
  expect tally(Plan()) == Tally { boxes: [], lines: [], grids: [] }
}
