import ./example {
  diarrhoea, example, fever, health_centre, mothers_meeting, ors, pregnancy, youth_meeting,
}
import ./people { Ages, Group }

test "each reason names the block or the activity that's at fault" {
  var plan = example
  plan.move_activity(fever, none)
  baby_girls = Group { ages: Ages { from: 0, until: 6 }, sexes: :only(:female) }
  total = Total {
    id: 50,
    office: health_centre,
    name: "Everything",
    activities: [diarrhoea, fever, mothers_meeting, youth_meeting, ors],
    group: baby_girls,
    counting: :people,
  }

  expect distinct(obstacles.obstacles(plan, total)).map(obstacle => reason(plan, obstacle)) == [
    "Marks have no names, so someone who is seen twice would be counted twice. This needs a register.",
    "“Fever” isn’t on the sheet.",
    "Ages aren’t known in “Meetings”.",
    "Sex isn’t known in “Meetings”.",
    "Ages are known only in whole years in “Supplies”.",
  ]
}

test "a total can have both the note and the warning, each with all of its names" {
  total = Total {
    id: 50,
    office: health_centre,
    name: "Everything",
    activities: [ors, mothers_meeting, pregnancy, fever, diarrhoea],
  }

  expect twice_note(example, total)
    == "“Diarrhoea”, “Fever” and “Pregnancy check”: A visit for two of these activities counts twice."
  expect mixed_warning(example, total)
    == "This adds visits to meetings and items given. Check that the office wants them in one figure."
}
