// The plan that the page opens with. Its offices and totals are made up, though they're typical.
import ./people { Group, Sexes }
import ./plan { Activity, Block, Counting, Estimate, Id, Marks, Name, Office, Plan, Total }
import ./wording { read_ages }

// The ids of its offices, blocks and activities.
pub const health_centre = 1
pub const anganwadi = 2
pub const district = 3

pub const home_visits = 11
pub const meetings = 12
pub const supplies = 13

pub const diarrhoea = 21
pub const fever = 22
pub const pregnancy = 23
pub const mothers_meeting = 24
pub const youth_meeting = 25
pub const ors = 26
pub const iron = 27

const female = Sexes.only(:female)

const offices = [
  Office { id: health_centre, name: "Primary health centre" },
  Office { id: anganwadi, name: "Anganwadi office" },
  Office { id: district, name: "District health office" },
]

const blocks = [
  Block { id: home_visits, name: "Home visits" },
  Block { id: meetings, name: "Meetings", kind: :meetings, age_detail: :unknown, knows_sex: false },
  Block { id: supplies, name: "Supplies", kind: :supplies, age_detail: :years },
]

const activities = [
  activity(diarrhoea, "Diarrhoea", home_visits, [
    about(12, "under 1"), about(36, "1-5"), about(8, "6+"),
  ]),
  activity(fever, "Fever", home_visits, [
    about(35, "under 5"), about(25, "5-14"), about(50, "15+"),
  ]),
  activity(pregnancy, "Pregnancy check", home_visits, [
    about(6, "18-19", sexes: female),
    about(34, "20-39", sexes: female),
  ]),
  activity(mothers_meeting, "Mothers’ meeting", meetings, [about(4, "")]),
  activity(youth_meeting, "Youth meeting", meetings, [about(2, "")]),
  activity(ors, "ORS packet", supplies, [about(110, "under 6")]),
  activity(iron, "Strip of iron tablets", supplies, [
    about(60, "10-19", sexes: female),
    about(45, "20-49"),
  ]),
]

const totals = [
  total(31, health_centre, "Child diarrhoea visits", [diarrhoea], "under 5"),
  total(32, health_centre, "Infant illnesses seen", [diarrhoea, fever], "under 1"),
  total(33, health_centre, "Pregnancy checks", [pregnancy], ""),
  total(34, health_centre, "ORS packets given", [ors], ""),
  total(35, health_centre, "Meetings held", [mothers_meeting, youth_meeting], ""),
  total(36, anganwadi, "Diarrhoea in toddlers", [diarrhoea], "6-35 months"),
  total(37, anganwadi, "Diarrhoea in pre-schoolers", [diarrhoea], "3-5"),
  total(38, anganwadi, "Iron for adolescent girls", [iron], "10-19", sexes: female),
  total(39, anganwadi, "ORS for young babies", [ors], "under 6 months"),
  total(40, district, "Fever in young children", [fever], "under 5"),
  total(41, district, "Fever in adults", [fever], "15+"),
  total(42, district, "Teenage pregnancy checks", [pregnancy], "under 20"),
  total(43, district, "Pregnant women reached", [pregnancy], "", counting: :people),
]

// A new plan has the usual blocks, with nothing in them.
pub const blank = with_blocks()
pub const example = filled_in(blank)

fn with_blocks() -> Plan {
  var plan = Plan()
  for block in blocks { plan.put_block(block) }
  plan
}

fn filled_in(take plan: Plan) -> Plan {
  plan.title = "Rampur village health tally"
  for office in offices { plan.put_office(office) }
  for each in activities {
    if not plan.put_activity(each) { panic("the example repeats an activity's name") }
  }

  for each in totals {
    if not plan.put_total(each) { panic("the example has no such office or activity") }
  }

  plan
}

fn group(ages: Str, sexes: Sexes) -> Group {
  Group { ages: read_ages(ages) catch _ { panic("the example's ages can't be read") }, sexes }
}

fn about(marks: Marks, ages: Str, sexes: Sexes = :everyone) -> Estimate {
  Estimate { marks, group: group(ages, sexes) }
}

fn activity(id: Id, name: Name, block: Id, workload: List<Estimate>) -> Activity {
  Activity { id, name, block, workload }
}

fn total(
  id: Id,
  office: Id,
  name: Name,
  counted: List<Id>,
  ages: Str,
  sexes: Sexes = :everyone,
  counting: Counting = :times,
) -> Total {
  Total { id, office, name, activities: counted, group: group(ages, sexes), counting }
}
