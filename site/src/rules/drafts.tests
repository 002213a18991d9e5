import unicode
import ./example { example, fever, health_centre, mothers_meeting, pregnancy }
import ./samples { fever_cases, with_table }

fn typed(activities: [Str]) -> TotalDraft {
  TotalDraft {
    id: 50,
    office: health_centre,
    name: " Coughs ",
    activities: activities.map(name => Choice { id: none, name }),
    who: GroupDraft {},
  }
}

test "a total that's opened and saved again is unchanged" {
  for total in example.totals {
    expect put_total(of_total(example, total), example, 100) == example
  }
}

test "a total of a thousand months can be opened and saved again" {
  draft = TotalDraft { ..typed(["Fever"]), who: GroupDraft { ages: "under 1000 months" } }
  plan = put_total(draft, example, 100)
  expect put_total(of_total(plan, try plan.total(50)), plan, 100) == plan
}

test "a typed name finds the activity that has it, or else adds one off the sheet" {
  plan = put_total(typed(["FEVER", "Cough", "cough ", "Fever"]), example, 100)
  expect plan.total(50)
    == Total { id: 50, office: health_centre, name: "Coughs", activities: [fever, 101] }
  expect plan.activities.size == example.activities.size + 1
  expect plan.block_of(101) is none
}

test "a draft that's incomplete says what it lacks" {
  expect put_total(typed([]), example, 100) fails Mistake {
    message: "Choose at least one activity to count.",
  }

  expect put_total(TotalDraft { ..typed(["Fever"]), name: " " }, example, 100) fails Mistake {
    message: "Give the total a name.",
  }

  expect put_total(TotalDraft { ..typed(["Fever"]), office: 9 }, example, 100) fails Mistake { .. }
}

test "a name is measured in letters, whatever its script" {
  expect read_name("क".repeat(70), "it").char_count() == 70
  expect read_name("a".repeat(71), "it") fails Mistake { .. }
}

test "an activity that's opened and saved again is unchanged" {
  for activity in example.activities {
    expect ActivityDraft.of(activity).put_in(example) == example
  }
}

test "a name that would be printed just like another activity's is refused" {
  name = each("pregnancy CHECK ", "Pregnancy  check", "Pregnancy\u{a0}check", "Pregnancy\tcheck")
  expect ActivityDraft { id: 50, name }.put_in(example) fails Mistake { .. }
  expect put_total(typed([name]), example, 100).total(50)?.activities == [pregnancy]
}

test "a name isn't made new by a straight apostrophe, or by what a paste brings with it" {
  name = each("Mothers' meeting", "\u{200e}Mothers’ meeting", "Mothers’ meet\u{ad}ing")
  expect ActivityDraft { id: 50, name }.put_in(example) fails Mistake { .. }
  expect put_total(typed([name]), example, 100).total(50)?.activities == [mothers_meeting]
}

test "a name with nothing to see is no name" {
  expect read_name("\u{200b}", "it") fails Mistake { message: "Give it a name." }
}

fn is_refused_beside(first: Str, second: Str) -> Bool {
  plan = ActivityDraft { id: 1, name: first }.put_in(Plan()) catch _ { panic("it's the only name") }
  _ = ActivityDraft { id: 2, name: second }.put_in(plan) catch _ { return true }
  false
}

fn characters_with(property: Str) -> List<Char> {
  ranges = unicode.property_ranges(property) else panic("no such property")
  var found = List<Char>()
  for range in ranges.chunks(2) {
    for code in range[0]..=range[1] { found.push(Char.of(code) else continue) }
  }

  found
}

test "no character that prints nothing makes a name, or makes it a new one" {
  for unseen in characters_with("Default_Ignorable_Code_Point") {
    expect read_name("{unseen} {unseen}", "it") fails Mistake { .. }
    for name in ["{unseen}Dry cough", "Dr{unseen}y cough", "Dry {unseen} cough {unseen}"] {
      expect is_refused_beside("Dry cough", name)
    }
  }
}

test "names are the same just if a worker would read them alike" {
  // Keyboards and word processors swap the signs in each group for one another.
  groups = [
    characters_with("White_Space"),
    "'‘’ʼ`´′".chars.list(),
    "\"“”\u{2033}".chars.list(),
    "-‐‑‒–—−".chars.list(),
    ['+'],
    ['<'],
    ['1'],
    ['2'],
    ['ा'],
    ['ि'],
  ]

  for group in groups {
    for other_group in groups {
      for one in group {
        for other in other_group {
          expect is_refused_beside("क{one}म", "क{other}म") == (group == other_group)
        }
      }
    }
  }
}

test "a name that was saved with a run of spaces is still found" {
  var plan = example
  expect plan.put_activity(Activity { id: 50, name: "Dry  cough" })
  expect ActivityDraft { id: 51, name: "Dry cough" }.put_in(copy plan) fails Mistake { .. }
  expect put_total(typed(["Dry cough"]), plan, 100).total(50)?.activities == [50]
}

test "a letter is the same whether its dot is typed as part of it or after it" {
  plan = ActivityDraft { id: 50, name: "बु\u{959}ार" }.put_in(example)
  expect ActivityDraft { id: 51, name: "बुख\u{93c}ार" }.put_in(plan) fails Mistake { .. }
}

test "an activity's marks can't add up to more than a page holds" {
  full = ActivityDraft {
    id: 50,
    name: "Cough",
    workload: [EstimateDraft { marks: 600 }, EstimateDraft { marks: 400 }],
  }

  expect full.put_in(example).activity(50) is not none
  over = ActivityDraft { ..full, workload: full.workload + [EstimateDraft { marks: 1 }] }
  expect over.put_in(example) fails Mistake { .. }
}

test "a table that's opened and saved again is unchanged" (
  ending: Ending,
  columns: Columns,
  with_totals: Bool,
  counting: Counting,
) {
  groups = age_groups.read("5+,\n under 5, ", ending)
  table = Table { ..fever_cases(), groups, columns, with_totals, counting }
  expect put_table(of_table(example, table), with_table(table), 100) == with_table(table)
}

test "a table's draft finds or adds its activities, and says what it lacks" {
  draft = TableDraft {
    id: 50,
    office: health_centre,
    name: "Ill",
    activities: typed(["fever", "Cough"]).activities,
    who: CellsDraft { groups: "0-4" },
  }

  expect put_table(draft, example, 100).table(50)?.activities == [fever, 101]
  (wrong, message) = each(
    (TableDraft { ..draft, name: " " }, "Give the table a name."),
    (TableDraft { ..draft, activities: [] }, "Choose at least one activity to count."),
    (TableDraft { ..draft, who: CellsDraft { groups: "," } }, "Enter at least one age group."),
    (TableDraft { ..draft, office: 9 }, "That office has been deleted. Choose another."),
  )
  expect (put_table(wrong, example, 100).title catch mistake { mistake.message }) == message
}
