fn labels(typed: Str, ending: Ending) -> List<Text> {
  read(typed, ending).rows.map(row => "{row.heading} = {wording.ages_label(row.ages)}")
}

fn refused(typed: Str, ending: Ending) -> Text {
  _ = read(typed, ending) catch misfit { return refusal(typed, misfit) }
  "It fits."
}

test "an Anganwadi form's groups fit only if each stops at its second age" {
  typed = "0-6 months, 6 months-3 years, 3-6 years"
  expect refused(typed, :includes)
    == "“0-6 months” and “6 months-3 years” both take in babies of 6 months. The other ending, “3–6 stops at 6”, would fit."
  expect labels(typed, :stops)
    == ["0-6 months = Under 6 months", "6 months-3 years = 6–35 months", "3-6 years = 3–5 years"]
}

test "groups are listed youngest first, without the empty ones" {
  typed = each("15+, 0-4, 5-14,", "15+\r\n\r\n0-4 ,, \u{200b}\n5-14")
  expect labels(typed, :includes) == ["0-4 = Under 5 years", "5-14 = 5–14 years", "15+ = 15+ years"]
  expect read(typed, :includes).typed == typed
  expect refused(typed, :stops)
    == "“0-4” and “5-14” leave out people of 4 years, who fall between them. The other ending, “3–6 includes 6”, would fit."
}

test "what neither ending mends is refused with no hint" (ending: Ending) {
  expect refused("under 5, 15+", ending)
    == "“under 5” and “15+” leave out people of 5–14 years, who fall between them."
  expect refused("0-28 days, 1+", ending)
    == "The group “0-28 days” can’t be used. Ages go by whole months. For newborns, write “under 1 month”."
  expect refused("5+, 5+", ending) == "“5+” and “5+” both take in people of 5+ years."
  expect refused("2, under 10, 20+", ending) == "“under 10” and “2” both take in people of 2 years."
  expect refused(each("", " ,\n, "), ending) == "Enter at least one age group."
}

test "groups with no plain range are the same under both endings" (ending: Ending) {
  expect labels("under 1, 1, 2-<5, 5+", ending)
    == ["under 1 = Under 1 year", "1 = 1 year", "2-<5 = 2–4 years", "5+ = 5+ years"]
}

test "a table can have twenty groups and no more, and can start and stop at any age" {
  years = List.filled_by(21, at => "{at + 30}")
  expect read(years[..20].join(","), :includes).rows.size == 20
  expect refused(years.join(","), :includes)
    == "A table can have up to 20 age groups, and this has 21."
}

test "the groups that can be read are listed even while the rest are refused" {
  expect readable("5+, 0-, 0-5", :includes).map(row => row.heading) == ["0-5", "5+"]
}

// Tries every three ranges of up to six years, against a count of the ranges that each age is in.
test "groups are refused just if an age among them is in two or in none, and the youngest is named" (
  ending: Ending,
) {
  var ranges = List<(Int, Int)>()
  for first in 0..6 {
    for last in first + 1..=6 { ranges.push((first, last)) }
  }

  for one in ranges {
    for other in ranges {
      for third in ranges { compare_with_count([one, other, third], ending) }
    }
  }
}

fn compare_with_count(ranges: [(Int, Int)], ending: Ending) {
  counts = List.filled_by(
    7,
    year => ranges.count(it => it.0 <= year < it.1 or (year == it.1 and ending == :includes)),
  )
  first = counts.find_where(count => count > 0) else panic("no range is empty")
  last = counts.find_last_where(count => count > 0) else panic("no range is empty")
  wrong = counts[first..last + 1].find_where(count => count != 1).map(at => first + at)

  typed = ranges.map(it => "{it.0}-{it.1}").join(", ")
  _ = read(typed, ending) catch misfit {
    (ages, is_gap) = match misfit {
      :overlap(_, _, ages) => (ages, false)
      :gap(_, _, ages) => (ages, true)
      else => panic("each range can be read")
    }

    expect wrong == ages.from / 12
    expect counts[ages.from / 12..ages.until / 12].all(it => if is_gap { it == 0 } else { it > 1 })
    return
  }

  expect wrong is none
}

test "no typing makes the reader panic" (typed: Text, ending: Ending) {
  expect not refused(typed, ending).is_empty()
}

test "only a range that the ending stopped says where it stops" {
  expect read("under 1 month, 1-18 months, 18 months-3 years, 3-<6, 6, 7-120, 120+", :stops).rows
      .filter_map(row => row.note())
    == ["before turning 18 months", "before turning 3 years", "before turning 120 years"]
  expect read("0-4, 5-<15, 15+", :includes).rows.all(row => row.note() is none)
}
