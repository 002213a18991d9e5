fn months(from: Edge, until: Edge) -> Ages { Ages { from, until } }

test "ages are read as forms write them" {
  expect read_ages("") == all_ages
  expect read_ages("Under 5") == months(0, 60)
  expect read_ages("< 6 months") == months(0, 6)
  expect read_ages("0-5 years") == months(0, 72)
  expect read_ages(" 10 to 19 yrs ") == months(120, 240)
  expect read_ages("6–59 months") == months(6, 60)
  expect read_ages("6m-2y") == months(6, 36)
  expect read_ages("1 to under 5 years") == months(12, 60)
  expect read_ages("9 months") == months(9, 10)
  expect read_ages("60+") == months(720, no_limit)
  expect read_ages("18 months and above") == months(18, no_limit)
}

test "“at least” is read in either of its signs, and the signs like it are still refused" {
  expect read_ages(each(">=60", ">= 60", "≥60", "≥ 60 years")) == read_ages("60+")
  expect read_ages("≥6 months") == read_ages("6 months+")
  expect read_ages(">60") fails Misread.ambiguous
  expect read_ages(
    each("<=5", "≤5", "≥", ">=", "≥5-9", "≥60+", "≥≥60", "60≥")
  ) fails Misread.unknown
}

test "a range that stops at its second age leaves that age out" {
  expect read_ages("3-6 years", ending: :stops) == months(36, 72)
  expect read_ages("0-6 months", ending: :stops) == months(0, 6)
  expect read_ages("6 months to 3 years", ending: :stops) == months(6, 36)
  expect read_ages("3-3", ending: :stops) fails Misread.backward
}

test "the ending changes nothing but a plain range" {
  typed = each("under 5", "60+", "3-<6", "3 to under 6", "4", "9 months", "all")
  expect read_ages(typed, ending: :stops) == read_ages(typed)
}

test "what can't be read for certain is refused" {
  expect read_ages("up to 5") fails Misread.ambiguous
  expect read_ages("above 60") fails Misread.ambiguous
  expect read_ages("0-28 days") fails Misread.too_fine
  expect read_ages("19-10") fails Misread.backward
  expect read_ages("under 0") fails Misread.backward
  expect read_ages("5-200") fails Misread.too_old
  expect read_ages(
    each("children", "1.5 years", "5-", "-5", "1-2-3", "6+0", "५")
  ) fails Misread.unknown
}

test "a range that starts in months doesn't slip into years" {
  expect read_ages(each("6 months to 59", "6m-11", "6 months to under 24")) fails _
}

// A number that has no unit may be meant in the other number's, or else it's in years.
test "a range is read only in the units that it was written in" {
  units = ["", "months", "years"]
  (first_unit, last_unit) = (units[each(0..3)], units[each(0..3)])
  is_under = each(false, true)
  for first in 0..30 {
    for last in 0..70 {
      typed = "{first} {first_unit} to {if is_under { "under" } else { "" }} {last} {last_unit}"
      from =
        (try span_of("{first}", [first_unit, last_unit].first_where(it => it != "") else "years")).0
      end = try span_of("{last}", [last_unit, first_unit].first_where(it => it != "") else "years")
      until = if is_under { end.0 } else { end.1 }

      // "6 months to 5" is meant in years, and "6 months to 59" in months.
      if from >= until or (first_unit, last_unit) == ("months", "") {
        expect read_ages(typed) fails _
      } else {
        expect read_ages(typed) == months(from, until)
      }
    }
  }
}

// "Over 60" may or may not take in people of 60, and "at most 5" may stop at either birthday.
test "a sign before an age is read just if it has one meaning, however it's spaced" (
  ending: Ending,
) {
  sign = each("<", ">=", "≥", ">", "<=", "≤")
  (unit, full_unit) = each(("", "years"), ("y", "years"), ("Years", "years"), ("months", "months"))
  gap = each("", " ")
  for number in 1..=oldest_years {
    typed = "{gap}{sign}{gap}{number}{gap}{unit}"
    edge = (try span_of("{number}", full_unit)).0
    match sign {
      "<" => expect read_ages(typed, ending: ending) == months(0, edge)
      ">=" | "≥" => expect read_ages(typed, ending: ending) == months(edge, no_limit)
      else => expect read_ages(typed, ending: ending) fails _
    }
  }
}

test "ranges are worded with both ends included" {
  expect ages_label(months(0, 12)) == "Under 1 year"
  expect ages_label(months(6, 12)) == "6–11 months"
  expect ages_label(months(12, 24)) == "1 year"
  expect ages_label(months(12, 60)) == "1–4 years"
  expect ages_label(months(60, 72)) == "5 years"
  expect ages_label(months(6, 180)) == "6 months–14 years"
  expect ages_label(months(720, no_limit)) == "60+ years"
  expect spell_out(months(120, 240))
    == "From the day they turn 10 years old until the day before they turn 20 years old."
}

// The months of age that "3 years" or "7 months" takes in. It shares nothing with the page's
// reader.
fn span_of(number: Str, unit: Str) -> (Int, Int)? {
  count = try number.parse_digits(10)
  match unit {
    "month" | "months" => (count, count + 1)
    "year" | "years" => (count * 12, count * 12 + 12)
    else => none
  }
}

// Whom a worker would mark under this label, going by the words at the top of the sheet.
fn meaning_of(label: Str) -> (Int, Int)? {
  match label.replace("–", " to ").replace("+", " plus").split(' ').list() {
    ["All", "ages"] => (0, 1800)
    ["Under", limit, unit] => (0, (try span_of(limit, unit)).0)
    [first, "plus", unit] => ((try span_of(first, unit)).0, 1800)
    [only, unit] => span_of(only, unit)
    [first, "to", last, unit] => ((try span_of(first, unit)).0, (try span_of(last, unit)).1)
    [first, first_unit, "to", last, unit] =>
      ((try span_of(first, first_unit)).0, (try span_of(last, unit)).1)
    else => none
  }
}

test "every label that a box can have tells a worker just whom it's for" {
  for from in 0..no_limit {
    for until in from + 1..=no_limit {
      expect meaning_of(ages_label(months(from, until))) == (from, until)
    }
  }
}

// The proofs give a block that knows only years no other ranges than these.
test "a range of whole years is never worded in months" {
  for from in 0..no_limit by 12 {
    for until in from + 12..=no_limit by 12 {
      label = ages_label(months(from, until))
      expect not label.contains("month")
    }
  }
}

test "a label names just the sexes that its box is for" (sexes: Sexes, sex: Sex) {
  words = sexes_label(sexes).lower_ascii()
  expect sexes.has(sex) == (words == "any sex" or words.split(' ').list().has(sex.name))
}

test "every range that can be typed reads back from its label" {
  for from in 0..=oldest_years * 12 {
    expect read_ages(ages_label(months(from, no_limit))) == months(from, no_limit)
    for until in from + 1..=oldest_years * 12 {
      expect read_ages(ages_label(months(from, until))) == months(from, until)
    }
  }
}

test "no typing makes the reader panic" (typed: Text) {
  _ = read_ages(typed) catch _ { return }
}
