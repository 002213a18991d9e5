// Puts ages and groups into words, and reads ages as an office's form would write them.
import ./people { Ages, Edge, Group, Sex, Sexes, all_ages, no_limit }

// `with_noun` would write "1,000 months", which a form couldn't read back.
fn months_label(months: Int) -> Text {
  if months == 1 { "1 month" } else { "{months} months" }
}

// An age such as "5 years" or "18 months".
pub fn age_label(months: Int) -> Text {
  if months > 0 and months % 12 == 0 {
    (months / 12).with_noun("year", "years")
  } else {
    months_label(months)
  }
}

// Both ends of a range are included, as they are on health forms: "10–19 years" lasts until the
// 20th birthday.
pub fn ages_label(ages: Ages) -> Text {
  (from, until) = (ages.from, ages.until)
  if ages == all_ages { return "All ages" }
  if from == 0 { return "Under {age_label(until)}" }
  if until == no_limit {
    return if from % 12 == 0 { "{from / 12}+ years" } else { "{from}+ months" }
  }

  if until == from + 1 { return months_label(from) }
  if until % 12 != 0 { return "{from}–{until - 1} months" }
  if from % 12 != 0 {
    return if until <= 72 {
      "{from}–{until - 1} months"
    } else {
      "{age_label(from)}–{age_label(until - 12)}"
    }
  }

  if until == from + 12 { age_label(from) } else { "{from / 12}–{until / 12 - 1} years" }
}

// Says exactly who is in a range, since offices disagree about what "0–5" means.
pub fn spell_out(ages: Ages) -> Text {
  if ages == all_ages { return "Everyone, whatever their age." }
  start = if ages.from == 0 { "birth" } else { "the day they turn {age_label(ages.from)} old" }
  if ages.until == no_limit { return "From {start}, with no upper limit." }
  "From {start} until the day before they turn {age_label(ages.until)} old."
}

pub table sexes_label(sexes: Sexes) -> Str {
  :everyone         => "Any sex"
  :only(:female)    => "Female"
  :only(:male)      => "Male"
  :only(:other)     => "Other sex"
  :all_but(:female) => "Male / other"
  :all_but(:male)   => "Female / other"
  :all_but(:other)  => "Female / male"
}

pub fn group_label(group: Group) -> Text {
  if group.sexes == :everyone { return ages_label(group.ages) }
  if group.ages == all_ages { return sexes_label(group.sexes) }
  "{ages_label(group.ages)}, {sexes_label(group.sexes).lower_ascii()}"
}

pub table Misread | advice: Str {
  unknown         | "Write it like “under 5”, “6–59 months”, “10–19 years” or “60+”."
  ambiguous       | "That could be read two ways. Write it like “under 5”, “0–5” or “5+”."
  no_last_unit    | "Say if the second age is in months or years, like “6 months–4 years”."
  too_fine        | "Ages go by whole months. For newborns, write “under 1 month”."
  backward        | "Nobody is in that range. Put the younger age first."
  too_old         | "That’s too old. For no upper limit, write it like “60+”."
}

const oldest_years = 120

// A number with its unit, such as "6 months". `unit` is in months, if one was written.
data Amount { number: Int, unit: Int? }

fn read_amount(text: Str) -> Amount {
  written = text.trim()
  digits = written.bytes.find_where(byte => not byte.is_digit()) else written.size
  number = written[..digits].parse_digits(10) else fail Misread.unknown
  unit: Int? = match written[digits..].trim() {
    "" => none
    "m" | "mo" | "month" | "months" => 1
    "y" | "yr" | "yrs" | "year" | "years" => 12
    "d" | "day" | "days" | "w" | "week" | "weeks" => fail Misread.too_fine
    else => fail Misread.unknown
  }

  if number > oldest_years * 12 { fail Misread.too_old }
  Amount { number, unit }
}

fn Amount.months(self, usual_unit: Int = 12) -> Int { @number * (@unit else usual_unit) }

// The first age past this one, so a year after "19 years" and a month after "59 months".
fn Amount.months_after(self) -> Int { @months() + (@unit else 12) }

fn between(from: Int, until: Int) -> Ages {
  last_edge = if until == no_limit { from } else { max(from, until) }
  if last_edge > oldest_years * 12 { fail Misread.too_old }
  if from >= until { fail Misread.backward }
  Ages { from, until }
}

// Brings the usual spellings down to three signs: "-", "<" and "+".
const spellings: List<(Text, Text)> = [
  ("–", "-"),
  ("—", "-"),
  (" to ", "-"),
  ("less than", "<"),
  ("under", "<"),
  ("below", "<"),
  ("and above", "+"),
  ("and over", "+"),
  ("and older", "+"),
]

// Whether a range takes in its second age, or ends on reaching it.
pub table Ending | label: Str {
  includes       | "3–6 includes 6"
  stops          | "3–6 stops at 6"
}

pub fn read_ages(typed: Str, ending: Ending = :includes) -> Ages {
  var text = typed.trim().lower_ascii()
  if text is "" | "all" | "all ages" | "any" | "any age" { return all_ages }
  if (text.strip_prefix(">=") else text.strip_prefix("≥")) is some(least) {
    return between(read_amount(least).months(), no_limit)
  }

  if ["up to", "upto", "over", "above", ">"].any(word => text.starts_with(word)) {
    fail Misread.ambiguous
  }

  for (spelling, sign) in spellings { text = text.replace(spelling, sign) }
  if text.strip_prefix("<") is some(limit) { return between(0, read_amount(limit).months()) }
  if text.cut('-') is (first, some(last)) { return read_range(first, last.trim(), ending) }
  if text.cut('+') is (first, some(unit)) {
    if unit.bytes.any(byte => byte.is_digit()) { fail Misread.unknown }
    return between(read_amount("{first}{unit}").months(), no_limit)
  }

  only = read_amount(text)
  between(only.months(), only.months_after())
}

// In "6–59 months", the unit at the end stands for both numbers.
fn read_range(first: Str, last: Str, ending: Ending) -> Ages {
  start = read_amount(first)
  end = read_amount(last.strip_prefix("<") else last)

  // "6 months to 5" is meant in years, and "6 months to 59" in months.
  if start.unit == 1 and end.unit is none { fail Misread.no_last_unit }
  until = if last.starts_with("<") or ending == :stops { end.months() } else { end.months_after() }
  between(start.months(usual_unit: end.unit else 12), until)
}
