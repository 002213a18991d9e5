// Reads the age groups that head a table's rows, and refuses those that don't fit together.
import ./names
import ./people { Ages }
import ./wording { Ending, read_ages }

pub const most_groups = 20

pub data AgeGroup { heading: Text, ages: Ages }

// On the sheet a range includes both ends, so a heading that doesn't has to say so.
pub fn AgeGroup.note(self) -> Text? {
  usual: Ages? = some(read_ages(@heading)) catch _ { none }
  if usual == @ages { none } else { "before turning {wording.age_label(@ages.until)}" }
}

// The rows run from the youngest to the oldest, and each starts just where the one before stops.
pub type AgeGroups {
  pub readonly typed: Text,
  pub readonly ending: Ending,
  pub readonly rows: List<AgeGroup>,
}
  claim 1 <= @rows.size <= most_groups
  claim every at in 1..@rows.size { @rows[at - 1].ages.until == @rows[at].ages.from }

// All the ages that the rows take in between them.
pub fn AgeGroups.ages(self) -> Ages {
  proof first_rows_fit(self, @rows.size, 0)
  Ages { from: @rows[0].ages.from, until: @rows[@rows.size - 1].ages.until }
}

// No age is in two groups, and none is left out between the youngest and the oldest.
pub proof fn each_age_has_one_row(groups: AgeGroups, age: Int) {
  claim groups.rows.count(row => row.ages.has(age)) == Int(groups.ages().has(age))

  first_rows_fit(groups, groups.rows.size, age)
}

proof fn first_rows_fit(groups: AgeGroups, size: Int, age: Int) {
  require 1 <= size <= groups.rows.size
  claim groups.rows[0].ages.from < groups.rows[size - 1].ages.until
  claim groups.rows[..size].count(row => row.ages.has(age))
    == Int(groups.rows[0].ages.from <= age < groups.rows[size - 1].ages.until)

  if size > 1 { first_rows_fit(groups, size - 1, age) }
}

// Only what was typed is saved, so a file's groups have to pass the same checks as the form's.
pub data Typed { typed: Text, ending: Ending = :includes }

pub AgeGroups is StandIn {
  fn stand_in(self) -> Typed { Typed { typed: @typed, ending: @ending } }

  fn from_stand_in(take saved: Typed) -> AgeGroups? {
    some(read(saved.typed, saved.ending)) catch _ { none }
  }
}

pub type Misfit =
  | no_groups
  | too_many(count: Int)
  | misread(heading: Text, why: wording.Misread)
  | overlap(younger: Text, older: Text, ages: Ages)
  | gap(younger: Text, older: Text, ages: Ages)

fn headings(typed: Str) -> List<Text> {
  typed.replace("\n", ",")
    .split(',')
    .list()
    .filter(piece => not names.is_blank(piece))
    .map(piece => names.as_printed(piece))
}

fn read_group(heading: Str, ending: Ending) -> AgeGroup {
  ages = read_ages(heading, ending: ending) catch why { fail Misfit.misread(heading, why) }
  AgeGroup { heading, ages }
}

// The groups that can be read so far, youngest first, whether or not they fit together.
pub fn readable(typed: Str, ending: Ending) -> List<AgeGroup> {
  youngest_first(headings(typed).filter_map(it => some(read_group(it, ending)) catch _ { none }))
}

fn youngest_first(groups: [AgeGroup]) -> List<AgeGroup> {
  groups.sorted_by(group => (group.ages.from, group.ages.until))
}

pub fn read(typed: Str, ending: Ending) -> AgeGroups {
  claim if succeeds { result.typed == typed and result.ending == ending }

  rows = youngest_first(headings(typed).map(heading => read_group(heading, ending)))
  if rows.is_empty() { fail Misfit.no_groups }
  if rows.size > most_groups { fail Misfit.too_many(rows.size) }
  for at in 1..rows.size { check_join(rows[at - 1], rows[at]) }
  AgeGroups { typed, ending, rows }
}

fn check_join(younger: AgeGroup, older: AgeGroup) {
  (stop, start) = (younger.ages.until, older.ages.from)
  if start < stop {
    shared = Ages { from: start, until: min(stop, older.ages.until) }
    fail Misfit.overlap(younger.heading, older.heading, shared)
  }

  if stop < start {
    fail Misfit.gap(younger.heading, older.heading, Ages { from: stop, until: start })
  }
}

// Says why the groups were refused, and if the other ending would fit.
pub fn refusal(typed: Str, misfit: Misfit) -> Text {
  fitting = Ending.all.first_where(ending => fits(typed, ending)) else return explain(misfit)
  "{explain(misfit)} The other ending, “{fitting.label}”, would fit."
}

fn fits(typed: Str, ending: Ending) -> Bool {
  _ = read(typed, ending) catch _ { return false }
  true
}

fn explain(misfit: Misfit) -> Text {
  match misfit {
    :no_groups => "Enter at least one age group."
    :too_many(count) => "A table can have up to {most_groups} age groups, and this has {count}."
    :misread(heading, why) => "The group “{heading}” can’t be used. {why.advice}"
    :overlap(younger, older, ages) => "“{younger}” and “{older}” both take in {people_of(ages)}."
    :gap(younger, older, ages) =>
      "“{younger}” and “{older}” leave out {people_of(ages)}, who fall between them."
  }
}

fn people_of(ages: Ages) -> Text {
  "{if ages.until <= 12 { "babies" } else { "people" }} of {wording.ages_label(ages).lower_ascii()}"
}
