// The groups of people that reports ask about, and that boxes stand for.
import json { Json }

// Ages are counted in completed months. Nobody reaches 150 years, so a range that runs up to
// `no_limit` has no upper end.
pub const no_limit = 150 * 12

pub type Age = Int where 0 <= it < no_limit
pub type Edge = Int where 0 <= it <= no_limit

// `until` is the first age that's left out, so "under 5 years" runs from 0 until 60.
pub data Ages { from: Edge, until: Edge } where from < until
pub Ages is Json

pub const all_ages = Ages { from: 0, until: no_limit }

pub fn Ages.has(self, age: Int) -> Bool { @from <= age < @until }

pub fn Ages.has_edge(self, edge: Int) -> Bool { @from == edge or @until == edge }

pub fn Ages.is_in_whole_years(self) -> Bool { @from % 12 == 0 and @until % 12 == 0 }

pub type Sex = female | male | other
pub Sex is Json

pub type Sexes = everyone | only(Sex) | all_but(Sex)
pub Sexes is Json

pub fn Sexes.has(self, sex: Sex) -> Bool {
  match self {
    :everyone => true
    :only(one) => sex == one
    :all_but(one) => sex != one
  }
}

// Whether counting these means telling one sex from the rest.
pub fn Sexes.singles_out(self, sex: Sex) -> Bool { self == :only(sex) or self == :all_but(sex) }

pub data Person { age: Age, sex: Sex }

pub data Group { ages: Ages = all_ages, sexes: Sexes = :everyone }
pub Group is Json

pub fn Group.has(self, person: Person) -> Bool { @ages.has(person.age) and @sexes.has(person.sex) }

// Whether everyone in `inner` is in this group too.
pub fn Group.covers(self, inner: Group) -> Bool {
  claim if result {
    every person: Person { not inner.has(person) or @has(person) }
  }

  @ages.from <= inner.ages.from
    and inner.ages.until <= @ages.until
    and Sex.all.all(sex => @sexes.has(sex) or not inner.sexes.has(sex))
}
