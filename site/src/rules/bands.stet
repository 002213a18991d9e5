// Cuts the people that one activity can be for into the fewest boxes that serve its totals.
import ./people { Ages, Edge, Group, Person, Sex, Sexes, no_limit }

// A range of ages can be added up from bands if it never starts or stops inside one.
pub spec fn serves(band: Ages, wanted: [Group]) -> Bool {
  every group in wanted {
    not (band.from < group.ages.from < band.until)
      and not (band.from < group.ages.until < band.until)
  }
}

// The first age after `age` at which a wanted group starts or stops.
fn next_edge(wanted: [Group], age: Edge) -> Edge {
  var edge: Edge = no_limit
  for group in wanted {
    if age < group.ages.from < edge { edge = group.ages.from }
    if age < group.ages.until < edge { edge = group.ages.until }
  }

  edge
}

// Each band runs as far as it can, up to the next edge that a wanted group has.
pub fn cut_ages(wanted: [Group]) -> List<Ages> {
  claim every person: Person { result.count(band => band.has(person.age)) == 1 }
  claim every band in result { serves(band, wanted) }

  // A band is split only where some report needs the boundary.
  claim every band in result {
    band.until == no_limit or wanted.any(group => group.ages.has_edge(band.until))
  }

  claim every band in result {
    band.from == 0 or wanted.any(group => group.ages.has_edge(band.from))
  }

  claim result.all_distinct(band => band.from)

  var bands = List<Ages>(), from: Edge = 0
  while from < no_limit {
    invariant every person: Person {
      bands.count(band => band.has(person.age)) == Int(person.age < from)
    }

    until = next_edge(wanted, from)
    bands.push(Ages { from, until })
    from = until
  }

  bands
}

// Whether everyone of the box's ages whom it leaves out is told apart from those in it, by some
// wanted group.
pub spec fn has_no_needless_split(box: Group, wanted: [Group]) -> Bool {
  every inside: Person {
    every sex: Sex {
      if box.has(inside) and not box.sexes.has(sex) {
        any group in wanted { group.has(inside) != group.has(Person { ..inside, sex }) }
      }
    }
  }
}

// A band is split by sex only if a group that takes in this band asks for it.
fn cut_sexes(wanted: [Group], band: Ages) -> List<Sexes> {
  asked = Sex.all.filter(
    sex => wanted.any(group => group.ages.has(band.from) and group.sexes.singles_out(sex))
  )

  match asked {
    [] => [:everyone]
    [sex] => [:only(sex), :all_but(sex)]
    else => [:only(:female), :only(:male), :only(:other)]
  }
}

fn boxes_in(wanted: [Group], ages: Ages) -> List<Group> {
  claim every person: Person {
    result.count(box => box.has(person)) == Int(ages.has(person.age))
  }

  claim if serves(ages, wanted) {
    every box in result { has_no_needless_split(box, wanted) }
  }

  cut_sexes(wanted, ages).map(sexes => Group { ages, sexes })
}

// The group that each of the activity's boxes is for, from the youngest to the oldest.
pub fn cut(wanted: [Group]) -> List<Group> {
  // Everyone has exactly one box.
  claim every person: Person { result.count(box => box.has(person)) == 1 }

  // No box holds both someone whom a total counts and someone whom it doesn't.
  claim every box in result {
    every group in wanted {
      every person: Person {
        if box.has(person) { group.has(person) == group.covers(box) }
      }
    }
  }

  claim every box in result { cut_ages(wanted).has(box.ages) }
  claim every box in result {
    box.sexes == :everyone
      or wanted.any(group => group.sexes != :everyone and group.ages.has(box.ages.from))
  }

  claim every box in result { has_no_needless_split(box, wanted) }

  bands = cut_ages(wanted)
  var boxes = List<Group>()
  for at, band in bands {
    invariant every person: Person {
      boxes.count(box => box.has(person)) == bands[..at].count(done => done.has(person.age))
    }

    boxes.append(boxes_in(wanted, band))
  }

  boxes
}
