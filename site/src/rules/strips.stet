// Lays an activity's boxes side by side, in strips that run across the page.
import ./people { Ages }
import ./plan { Id, Marks }
import ./sizing { Squares, marks_per_square }
import ./tally { TallyBox }

part proofs/strips

pub const page_columns = 20

// A strip can be as high as a page allows.
pub const most_lines = 27

// These are in millimetres. A box has its ages above its grid, and its name and count
// below.
pub const square_side = 8
pub const labels_height = 14

// A box's width and a strip's lines are counted in squares.
pub type Width = Int where 1 <= it <= page_columns
pub type Lines = Int where 1 <= it <= most_lines

// A box, and the least room that its marks and its label need.
pub data Need { box: TallyBox, expected: Marks, squares: Squares, least_columns: Width }

// The boxes of one age band have the same activity and ages.
pub fn Need.band(self) -> (Id, Ages) { (@box.activity, @box.group.ages) }

// The fewest columns that the box can have on a strip of this many lines.
fn Need.columns(self, lines: Lines) -> Squares {
  claim every columns in 1..=page_columns {
    (columns >= result) == (columns >= @least_columns and columns * lines >= @squares)
  }

  max(@least_columns, @squares.ceil_div(lines))
}

pub data Slot { need: Need, columns: Squares }

pub type Strip { pub readonly slots: List<Slot>, pub readonly lines: Lines }
  claim @slots.sum(slot => slot.columns) <= page_columns
  claim @slots.size <= page_columns
  claim every slot in @slots { slot.columns * @lines >= slot.need.squares }
  claim every slot in @slots { slot.columns >= slot.need.least_columns }

pub fn Strip.height(self) -> Int { labels_height + @lines * square_side }

pub fn Strip.room_in(self, slot: Slot) -> Int { slot.columns * @lines * marks_per_square }

// `partings` counts the breaks that fall inside a band.
data Layout { strips: List<Strip> = [], partings: Int = 0 }

fn Layout.plus(self, strip: Strip, parts_a_band: Bool) -> Layout {
  Layout { strips: @strips + [strip], partings: @partings + Int(parts_a_band) }
}

fn Layout.height(self) -> Int { @strips.sum(strip => strip.height()) }

// Keeping bands whole comes first, then being low, and then sharing out the boxes evenly.
fn Layout.cost(self) -> (Int, Int, Int) {
  (@partings, @height(), @strips.sum(strip => strip.slots.size * strip.slots.size))
}

// Breaks the row wherever that costs least. `best[n]` is the best layout of the first n boxes.
pub fn lay_out(needs: [Need]) -> List<Strip> {
  claim result.flat_map(strip => strip.slots.map(slot => slot.need)) == needs
  claim keeps_bands_whole(needs, result)
  claim every strip in result { not strip.slots.is_empty() }
  claim takes_at_least(needs, result.sum(strip => strip.height()))

  var best: List<Layout> = [Layout {}]
  for end in 1..=needs.size {
    invariant best.size == end and are_best(needs, best)

    next = cheapest_next(needs, best)
    proof stay_best(needs, best, next)
    best.push(next)
  }

  proof last_is_lowest(needs, best)
  best[needs.size].strips
}

// The best layout of one box more. Its last strip is tried with one box, then with two, and so on
// for as long as they fit.
fn cheapest_next(needs: [Need], best: [Layout]) -> Layout {
  proved require 1 <= best.size <= needs.size, are_best(needs, best)
  claim is_cheapest(needs, best, result, 0)

  end = best.size
  var cheapest =
    with_last_strip(needs, best, end - 1) else panic("the largest box fills just one strip")
  for start in reverse 0..end - 1 {
    invariant is_cheapest(needs, best, cheapest, start)

    proof no_more_would_fit(needs, start, end)
    other = with_last_strip(needs, best, start) else break
    if other.cost() < cheapest.cost() { cheapest = other }
  }

  cheapest
}

// The layout of one box more whose last strip begins at `start`, if those boxes fit on one.
fn with_last_strip(needs: [Need], best: [Layout], start: Int) -> Layout? {
  proved require 0 <= start < best.size <= needs.size, best[start].partings <= start
  claim (result is not none) == fits(needs[start..best.size])
  claim if result is some(layout) {
    ends_from(needs, best, layout, start)
      and is_no_worse(layout, needs, best[start], start, best.size)
  }

  best[start].plus(try fit(needs[start..best.size]), is_inside_band(needs, start))
}

// Whether a strip that started at this box would part it from the one before, in the same band.
fn is_inside_band(needs: [Need], at: Int) -> Bool {
  0 < at < needs.size and needs[at - 1].band() == needs[at].band()
}

// The lowest strip that has room for all of these, if there is one.
fn fit(needs: [Need]) -> Strip? {
  claim if result is some(strip) { strip.slots.map(slot => slot.need) == needs }
  claim (result is not none) == fits(needs)
  claim if result is some(strip) {
    every lines in 1..strip.lines { width(needs, lines) > page_columns }
  }

  for lines in 1..=most_lines {
    slots = needs.map(need => Slot { need, columns: need.columns(lines) })
    if slots.sum(slot => slot.columns) <= page_columns {
      proof higher_is_narrower(needs, lines, most_lines)
      return Strip { slots: widen(slots), lines }
    }
  }

  none
}

// Gives each column that's left over to whichever box is the most crowded.
fn widen(take slots: List<Slot>) -> List<Slot> {
  claim result.size == old slots.size
  claim every at, slot in result {
    slot.need == old slots[at].need and slot.columns >= old slots[at].columns
  }

  claim result.sum(slot => slot.columns) <= max(page_columns, old slots.sum(slot => slot.columns))

  while slots.sum(slot => slot.columns) < page_columns and not slots.is_empty() {
    var crowded = 0
    for at, slot in slots {
      if slot.need.squares * slots[crowded].columns > slots[crowded].need.squares * slot.columns {
        crowded = at
      }
    }

    slots[crowded].columns += 1
  }

  slots
}

// The rest of this file defines the words that the claims use.

pub spec fn needs_in(strips: [Strip]) -> [Need] {
  strips.flat_map(strip => strip.slots.map(slot => slot.need))
}

// Whether this box's band would be wider than the page, even on a strip that's as high as a page.
pub spec fn is_band_too_large(needs: [Need], one: Need) -> Bool {
  needs.sum(need => if need.band() == one.band() { need.columns(most_lines) } else { 0 })
    > page_columns
}

// Whether a strip ends between two boxes of one band only if no strip could hold that band.
pub spec fn keeps_bands_whole(needs: [Need], strips: [Strip]) -> Bool {
  every at in 1..strips.size {
    if strips[at - 1].slots.last() is some(above) and strips[at].slots.first() is some(below) {
      above.need.band() != below.need.band() or is_band_too_large(needs, below.need)
    } else {
      false
    }
  }
}

// Whether the strips are a way to lay out these boxes that breaks only between bands. Any Strip has
// room for its own boxes, however it was made.
pub spec fn breaks_between_bands(needs: [Need], strips: [Strip]) -> Bool {
  needs_in(strips) == needs
    and strips.all(strip => not strip.slots.is_empty())
    and every at in 1..strips.size {
      strips[at - 1].slots.last()?.need.band() != strips[at].slots.first()?.need.band()
    }
}

// Whether every way of breaking these boxes between their bands is at least this high.
pub spec fn takes_at_least(needs: [Need], height: Int) -> Bool {
  every way: List<Strip> {
    if breaks_between_bands(needs, way) { way.sum(strip => strip.height()) >= height }
  }
}
