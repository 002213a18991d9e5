// Lays an activity's boxes side by side, in strips that run across the page.
import ./people { Ages }
import ./plan { Marks }
import ./sizing { Cells, marks_per_cell }
import ./tally { TallyBox }

pub const page_columns = 20

// The largest box takes 20 lines. Only a band that has a strip to itself can take more, up to a
// whole page, so that its boxes stay together.
const most_shared_lines = 20
pub const most_lines = 27

// These are in millimetres. A box has its ages above its grid, and its name and count
// below.
pub const cell_side = 8
pub const labels_height = 14

pub type Columns = Int where 1 <= it <= page_columns
pub type Lines = Int where 1 <= it <= most_lines

// A box, and the least room that its marks and its label need.
pub data Need { box: TallyBox, expected: Marks, cells: Cells, least_columns: Columns }

// The boxes of one age band all have the same ages.
fn Need.band(self) -> Ages { @box.group.ages }

fn is_one_band(needs: [Need]) -> Bool { needs.all(need => need.band() == needs[0].band()) }

pub data Slot { need: Need, columns: Cells }

pub type Strip { pub readonly slots: List<Slot>, pub readonly lines: Lines }
  claim @slots.sum(slot => slot.columns) <= page_columns
  claim @slots.size <= page_columns
  claim every slot in @slots { slot.columns * @lines >= slot.need.cells }
  claim every slot in @slots { slot.columns >= slot.need.least_columns }

pub fn Strip.height(self) -> Int { labels_height + @lines * cell_side }

pub fn Strip.room_in(self, slot: Slot) -> Int { slot.columns * @lines * marks_per_cell }

// The lowest strip that has room for all of these, if there is one.
fn fit(needs: [Need]) -> Strip? {
  claim if result is some(strip) { strip.slots.map(slot => slot.need) == needs }

  most = if is_one_band(needs) { most_lines } else { most_shared_lines }
  for lines in 1..=most {
    slots =
      needs.map(need => Slot { need, columns: max(need.least_columns, need.cells.ceil_div(lines)) })
    if slots.sum(slot => slot.columns) <= page_columns {
      return Strip { slots: widen(slots), lines }
    }
  }

  none
}

// Gives each column that's left over to whichever box is the most crowded.
fn widen(take slots: List<Slot>) -> List<Slot> {
  claim result.size == old slots.size
  claim every at, slot in result {
    slot.need == old slots[at].need and slot.columns >= old slots[at].columns
  }

  claim result.sum(slot => slot.columns) <= max(page_columns, old slots.sum(slot => slot.columns))

  while slots.sum(slot => slot.columns) < page_columns and not slots.is_empty() {
    var crowded = 0
    for at, slot in slots {
      if slot.need.cells * slots[crowded].columns > slots[crowded].need.cells * slot.columns {
        crowded = at
      }
    }

    slots[crowded].columns += 1
  }

  slots
}

// Whether a strip that started at this box would part it from the one before, in the same band.
fn is_inside_band(needs: [Need], at: Int) -> Bool {
  0 < at < needs.size and needs[at - 1].band() == needs[at].band()
}

// `partings` counts the breaks that fall inside a band.
data Layout { strips: List<Strip> = [], partings: Int = 0 }

fn Layout.plus(self, strip: Strip, parts_a_band: Bool) -> Layout {
  Layout { strips: @strips + [strip], partings: @partings + Int(parts_a_band) }
}

// Keeping bands whole comes first, then being low, and then sharing out the boxes evenly.
fn Layout.cost(self) -> (Int, Int, Int) {
  (
    @partings,
    @strips.sum(strip => strip.height()),
    @strips.sum(strip => strip.slots.size * strip.slots.size),
  )
}

// Breaks the row wherever that costs least. `best[n]` is the best layout of the first n boxes.
pub fn lay_out(needs: [Need]) -> List<Strip> {
  claim result.flat_map(strip => strip.slots.map(slot => slot.need)) == needs

  var best: List<Layout> = [Layout {}]
  for end in 1..=needs.size {
    invariant best.size == end
    invariant every n, layout in best {
      layout.strips.flat_map(strip => strip.slots.map(slot => slot.need)) == needs[..n]
    }

    alone = fit(needs[end - 1..end]) else panic("the largest box fills just one strip")
    var lowest = best[end - 1].plus(alone, is_inside_band(needs, end - 1))
    for start in reverse 0..end - 1 {
      strip = fit(needs[start..end]) else break
      other = best[start].plus(strip, is_inside_band(needs, start))
      if other.cost() < lowest.cost() { lowest = other }
    }

    best.push(lowest)
  }

  best[needs.size].strips
}
