// Puts the rows of boxes on A4 pages.
import crc
import ./plan { Activity, Block, Id, Plan }
import ./sizing
import ./strips { Width, Need, Strip, keeps_bands_whole, needs_in, takes_at_least }
import ./tally { TallyBox, has_one_box_each }
import ./wording

part proofs/paper

// These are in millimetres. The page's height is what's left between its header and its footer.
pub const page_height = 240
pub const heading_height = 10

// A band is parted if it's too large for the highest strip, so no page may have room for a higher.
claim heading_height + strips.labels_height + (strips.most_lines + 1) * strips.square_side
  > page_height

// A strip in its place on the sheet. An activity's row takes one or more of them, and all but the
// first are continued. It has its block's heading above it if it starts a block or a page.
pub data PlacedStrip {
  block: Block,
  activity: Activity,
  strip: Strip,
  is_continued: Bool,
  has_heading: Bool = false,
}

fn PlacedStrip.height(self) -> Int {
  @strip.height() + if @has_heading { heading_height } else { 0 }
}

// How many columns a label needs, by its number of letters. labels.tests measures that they fit.
table columns_for(letters: Size) -> Width {
  0..=14  => 3
  15..=20 => 4
  else    => 5
}

// At five marks to a square, there's room for the box's expected marks, and the spare room.
pub spec fn is_enough(plan: Plan, activity: Activity, need: Need) -> Bool {
  need.expected == sizing.expected_marks(activity.workload, need.box.group)
    and need.squares * 5 * 100 >= need.expected * (100 + plan.spare_room)
}

fn need_of(plan: Plan, activity: Activity, box: TallyBox) -> Need {
  claim result.box == box and is_enough(plan, activity, result)

  expected = sizing.expected_marks(activity.workload, box.group)
  Need {
    box,
    expected,
    squares: sizing.squares_for(expected, plan.spare_room),
    least_columns: columns_for(wording.ages_label(box.group.ages).char_count()),
  }
}

// The boxes that these strips print, in order.
pub spec fn boxes_on(printed: [PlacedStrip]) -> [TallyBox] {
  printed.flat_map(placed => placed.strip.slots.map(slot => slot.need.box))
}

// Whether each of the boxes is printed once if its activity is on the sheet, and nothing else is.
pub spec fn prints_each(plan: Plan, boxes: [TallyBox], printed: [PlacedStrip]) -> Bool {
  every box: TallyBox {
    boxes_on(printed).count_of(box)
      == if plan.block_of(box.activity) is none { 0 } else { boxes.count_of(box) }
  }
}

// Whether the strip names its boxes' own activity and block, and has room for their marks.
pub spec fn is_true_to(plan: Plan, placed: PlacedStrip) -> Bool {
  plan.activities.has(placed.activity)
    and plan.block_of(placed.activity.id) == placed.block
    and every slot in placed.strip.slots {
      slot.need.box.activity == placed.activity.id
        and is_enough(plan, placed.activity, slot.need)
        and slot.columns * placed.strip.lines >= slot.need.squares
    }
}

// Whether a strip ends between two boxes of one band only if no strip could hold that band.
pub spec fn has_whole_bands(printed: [PlacedStrip]) -> Bool {
  laid_out = printed.map(placed => placed.strip)
  keeps_bands_whole(needs_in(laid_out), laid_out)
}

// Whether an activity's strips follow each other, and all but its first are continued.
pub spec fn is_in_runs(printed: [PlacedStrip]) -> Bool {
  every at, placed in printed {
    if placed.is_continued {
      at > 0
        and printed[at - 1].activity == placed.activity
        and printed[at - 1].block == placed.block
    } else {
      printed[..at].all(earlier => earlier.activity.id != placed.activity.id)
    }
  }
}

fn strips_of(plan: Plan, activity: Activity, boxes: [TallyBox]) -> List<PlacedStrip> {
  proved require plan.activities.has(activity)
  claim boxes_on(result) == boxes.filter(box => box.activity == activity.id)
  claim every placed in result { is_true_to(plan, placed) }
  claim every at, placed in result {
    placed.activity == activity
      and placed.is_continued == (at > 0)
      and not placed.strip.slots.is_empty()
  }

  claim has_whole_bands(result)
  claim is_lowest(activity.id, result)

  block = plan.block_of(activity.id) else panic("every row is in a block")
  needs = boxes.filter(box => box.activity == activity.id).map(box => need_of(plan, activity, box))
  laid_out = strips.lay_out(needs)

  prove every strip in laid_out {
    every slot in strip.slots { needs.has(slot.need) }
  }

  var printed = List<PlacedStrip>()
  for at, strip in laid_out {
    invariant boxes_on(printed)
      == laid_out[..at].flat_map(it => it.slots.map(slot => slot.need)).map(need => need.box)
    invariant printed.map(placed => placed.strip) == laid_out[..at]

    printed.push(PlacedStrip { block, activity, strip, is_continued: at > 0 })
  }

  printed
}

pub fn place_strips(plan: Plan, boxes: [TallyBox]) -> List<PlacedStrip> {
  claim prints_each(plan, boxes, result)
  claim every placed in result { is_true_to(plan, placed) }
  claim has_whole_bands(result)
  claim is_in_runs(result)
  claim every placed in result { is_lowest(placed.activity.id, result) }

  listed = tally.rows(plan)
  var all = List<PlacedStrip>()
  for at, activity in listed {
    invariant every box: TallyBox {
      boxes_on(all).count_of(box)
        == if listed[..at].count(it => it.id == box.activity) == 0 {
          0
        } else {
          boxes.count_of(box)
        }
    }

    invariant every placed in all {
      is_true_to(plan, placed) and not placed.strip.slots.is_empty()
    }

    invariant every placed in all { listed[..at].count(it => it.id == placed.activity.id) > 0 }
    invariant has_whole_bands(all)
    invariant every placed in all { is_lowest(placed.activity.id, all) }

    more = strips_of(plan, activity, boxes)
    prove listed[..at].count(it => it.id == activity.id) == 0
    proof strips.stay_whole(all.map(placed => placed.strip), more.map(placed => placed.strip))
    proof stay_lowest(all, more, activity.id)
    all.append(more)
  }

  all
}

// Whether the nearest heading above each strip is its own block's, on the same page.
pub spec fn is_headed(page: [PlacedStrip]) -> Bool {
  every at, placed in page {
    placed.has_heading == (at == 0 or page[at - 1].block.id != placed.block.id)
  }
}

spec fn bare(placed: PlacedStrip) -> PlacedStrip { PlacedStrip { ..placed, has_heading: false } }

// How high the activity's strips are between them, without any heading.
fn height_of(activity: Id, printed: [PlacedStrip]) -> Int {
  claim result
    == printed.filter(placed => placed.activity.id == activity).sum(placed => placed.strip.height())

  printed.sum(placed => if placed.activity.id == activity { placed.strip.height() } else { 0 })
}

// Whether the page has to end where it does, before the strip `next`. Between activities, that's if
// the next one wouldn't fit whole. Inside one, that's if it has filled the page by itself.
pub spec fn must_end(page: [PlacedStrip], next: PlacedStrip, printed: [PlacedStrip]) -> Bool {
  left = page_height - page.sum(placed => placed.height())
  if next.is_continued {
    page.all(placed => placed.activity == next.activity) and next.strip.height() > left
  } else {
    heading = if page.last()?.block.id == next.block.id { 0 } else { heading_height }
    heading + height_of(next.activity.id, printed) > left
  }
}

// Whether the activity's strips and one heading are too high for any page.
pub spec fn is_too_high(activity: Id, printed: [PlacedStrip]) -> Bool {
  heading_height + height_of(activity, printed) > page_height
}

// The boxes on the activity's strips, with the room that each needs.
pub spec fn needs_of(activity: Id, printed: [PlacedStrip]) -> [Need] {
  needs_in(printed.filter(placed => placed.activity.id == activity).map(placed => placed.strip))
}

// Whether no other way of breaking the activity's boxes between their bands would be lower.
pub spec fn is_lowest(activity: Id, printed: [PlacedStrip]) -> Bool {
  own = printed.filter(placed => placed.activity.id == activity)
  takes_at_least(needs_of(activity, printed), own.sum(placed => placed.strip.height()))
}

// An activity's first strip stays on a page only if there's room for its others too. So one that's
// higher than any page starts at the top of one, and then runs on.
fn paginate(all: [PlacedStrip]) -> List<List<PlacedStrip>> {
  proved require is_in_runs(all)
  claim every at in 1..result.size { must_end(result[at - 1], result[at][0], all) }
  claim every page in result {
    if page[0].is_continued { is_too_high(page[0].activity.id, all) }
  }

  claim every page in result { page.sum(placed => placed.height()) <= page_height }
  claim result.flat_map(page => page.map(placed => placed.strip)) == all.map(placed => placed.strip)
  claim result.flat_map(page => page).map(bare) == all.map(bare)
  claim every page in result { not page.is_empty() and is_headed(page) }

  var done = List<List<PlacedStrip>>(), page = List<PlacedStrip>()
  for at, placed in all {
    invariant page.is_empty() == (at == 0) and page.size <= at and (at > 0 or done.is_empty())
    invariant at == 0 or bare(page[page.size - 1]) == bare(all[at - 1])
    invariant every it in done { not it.is_empty() and is_headed(it) }
    invariant every it in done { it.sum(one => one.height()) <= page_height }
    invariant is_headed(page) and page.sum(one => one.height()) <= page_height
    invariant done.flat_map(it => it).map(bare) + page.map(bare) == all[..at].map(bare)
    invariant done.flat_map(it => it.map(one => one.strip)) + page.map(one => one.strip)
      == all[..at].map(one => one.strip)
    invariant every n in 1..done.size { must_end(done[n - 1], done[n][0], all) }
    invariant done.is_empty() or must_end(done[done.size - 1], page[0], all)
    invariant every it in done {
      if it[0].is_continued { is_too_high(it[0].activity.id, all) }
    }

    invariant at == 0 or not page[0].is_continued or is_too_high(page[0].activity.id, all)
    invariant at == 0 or is_under_way(page, all, at)

    proof heights_around(all, at)
    next = PlacedStrip { ..placed, has_heading: page.last()?.block.id != placed.block.id }
    below = if placed.is_continued { 0 } else { height_of(placed.activity.id, all[at + 1..]) }
    if page.is_empty() or page.sum(it => it.height()) + next.height() + below <= page_height {
      page.push(next)
    } else {
      done.push(replace(edit page, [PlacedStrip { ..placed, has_heading: true }]))
    }
  }

  if not page.is_empty() { done.push(page) }
  done
}

pub fn pages(plan: Plan, boxes: [TallyBox]) -> List<List<PlacedStrip>> {
  claim never panics
  claim prints_each(plan, boxes, result.flat_map(page => page))
  claim every page in result {
    every placed in page { is_true_to(plan, placed) }
  }

  claim every page in result { not page.is_empty() and is_headed(page) }
  claim every page in result { page.sum(placed => placed.height()) <= page_height }

  spec printed = result.flat_map(page => page)
  claim has_whole_bands(printed)
  claim is_in_runs(printed)
  claim every placed in printed { is_lowest(placed.activity.id, printed) }
  claim every at in 1..result.size { must_end(result[at - 1], result[at][0], printed) }

  // A worker has to turn over to find the rest of a row only if no page could hold it.
  claim every page in result {
    if page[0].is_continued { is_too_high(page[0].activity.id, printed) }
  }

  // Nor could a page have held it if it were broken between its bands in any other way.
  claim every page in result {
    if page[0].is_continued {
      takes_at_least(needs_of(page[0].activity.id, printed), page_height - heading_height + 1)
    }
  }

  all = place_strips(plan, boxes)
  laid_out = paginate(all)
  proof headings_aside(plan, boxes, all, laid_out.flat_map(page => page))
  prove every page in laid_out {
    every placed in page { laid_out.flat_map(it => it).has(placed) }
  }

  laid_out
}

// The rules hold of the paper that the worker has. Whatever she does has one printed box, and each
// name in the guide is on just one printed box, which is the one that the sum means.
pub proof fn paper_keeps_the_rules(plan: Plan) {
  require tally.tally(plan) returns _, pages(plan, tally.tally(plan).boxes) returns _

  spec worked_out = tally.tally(plan)
  spec printed = boxes_on(pages(plan, worked_out.boxes).flat_map(page => page))
  claim is_permutation(printed, worked_out.boxes)
  claim has_one_box_each(plan, printed)
  claim printed.all_distinct(box => box.name)
  claim every line in worked_out.lines {
    if line.answer is :sum(parts) { parts.all(box => printed.has(box)) }
  }
}

// A short code that's printed on both the sheet and the guide. It changes when a box's name comes
// to mean something else, so that nobody adds up last month's sheet by this month's guide.
pub fn edition(laid_out: [List<PlacedStrip>]) -> Text {
  meanings = laid_out
    .flat_map(page => page)
    .flat_map(placed => placed.strip.slots.map(slot => meaning(placed, slot.need.box)))
  (Int(crc.crc32(0, meanings.join("\n"))) % 1_000_000).zero_pad(6)
}

fn meaning(placed: PlacedStrip, box: TallyBox) -> Text {
  "{box.name}\t{placed.block.name}\t{placed.block.kind.name}\t{placed.activity.name}\t{wording.group_label(box.group)}"
}
