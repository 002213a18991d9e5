// Breaks the sheet's strips into A4 pages.
import ./placing {
  PlacedStrip, boxes_on, has_whole_bands, heading_height, is_in_runs, is_lowest, is_true_to,
  needs_of, place_strips, prints_each,
}
import ./plan { Id, Plan }
import ./strips { takes_at_least }
import ./tally { TallyBox, has_one_box_each }

part proofs/paper

// The millimetres that are left between a page's header and its footer.
pub const page_height = 240

// A band is parted if it's too large for the highest strip, so no page may have room for a higher.
claim heading_height + strips.labels_height + (strips.most_lines + 1) * strips.square_side
  > page_height

pub fn pages(plan: Plan, boxes: [TallyBox]) -> List<List<PlacedStrip>> {
  claim never panics
  claim prints_each(plan, boxes, result.flat_map(page => page))
  claim every page in result {
    every placed in page { is_true_to(plan, placed) }
  }

  claim every page in result { not page.is_empty() and is_headed(page) }
  claim every page in result { page.sum(placed => placed.height()) <= page_height }

  spec printed = result.flat_map(page => page)
  claim has_whole_bands(printed)
  claim is_in_runs(printed)
  claim every placed in printed { is_lowest(placed.activity.id, printed) }
  claim every at in 1..result.size { must_end(result[at - 1], result[at][0], printed) }

  // A worker has to turn over to find the rest of a row only if no page could hold it.
  claim every page in result {
    if page[0].is_continued { is_too_high(page[0].activity.id, printed) }
  }

  // Nor could a page have held it if it were broken between its bands in any other way.
  claim every page in result {
    if page[0].is_continued {
      takes_at_least(needs_of(page[0].activity.id, printed), page_height - heading_height + 1)
    }
  }

  all = place_strips(plan, boxes)
  laid_out = paginate(all)
  proof headings_aside(plan, boxes, all, laid_out.flat_map(page => page))
  prove every page in laid_out {
    every placed in page { laid_out.flat_map(it => it).has(placed) }
  }

  laid_out
}

// An activity's first strip stays on a page only if there's room for its others too. So one that's
// higher than any page starts at the top of one, and then runs on.
fn paginate(all: [PlacedStrip]) -> List<List<PlacedStrip>> {
  proved require is_in_runs(all)
  claim every at in 1..result.size { must_end(result[at - 1], result[at][0], all) }
  claim every page in result {
    if page[0].is_continued { is_too_high(page[0].activity.id, all) }
  }

  claim every page in result { page.sum(placed => placed.height()) <= page_height }
  claim result.flat_map(page => page).map(bare) == all.map(bare)
  claim every page in result { not page.is_empty() and is_headed(page) }

  var done = List<List<PlacedStrip>>(), page = List<PlacedStrip>()
  for at, placed in all {
    invariant has_taken(done, page, all, at)
    invariant done.all(it => is_sound(it, all)) and (at == 0 or is_sound(page, all))
    invariant had_to_end(done, page, all)
    invariant at == 0 or is_under_way(page, all, at)

    proof heights_around(all, at)
    next = PlacedStrip { ..placed, has_heading: page.last()?.block.id != placed.block.id }
    below = if placed.is_continued { 0 } else { height_of(placed.activity.id, all[at + 1..]) }
    if page.is_empty() or page.sum(it => it.height()) + next.height() + below <= page_height {
      page.push(next)
    } else {
      done.push(replace(edit page, [PlacedStrip { ..placed, has_heading: true }]))
    }
  }

  if not page.is_empty() { done.push(page) }
  done
}

// How high the activity's strips are between them, without any heading.
fn height_of(activity: Id, printed: [PlacedStrip]) -> Int {
  claim result
    == printed.filter(placed => placed.activity.id == activity).sum(placed => placed.strip.height())

  printed.sum(placed => if placed.activity.id == activity { placed.strip.height() } else { 0 })
}

// The rules hold of the paper that the worker has. Whatever she does has one printed box, and each
// name in the guide is on just one printed box, which is the one that the sum means.
pub proof fn paper_keeps_the_rules(plan: Plan) {
  require tally.tally(plan) returns _, pages(plan, tally.tally(plan).boxes) returns _

  spec worked_out = tally.tally(plan)
  spec printed = boxes_on(pages(plan, worked_out.boxes).flat_map(page => page))
  claim is_permutation(printed, worked_out.boxes)
  claim has_one_box_each(plan, printed)
  claim printed.all_distinct(box => box.name)
  claim every line in worked_out.lines {
    if line.answer is :sum(parts) { parts.all(box => printed.has(box)) }
  }

  claim every grid in worked_out.grids {
    every line in grid.lines() {
      if line.answer is :sum(parts) { parts.all(box => printed.has(box)) }
    }
  }
}

// The rest of this file defines the words that the claims use.

// Whether the nearest heading above each strip is its own block's, on the same page.
pub spec fn is_headed(page: [PlacedStrip]) -> Bool {
  every at, placed in page {
    placed.has_heading == (at == 0 or page[at - 1].block.id != placed.block.id)
  }
}

// Whether the page has to end where it does, before the strip `next`. Between activities, that's if
// the next one wouldn't fit whole. Inside one, that's if it has filled the page by itself.
pub spec fn must_end(page: [PlacedStrip], next: PlacedStrip, printed: [PlacedStrip]) -> Bool {
  left = page_height - page.sum(placed => placed.height())
  if next.is_continued {
    page.all(placed => placed.activity == next.activity) and next.strip.height() > left
  } else {
    heading = if page.last()?.block.id == next.block.id { 0 } else { heading_height }
    heading + height_of(next.activity.id, printed) > left
  }
}

// Whether the activity's strips and one heading are too high for any page.
pub spec fn is_too_high(activity: Id, printed: [PlacedStrip]) -> Bool {
  heading_height + height_of(activity, printed) > page_height
}
