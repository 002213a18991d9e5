// Makes the strips of every row, from the top of the sheet to its bottom.
import ./box_needs { is_enough, need_of }
import ./plan { Activity, Block, Id, Plan }
import ./strips { Need, Strip, keeps_bands_whole, needs_in, takes_at_least }
import ./tally { TallyBox }

part proofs/placing

// A block's heading is this many millimetres high.
pub const heading_height = 10

// A strip in its place on the sheet. An activity's row takes one or more of them, and all but the
// first are continued. It has its block's heading above it if it starts a block or a page.
pub data PlacedStrip {
  block: Block,
  activity: Activity,
  strip: Strip,
  is_continued: Bool,
  has_heading: Bool = false,
}

pub fn PlacedStrip.height(self) -> Int {
  @strip.height() + if @has_heading { heading_height } else { 0 }
}

pub fn place_strips(plan: Plan, boxes: [TallyBox]) -> List<PlacedStrip> {
  claim prints_each(plan, boxes, result)
  claim every placed in result { is_true_to(plan, placed) }
  claim has_whole_bands(result)
  claim is_in_runs(result)
  claim every placed in result { is_lowest(placed.activity.id, result) }

  listed = tally.rows(plan)
  var all = List<PlacedStrip>()
  for at, activity in listed {
    invariant every box: TallyBox {
      boxes_on(all).count_of(box)
        == if listed[..at].count(it => it.id == box.activity) == 0 {
          0
        } else {
          boxes.count_of(box)
        }
    }

    invariant every placed in all {
      is_true_to(plan, placed) and not placed.strip.slots.is_empty()
    }

    invariant every placed in all { listed[..at].count(it => it.id == placed.activity.id) > 0 }
    invariant has_whole_bands(all)
    invariant every placed in all { is_lowest(placed.activity.id, all) }

    more = strips_of(plan, activity, boxes)
    prove listed[..at].count(it => it.id == activity.id) == 0
    proof strips.stay_whole(all.map(placed => placed.strip), more.map(placed => placed.strip))
    proof stay_lowest(all, more, activity.id)
    all.append(more)
  }

  all
}

fn strips_of(plan: Plan, activity: Activity, boxes: [TallyBox]) -> List<PlacedStrip> {
  proved require plan.activities.has(activity)
  claim boxes_on(result) == boxes.filter(box => box.activity == activity.id)
  claim every placed in result { is_true_to(plan, placed) }
  claim every at, placed in result {
    placed.activity == activity
      and placed.is_continued == (at > 0)
      and not placed.strip.slots.is_empty()
  }

  claim has_whole_bands(result)
  claim is_lowest(activity.id, result)

  block = plan.block_of(activity.id) else panic("every row is in a block")
  needs = boxes.filter(box => box.activity == activity.id).map(box => need_of(plan, activity, box))
  laid_out = strips.lay_out(needs)

  prove every strip in laid_out {
    every slot in strip.slots { needs.has(slot.need) }
  }

  var printed = List<PlacedStrip>()
  for at, strip in laid_out {
    invariant boxes_on(printed)
      == laid_out[..at].flat_map(it => it.slots.map(slot => slot.need)).map(need => need.box)
    invariant printed.map(placed => placed.strip) == laid_out[..at]

    printed.push(PlacedStrip { block, activity, strip, is_continued: at > 0 })
  }

  printed
}

// The rest of this file defines the words that the claims use.

// The boxes that these strips print, in order.
pub spec fn boxes_on(printed: [PlacedStrip]) -> [TallyBox] {
  printed.flat_map(placed => placed.strip.slots.map(slot => slot.need.box))
}

// Whether each of the boxes is printed once if its activity is on the sheet, and nothing else is.
pub spec fn prints_each(plan: Plan, boxes: [TallyBox], printed: [PlacedStrip]) -> Bool {
  every box: TallyBox {
    boxes_on(printed).count_of(box)
      == if plan.block_of(box.activity) is none { 0 } else { boxes.count_of(box) }
  }
}

// Whether the strip names its boxes' own activity and block, and has room for their marks.
pub spec fn is_true_to(plan: Plan, placed: PlacedStrip) -> Bool {
  plan.activities.has(placed.activity)
    and plan.block_of(placed.activity.id) == placed.block
    and every slot in placed.strip.slots {
      slot.need.box.activity == placed.activity.id
        and is_enough(plan, placed.activity, slot.need)
        and slot.columns * placed.strip.lines >= slot.need.squares
    }
}

// Whether a strip ends between two boxes of one band only if no strip could hold that band.
pub spec fn has_whole_bands(printed: [PlacedStrip]) -> Bool {
  laid_out = printed.map(placed => placed.strip)
  keeps_bands_whole(needs_in(laid_out), laid_out)
}

// Whether an activity's strips follow each other, and all but its first are continued.
pub spec fn is_in_runs(printed: [PlacedStrip]) -> Bool {
  every at, placed in printed {
    if placed.is_continued {
      at > 0
        and printed[at - 1].activity == placed.activity
        and printed[at - 1].block == placed.block
    } else {
      printed[..at].all(earlier => earlier.activity.id != placed.activity.id)
    }
  }
}

// The boxes on the activity's strips, with the room that each needs.
pub spec fn needs_of(activity: Id, printed: [PlacedStrip]) -> [Need] {
  needs_in(printed.filter(placed => placed.activity.id == activity).map(placed => placed.strip))
}

// Whether no other way of breaking the activity's boxes between their bands would be lower.
pub spec fn is_lowest(activity: Id, printed: [PlacedStrip]) -> Bool {
  own = printed.filter(placed => placed.activity.id == activity)
  takes_at_least(needs_of(activity, printed), own.sum(placed => placed.strip.height()))
}
