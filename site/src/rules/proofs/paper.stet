// The steps toward the claims of `paginate` and `pages` on where a page ends.
part of paper

// The activity that ends the page either has room for the rest of its strips, or has the page to
// itself.
spec fn is_under_way(page: [Row], all: [Row], at: Int) -> Bool {
  activity = all[at - 1].activity
  used = page.sum(row => row.height())
  used + height_of(activity.id, all[at..]) <= page_height
    or (page.all(row => row.activity == activity)
      and used <= heading_height + height_of(activity.id, all[..at]))
}

proof fn heights_around(all: [Row], at: Int) {
  require 0 <= at < all.size, is_in_runs(all)

  spec id = all[at].activity.id
  spec own = all[at].strip.height()
  claim height_of(id, all[at..]) == own + height_of(id, all[at + 1..])
  claim height_of(id, all[..at + 1]) == height_of(id, all[..at]) + own
  claim height_of(id, all) == height_of(id, all[..at]) + height_of(id, all[at..])
  claim height_of(id, all[at + 1..]) >= 0 and height_of(id, all[..at]) >= 0
  claim all[at].is_continued or height_of(id, all[..at]) == 0
}

// What's true of the rows is still true once they've been given their headings.
proof fn headings_aside(plan: Plan, boxes: [TallyBox], all: [Row], printed: [Row]) {
  require printed.map(bare) == all.map(bare)
  require prints_each(plan, boxes, all), has_whole_bands(all), is_in_runs(all)
  require every row in all { is_true_to(plan, row) and is_lowest(row.activity.id, all) }
  claim prints_each(plan, boxes, printed) and has_whole_bands(printed) and is_in_runs(printed)
  claim every row in printed { is_true_to(plan, row) }
  claim every activity: Id { height_of(activity, printed) == height_of(activity, all) }
  claim every row in printed { is_lowest(row.activity.id, printed) }

  prove every at, row in printed { bare(row) == bare(all[at]) }
  prove printed.map(row => row.strip) == all.map(row => row.strip)

  same_strips(all, printed)
  prove every activity: Id { needs_of(activity, printed) == needs_of(activity, all) } by {
    same_needs(activity, printed, all)
  }

  prove every activity: Id { height_of(activity, printed) == height_of(activity, all) } by {
    prove height_of(activity, printed)
      == printed.map(bare)
        .sum(row => if row.activity.id == activity { row.strip.height() } else { 0 })
  }

  prove every at, row in printed { is_lowest(row.activity.id, printed) } by {
    prove is_lowest(all[at].activity.id, all)
    prove height_of(row.activity.id, printed) == height_of(row.activity.id, all)
    prove needs_of(row.activity.id, printed) == needs_of(row.activity.id, all)
  }
}

proof fn same_strips(one: [Row], other: [Row]) {
  require one.map(row => row.strip) == other.map(row => row.strip)
  claim boxes_on(one) == boxes_on(other)

  if one.size > 0 { same_strips(one[..one.size - 1], other[..other.size - 1]) }
}

proof fn same_needs(activity: Id, one: [Row], other: [Row]) {
  require one.map(bare) == other.map(bare)
  claim needs_of(activity, one) == needs_of(activity, other)

  if one.size > 0 {
    same_needs(activity, one[..one.size - 1], other[..other.size - 1])
  }
}

// Rows stay as low as they can be when one activity's strips are put after those of others.
proof fn stay_lowest(earlier: [Row], later: [Row], activity: Id) {
  require every row in earlier {
    row.activity.id != activity and is_lowest(row.activity.id, earlier)
  }

  require later.all(row => row.activity.id == activity), is_lowest(activity, later)
  claim every row in earlier + later { is_lowest(row.activity.id, earlier + later) }

  prove (earlier + later).filter(row => row.activity.id == activity)
    == later.filter(row => row.activity.id == activity)
  prove every one in earlier {
    (earlier + later).filter(row => row.activity.id == one.activity.id)
      == earlier.filter(row => row.activity.id == one.activity.id)
  }
}
