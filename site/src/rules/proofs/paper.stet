// The steps toward the claims of `paginate` and `pages` on where a page ends.
part of paper

// The activity that ends the page either has room for the rest of its strips, or has the page to
// itself.
spec fn is_under_way(page: [Row], all: [Row], at: Int) -> Bool {
  activity = all[at - 1].activity
  used = page.sum(row => row.height())
  used + height_of(activity.id, all[at..]) <= page_height
    or (page.all(row => row.activity == activity)
      and used <= heading_height + height_of(activity.id, all[..at]))
}

proof fn heights_around(all: [Row], at: Int) {
  require 0 <= at < all.size, is_in_runs(all)

  spec id = all[at].activity.id
  spec own = all[at].strip.height()
  claim height_of(id, all[at..]) == own + height_of(id, all[at + 1..])
  claim height_of(id, all[..at + 1]) == height_of(id, all[..at]) + own
  claim height_of(id, all) == height_of(id, all[..at]) + height_of(id, all[at..])
  claim height_of(id, all[at + 1..]) >= 0 and height_of(id, all[..at]) >= 0
  claim all[at].is_continued or height_of(id, all[..at]) == 0
}

// What's true of the rows is still true once they've been given their headings.
proof fn headings_aside(plan: Plan, boxes: [TallyBox], all: [Row], printed: [Row]) {
  require printed.map(bare) == all.map(bare)
  require prints_each(plan, boxes, all), has_whole_bands(all), is_in_runs(all)
  require every row in all { is_true_to(plan, row) }
  claim prints_each(plan, boxes, printed) and has_whole_bands(printed) and is_in_runs(printed)
  claim every row in printed { is_true_to(plan, row) }
  claim every activity: Id { height_of(activity, printed) == height_of(activity, all) }

  prove every at, row in printed { bare(row) == bare(all[at]) }
  prove printed.map(row => row.strip) == all.map(row => row.strip)

  same_strips(all, printed)
  prove every activity: Id { height_of(activity, printed) == height_of(activity, all) } by {
    prove height_of(activity, printed)
      == printed.map(bare)
        .sum(row => if row.activity.id == activity { row.strip.height() } else { 0 })
  }
}

proof fn same_strips(one: [Row], other: [Row]) {
  require one.map(row => row.strip) == other.map(row => row.strip)
  claim boxes_on(one) == boxes_on(other)

  if one.size > 0 { same_strips(one[..one.size - 1], other[..other.size - 1]) }
}
