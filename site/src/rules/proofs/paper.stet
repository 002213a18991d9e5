// The steps toward the claims of `paginate` on where a page ends, and toward those of `pages` that
// breaking the strips into pages, and giving them headings, spoils nothing that was true of them.
part of paper

spec fn bare(placed: PlacedStrip) -> PlacedStrip { PlacedStrip { ..placed, has_heading: false } }

// Whether the pages that are done, and the one that's being filled, have just the first `at`
// strips.
spec fn has_taken(
  done: [List<PlacedStrip>],
  page: [PlacedStrip],
  all: [PlacedStrip],
  at: Int,
) -> Bool {
  page.is_empty() == (at == 0)
    and page.size <= at
    and (at > 0 or done.is_empty())
    and (at == 0 or bare(page[page.size - 1]) == bare(all[at - 1]))
    and done.flat_map(it => it).map(bare) + page.map(bare) == all[..at].map(bare)
}

// All that `paginate` claims of a page by itself.
spec fn is_sound(page: [PlacedStrip], all: [PlacedStrip]) -> Bool {
  not page.is_empty()
    and is_headed(page)
    and page.sum(placed => placed.height()) <= page_height
    and (not page[0].is_continued or is_too_high(page[0].activity.id, all))
}

// Whether each page that's done had to end where it does.
spec fn had_to_end(done: [List<PlacedStrip>], page: [PlacedStrip], all: [PlacedStrip]) -> Bool {
  (done.is_empty() or must_end(done[done.size - 1], page[0], all))
    and every n in 1..done.size { must_end(done[n - 1], done[n][0], all) }
}

// The activity that ends the page either has room for the rest of its strips, or has the page to
// itself.
spec fn is_under_way(page: [PlacedStrip], all: [PlacedStrip], at: Int) -> Bool {
  activity = all[at - 1].activity
  used = page.sum(placed => placed.height())
  used + height_of(activity.id, all[at..]) <= page_height
    or (page.all(placed => placed.activity == activity)
      and used <= heading_height + height_of(activity.id, all[..at]))
}

proof fn heights_around(all: [PlacedStrip], at: Int) {
  require 0 <= at < all.size, is_in_runs(all)

  spec id = all[at].activity.id
  spec own = all[at].strip.height()
  claim height_of(id, all[at..]) == own + height_of(id, all[at + 1..])
  claim height_of(id, all[..at + 1]) == height_of(id, all[..at]) + own
  claim height_of(id, all) == height_of(id, all[..at]) + height_of(id, all[at..])
  claim height_of(id, all[at + 1..]) >= 0 and height_of(id, all[..at]) >= 0
  claim all[at].is_continued or height_of(id, all[..at]) == 0
}

// What's true of the strips is still true once they've been given their headings.
proof fn headings_aside(plan: Plan, boxes: [TallyBox], all: [PlacedStrip], printed: [PlacedStrip]) {
  require printed.map(bare) == all.map(bare)
  require prints_each(plan, boxes, all), has_whole_bands(all), is_in_runs(all)
  require every placed in all {
    is_true_to(plan, placed) and is_lowest(placed.activity.id, all)
  }

  claim prints_each(plan, boxes, printed) and has_whole_bands(printed) and is_in_runs(printed)
  claim every placed in printed { is_true_to(plan, placed) }
  claim every activity: Id { height_of(activity, printed) == height_of(activity, all) }
  claim every placed in printed { is_lowest(placed.activity.id, printed) }

  prove every at, placed in printed { bare(placed) == bare(all[at]) }
  prove printed.map(placed => placed.strip) == all.map(placed => placed.strip)

  same_strips(all, printed)
  prove every activity: Id { needs_of(activity, printed) == needs_of(activity, all) } by {
    same_needs(activity, printed, all)
  }

  prove every activity: Id { height_of(activity, printed) == height_of(activity, all) } by {
    prove height_of(activity, printed)
      == printed.map(bare)
        .sum(placed => if placed.activity.id == activity { placed.strip.height() } else { 0 })
  }

  prove every at, placed in printed { is_lowest(placed.activity.id, printed) } by {
    prove is_lowest(all[at].activity.id, all)
    prove height_of(placed.activity.id, printed) == height_of(placed.activity.id, all)
    prove needs_of(placed.activity.id, printed) == needs_of(placed.activity.id, all)
  }
}

proof fn same_strips(one: [PlacedStrip], other: [PlacedStrip]) {
  require one.map(placed => placed.strip) == other.map(placed => placed.strip)
  claim boxes_on(one) == boxes_on(other)

  if one.size > 0 { same_strips(one[..one.size - 1], other[..other.size - 1]) }
}

proof fn same_needs(activity: Id, one: [PlacedStrip], other: [PlacedStrip]) {
  require one.map(bare) == other.map(bare)
  claim needs_of(activity, one) == needs_of(activity, other)

  if one.size > 0 {
    same_needs(activity, one[..one.size - 1], other[..other.size - 1])
  }
}
