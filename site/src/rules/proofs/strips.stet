// The steps toward the claims of `fit` and `lay_out`, in four parts: which boxes fit on one strip,
// what the search knows as it goes, that bands stay whole, and that no other way is lower.
part of strips

// 1. Which boxes fit on one strip.

spec fn width(needs: [Need], lines: Lines) -> Int { needs.sum(need => need.columns(lines)) }

spec fn fits(needs: [Need]) -> Bool { width(needs, most_lines) <= page_columns }

proof fn higher_is_narrower(needs: [Need], low: Lines, high: Lines) {
  require low <= high
  claim width(needs, high) <= width(needs, low)

  sum_le(needs, need => need.columns(high), need => need.columns(low))
}

proof fn part_fits(needs: [Need], from: Int, to: Int, inner_from: Int, inner_to: Int) {
  require 0 <= from <= inner_from <= inner_to <= to <= needs.size, fits(needs[from..to])
  claim fits(needs[inner_from..inner_to])
}

proof fn no_more_would_fit(needs: [Need], start: Int, end: Int) {
  require 0 <= start <= end <= needs.size
  claim every from in 0..start {
    if fits(needs[from..end]) { fits(needs[start..end]) }
  }
}

// 2. What the search knows as it goes.

spec fn are_best(needs: [Need], best: [Layout]) -> Bool {
  are_fewest(needs, best.map(layout => layout.partings))
    and are_lowest(needs, best)
    and every n, layout in best {
      needs_in(layout.strips) == needs[..n]
        and layout.partings <= n
        and layout.strips.all(strip => not strip.slots.is_empty())
        and keeps_bands_whole(needs, layout.strips)
    }
}

// Whether the layout is `best[start]` and then one strip, which takes it one box past `best`.
spec fn ends_from(needs: [Need], best: [Layout], layout: Layout, start: Int) -> Bool {
  layout.strips.last() is some(last)
    and layout.strips == best[start].strips + [last]
    and last.slots.map(slot => slot.need) == needs[start..best.size]
    and fits(needs[start..best.size])
    and layout.partings == best[start].partings + Int(is_inside_band(needs, start))
}

// Whether the layout is the cheapest of those whose last strip begins at `first` or later.
spec fn is_cheapest(needs: [Need], best: [Layout], layout: Layout, first: Int) -> Bool {
  (any start in first..best.size { ends_from(needs, best, layout, start) })
    and every start in first..best.size {
      is_no_worse(layout, needs, best[start], start, best.size)
        and (not fits(needs[start..best.size])
          or layout.partings <= best[start].partings + Int(is_inside_band(needs, start)))
    }
}

proof fn stay_best(needs: [Need], best: [Layout], next: Layout) {
  require 1 <= best.size <= needs.size, are_best(needs, best), is_cheapest(needs, best, next, 0)
  claim are_best(needs, best + [next])

  spec counts = best.map(layout => layout.partings)
  spec last = next.strips[next.strips.size - 1]
  spec start = best.size - last.slots.size
  prove 0 <= start < best.size and ends_from(needs, best, next, start)
  stays_fewest(needs, counts, start)
  parting_is_needed(needs, counts, start)
  one_more_strip(needs, best[start].strips, last, start, best.size)
}

// 3. Bands stay whole. If a strip started inside a band that fits on one, then starting it at an
//    end
// of that band would part one band fewer, and so would have cost less.

// `counts[n]` is the number of partings in the best layout of the first n boxes. This is how many
// there are once another strip follows that layout.
spec fn partings_from(needs: [Need], counts: [Int], start: Int) -> Int {
  counts[start] + Int(is_inside_band(needs, start))
}

// More boxes never have fewer partings, and no other last strip would have given fewer.
spec fn are_fewest(needs: [Need], counts: [Int]) -> Bool {
  every end in 0..counts.size {
    every start in 0..end {
      counts[start] <= counts[end]
        and (not fits(needs[start..end]) or counts[end] <= partings_from(needs, counts, start))
    }
  }
}

// Whether the next layout has the fewest partings if its last strip starts here.
spec fn is_best_start(needs: [Need], counts: [Int], start: Int) -> Bool {
  0 <= start < counts.size <= needs.size
    and fits(needs[start..counts.size])
    and every other in 0..counts.size {
      not fits(needs[other..counts.size])
        or partings_from(needs, counts, start) <= partings_from(needs, counts, other)
    }
}

proof fn stays_fewest(needs: [Need], counts: [Int], start: Int) {
  require are_fewest(needs, counts), is_best_start(needs, counts, start)
  claim are_fewest(needs, counts + [partings_from(needs, counts, start)])
}

// Where the band that has this box starts, and where the next one does.
spec fn band_start(needs: [Need], at: Int) -> Int {
  require 0 <= at < needs.size
  claim 0 <= result <= at and not is_inside_band(needs, result)
  claim every other in result..=at { needs[other].band() == needs[at].band() }

  if is_inside_band(needs, at) { band_start(needs, at - 1) } else { at }
}

spec fn band_end(needs: [Need], at: Int) -> Int {
  require 0 <= at < needs.size
  claim at < result <= needs.size and not is_inside_band(needs, result)
  claim every other in at..result { needs[other].band() == needs[at].band() }

  if is_inside_band(needs, at + 1) { band_end(needs, at + 1) } else { at + 1 }
}

proof fn band_fits(needs: [Need], from: Int, to: Int, one: Need) {
  require 0 <= from < to <= needs.size, not is_band_too_large(needs, one)
  require every at in from..to { needs[at].band() == one.band() }
  claim fits(needs[from..to])
}

proof fn parting_is_needed(needs: [Need], counts: [Int], start: Int) {
  require are_fewest(needs, counts), is_best_start(needs, counts, start)
  claim if is_inside_band(needs, start) { is_band_too_large(needs, needs[start]) }

  if not is_inside_band(needs, start) or is_band_too_large(needs, needs[start]) { return }
  spec from = band_start(needs, start)
  spec to = band_end(needs, start)
  band_fits(needs, from, to, needs[start])
  if counts.size <= to {
    part_fits(needs, from, to, from, counts.size)

    // The strip could have started with the band.
    prove partings_from(needs, counts, from) < partings_from(needs, counts, start)
  } else {
    part_fits(needs, start, counts.size, to, counts.size)

    // The band could have had a strip to itself, and this one could have started after it.
    prove partings_from(needs, counts, to) < partings_from(needs, counts, start)
  }
}

proof fn one_more_strip(needs: [Need], strips: [Strip], strip: Strip, start: Int, end: Int) {
  require 0 <= start < end <= needs.size, keeps_bands_whole(needs, strips)
  require needs_in(strips) == needs[..start],
    strip.slots.map(slot => slot.need) == needs[start..end]
  require every earlier in strips { not earlier.slots.is_empty() }
  require if is_inside_band(needs, start) { is_band_too_large(needs, needs[start]) }
  claim keeps_bands_whole(needs, strips + [strip])
}

// Bands stay whole when one activity's strips are put after those of others.
pub proof fn stay_whole(earlier: [Strip], later: [Strip]) {
  require keeps_bands_whole(needs_in(earlier), earlier), keeps_bands_whole(needs_in(later), later)
  require if earlier.last() is some(above) and later.first() is some(below) {
    not above.slots.is_empty()
      and not below.slots.is_empty()
      and above.slots[above.slots.size - 1].need.band() != below.slots[0].need.band()
  }

  claim keeps_bands_whole(needs_in(earlier + later), earlier + later)
}

// 4. No other way is lower. Take any other way to break the row. The best layout up to
// each of its breaks is no higher than it is there, since its next strip was one of those tried.

// Whether the layout is as good as `earlier` with any one strip of the boxes from `start` to `end`.
spec fn is_no_worse(layout: Layout, needs: [Need], earlier: Layout, start: Int, end: Int) -> Bool {
  every lines in 1..=most_lines {
    if fits(needs[start..end])
        and width(needs[start..end], lines) <= page_columns
        and not is_inside_band(needs, start) {
      layout.partings < earlier.partings
        or (layout.partings == earlier.partings
          and layout.height() <= earlier.height() + labels_height + lines * square_side)
    }
  }
}

spec fn are_lowest(needs: [Need], best: [Layout]) -> Bool {
  best[0] == Layout {} and every end in 0..best.size {
    best[end].partings >= 0
      and every start in 0..end { is_no_worse(best[end], needs, best[start], start, end) }
  }
}

proof fn last_is_lowest(needs: [Need], best: [Layout]) {
  require best.size == needs.size + 1, are_lowest(needs, best)
  claim takes_at_least(needs, best[needs.size].height())

  prove every way: List<Strip> {
    if breaks_between_bands(needs, way) {
      way.sum(strip => strip.height()) >= best[needs.size].height()
    }
  } by {
    if breaks_between_bands(needs, way) { none_is_lower(needs, best, way, needs.size) }
  }
}

proof fn none_is_lower(needs: [Need], best: [Layout], way: [Strip], end: Int) {
  require 0 <= end <= needs.size, best.size == needs.size + 1, are_lowest(needs, best)
  require breaks_between_bands(needs[..end], way)
  claim best[end].partings == 0 and best[end].height() <= way.sum(strip => strip.height())

  last = way.last() else return
  spec rest = way[..way.size - 1]
  spec start = end - last.slots.size
  prove needs_in(way) == needs_in(rest) + last.slots.map(slot => slot.need)
  none_is_lower(needs, best, rest, start)
  prove not is_inside_band(needs, start)
  strip_fits(last)
}

proof fn strip_fits(strip: Strip) {
  spec needs = strip.slots.map(slot => slot.need)
  claim width(needs, strip.lines) <= page_columns and fits(needs)
}
