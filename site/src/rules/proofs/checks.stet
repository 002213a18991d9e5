// The steps toward `flags_are_complete` and `table_flags_are_complete`. The flags follow the
// guide's lines one by one, and each line is right.
part of checks

proof fn flags_follow_grids(plan: Plan, boxes: [TallyBox], grids: [Grid]) {
  require every grid in grids { flags_in(grid) returns _ }
  require every grid in grids {
    every line in grid.lines() { is_right(plan, boxes, line) }
  }

  claim grids.filter_map(flags_in).map(flagged => flagged.table)
    == grids
      .map(grid => grid.table)
      .filter(table => table.cells().any(cell => not is_obtainable(plan, cell)))
  claim every flagged in grids.filter_map(flags_in) { is_complete(plan, flagged) }

  last = grids.last() else return
  flags_follow_grids(plan, boxes, grids[..grids.size - 1])
  flags_follow_lines(plan, last.lines())
  prove (flags_in(last) is none) == last.table.cells().all(cell => is_obtainable(plan, cell))
  prove if flags_in(last) is some(flagged) { is_complete(plan, flagged) }
}

proof fn flags_follow_lines(plan: Plan, lines: [Line]) {
  require every line in lines { (line.answer is :sum(_)) == is_obtainable(plan, line.total) }
  claim lines.filter_map(flag_of).map(flag => flag.total)
    == lines.map(line => line.total).filter(total => not is_obtainable(plan, total))

  if lines.size > 0 { flags_follow_lines(plan, lines[..lines.size - 1]) }
}
