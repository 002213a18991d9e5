// The total that's being pointed at, whose boxes are lit up on the sheet.
import ./rules/people { Group }
import ./rules/plan { Id }
import ./rules/tally { TallyBox }
import ./workbench

pub var total: Id? = none

// A table's cells share its id, so this says which of them is meant.
var cell: Group? = none

live boxes: List<TallyBox> = match workbench.worked_out.all_lines()
    .first_where(
      line => line.total.id == @total and (@cell is none or line.total.group == @cell)
    )?.answer {
  some(:sum(parts)) => parts
  else => []
}

pub fn point_at(id: Id?, cell: Group? = none) { (@total, @cell) = (id, cell) }

pub fn is_lit(box: TallyBox) -> Bool { @boxes.has(box) }
