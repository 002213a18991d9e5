// The total that's being pointed at, whose boxes are lit up on the sheet.
import ./rules/plan { Id }
import ./rules/tally { TallyBox }
import ./workbench

pub var total: Id? = none

live boxes: List<TallyBox> = match workbench.worked_out.lines.first_where(
  line => line.total.id == @total
)?.answer {
  some(:sum(parts)) => parts
  else => []
}

pub fn point_at(id: Id?) { @total = id }

pub fn is_lit(box: TallyBox) -> Bool { @boxes.has(box) }
