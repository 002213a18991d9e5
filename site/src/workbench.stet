// The plan that's being worked on, and all that follows from it.
import storage
import ./rules/example { example }
import ./rules/paper
import ./rules/plan { Id }
import ./rules/tally { Line }

live saved = storage.slot("plan", example)

pub live plan = @saved.value
pub live worked_out = tally.tally(@plan)
pub live pages = paper.pages(@plan, @worked_out.boxes)
pub live edition = paper.edition(@plan, @worked_out.boxes)

pub fn lines_for(office: Id) -> List<Line> {
  @worked_out.lines.filter(line => line.total.office == office)
}
