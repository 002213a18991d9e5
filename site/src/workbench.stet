// The plan that's being worked on, and all that follows from it.
import storage
import ./rules/example { example }
import ./rules/paper
import ./rules/tally

live saved = storage.slot("plan", example)

pub live plan = @saved.value
pub live worked_out = tally.tally(@plan)
pub live pages = paper.pages(@plan, @worked_out.boxes)
pub live edition = paper.edition(@plan, @worked_out.boxes)
