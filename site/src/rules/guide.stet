// A short code that tells a corrected guide from the old one. It's in letters so that it isn't
// taken for an edition, and has no vowels so that it spells nothing.
import crc
import ./advice
import ./names { as_printed }
import ./plan { Plan }
import ./tally { Line, Tally }
import ./wording

const consonants = "BCDFGHJKLMNPQRSTVWXZ"
const letters = 5

pub fn code(plan: Plan, worked_out: Tally, edition: Str) -> Text {
  var printed: List<Text> = [edition]
  for office in plan.offices {
    lines = worked_out.lines_for(office.id)
    if lines.is_empty() { continue }
    printed.push(as_printed(office.name))
    for line in lines { printed.push(words_of(plan, line)) }
  }

  var rest = Int(crc.crc32(0, printed.join("\n"))), code = ""
  for _ in 0..letters {
    code.push(consonants[rest % consonants.size])
    rest /= consonants.size
  }

  code
}

// All that the guide prints on a total's line. `as_printed` leaves no tab or new line in a part.
fn words_of(plan: Plan, line: Line) -> Text {
  answer = match line.answer {
    :sum(parts) => advice.sum_text(parts)
    :impossible(obstacles) => advice.reasons(plan, obstacles)
  }

  note = advice.twice_note(plan, line.total) else ""
  parts: List<Text> = [line.total.name, wording.group_label(line.total.group), answer, note]
  parts.map(part => as_printed(part)).join("\t")
}
