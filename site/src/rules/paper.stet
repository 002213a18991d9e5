// Puts the rows of boxes on A4 pages.
import crc
import ./plan { Activity, Block, Plan }
import ./sizing
import ./strips { Need, Strip }
import ./tally { TallyBox }
import ./wording

// These are in millimetres. The page's height is what's left between its header and its footer.
pub const page_height = 240
pub const heading_height = 10

// A strip of an activity's boxes. It has its block's heading above it if it starts a block or a
// page.
pub data Row { block: Block, activity: Activity, strip: Strip, has_heading: Bool = false }

fn Row.height(self) -> Int {
  @strip.height() + if @has_heading { heading_height } else { 0 }
}

fn need_of(plan: Plan, activity: Activity, box: TallyBox) -> Need {
  expected = sizing.expected_marks(activity.workload, box.group)
  Need {
    box,
    expected,
    cells: sizing.cells_for(expected, plan.spare_room),
    least_columns: if wording.ages_label(box.group.ages).char_count() > 14 { 4 } else { 3 },
  }
}

pub fn rows(plan: Plan, boxes: [TallyBox]) -> List<Row> {
  tally.rows(plan).flat_map(activity => {
    block = plan.block_of(activity.id) else panic("every row is in a block")
    needs =
      boxes.filter(box => box.activity == activity.id).map(box => need_of(plan, activity, box))
    strips.lay_out(needs).map(strip => Row { block, activity, strip })
  })
}

fn paginate(all: [Row]) -> List<List<Row>> {
  claim every page in result { page.sum(row => row.height()) <= page_height }
  claim result.flat_map(page => page.map(row => row.strip)) == all.map(row => row.strip)

  var done = List<List<Row>>(), page = List<Row>()
  for row in all {
    next = Row { ..row, has_heading: page.last()?.block.id != row.block.id }
    if page.sum(it => it.height()) + next.height() <= page_height {
      page.push(next)
    } else {
      done.push(replace(edit page, [Row { ..row, has_heading: true }]))
    }
  }

  if not page.is_empty() { done.push(page) }
  done
}

pub fn pages(plan: Plan, boxes: [TallyBox]) -> List<List<Row>> { paginate(rows(plan, boxes)) }

// A short code that's printed on both the sheet and the guide. It changes when a box's name comes
// to mean something else, so that nobody adds up last month's sheet by this month's guide.
pub fn edition(plan: Plan, boxes: [TallyBox]) -> Text {
  meanings = boxes.map(
    box => "{box.name} {plan.activity(box.activity)?.name else ""} {wording.group_label(box.group)}"
  )
  (Int(crc.crc32(0, meanings.join("\n"))) % 1_000_000).zero_pad(6)
}
