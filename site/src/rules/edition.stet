// The number that's printed on both the sheet and the guide. It changes when a box's name comes to
// mean something else, so that nobody adds up last month's sheet by this month's guide.
import crc
import ./placing { PlacedStrip }
import ./tally { TallyBox }
import ./wording

pub fn number(pages: [List<PlacedStrip>]) -> Text {
  meanings = pages
    .flat_map(page => page)
    .flat_map(placed => placed.strip.slots.map(slot => meaning(placed, slot.need.box)))
  (Int(crc.crc32(0, meanings.join("\n"))) % 1_000_000).zero_pad(6)
}

fn meaning(placed: PlacedStrip, box: TallyBox) -> Text {
  "{box.name}\t{placed.block.name}\t{placed.block.kind.name}\t{placed.activity.name}\t{wording.group_label(box.group)}"
}
