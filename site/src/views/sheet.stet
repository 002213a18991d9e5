// The tally sheet, as it's printed. Its measurements have to agree with those in the rules' modules
// strips, placing and paper.
import ../rehearsal
import ../rules/lettering
import ../rules/placing { PlacedStrip }
import ../rules/plan { Block }
import ../rules/strips { Slot, square_side }
import ../rules/wording
import ../spotlight
import ../workbench
import ./blanks { Blank, WhereAndWhen }
import ./strokes

pub view Sheet() {
  for at, page in workbench.pages key at {
    <article class="paper sheet" aria-label="Tally sheet, page {at + 1}">
      <Masthead has_visits={page.any(placed => placed.block.kind == :visits)}/>
      for line, placed in page key line {
        if placed.has_heading { <BlockHeading block={placed.block}/> }
        <PrintedStrip placed={placed}/>
      }
      <footer>
        <span>"Write no one’s name on this sheet."</span>
        if workbench.pages.get(at + 1) is some(next) and next[0].is_continued {
          <b>"The last row continues on page {at + 2}."</b>
        }
        <span>"Edition {workbench.edition} · Page {at + 1} of {workbench.pages.size}"</span>
      </footer>
    </article>
  }
}

view Masthead(has_visits: Bool) {
  <header>
    <h2 class.long={workbench.plan.title.char_count() > 45}>{workbench.plan.title}</h2>
    <WhereAndWhen/>
    <p>
      "Make one mark for each activity, in one box of its row, with five marks to a square. "
      if has_visits {
        <b>"A visit for two activities gets a mark in each row. "</b>
      }
      "“1–4 years” lasts until the fifth birthday. "
      "At the end of the month, write each box’s count beside its name."
    </p>
  </header>
}

view BlockHeading(block: Block) {
  <div class="block-heading">
    <h3 class.long={block.name.char_count() > 33}>{block.name}</h3>
    <span>"One mark for each {block.kind.one}"</span>
  </div>
}

view PrintedStrip(placed: PlacedStrip) {
  live name = lettering.fit(placed.activity.name)

  <div class="strip" style.--height={placed.strip.height()}>
    <h4 class.long={@name.is_small}>
      <span>
        for at, piece in @name.pieces key at {
          if at > 0 { <wbr/> }
          {piece}
        }
      </span>
      if placed.is_continued { " " <small>"continued"</small> }
    </h4>
    for slot in placed.strip.slots key slot.need.box.name {
      <PrintedBox slot={slot} lines={placed.strip.lines}/>
    }
  </div>
}

view PrintedBox(slot: Slot, lines: Int) {
  live box = slot.need.box
  live count = rehearsal.written([@box])

  <div class="box" class.lit={spotlight.is_lit(@box)} style.--columns={slot.columns}>
    <div class="who">
      <b>{wording.ages_label(@box.group.ages)}</b>
      if @box.group.sexes != :everyone { <span>{wording.sexes_label(@box.group.sexes)}</span> }
    </div>
    <svg viewBox="0 0 {slot.columns * square_side} {lines * square_side}" aria-hidden="true">
      <path class="grid" d={strokes.grid(slot.columns, lines)}/>
      if @count is some(count) {
        <path class="marks" d={strokes.marks(count, slot.columns, lines)}/>
      }
    </svg>
    <div class="foot"><b class="name">{@box.name}</b><Blank class="count" number={@count}/></div>
  </div>
}
