// The adding-up guide, as it's printed.
import ../rehearsal
import ../rules/advice
import ../rules/guide { printed_cell }
import ../rules/plan { Office }
import ../rules/tally { Grid, Line, TallyBox }
import ../rules/wording
import ../workbench
import ./blanks { Blank, PracticeNote, WhereAndWhen }

pub view Guide() {
  <article class="paper guide" aria-label="Adding-up guide">
    <header>
      <h2>"Adding-up guide"</h2>
      <WhereAndWhen/>
      <p>
        "For “{workbench.plan.title}”. First check that your sheet says "
        <b>"Edition {workbench.edition}"</b>
        " at its foot. "
        <b>"Guide code {workbench.guide_code}"</b>
        " isn’t on the sheet, and changes when the guide is corrected. Copy each box’s count under its name, and add along the line."
      </p>
    </header>
    for office in workbench.plan.offices { <Report office={office}/> }
  </article>
}

view Report(office: Office) {
  live lines = workbench.lines_for(office.id)
  live grids = workbench.grids_for(office.id)

  if not @lines.is_empty() or not @grids.is_empty() {
    <section>
      <div class="on-each-page">
        <div class="office">
          <h3>{office.name}</h3>
          <PracticeNote/>
          <span>"Edition {workbench.edition}"</span>
          <span class="code">"Guide code {workbench.guide_code}"</span>
        </div>
      </div>
      for line in @lines key line.total.id { <GuideLine line={line}/> }
      for grid in @grids key grid.table.id { <GuideTable grid={grid}/> }
    </section>
  }
}

view GuideLine(line: Line) {
  <div class="line">
    <div>
      <h4>{line.total.name}</h4>
      <p class="group">{wording.group_label(line.total.group)}</p>
    </div>
    match line.answer {
      :sum(parts) => <Sum parts={parts} label="Total"/>
      :impossible(obstacles) => <p class="impossible">
        <b>"Can’t be obtained from this sheet. "</b>
        {advice.reasons(workbench.plan, obstacles)}
      </p>
    }
    if advice.twice_note(workbench.plan, line.total) is some(note) { <p class="note">{note}</p> }
  </div>
}

view GuideTable(grid: Grid) {
  live headings = grid.table.column_headings()
  live notes = advice.table_notes(workbench.plan, grid)

  <table>
    <colgroup><col class="ages"/><col span={@headings.size}/></colgroup>
    <thead>
      <tr class="title"><td colspan={@headings.size + 1}><h4>{grid.table.name}</h4></td></tr>
      <tr>
        <th scope="col">"Ages"</th>
        for heading in @headings { <th scope="col">{heading}</th> }
      </tr>
    </thead>
    <tbody>
      for row, cells in grid.rows key row {
        heading = grid.table.row_heading(row)
        <tr>
          <th scope="row">
            {heading.text}
            if heading.note is some(note) { " " <small>{note}</small> }
          </th>
          for column in 0..cells.size {
            <td>
              match printed_cell(grid, row, column) {
                :add(way, parts) => <div class="sum">
                  <Answer parts={parts} label={way.label}/>
                </div>
                :boxes(parts) => <Sum parts={parts} label="Answer"/>
                :flagged => <p class="impossible">"Can’t be obtained"</p>
              }
            </td>
          }
        </tr>
      }
      // The notes are a row, so that they have the table's name even if they run on to a new page.
      if not @notes.is_empty() {
        <tr class="notes">
          <td colspan={@headings.size + 1}>
            for at, note in @notes key at { <p class="note">{note}</p> }
          </td>
        </tr>
      }
    </tbody>
  </table>
}

view Sum(parts: [TallyBox], label: Str) {
  <div class="sum">
    for at, box in parts key box.name {
      <span class="term">
        if at > 0 { <span class="sign">" + "</span> }
        <span class="named">
          <b>{box.name}</b><Blank class="figure" number={rehearsal.written([box])}/>
        </span>
      </span>
    }
    <span class="term">
      <span class="sign">" = "</span>
      <Answer parts={parts} label={label}/>
    </span>
  </div>
}

view Answer(parts: [TallyBox], label: Str) {
  <span class="named answer">
    <b>{label}</b><Blank class="figure" number={rehearsal.written(parts)}/>
  </span>
}
