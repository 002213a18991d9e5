// The adding-up guide, as it's printed.
import ../rehearsal
import ../rules/advice
import ../rules/plan { Office }
import ../rules/tally { Line, TallyBox }
import ../rules/wording
import ../workbench
import ./blanks { Blank, PracticeNote, WhereAndWhen }

pub view Guide() {
  <article class="paper guide" aria-label="Adding-up guide">
    <header>
      <h2>"Adding-up guide"</h2>
      <WhereAndWhen/>
      <p>
        "For “{workbench.plan.title}”. First check that your sheet says "
        <b>"Edition {workbench.edition}"</b>
        " at its foot. "
        <b>"Guide code {workbench.guide_code}"</b>
        " isn’t on the sheet, and changes when the guide is corrected. Copy each box’s count under its name, and add along the line."
      </p>
    </header>
    for office in workbench.plan.offices { <Report office={office}/> }
  </article>
}

view Report(office: Office) {
  live lines = workbench.lines_for(office.id)

  if not @lines.is_empty() {
    <section>
      <div class="on-each-page">
        <div class="office">
          <h3>{office.name}</h3>
          <PracticeNote/>
          <span>"Edition {workbench.edition}"</span>
          <span class="code">"Guide code {workbench.guide_code}"</span>
        </div>
      </div>
      for line in @lines key line.total.id { <GuideLine line={line}/> }
    </section>
  }
}

view GuideLine(line: Line) {
  <div class="line">
    <div>
      <h4>{line.total.name}</h4>
      <p class="group">{wording.group_label(line.total.group)}</p>
    </div>
    match line.answer {
      :sum(parts) => <Sum parts={parts}/>
      :impossible(obstacles) => <p class="impossible">
        <b>"Can’t be obtained from this sheet. "</b>
        {advice.reasons(workbench.plan, obstacles)}
      </p>
    }
    if advice.twice_note(workbench.plan, line.total) is some(note) { <p class="note">{note}</p> }
  </div>
}

view Sum(parts: [TallyBox]) {
  <div class="sum">
    for at, box in parts key box.name {
      <span class="term">
        if at > 0 { <span class="sign">" + "</span> }
        <span class="named">
          <b>{box.name}</b><Blank class="figure" number={rehearsal.written([box])}/>
        </span>
      </span>
    }
    <span class="term">
      <span class="sign">" = "</span>
      <span class="named answer">
        <b>"Total"</b><Blank class="figure" number={rehearsal.written(parts)}/>
      </span>
    </span>
  </div>
}
