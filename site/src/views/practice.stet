// Tries the sheet with made-up work, and compares the guide's sums with a direct count.
import fields
import icons { Icon }
import extra/data_table
import ../rehearsal
import ../rules/advice
import ../rules/month
import ../rules/people { Person, Sex }
import ../rules/plan { Id }
import ../rules/tally { Event, Line }
import ../rules/wording
import ../workbench

type Years = Int where 0 <= it <= 120, "Enter from 0 to 120 years."
type Months = Int where 0 <= it <= 11, "Enter from 0 to 11 months."

pub view Practice() {
  <header class="intro">
    <h2>"Try it before you print it"</h2>
    <p>
      "Make some marks and watch the guide add them up. Print from here for a worked example to train with."
    </p>
  </header>
  if workbench.pages.is_empty() {
    <p class="muted">"There’s nothing to mark until an activity is in a block."</p>
  } else {
    <OneMark/>
    <div class="row">
      <button on.click={rehearsal.fill()}><Icon name={icons.dices}/>"Make up a whole month"</button>
      <button class="ghost" disabled={rehearsal.events.is_empty()} on.click={rehearsal.clear()}>
        "Rub out the marks"
      </button>
    </div>
    <Overflows/>
    if rehearsal.is_shown { <Results/> }
  }
}

view OneMark() {
  live rows = tally.rows(workbench.plan)
  var picked: Id? = none
  var years: Years? = 0
  var months: Months? = 9
  var sex = Sex.female

  // Undo can take the chosen activity off the sheet, and then the first one stands in.
  live activity = (@rows.first_where(row => row.id == @picked) else @rows.first())?.id
  live work = event_of(@activity, @years, @months, @sex)

  <form class="group-card one-mark" on.submit={rehearsal.mark(@work else return)}>
    <div class="person">
      <label>
        "Activity"
        <select value={@activity} on.change={@picked = value}>
          for row in @rows { <option value={row.id}>{row.name}</option> }
        </select>
      </label>
      <label>"Years" <input inputmode="numeric" value={edit @years}/></label>
      <label>"Months" <input inputmode="numeric" value={edit @months}/></label>
      <label>
        "Sex"
        <select value={edit @sex}>
          for each in Sex.all {
            <option value={each.name}>{wording.sexes_label(:only(each))}</option>
          }
        </select>
      </label>
    </div>
    <div class="verdict">
      <p role="status">
        if @work is some(work) {
          {destination(work)}
        } else {
          "Enter an age, in years and up to 11 months."
        }
      </p>
      <button disabled={@work is none}><Icon name={icons.tally_5}/>"Make the mark"</button>
    </div>
  </form>
}

fn event_of(activity: Id?, years: Years?, months: Months?, sex: Sex) -> Event? {
  Event { activity: try activity, person: Person { age: (try years) * 12 + (try months), sex } }
}

data NamedLine { name: Text, line: Line }

// A cell is away from its grid here, so its name says whom it's for.
live named_lines = workbench.worked_out.lines.map(line => NamedLine { name: line.total.name, line })
  + workbench.worked_out.grids
    .flat_map(grid => grid.lines())
    .map(line => NamedLine { name: advice.cell_name(line.total), line })

fn destination(event: Event) -> Text {
  box = workbench.worked_out.boxes.first_where(it => it.holds(event))
    else panic("every event has a box")
  fed = @named_lines
    .filter(it => it.line.answer is :sum(parts) and parts.has(box))
    .map(it => it.name)
  if fed.is_empty() { return "One mark in {box.name}, which no total uses." }
  "One mark in {box.name} counts toward {fed.size.with_noun("total", "totals")}: {fed.join(", ")}."
}

view Overflows() {
  live full = workbench.pages
    .flat_map(page => page)
    .flat_map(
      placed => placed.strip.slots
        .filter(
          slot => month.marks_in(rehearsal.events, slot.need.box) > placed.strip.room_in(slot)
        )
        .map(slot => slot.need.box.name)
    )

  if not @full.is_empty() {
    <p class="alert warning">
      "There’s no room for all the marks in {@full.join(", ")}. Under Blocks, expect more marks or add spare room."
    </p>
  }
}

pub data Result { at: Int, name: Text, by_guide: Int, by_register: Int }
pub Result is fields.Fields

const columns = [
  data_table.column("name", "Total", sortable: false),
  data_table.column("by_guide", "By the guide", sortable: false, width: 96, numeric: true),
  data_table.column("by_register", "Counted directly", sortable: false, width: 96, numeric: true),
]

fn result_of(at: Int) -> Result? {
  NamedLine { name, line } = @named_lines[at]
  :sum(parts) = line.answer else return none
  Result {
    at,
    name,
    by_guide: month.add_up(rehearsal.events, parts),
    by_register: month.count_directly(rehearsal.events, line.total),
  }
}

view Results() {
  live rows = List.filled_by(@named_lines.size, result_of).filter_map(it => it)
  live table = data_table.table(@rows, row => "{row.at}", columns, is_paged: false)
  live marks = month.add_up(rehearsal.events, workbench.worked_out.boxes)

  <section class="group-card results" aria-label="Results">
    <header><h3>"From {@marks.with_noun("mark", "marks")}"</h3></header>
    <data_table.Table
      table={@table}
      label="Practice totals"
      cards={false}
      empty="The sheet gives no totals yet."
    />
  </section>
}
