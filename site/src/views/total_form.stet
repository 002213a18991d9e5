// The form that adds or changes a total, and the parts that a table's form has too.
import text_search
import widgets/combobox { Option }
import ../rules/advice
import ../rules/drafts { Choice, TotalDraft }
import ../rules/names
import ../rules/obstacles { needs_only_a_block }
import ../rules/plan { Counting, Id, Plan, Total }
import ../rules/tally
import ../workbench
import ./form_parts { FormDialog, GroupFields }

pub view TotalForm(initial: TotalDraft, on.close) {
  var draft = initial
  var typed = ""
  var first_new_id = workbench.new_id()

  // A name that's still in the field is counted too.
  live whole = TotalDraft {
    ..@draft,
    activities: drafts.with_typed(@draft.activities, workbench.plan, @typed),
  }

  <FormDialog
    title={if initial.name.is_empty() { "Add a total" } else { "Change a total" }}
    change={plan => plan = @whole.put_in(copy plan, @first_new_id)}
    on.close={on.close()}
  >
    <NameAndOffice name={edit @draft.name} office={edit @draft.office}/>
    <ActivitiesField activities={edit @draft.activities} typed={edit @typed}/>
    <GroupFields group={edit @draft.group}/>
    <CountingField counting={edit @draft.counting}/>
    <Forecast draft={@whole} first_new_id={@first_new_id}/>
  </FormDialog>
}

pub view NameAndOffice(edit name: Text, edit office: Id) {
  <div class="field-pair">
    <label>"Name on the office’s form" <input autofocus value={edit @name}/></label>
    <label>
      "Office"
      <select value={edit @office}>
        for each in workbench.plan.offices { <option value={each.id}>{each.name}</option> }
      </select>
    </label>
  </div>
}

pub view CountingField(edit counting: Counting) {
  <label>
    "The office wants"
    <select value={edit @counting}>
      <option value="times">"How many times it was done"</option>
      <option value="people">"How many different people it was done for"</option>
    </select>
  </label>
}

// An option's value is an activity's id, or "new" and a name, or this for what's in the field.
const as_typed = "typed"

fn option_of(choice: Choice) -> Option {
  Option {
    value: if choice.id is some(id) { "{id}" } else { "new {choice.name}" },
    label: choice.name,
  }
}

fn choice_of(option: Option) -> Choice { Choice { id: option.value.to_int(), name: option.label } }

// Enter takes the first option, so that's always just what was typed. The field's own
// `allows_custom` would take a longer name in its place, and split a name at a comma.
pub view ActivitiesField(edit activities: List<Choice>, edit typed: Text) {
  live named = Choice.named(workbench.plan, @typed)
  live others = workbench.plan.activities
    .filter(activity => activity.id != @named.id and text_search.contains(activity.name, @typed))
    .map(activity => option_of(Choice { id: activity.id, name: activity.name }))
  live options = if names.is_blank(@typed) {
    @others
  } else {
    [Option { value: as_typed, label: @named.name }] + @others
  }

  fn choose(chosen: [Option]) {
    match chosen.first_where(option => option.value == as_typed) {
      some(option) => @activities = drafts.with_typed(@activities, workbench.plan, option.label)
      none => @activities = chosen.map(choice_of)
    }
  }

  <div class="field">
    <label for="counted">"Activities to count"</label>
    <combobox.MultiSelect
      id="counted"
      no_options="Type the name of a new activity."
      chosen={@activities.map(option_of)}
      options={@options}
      on.search={@typed = value}
      on.change={choose(value)}
    >
      view row(option) {
        if option.value == as_typed and @named.id is none {
          "Add “{option.label}” as a new activity"
        } else {
          {option.label}
        }
      }
    </combobox.MultiSelect>
    <small>"Pick from the list, or type a new one and press Enter."</small>
  </div>
}

// Says what saving would do to the sheet, as soon as the draft is complete enough to tell.
view Forecast(draft: TotalDraft, first_new_id: Id) {
  live trial: Plan? = some(
    TotalDraft { ..draft, name: "Trial" }.put_in(workbench.plan, first_new_id)
  ) catch _ {
    none
  }

  if @trial is some(plan) {
    result = tally.tally(plan)
    match result.lines.first_where(line => line.total.id == draft.id)?.answer {
      some(:sum(parts)) => <p class="alert success forecast">
        "Adds up from {advice.sum_text(parts)}. {growth(result.boxes.size - workbench.worked_out.boxes.size)}"
      </p>
      some(:impossible(found)) if needs_only_a_block(found) => <p class="alert warning forecast">
        "This needs a block. {advice.reasons(plan, found)} "
        "Save the total, and then go to Blocks to put each of its activities in one."
      </p>
      some(:impossible(found)) => <p class="alert warning forecast">
        "This will be flagged as impossible. {advice.reasons(plan, found)}"
      </p>
      none => {}
    }
    total = plan.total(draft.id) else return
    <Cautions plan={plan} total={total}/>
  }
}

pub view Cautions(plan: Plan, total: Total) {
  if advice.mixed_warning(plan, total) is some(warning) { <p class="alert warning">{warning}</p> }
  if advice.twice_note(plan, total) is some(note) { <p class="alert note">{note}</p> }
}

pub fn growth(extra: Int) -> Text {
  boxes = extra.abs().with_noun("box", "boxes")
  if extra == 0 { return "The sheet needs no more boxes." }
  if extra > 0 { "The sheet gains {boxes}." } else { "The sheet loses {boxes}." }
}
