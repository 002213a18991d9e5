// All that's the same in the forms for a single total and for a table.
import text_search
import widgets/combobox { Option }
import ../rules/drafts { Choice, Mistake, Request }
import ../rules/names
import ../rules/plan { Id, Plan }
import ../workbench
import ./form_parts { FormDialog }

// `what` is "total" or "table", and `children` are the fields that say who is counted. Once the
// draft is complete enough to tell, `forecast` is given the plan that saving it would make.
pub view RequestForm<Who: Equal + Owned + Copy>(
  what: Str,
  edit draft: Request<Who>,
  put: fn(Request<Who>, Plan, Id) -> Plan fails Mistake,
  hides_old_mistake: Bool,
  children: view(),
  forecast: view(Plan),
  on.close,
) {
  var is_new = @draft.name.is_empty()
  var typed = ""
  var refused: Request<Who>? = none
  var first_new_id = workbench.new_id()

  // A name that's still in the field is counted too.
  live whole = Request {
    ..@draft,
    activities: drafts.with_typed(@draft.activities, workbench.plan, @typed),
  }

  live trial: Plan? = some(
    put(Request { ..@whole, name: "Trial" }, workbench.plan, @first_new_id)
  ) catch _ {
    none
  }

  <FormDialog
    title={if @is_new { "Add a {what}" } else { "Change a {what}" }}
    change={plan => plan = put(@whole, copy plan, @first_new_id)}
    shows_mistake={not hides_old_mistake or @refused == @whole}
    on.refuse={@refused = @whole}
    on.close={on.close()}
  >
    <div class="field-pair">
      <label>"Name on the office’s form" <input autofocus value={edit @draft.name}/></label>
      <label>
        "Office"
        <select value={edit @draft.office}>
          for each in workbench.plan.offices { <option value={each.id}>{each.name}</option> }
        </select>
      </label>
    </div>
    <ActivitiesField activities={edit @draft.activities} typed={edit @typed}/>
    children()
    <label>
      "The office wants"
      <select value={edit @draft.counting}>
        <option value="times">"How many times it was done"</option>
        <option value="people">"How many different people it was done for"</option>
      </select>
    </label>
    if @trial is some(plan) { forecast(plan) }
  </FormDialog>
}

// An option's value is an activity's id, or "new" and a name, or this for what's in the field.
const as_typed = "typed"

fn option_of(choice: Choice) -> Option {
  Option {
    value: if choice.id is some(id) { "{id}" } else { "new {choice.name}" },
    label: choice.name,
  }
}

fn choice_of(option: Option) -> Choice { Choice { id: option.value.to_int(), name: option.label } }

// Enter takes the first option, so that's always just what was typed. The field's own
// `allows_custom` would take a longer name in its place, and split a name at a comma.
view ActivitiesField(edit activities: List<Choice>, edit typed: Text) {
  live named = Choice.named(workbench.plan, @typed)
  live others = workbench.plan.activities
    .filter(activity => activity.id != @named.id and text_search.contains(activity.name, @typed))
    .map(activity => option_of(Choice { id: activity.id, name: activity.name }))
  live options = if names.is_blank(@typed) {
    @others
  } else {
    [Option { value: as_typed, label: @named.name }] + @others
  }

  fn choose(chosen: [Option]) {
    match chosen.first_where(option => option.value == as_typed) {
      some(option) => @activities = drafts.with_typed(@activities, workbench.plan, option.label)
      none => @activities = chosen.map(choice_of)
    }
  }

  <div class="field">
    <label for="counted">"Activities to count"</label>
    <combobox.MultiSelect
      id="counted"
      no_options="Type the name of a new activity."
      chosen={@activities.map(option_of)}
      options={@options}
      on.search={@typed = value}
      on.change={choose(value)}
    >
      view row(option) {
        if option.value == as_typed and @named.id is none {
          "Add “{option.label}” as a new activity"
        } else {
          {option.label}
        }
      }
    </combobox.MultiSelect>
    <small>"Pick from the list, or type a new one and press Enter."</small>
  </div>
}
