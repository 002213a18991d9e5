// The pieces that the forms share.
import widgets/combobox
import widgets/dialog
import ../rules/drafts { Mistake }
import ../rules/people { Sex, Sexes }
import ../rules/plan { Plan }
import ../rules/wording
import ../workbench

// Save makes the `change` as one step of Undo, and closes the form. If the change is refused, the
// form stays open and shows the mistake. A click outside doesn't close it, since that would throw
// away what has been typed.
pub view FormDialog(
  title: Str,
  change: fn(edit Plan) fails Mistake,
  shows_mistake: Bool = true,
  children: view(),
  on.refuse,
  on.close,
) {
  var mistake: Text? = none

  fn save() {
    workbench.change(plan => change(edit plan)) catch e {
      @mistake = e.message
      on.refuse()
      return
    }

    on.close()
  }

  <dialog.AlertDialog class="form-dialog" aria-label={title} on.close={on.close()}>
    <form on.submit={save()}>
      <h2>{title}</h2>
      children()
      if shows_mistake and @mistake is some(message) {
        <p class="alert danger" role="alert">{message}</p>
      }
      <footer>
        <button type="button" on.click={on.close()}>"Cancel"</button>
        <button class="primary">"Save"</button>
      </footer>
    </form>
  </dialog.AlertDialog>
}

const sex_choices: List<Sexes> =
  [Sexes.everyone] + Sex.all.map(sex => Sexes.only(sex)) + Sex.all.map(sex => Sexes.all_but(sex))

pub view SexField(edit sexes: Sexes, ...select) {
  <select
    value={wording.sexes_label(@sexes)}
    ...
    on.change={@sexes = sex_choices.first_where(it => wording.sexes_label(it) == value) else return}
  >
    for at, choice in sex_choices key at {
      <option value={wording.sexes_label(choice)}>{wording.sexes_label(choice)}</option>
    }
  </select>
}

// It suggests the ranges that are in use already, since those need no new bands. The list hangs
// from the field and its `meaning` together, so it covers neither, whichever side it opens on.
pub view AgesField(edit ages: Text, meaning: Str? = none, ...input) {
  live in_use = workbench.all_totals
    .map(total => total.group.ages)
    .sorted_by(it => (it.from, it.until))
    .map(wording.ages_label)
  live options =
    Set.of(@in_use).keys().filter(it => it.lower_ascii().starts_with(@ages.lower_ascii()))
  live list = combobox.choices(@options, on.pick: @ages = value)

  <div class="field">
    <input
      role="combobox"
      autocomplete="off"
      placeholder="All ages"
      aria-autocomplete="list"
      aria-expanded={@list.is_showing}
      aria-controls={@list.id}
      aria-activedescendant={@list.active_id}
      value={edit @ages}
      ...
      on.input={@list.start_over()}
      on.click={@list.open()}
      on.keydown={_ = @list.press(event)}
      on.blur={@list.close()}
    />
    if meaning is some(sentence) {
      <small class="meaning" aria-live="polite">{sentence}</small>
    }
  </div>
  <combobox.Listbox list={@list} anchor={:element(".field:has(> [aria-controls='{@list.id}'])")}>
    view row(option) { {option} }
  </combobox.Listbox>
}
