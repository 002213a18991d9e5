// The form that adds or changes a total.
import ../rules/drafts { TotalDraft }
import ../rules/wording
import ./forecasts { TotalForecast }
import ./form_parts { AgesField, SexField }
import ./request_form { RequestForm }

pub view TotalForm(initial: TotalDraft, on.close) {
  var draft = initial
  live meaning = wording.spell_out(wording.read_ages(@draft.who.ages)) catch misread {
    misread.advice
  }

  <RequestForm
    what="total"
    draft={edit @draft}
    put={drafts.put_total}
    hides_old_mistake={false}
    on.close={on.close()}
  >
    <div class="field-pair">
      <div class="field">
        <label for="ages">"Ages"</label>
        <AgesField id="ages" ages={edit @draft.who.ages} meaning={@meaning}/>
      </div>
      <label>"Sex" <SexField sexes={edit @draft.who.sexes}/></label>
    </div>
    view forecast(trial) { <TotalForecast trial={trial} id={@draft.id}/> }
  </RequestForm>
}
