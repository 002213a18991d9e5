// The places on paper that are filled in by hand.
import ../rehearsal

pub view Blank(number: Int?, ...span) {
  <span class="blank" ...>
    if number is some(written) { "{written}" }
  </span>
}

// Each page of a worked example says so, lest it be handed in as a real month.
pub view PracticeNote() {
  if rehearsal.is_shown { <i>"Practice only, with made-up numbers"</i> }
}

pub view WhereAndWhen() {
  <div class="lines">
    <span>"Village" <PracticeNote/></span>
    <span>"Month"</span>
  </div>
}
