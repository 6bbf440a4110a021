// An answer, as both cashiers and clerks see it.
import widgets/relative_time { RelativeTime }
import ../../src/answers { ShownAnswer }
import ./parts { ShelfLabel }
import ./wording { outcome_advice, outcome_title, outcome_tone }

fn is_since_listed(answer: ShownAnswer) -> Bool {
  answer.outcome is :not_sold and answer.product is not none
}

pub view OutcomeBadge(answer: ShownAnswer?) {
  if answer is some(given) {
    <span class="badges">
      <span class="badge outcome {outcome_tone(given.outcome)}">
        {outcome_title(given.outcome)}
      </span>
      if is_since_listed(given) { <span class="badge success">"Since listed"</span> }
    </span>
  } else {
    <span class="badge outcome">"Waiting"</span>
  }
}

pub view AnswerCard(answer: ShownAnswer) {
  <div class="answer">
    if answer.product is none and answer.outcome is :added | :matched(_) | :already_listed {
      <p>"This product has since been taken off the list."</p>
    } else if is_since_listed(answer) {
      <p>"This product has since been listed."</p>
    } else {
      <p>{outcome_advice(answer.outcome)}</p>
    }
    if answer.product is some(product) { <ShelfLabel product={product}/> }
    if not answer.note.is_blank() { <p class="note">"“{answer.note}”"</p> }
    <small class="muted">
      "{answer.clerk} answered " <RelativeTime at={answer.given_at} is_past={true}/>
    </small>
  </div>
}
