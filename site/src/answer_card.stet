// An answer, as both cashiers and clerks see it.
import widgets/relative_time { RelativeTime }
import ../../share/scale { Pack }
import ../../src/answers { ShownAnswer }
import ./parts { RegisterLabel, ShelfLabel }
import ./wording { outcome_advice, outcome_title, outcome_tone, weighed_advice }

fn is_since_listed(answer: ShownAnswer) -> Bool {
  answer.outcome is :not_sold and answer.product is not none
}

pub view OutcomeBadge(answer: ShownAnswer?) {
  if answer is some(given) {
    <span class="badges">
      <span class="badge outcome {outcome_tone(given.outcome)}">
        {outcome_title(given.outcome)}
      </span>
      if is_since_listed(given) { <span class="badge success">"Since listed"</span> }
    </span>
  } else {
    <span class="badge outcome">"Waiting"</span>
  }
}

// At the desk, `pack` is that of the report which this answers.
pub view AnswerCard(answer: ShownAnswer, is_at_desk: Bool = false, pack: Pack? = none) {
  <div class="answer">
    if answer.product is none and answer.outcome is :added | :matched(_) | :already_listed {
      <p>"This product has since been taken off the list."</p>
    } else if is_since_listed(answer) {
      <p>"This product has since been listed."</p>
    } else if answer.product is some(product) and scale.is_label(product.code) {
      <p>{weighed_advice(answer.outcome)}</p>
    } else {
      <p>{outcome_advice(answer.outcome)}</p>
    }
    if answer.product is some(product) {
      if is_at_desk {
        <RegisterLabel product={product} pack={pack}/>
      } else {
        <ShelfLabel product={product}/>
      }
    }
    <NoteAndClerk answer={answer}/>
  </div>
}

pub view NoteAndClerk(answer: ShownAnswer) {
  if not answer.note.is_blank() { <p class="note">"“{answer.note}”"</p> }
  <small class="muted">
    "{answer.clerk} answered " <RelativeTime at={answer.given_at} is_past={true}/>
  </small>
}
