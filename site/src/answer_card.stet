// An answer, as both cashiers and clerks see it.
import widgets/relative_time { RelativeTime }
import ../../share/scale { Pack }
import ../../src/answers { DeskAnswer, ShownAnswer }
import ../../src/products { Product }
import ./price_tags { CashierTag, ClerkTag }
import ./wording { outcome_advice, outcome_title, outcome_tone, weighed_advice }

fn is_since_listed<P>(answer: ShownAnswer<P>) -> Bool {
  answer.outcome is :not_sold and answer.product is not none
}

pub view OutcomeBadge<P>(answer: ShownAnswer<P>?) {
  if answer is some(given) {
    <span class="badges">
      <span class="badge outcome {outcome_tone(given.outcome)}">
        {outcome_title(given.outcome)}
      </span>
      if is_since_listed(given) { <span class="badge success">"Since listed"</span> }
    </span>
  } else {
    <span class="badge outcome">"Waiting"</span>
  }
}

pub view AnswerCard(answer: ShownAnswer<Product>) {
  <Card answer={answer} product_code={answer.product?.code}>
    if answer.product is some(product) { <ClerkTag product={product}/> }
  </Card>
}

// `pack` is that of the report which this answers.
pub view DeskAnswerCard(answer: DeskAnswer, pack: Pack?) {
  <Card answer={answer} product_code={answer.product?.code}>
    if answer.product is some(product) { <CashierTag product={product} pack={pack}/> }
  </Card>
}

view Card<P>(answer: ShownAnswer<P>, product_code: Str?, children: view()) {
  <div class="answer">
    if answer.product is none and answer.outcome is :added | :matched(_) | :already_listed {
      <p>"This product has since been taken off the list."</p>
    } else if is_since_listed(answer) {
      <p>"This product has since been listed."</p>
    } else if product_code is some(code) and scale.is_weighed(code) {
      <p>{weighed_advice(answer.outcome)}</p>
    } else {
      <p>{outcome_advice(answer.outcome)}</p>
    }
    children()
    <NoteAndClerk answer={answer}/>
  </div>
}

pub view NoteAndClerk<P>(answer: ShownAnswer<P>) {
  if not answer.note.is_blank() { <p class="note">"“{answer.note}”"</p> }
  <small class="muted">
    "{answer.clerk} answered " <RelativeTime at={answer.given_at} is_past={true}/>
  </small>
}
