// An answer, as both cashiers and clerks see it.
import widgets/relative_time { RelativeTime }
import ../../share/scale { Pack }
import ../../src/answers { DeskAnswer, ShownAnswer }
import ../../src/products { DeskProduct, Product }
import ./price_tags { CashierTag, ClerkTag }
import ./wording { Listing, advice, outcome_title, outcome_tone }

pub view OutcomeBadge<P>(answer: ShownAnswer<P>?) {
  if answer is some(given) {
    <span class="badges">
      <span class="badge outcome {outcome_tone(given.outcome)}">
        {outcome_title(given.outcome)}
      </span>
      if given.outcome is :not_sold and given.product is not none {
        <span class="badge success">"Since listed"</span>
      }
    </span>
  } else {
    <span class="badge outcome">"Waiting"</span>
  }
}

pub view ClerkAnswerCard(answer: ShownAnswer<Product>) {
  <Card answer={answer}>
    if answer.product is some(product) { <ClerkTag product={product}/> }
  </Card>
}

// `pack` is that of the report which this answers.
pub view CashierAnswerCard(answer: DeskAnswer, pack: Pack?) {
  <Card answer={answer}>
    if answer.product is some(product) { <CashierTag product={product} pack={pack}/> }
  </Card>
}

view Card<P: Listed>(answer: ShownAnswer<P>, children: view()) {
  <div class="answer">
    <p>{advice(answer.outcome, listing_of(answer.product))}</p>
    children()
    <NoteAndClerk answer={answer}/>
  </div>
}

// A clerk's answer and a cashier's have different types of product.
trait Listed { is_weighed(self) -> Bool }

Product is Listed {
  fn is_weighed(self) -> Bool { scale.is_weighed(@code) }
}

DeskProduct is Listed {
  fn is_weighed(self) -> Bool { scale.is_weighed(@code) }
}

fn listing_of<P: Listed>(product: P?) -> Listing {
  listed = product else return :unlisted
  if listed.is_weighed() { :weighed } else { :fixed_price }
}

pub view NoteAndClerk<P>(answer: ShownAnswer<P>) {
  if not answer.note.is_blank() { <p class="note">"“{answer.note}”"</p> }
  <small class="muted">
    "{answer.clerk} answered " <RelativeTime at={answer.given_at} is_past={true}/>
  </small>
}
