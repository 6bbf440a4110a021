// The form that answers a case. Nothing is chosen at first, so a match is always the clerk's
// choice.
import calls
import router
import widgets/toasts
import ../../share/likenesses { Comparison }
import ../../share/scale
import ../../src/answers { Evidence }
import ../../src/case_rows { Outcome }
import ../../src/cases { CaseFile }
import ./layout { Field }
import ./parts { Digits, ProductDigits, listed_price }
import ./product_forms { NameAndPriceFields }
import ./wording { choice_title, slip_description }

pub view AnswerForm(file: CaseFile) {
  live decision = calls.deciding_on(file.evidence)
  var picked: Outcome? = none

  // Someone else's change to the product list can take a choice away.
  live choice = file.choices.first_where(outcome => outcome == @picked)
  live report_count = file.reports.size.with_noun("report", "reports")

  <form
    class="card"
    aria-label="Answer"
    on.submit={
      outcome = copy (@choice else fail calls.invalid("Choose an answer first."))
      (queue, answered) = (file.queue, copy @report_count)
      if outcome is :added {
        await Server.answers.add_product(@decision.seen, form)
      } else {
        await Server.answers.give(@decision.seen, outcome, form)
      }

      toasts.show("You've answered {answered}.", kind: :success)
      router.push("/cases?queue={queue.name}")
    }
  >
    <h2>"What's the answer?"</h2>
    <div class="choices" role="radiogroup" aria-label="Answers">
      for i, outcome in file.choices key i {
        <label class="choice">
          <input
            type="radio"
            name="choice"
            checked={outcome == @choice}
            on.change={@picked = outcome}
          />
          <ChoiceText outcome={outcome} evidence={file.evidence}/>
        </label>
      }
    </div>
    if @choice == Outcome.added {
      <NameAndPriceFields is_weighed={scale.is_weighed(file.code)}/>
    }
    <div>
      <Field
        label="Note for the cashiers"
        name="note"
        placeholder="Optional"
        autocomplete="off"
        aria-describedby="note-readers"
      />
      <small id="note-readers" class="muted">"Every store in this case will read your note."</small>
    </div>
    <div class="row">
      <button class="primary">"Answer {@report_count}"</button>
      <small class="muted">"An answer can't be changed."</small>
    </div>
  </form>
}

view ChoiceText(outcome: Outcome, evidence: Evidence) {
  suggested = evidence.suggestions.first_where(it => outcome == Outcome.matched(it.product.code))

  <span class="choice-text">
    if suggested is some(suggestion) {
      <strong>
        "{choice_title(outcome)} {suggestion.product.name}, {listed_price(suggestion.product)}"
      </strong>
      if suggestion.likeness.comparison is some(Comparison { typed, meant, slip }) {
        <span class="comparison">
          <small>"Reported"</small>
          <Digits code={typed} marked={slip.places()}/>
          <small>"Listed"</small>
          <Digits code={meant} marked={slip.places()}/>
        </span>
        <small>{slip_description(slip)}</small>
      } else {
        <ProductDigits code={suggestion.product.code}/>
        <small>"The cashier will be asked to type the label again."</small>
      }
    } else {
      <strong>{choice_title(outcome)}</strong>
    }
  </span>
}
