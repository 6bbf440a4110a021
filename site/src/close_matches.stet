// The close matches that the desk lists under a code, and how it counts each one's slip.
import ../../share/likenesses { Comparison }
import ../../share/slips { between, explains }
import ../../src/lookup { Hint }
import ./parts { Digits, ProductDigits }
import ./wording { longer_than_typed, slip_description }

pub view CloseMatches(hints: [Hint], digits_typed: Int) {
  <div>
    <p class="muted">"Close matches. A clerk has to confirm one before you use it."</p>
    <ul class="list hints">
      for hint in hints key hint.likeness.code {
        <li>
          if hint.likeness.comparison is some(comparison) {
            (shown, description) = as_counted(comparison, digits_typed)
            <div>{hint.name}<small>{description}</small></div>
            <Digits code={shown.meant} marked={shown.slip.places()}/>
          } else {
            <div>{hint.name}<small>"Sold by weight"</small></div>
            <ProductDigits code={hint.likeness.code}/>
          }
        </li>
      }
    </ul>
  </div>
}

// Gives the comparison to show, and the words for its slip. Twelve digits are compared with a 0 in
// front, but a cashier counts along those that they typed, so the slip is shown in 12 if it can be.
fn as_counted(comparison: Comparison, digits_typed: Int) -> (Comparison, Text) {
  was_padded = digits_typed == 12 and comparison.meant.size == 13
  if not was_padded { return (comparison, slip_description(comparison.slip)) }
  shorter = without_padding(comparison) else return (comparison, longer_than_typed)
  (shorter, slip_description(shorter.slip))
}

// Takes the 0 off the front of both codes, if both have it.
fn without_padding(padded: Comparison) -> Comparison? {
  claim if result is some(it) {
    it.typed.size == 12
      and padded.typed == "0{it.typed}"
      and padded.meant == "0{it.meant}"
      and explains(it.slip, it.typed, it.meant)
  }

  claim if explains(padded.slip, padded.typed, padded.meant) and padded.typed.size == 13 {
    (result is not none) == (padded.typed[0] == '0' and padded.meant[0] == '0')
  }

  if padded.typed.size != 13 { return none }
  (typed, meant) = (try padded.typed.strip_prefix("0"), try padded.meant.strip_prefix("0"))
  Comparison { typed, meant, slip: try between(typed, meant) }
}
