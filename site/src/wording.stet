// What the screens call each queue, answer, price and slip.
import ../../share/slips { Slip }
import ../../src/case_rows { Outcome }
import ../../src/queues { Queue }

pub table queue_title(queue: Queue) -> Str {
  :missing  => "Missing products"
  :slips    => "Typing slips"
  :listed   => "Listed, but failing"
  :answered => "Answered"
}

pub table queue_summary(queue: Queue) -> Str {
  :missing  => "Valid codes that aren't on the list. Those that most stores have met come first."
  :slips    => "Codes that fail their check digit, oldest first."
  :listed   => "Codes that are on the list, but that a register wouldn't take."
  :answered => "Every case that has been answered, latest first."
}

// A match's product follows its words.
pub table choice_title(outcome: Outcome) -> Str {
  :added          => "Add it to the price list"
  :matched(_)     => "It's a slip for"
  :already_listed => "It's listed correctly"
  :not_sold       => "We don't sell this"
  :check_again    => "Ask them to check the digits"
}

pub table outcome_title(outcome: Outcome) -> Str {
  :added          => "Added to the list"
  :matched(_)     => "Typing slip"
  :already_listed => "Already listed"
  :not_sold       => "Not sold here"
  :check_again    => "Check the digits"
}

pub table outcome_tone(outcome: Outcome) -> Literal {
  :not_sold    => "danger"
  :check_again => "warning"
  else         => "success"
}

// How an answer's product is listed now, which may have changed since the answer.
pub type Listing = unlisted | fixed_price | weighed

pub table advice(outcome: Outcome, listing: Listing) -> Str {
  :check_again    | _            => "Compare the digits with the pack, and send a new report."
  :not_sold       | :unlisted    => "This isn't one of our products, so don't ring it up."
  :not_sold       | _            => "This product has since been listed."
  _               | :unlisted    => "This product has since been taken off the list."
  :added          | _            => "It was missing, and is now on the price list."
  :matched(_)     | :fixed_price => "The digits were mistyped. This is the product."
  :matched(_)     | :weighed     => "The digits were mistyped. This is the item, so type its label again."
  :already_listed | :fixed_price => "The code is right. Ring it up at this price."
  :already_listed | :weighed     => "The item is on the list. Each pack has its own price."
}

pub fn price_title(is_weighed: Bool) -> Str {
  if is_weighed { "Price per pound" } else { "Shelf price" }
}

pub fn slip_description(slip: Slip) -> Text {
  match slip {
    :wrong_digit(place) => "Digit {place + 1} differs"
    :swap(place) => "Digits {place + 1} and {place + 2} are swapped"
  }
}

expect slip_description(Slip.swap(2)) == "Digits 3 and 4 are swapped"

pub const longer_than_typed = "It has 13 digits, and you typed 12"
