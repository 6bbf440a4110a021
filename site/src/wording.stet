// What the screens call each queue and each kind of answer.
import ../../src/queues { Queue }

pub table queue_title(queue: Queue) -> Str {
  :missing  => "Missing products"
  :slips    => "Typing slips"
  :listed   => "Listed, but failing"
  :answered => "Answered"
}

pub table queue_summary(queue: Queue) -> Str {
  :missing  => "Valid codes that aren't on the list. Those that most stores have met come first."
  :slips    => "Codes that fail their check digit, oldest first."
  :listed   => "Codes that are on the list, but that a register wouldn't take."
  :answered => "Every case that has been answered, latest first."
}
