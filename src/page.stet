// Cuts an inbox into pages. A position is a message's number, and stands for the place just after
// that message, so it means the same whatever is sent later, and however it's delivered.
import ./pointers { is_rising }

pub type Limit = Size where it >= 1, "must be at least 1"

pub data Page { numbers: List<Size>, position: Size, has_more: Bool }

// `waiting` is a person's messages above `after`: all of them, or more than the first `limit`.
pub fn Page.of(waiting: [Size], after: Size, limit: Limit) -> Page {
  claim result.numbers == waiting[..min(limit, waiting.size)]
  claim result.has_more == (waiting.size > limit)

  // Each message is either on this page or beyond its position, and never both.
  claim if is_rising(waiting) {
    every number in waiting { result.numbers.has(number) != (number > result.position) }
  }

  // Resuming never goes back over an earlier page, or past a message that has yet to be sent.
  claim if every number in waiting { number > after } { result.position >= after }
  claim result.position == after or result.numbers.has(result.position)

  numbers = waiting.first_items(limit)
  Page { numbers, position: numbers.last() else after, has_more: waiting.size > limit }
}

expect Page.of([3, 5, 8], after: 1, limit: 2)
  == Page { numbers: [3, 5], position: 5, has_more: true }

expect Page.of([8], after: 5, limit: 1) == Page { numbers: [8], position: 8, has_more: false }
expect Page.of([], after: 8, limit: 2) == Page { numbers: [], position: 8, has_more: false }
