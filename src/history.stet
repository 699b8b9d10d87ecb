// What the spec asks for, worked out from nothing but the list of changes that were made. It knows
// nothing of stays, pointers, logs or runs. Only claims use it, and index.stet is proved against
// it.
import ./alerts { Standing }
import ./mailroom { Change }
import ./pointers { is_rising }

spec fn all_but_last(changes: [Change]) -> [Change] { changes[..max(changes.size - 1, 0)] }

// Messages are numbered from 1, so this is also the latest one's number.
pub spec fn sent_count(changes: [Change]) -> Int {
  changes.count(change => change.message() is not none)
}

pub spec fn is_member(changes: [Change], group: Str, person: Str) -> Bool {
  decreases changes.size

  last = changes.last() else return false
  match last {
    :join(joined, people) if joined == group and people.has(person) => true
    :leave(left, people) if left == group and people.has(person) => false
    else => is_member(all_but_last(changes), group, person)
  }
}

// Whether this message went to a group that the person was in when it was sent.
pub spec fn receives(changes: [Change], person: Str, number: Int) -> Bool {
  decreases changes.size
  claim if result { 1 <= number <= sent_count(changes) }

  last = changes.last() else return false
  earlier = all_but_last(changes)
  if last.message() is some(message) and number == sent_count(changes) {
    any group in message.groups { is_member(earlier, group, person) }
  } else {
    receives(earlier, person, number)
  }
}

// The furthest position that the person has marked.
pub spec fn saved_position(changes: [Change], person: Str) -> Int {
  decreases changes.size
  claim result >= 0

  last = changes.last() else return 0
  earlier = saved_position(all_but_last(changes), person)
  if last is :mark_read(reader, marked) and reader == person {
    max(earlier, marked)
  } else {
    earlier
  }
}

// A person's messages above `after`, up to and including `through`: each once, and in order.
pub spec fn received(changes: [Change], person: Str, after: Int, through: Int) -> [Int] {
  decreases through - after
  claim every i in 1..result.size { result[i - 1] < result[i] }
  claim every number: Int {
    result.has(number) == (after < number <= through and receives(changes, person, number))
  }

  if through <= after { return [] }
  earlier = received(changes, person, after, through - 1)
  if receives(changes, person, through) { earlier + [through] } else { earlier }
}

pub spec fn inbox(changes: [Change], person: Str, after: Int) -> [Int] {
  received(changes, person, after, sent_count(changes))
}

pub spec fn unread_count(changes: [Change], person: Str) -> Int {
  inbox(changes, person, saved_position(changes, person)).size
}

pub proof fn received_joins(changes: [Change], person: Str, after: Int, middle: Int, through: Int) {
  require after <= middle <= through
  decreases through - middle
  claim received(changes, person, after, through)
    == received(changes, person, after, middle) + received(changes, person, middle, through)

  if middle < through { received_joins(changes, person, after, middle, through - 1) }
}

// A rising list that has the right members is the right list.
pub proof fn is_received(
  numbers: [Size],
  changes: [Change],
  person: Str,
  after: Size,
  through: Size,
) {
  require is_rising(numbers)
  require every number: Size {
    numbers.has(number) == (after < number <= through and receives(changes, person, number))
  }

  claim numbers == received(changes, person, after, through)

  same_members_sorted<Int>(numbers, received(changes, person, after, through), (a, b) => a < b)
}

// After any number of messages, the rest of an inbox is the inbox from the last of those.
pub proof fn resuming_is_exact(changes: [Change], person: Str, after: Int, count: Size) {
  require count <= inbox(changes, person, after).size

  spec seen = inbox(changes, person, after)[..count]
  claim inbox(changes, person, after) == seen + inbox(changes, person, seen.last() else after)

  all = inbox(changes, person, after)
  if count > 0 {
    prove all.has(all[count - 1])
    received_joins(changes, person, after, all[count - 1], sent_count(changes))
  }
}

// Nothing that happens later alters who received a message, so an inbox only grows at its end.
pub proof fn the_past_is_settled(
  changes: [Change],
  later: [Change],
  person: Str,
  after: Int,
  through: Int,
) {
  require through <= sent_count(changes)
  decreases through - after
  claim received(changes + later, person, after, through)
    == received(changes, person, after, through)

  if after < through {
    the_past_is_settled(changes, later, person, after, through - 1)
    receipt_is_settled(changes, later, person, through)
  }
}

proof fn receipt_is_settled(changes: [Change], later: [Change], person: Str, number: Int) {
  require number <= sent_count(changes)
  decreases later.size
  claim receives(changes + later, person, number) == receives(changes, person, number)

  if later.size > 0 {
    receipt_is_settled(changes, all_but_last(later), person, number)
  }
}

// No join, leave or threshold, and so no switch of method, changes an inbox or an unread count. Nor
// does a confirmation, a close or someone else's mark.
pub proof fn only_my_mail_counts(changes: [Change], change: Change, person: Str, after: Int) {
  require change.message() is none
  require not (change is :mark_read(reader, _) and reader == person)
  claim inbox(changes + [change], person, after) == inbox(changes, person, after)
  claim unread_count(changes + [change], person) == unread_count(changes, person)

  the_past_is_settled(changes, [change], person, after, sent_count(changes))
}

// A position stays good, whatever happens before it's used: if it left off just after `seen` when
// it was given, it still does.
pub proof fn a_position_keeps(
  changes: [Change],
  later: [Change],
  person: Str,
  after: Int,
  seen: [Int],
  position: Int,
) {
  require after <= position <= sent_count(changes)
  require inbox(changes, person, after) == seen + inbox(changes, person, position)
  claim inbox(changes + later, person, after) == seen + inbox(changes + later, person, position)

  received_joins(changes, person, after, position, sent_count(changes))
  received_joins(changes + later, person, after, position, sent_count(changes + later))
  the_past_is_settled(changes, later, person, after, position)
}

// The groups that this message went to.
pub spec fn groups_of(changes: [Change], number: Int) -> [Text] {
  decreases changes.size
  claim result.is_empty() or 1 <= number <= sent_count(changes)

  last = changes.last() else return []
  if last.message() is some(message) and number == sent_count(changes) { return message.groups }
  groups_of(all_but_last(changes), number)
}

pub spec fn is_alert(changes: [Change], number: Int) -> Bool {
  decreases changes.size
  claim if result { 1 <= number <= sent_count(changes) }

  last = changes.last() else return false
  (last is :alert(_) and number == sent_count(changes)) or is_alert(all_but_last(changes), number)
}

// Whether the last change closes this alert, or leaves the person in no group at all.
pub spec fn last_excuses(changes: [Change], person: Str, number: Int) -> Bool {
  match changes.last() {
    some(:close(closed)) => closed == number
    some(:leave(_, people)) => people.has(person)
      and every group: Text { not is_member(changes, group, person) }
    else => false
  }
}

spec fn is_confirmation(change: Change, person: Str, number: Int) -> Bool {
  change is :confirm(confirmer, confirmed) and confirmer == person and confirmed == number
}

pub spec fn standing(changes: [Change], person: Str, number: Int) -> Standing? {
  decreases changes.size

  // An alert's recipients are just the people whose inboxes have it.
  claim (result is not none) == (is_alert(changes, number) and receives(changes, person, number))

  last = changes.last() else return none
  earlier = standing(all_but_last(changes), person, number) else {
    is_new =
      last is :alert(_) and number == sent_count(changes) and receives(changes, person, number)
    return if is_new { :waiting } else { none }
  }

  if is_confirmation(last, person, number) { return :confirmed }
  if earlier == :waiting and last_excuses(changes, person, number) { :excused } else { earlier }
}

// Nobody else can confirm for me, and nor can a mark, a close or my confirming another alert.
pub proof fn only_i_confirm(changes: [Change], person: Str, number: Int) {
  require standing(changes, person, number) == :confirmed
  decreases changes.size
  claim any change in changes {
    change is :confirm(who, what) and who == person and what == number
  }

  if standing(all_but_last(changes), person, number) == :confirmed {
    only_i_confirm(all_but_last(changes), person, number)
  }
}

// Whatever happens later, I'm never chased again, and I never lose a confirmation.
pub proof fn never_waits_again(changes: [Change], later: [Change], person: Str, number: Int) {
  require standing(changes, person, number) is some(:confirmed | :excused)
  decreases later.size
  claim standing(changes + later, person, number) == :confirmed
    or standing(changes + later, person, number) == standing(changes, person, number)

  if later.size > 0 {
    never_waits_again(changes, all_but_last(later), person, number)
  }
}
