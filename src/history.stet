// What the spec asks for, worked out from nothing but the list of changes that were made. It knows
// nothing of keys, stays, pointers, logs or runs. Only claims use it, and index.stet is proved
// against it. A `person` is whoever has that name after the last of the changes.
import ./alerts { Standing }
import ./mailroom { Change }
import ./pointers { is_rising }

spec fn all_but_last(changes: [Change]) -> [Change] { changes[..max(changes.size - 1, 0)] }

// Messages are numbered from 1, so this is also the latest one's number.
pub spec fn sent_count(changes: [Change]) -> Int {
  changes.count(change => change.message() is not none)
}

// What the person was called just before this change. A name that it gave up is nobody's.
pub spec fn name_before(change: Change, person: Str) -> Str? {
  match change {
    :rename(from, to) if person == to => from
    :rename(from, _) if person == from => none
    else => person
  }
}

// The same, before all of these changes.
pub spec fn name_before_all(changes: [Change], person: Str) -> Str? {
  decreases changes.size

  last = changes.last() else return person
  name_before_all(all_but_last(changes), try name_before(last, person))
}

// Whether the person has ever joined a group.
pub spec fn is_known(changes: [Change], person: Str) -> Bool {
  decreases changes.size

  last = changes.last() else return false
  name = name_before(last, person) else return false
  (last is :join(_, people) and people.has(person)) or is_known(all_but_last(changes), name)
}

pub spec fn is_member(changes: [Change], group: Str, person: Str) -> Bool {
  decreases changes.size
  claim if result { is_known(changes, person) }

  last = changes.last() else return false
  name = name_before(last, person) else return false
  match last {
    :join(joined, people) if joined == group and people.has(person) => true
    :leave(left, people) if left == group and people.has(person) => false
    else => is_member(all_but_last(changes), group, name)
  }
}

// Whether this message went to a group that the person was in when it was sent.
pub spec fn receives(changes: [Change], person: Str, number: Int) -> Bool {
  decreases changes.size
  claim if result {
    1 <= number <= sent_count(changes) and is_known(changes, person)
  }

  last = changes.last() else return false
  name = name_before(last, person) else return false
  earlier = all_but_last(changes)
  if last.message() is some(message) and number == sent_count(changes) {
    any group in message.groups { is_member(earlier, group, person) }
  } else {
    receives(earlier, name, number)
  }
}

// The furthest position that the person has marked.
pub spec fn saved_position(changes: [Change], person: Str) -> Int {
  decreases changes.size
  claim result >= 0

  last = changes.last() else return 0
  name = name_before(last, person) else return 0
  earlier = saved_position(all_but_last(changes), name)
  if last is :mark_read(reader, marked) and reader == person {
    max(earlier, marked)
  } else {
    earlier
  }
}

// A person's messages above `after`, up to and including `through`: each once, and in order.
pub spec fn received(changes: [Change], person: Str, after: Int, through: Int) -> [Int] {
  decreases through - after
  claim every i in 1..result.size { result[i - 1] < result[i] }
  claim every number: Int {
    result.has(number) == (after < number <= through and receives(changes, person, number))
  }

  if through <= after { return [] }
  earlier = received(changes, person, after, through - 1)
  if receives(changes, person, through) { earlier + [through] } else { earlier }
}

pub spec fn inbox(changes: [Change], person: Str, after: Int) -> [Int] {
  received(changes, person, after, sent_count(changes))
}

pub spec fn unread_count(changes: [Change], person: Str) -> Int {
  inbox(changes, person, saved_position(changes, person)).size
}

pub proof fn received_joins(changes: [Change], person: Str, after: Int, middle: Int, through: Int) {
  require after <= middle <= through
  decreases through - middle
  claim received(changes, person, after, through)
    == received(changes, person, after, middle) + received(changes, person, middle, through)

  if middle < through { received_joins(changes, person, after, middle, through - 1) }
}

// A rising list that has the right members is the right list.
pub proof fn is_received(
  numbers: [Size],
  changes: [Change],
  person: Str,
  after: Size,
  through: Size,
) {
  require is_rising(numbers)
  require every number: Size {
    numbers.has(number) == (after < number <= through and receives(changes, person, number))
  }

  claim numbers == received(changes, person, after, through)

  same_members_sorted<Int>(numbers, received(changes, person, after, through), (a, b) => a < b)
}

// After any number of messages, the rest of an inbox is the inbox from the last of those.
pub proof fn resuming_is_exact(changes: [Change], person: Str, after: Int, count: Size) {
  require count <= inbox(changes, person, after).size

  spec seen = inbox(changes, person, after)[..count]
  claim inbox(changes, person, after) == seen + inbox(changes, person, seen.last() else after)

  all = inbox(changes, person, after)
  if count > 0 {
    prove all.has(all[count - 1])
    received_joins(changes, person, after, all[count - 1], sent_count(changes))
  }
}

// Nothing that happens later alters who received a message, so an inbox only grows at its end.
// Here and below, `renamed` is what the person is called after `later`, which may be just the same.
pub proof fn the_past_is_settled(
  changes: [Change],
  later: [Change],
  person: Str,
  renamed: Str,
  after: Int,
  through: Int,
) {
  require through <= sent_count(changes) and name_before_all(later, renamed) == person
  decreases through - after
  claim received(changes + later, renamed, after, through)
    == received(changes, person, after, through)

  if after < through {
    the_past_is_settled(changes, later, person, renamed, after, through - 1)
    receipt_is_settled(changes, later, person, renamed, through)
  }
}

proof fn receipt_is_settled(
  changes: [Change],
  later: [Change],
  person: Str,
  renamed: Str,
  number: Int,
) {
  require number <= sent_count(changes) and name_before_all(later, renamed) == person
  decreases later.size
  claim receives(changes + later, renamed, number) == receives(changes, person, number)

  if later.last() is some(last) and name_before(last, renamed) is some(name) {
    receipt_is_settled(changes, all_but_last(later), person, name, number)
  }
}

// No join, leave or threshold, and so no switch of method, changes an inbox or an unread count. Nor
// does a confirmation, a close, a rename or someone else's mark.
pub proof fn only_my_mail_counts(
  changes: [Change],
  change: Change,
  person: Str,
  renamed: Str,
  after: Int,
) {
  require change.message() is none and name_before(change, renamed) == person
  require not (change is :mark_read(reader, _) and reader == person)
  claim inbox(changes + [change], renamed, after) == inbox(changes, person, after)
  claim unread_count(changes + [change], renamed) == unread_count(changes, person)

  the_past_is_settled(changes, [change], person, renamed, after, sent_count(changes))
}

// Whoever joins under a free name starts with nothing, whoever had that name before.
pub proof fn newcomers_inherit_nothing(changes: [Change], join: Change, person: Str, number: Int) {
  require join is :join(_, _) and not is_known(changes, person)
  claim not receives(changes + [join], person, number)
  claim standing(changes + [join], person, number) is none
  claim every group: Text {
    if is_member(changes + [join], group, person) { join is :join(joined, _) and joined == group }
  }
}

// A position stays good, whatever happens before it's used: if it left off just after `seen` when
// it was given, it still does.
pub proof fn a_position_keeps(
  changes: [Change],
  later: [Change],
  person: Str,
  renamed: Str,
  after: Int,
  seen: [Int],
  position: Int,
) {
  require after <= position <= sent_count(changes) and name_before_all(later, renamed) == person
  require inbox(changes, person, after) == seen + inbox(changes, person, position)
  claim inbox(changes + later, renamed, after) == seen + inbox(changes + later, renamed, position)

  received_joins(changes, person, after, position, sent_count(changes))
  received_joins(changes + later, renamed, after, position, sent_count(changes + later))
  the_past_is_settled(changes, later, person, renamed, after, position)
}

// The groups that this message went to.
pub spec fn groups_of(changes: [Change], number: Int) -> [Text] {
  decreases changes.size
  claim result.is_empty() or 1 <= number <= sent_count(changes)

  last = changes.last() else return []
  if last.message() is some(message) and number == sent_count(changes) { return message.groups }
  groups_of(all_but_last(changes), number)
}

pub spec fn is_alert(changes: [Change], number: Int) -> Bool {
  decreases changes.size
  claim if result { 1 <= number <= sent_count(changes) }

  last = changes.last() else return false
  (last is :alert(_) and number == sent_count(changes)) or is_alert(all_but_last(changes), number)
}

// Whether the last change closes this alert, or leaves the person in no group at all.
pub spec fn last_excuses(changes: [Change], person: Str, number: Int) -> Bool {
  match changes.last() {
    some(:close(closed)) => closed == number
    some(:leave(_, people)) => people.has(person)
      and every group: Text { not is_member(changes, group, person) }
    else => false
  }
}

spec fn is_confirmation(change: Change, person: Str, number: Int) -> Bool {
  change is :confirm(confirmer, confirmed) and confirmer == person and confirmed == number
}

pub spec fn standing(changes: [Change], person: Str, number: Int) -> Standing? {
  decreases changes.size

  // An alert's recipients are just the people whose inboxes have it.
  claim (result is not none) == (is_alert(changes, number) and receives(changes, person, number))

  last = changes.last() else return none
  name = try name_before(last, person)
  earlier = standing(all_but_last(changes), name, number) else {
    is_new =
      last is :alert(_) and number == sent_count(changes) and receives(changes, person, number)
    return if is_new { :waiting } else { none }
  }

  if is_confirmation(last, person, number) { return :confirmed }
  if earlier == :waiting and last_excuses(changes, person, number) { :excused } else { earlier }
}

// Nobody else can confirm for me, and nor can a mark, a close or my confirming another alert.
pub proof fn only_i_confirm(changes: [Change], person: Str, number: Int) {
  require standing(changes, person, number) == :confirmed
  decreases changes.size
  claim any at, change in changes {
    change is :confirm(who, what)
      and name_before_all(changes[at + 1..], person) == who
      and what == number
  }

  if changes.last() is some(last)
      and name_before(last, person) is some(name)
      and standing(all_but_last(changes), name, number) == :confirmed {
    only_i_confirm(all_but_last(changes), name, number)
  }
}

// Whatever happens later, I'm never chased again, and I never lose a confirmation.
pub proof fn never_waits_again(
  changes: [Change],
  later: [Change],
  person: Str,
  renamed: Str,
  number: Int,
) {
  require standing(changes, person, number) is some(:confirmed | :excused)
  require name_before_all(later, renamed) == person
  decreases later.size
  claim standing(changes + later, renamed, number) == :confirmed
    or standing(changes + later, renamed, number) == standing(changes, person, number)

  if later.last() is some(last) and name_before(last, renamed) is some(name) {
    never_waits_again(changes, all_but_last(later), person, name, number)
  }
}
