import bytes

fn spans(roster: Roster, key: Str) -> List<Text> {
  roster.stays_of(key).map(stay => "{stay.group} {stay.after}..{stay.through}")
}

test "someone who leaves and comes back has two stays, with a gap between them" {
  var roster = Roster.new(threshold: 2)
  roster.count_message()
  roster.join("deck", "ann")
  roster.count_message()
  roster.leave("deck", "ann")
  roster.count_message()
  roster.join("deck", "ann")
  roster.count_message()
  expect spans(roster, "ann") == ["deck 1..2", "deck 3..4"]
}

test "joining or leaving twice does nothing more" {
  var roster = Roster.new(threshold: 2)
  roster.join("deck", "ann")
  roster.count_message()
  roster.join("deck", "ann")
  roster.leave("deck", "ann")
  roster.count_message()
  roster.leave("deck", "ann")
  expect spans(roster, "ann") == ["deck 0..1"]
}

test "a group switches method as it crosses the threshold" {
  var roster = Roster.new(threshold: 2)
  for key in ["ann", "bo"] { roster.join("deck", key) }
  expect roster.method("deck") == :inboxes

  roster.join("deck", "cy")
  expect roster.method("deck") == :log

  roster.leave("deck", "ann")
  expect roster.method("deck") == :inboxes

  roster.set_threshold(1)
  expect roster.method("deck") == :log
}

test "someone is aboard until they leave their last group, even across a checkpoint" {
  var roster = Roster.new(threshold: 2)
  if each(false, true) { expect not roster.is_aboard("ann") }
  for group in ["deck", "deck", "bar"] { roster.join(group, "ann") }
  if each(false, true) {
    roster = bytes.try_decode<Roster>(bytes.encode(roster)) else panic("it didn't read back")
  }

  for _ in 0..2 { roster.leave("bar", "ann") }
  expect roster.is_aboard("ann") and not roster.is_aboard("bo")

  roster.leave("deck", "ann")
  expect not roster.is_aboard("ann")
}
