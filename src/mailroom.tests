import bytes
import ./model { Model, Person, Step }

fn inbox(room: Mailroom, person: Str, after: Size = 0) -> List<Int> {
  key = room.names.key_of(person)
  room.open_run.inbox(key, room.roster.stays_of(key), after).map(number => Int(number))
}

fn notice(groups: List<Text>) -> Change { :send(Message { groups, text: "notice" }) }

test "every inbox matches the model's, from every position" (steps: List<Step>) {
  var room = Mailroom.new(threshold: 2), expected = Model {}
  for step in model.first_steps() + steps {
    room.apply(step.as_change(expected.sent + 1))
    expected.apply(step)
  }

  for person in Person.all {
    for after in 0..=room.roster.latest {
      expect inbox(room, person.name, after) == expected.inbox(person, after)
    }
  }
}

test "a message to a small and a large group is seen once" {
  var room = Mailroom.new(threshold: 1)
  room.apply(:join("cabins", ["ann"]))
  room.apply(:join("all", ["ann", "bo"]))
  room.apply(notice(["cabins", "all", "all"]))
  expect inbox(room, "ann") == [1] and inbox(room, "bo") == [1]
}

test "unknown names are refused" {
  var room = Mailroom.new(threshold: 1)
  room.apply(:join("deck", ["ann"]))
  expect room.apply(notice(["deck", "dekc"])) fails :unknown_group("dekc")
  expect room.apply(:leave("dekc", ["ann"])) fails :unknown_group("dekc")
  expect room.apply(:leave("deck", ["ann", "nan"])) fails :unknown_person("nan")
  expect room.roster.latest == 0 and room.roster.size_of("deck") == 1
}

test "names that a person has been through take no room" {
  var room = Mailroom.new(threshold: 1)
  room.apply(:join("deck", ["p10"]))
  room.apply(notice(["deck"]))
  room.apply(:rename("p10", "p11"))
  size = bytes.encode(room).size

  for number in 11..99 { room.apply(:rename("p{number}", "p{number + 1}")) }
  expect bytes.encode(room).size == size and inbox(room, "p99") == [1]
}
