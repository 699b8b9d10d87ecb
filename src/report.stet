// What the command prints. Each result is one or more whole lines.
import ./mailroom { Change, Mailroom, Refusal }
import ./roster { Roster }

// Acknowledges a change, given the mailroom just after it.
pub fn receipt(room: Mailroom, change: Change) -> Text {
  match change {
    :join(group, _) | :leave(group, _) => group_line(room.roster, group)
    :send(_) => "sent {room.roster.latest}\n"
    :set_threshold(threshold) => "threshold {threshold}\n"
  }
}

fn group_line(roster: Roster, group: Str) -> Text {
  "{group}: {Int(roster.size_of(group)).with_noun("member", "members")}, by {roster.method(group).name}\n"
}

// Every group, or just those that one person is in, sorted by name.
pub fn groups(roster: Roster, person: Str?) -> Text {
  var text = ""
  for group in roster.groups.keys().sorted() {
    if person is some(member) and not roster.groups[group].has(member) { continue }
    text.add(group_line(roster, group))
  }

  text
}

pub fn refusal(reason: Refusal) -> Text {
  match reason {
    :unknown_group(group) => "there's no group called {group}"
    :unknown_person(person) => "nobody called {person} has ever joined a group"
  }
}
