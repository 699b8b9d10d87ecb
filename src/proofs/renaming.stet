// Why a rename keeps an index right, though it moves nothing that's filed there.
part of index

proof fn rename_advances(room: Mailroom, later: Mailroom, changes: [Change], change: Change) {
  require room_follows(room, changes)
  require change is :rename(from, to) and later.is_renamed(room, from, to)
  claim room_follows(later, changes + [change])
  claim if knows_recipients(room, changes) { knows_recipients(later, changes + [change]) }
  claim every run: Run, after: Size, through: Size {
    if covers(run, room, changes, after, through) {
      covers(run, later, changes + [change], after, through)
    }
  }

  prove (changes + [change])[..changes.size] == changes
  prove every number: Size {
    history.groups_of(changes + [change], number) == history.groups_of(changes, number)
  }

  prove every person: Text {
    name = room.names.name_of(later.names.key_of(person))
    room.names.key_of(name) == later.names.key_of(person)
      and has_same_record(changes + [change], person, changes, name)
  } by {
    records_follow_keys(room, later, changes, change, person)
  }
}

spec fn has_same_record(changes: [Change], person: Str, earlier: [Change], name: Str) -> Bool {
  history.is_known(changes, person) == history.is_known(earlier, name)
    and history.saved_position(changes, person) == history.saved_position(earlier, name)
    and (every group: Text {
      history.is_member(changes, group, person) == history.is_member(earlier, group, name)
    })
    and every number: Size {
      history.receives(changes, person, number) == history.receives(earlier, name, number)
        and history.standing(changes, person, number) == history.standing(earlier, name, number)
    }
}

// After a rename, each name has the record of the one that had its key. Either they're the same
// person's, or both are nobody's and so have nothing on record.
proof fn records_follow_keys(
  room: Mailroom,
  later: Mailroom,
  changes: [Change],
  change: Change,
  person: Str,
) {
  require room_follows(room, changes)
  require change is :rename(from, to) and later.is_renamed(room, from, to)
  claim has_same_record(
    changes + [change],
    person,
    changes,
    room.names.name_of(later.names.key_of(person)),
  )

  prove (changes + [change])[..changes.size] == changes
}
