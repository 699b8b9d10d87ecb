// A run has the pointers to a stretch of consecutive messages: in people's inboxes for what went to
// small groups, and in groups' logs for what went to large ones. A pointer stays where it was first
// written, so a group that switches method has nothing to move. People go by their keys
// (names.stet), so nor does a rename.
import ./pointers { Lists, is_rising }
import ./roster { Roster, Stay }

pub data Run { inboxes: Lists, logs: Lists }

pub fn Run.new() -> Run { Run { inboxes: Lists.new(), logs: Lists.new() } }

// Whether this run puts a message in front of a person.
pub spec fn Run.reaches(self, roster: Roster, key: Str, number: Size) -> Bool {
  @inboxes.holds(key, number) or any group: Text {
    @logs.holds(group, number) and roster.belonged(group, key, number)
  }
}

// Whether this run has all that one person needs of another: their inbox, and the logs.
pub spec fn Run.has_part_of(self, whole: Run, key: Str) -> Bool {
  (every number: Size {
    @inboxes.holds(key, number) == whole.inboxes.holds(key, number)
  })
    and every group: Text, number: Size {
      @logs.holds(group, number) == whole.logs.holds(group, number)
    }
}

// Delivers the roster's latest message to one group, by the method that its size calls for.
pub fn Run.deliver(edit self, roster: Roster, group: Str) {
  proved require @inboxes.newest <= roster.latest and @logs.newest <= roster.latest
  claim @inboxes.newest <= roster.latest and @logs.newest <= roster.latest
  claim every key: Text, number: Size {
    @inboxes.holds(key, number)
      == ((old @inboxes).holds(key, number)
        or (number == roster.latest
          and roster.method(group) == :inboxes
          and roster.is_member(group, key)))
  }

  claim every other: Text, number: Size {
    @logs.holds(other, number)
      == ((old @logs).holds(other, number)
        or (number == roster.latest and roster.method(group) == :log and other == group))
  }

  members = roster.groups.get(group) else return
  match roster.method(group) {
    :log => @logs.add(group, roster.latest)
    :inboxes => for member, _ in members {
      invariant every key: Text, number: Size {
        @inboxes.holds(key, number)
          == ((old @inboxes).holds(key, number)
            or (number == roster.latest and members.has(key) and not _rest.has(key)))
      }

      @inboxes.add(member, roster.latest)
    }
  }
}

// A person's messages above `after`: their own pointers, merged with the part of each log that was
// written during one of their stays.
pub fn Run.inbox(self, key: Str, stays: [Stay], after: Size) -> List<Size> {
  claim is_rising(result)
  claim every number: Size {
    result.has(number) == (number > after and @offers(key, stays, number))
  }

  own = pointers.between(@inboxes.get(key), after, @inboxes.newest)
  overlapping = stays.filter(stay => stay.through > after and stay.after < @logs.newest)
  pointers.merge(own, @logged_during(overlapping, after))
}

// The messages above `after` that the logs got during these stays. Merging by halves copies each
// one just a few times, however many stays there are.
fn Run.logged_during(self, stays: [Stay], after: Size) -> List<Size> {
  decreases stays.size
  claim is_rising(result)
  claim every number: Size {
    result.has(number)
      == (number > after
        and any stay in stays { @logs.holds(stay.group, number) and stay.covers(number) })
  }

  match stays {
    [] => []
    [stay] => pointers.between(@logs.get(stay.group), max(after, stay.after), stay.through)
    else => {
      half = stays.size / 2
      pointers.merge(@logged_during(stays[..half], after), @logged_during(stays[half..], after))
    }
  }
}

pub spec fn Run.offers(self, key: Str, stays: [Stay], number: Size) -> Bool {
  @inboxes.holds(key, number)
    or any stay in stays { @logs.holds(stay.group, number) and stay.covers(number) }
}

test "an inbox merges its own pointers with the logs, within the stays" {
  var run = Run.new()
  for number in [2, 6] { run.inboxes.add("ann", Size(number)) }
  for number in [1, 2, 3, 4, 5] { run.logs.add("all", Size(number)) }
  stays = [
    Stay { key: "ann", group: "all", after: 1, through: 3 },
    Stay { key: "ann", group: "all", after: 4, through: 6 },
  ]

  expect run.inbox("ann", stays, after: 0) == [2, 3, 5, 6]
  expect run.inbox("ann", stays, after: 3) == [5, 6]
  expect run.inbox("bo", [], after: 0).is_empty()
}

test "a small group gets pointers, and a large one a log entry" {
  var run = Run.new(), roster = Roster.new(threshold: 1)
  for key in ["ann", "bo"] {
    roster.join("deck", key)
    roster.count_message()
    run.deliver(roster, "deck")
  }

  expect run.inboxes.get("ann") == [1] and run.inboxes.get("bo").is_empty()
  expect run.logs.get("deck") == [2]
}
