// Who belongs to which group, and who once did. Time here is counted in messages: they're numbered
// from 1, and a join or a leave falls between two of them. People go by their keys (names.stet).
import bytes { Bytes }

// A person was in a group for the messages above `after`, up to and including `through`.
pub data Stay { person: Text, group: Text, after: Size, through: Size }

pub spec fn Stay.covers(self, number: Size) -> Bool { @after < number <= @through }

pub type Method = inboxes | log

pub type Roster {
  // The number of the latest message, or 0 if there's none.
  pub readonly latest: Size = 0,
  // The size of the largest group that counts as small.
  pub readonly threshold: Size,
  // Each group's members, with what `latest` was when they joined. An empty group stays listed.
  pub readonly groups: Map<Text, Map<Text, Size>> = Map(),
  ended: List<Stay> = [],
  // How many groups each person is in. It isn't saved, and is only kept once `is_aboard` needs it.
  group_counts: Map<Text, Int>? = none,
}
  claim every _, members in @groups {
    every _, joined in members { joined <= @latest }
  }
  claim every stay in @ended { stay.through <= @latest }
  claim if @group_counts is some(counts) { counts_agree(counts, @groups) }

pub Roster is Bytes { skip group_counts }

spec fn counts_agree(counts: Map<Text, Int>, groups: Map<Text, Map<Text, Size>>) -> Bool {
  (every person, count in counts {
    count == groups.values().count(members => members.has(person))
  })
    and every _, members in groups {
      every person, _ in members { counts.has(person) }
    }
}

pub spec fn Roster.is_member(self, group: Str, person: Str) -> Bool {
  @groups.get(group) is some(members) and members.has(person)
}

// Whether the person was in the group when this message was sent.
pub spec fn Roster.belonged(self, group: Str, person: Str, number: Size) -> Bool {
  (@groups.get(group) is some(members)
      and members.get(person) is some(joined)
      and joined < number <= @latest)
    or any stay in @ended {
      stay.group == group and stay.person == person and stay.covers(number)
    }
}

pub spec fn Roster.has_same_past(self, other: Roster) -> Bool {
  @latest == other.latest and every group: Text, person: Text, number: Size {
    @belonged(group, person, number) == other.belonged(group, person, number)
  }
}

// Who belonged for an earlier message is as it was, and for a new one it's the earlier members.
pub spec fn Roster.carries_on(self, earlier: Roster) -> Bool {
  every group: Text, person: Text, number: Size {
    @belonged(group, person, number)
      == if number <= earlier.latest {
        earlier.belonged(group, person, number)
      } else {
        number <= @latest and earlier.is_member(group, person)
      }
  }
}

pub fn Roster.new(threshold: Size) -> Roster {
  claim result.latest == 0 and result.threshold == threshold and result.groups.is_empty()

  Roster { threshold }
}

pub fn Roster.size_of(self, group: Str) -> Size { @groups.get(group)?.size else 0 }

// Whether the person is in any group. Only the first call has to go through them all.
pub fn Roster.is_aboard(edit self, person: Str) -> Bool {
  claim result == any group: Text { @is_member(group, person) }
  claim identical(self, Roster { ..old self, group_counts: @group_counts })

  if @group_counts is none { @group_counts = count_groups(@groups) }
  @group_counts?.get(person) is some(count) and count > 0
}

fn count_groups(groups: Map<Text, Map<Text, Size>>) -> Map<Text, Int> {
  claim counts_agree(result, groups)

  var counts = Map<Text, Int>()
  for at in 0..groups.size {
    invariant every p: Text {
      (counts.get(p) else 0) == groups.values()[..at].count(members => members.has(p))
    }

    count_members(edit counts, groups.value_at(at))
  }

  counts
}

fn count_members(edit counts: Map<Text, Int>, members: Map<Text, Size>) {
  claim every p: Text {
    (counts.get(p) else 0) == ((old counts).get(p) else 0) + Int(members.has(p))
  }

  for person, _ in members {
    invariant every p: Text {
      (counts.get(p) else 0)
        == ((old counts).get(p) else 0) + Int(members.has(p) and not _rest.has(p))
    }

    counts.get_or_insert(person, 0) += 1
  }
}

pub fn Roster.method(self, group: Str) -> Method {
  claim (result == :inboxes) == (not @groups.has(group) or @groups[group].size <= @threshold)

  if @size_of(group) <= @threshold { :inboxes } else { :log }
}

pub fn Roster.set_threshold(edit self, threshold: Size) {
  claim identical(self, Roster { ..old self, threshold })
  claim @has_same_past(old self)

  @threshold = threshold
}

// Creates the group if it's new. It does nothing if the person is already a member.
pub fn Roster.join(edit self, group: Str, person: Str) {
  claim @has_same_past(old self) and @threshold == old @threshold
  claim every g: Text, p: Text {
    @is_member(g, p) == ((old self).is_member(g, p) or (g == group and p == person))
  }

  edit members = @groups.get_or_insert(group, Map())
  if members.has(person) { return }
  members[person] = @latest
  if edit @group_counts is some(counts) { counts.get_or_insert(person, 0) += 1 }
}

// It does nothing if the person isn't a member.
pub fn Roster.leave(edit self, group: Str, person: Str) {
  claim @has_same_past(old self) and @threshold == old @threshold
  claim every g: Text, p: Text {
    @is_member(g, p) == ((old self).is_member(g, p) and not (g == group and p == person))
  }

  edit members = @groups.get(group) else return
  joined = members.swap_remove(person) else return
  @ended.push(Stay { person, group, after: joined, through: @latest })
  if edit @group_counts is some(counts) { counts[person] -= 1 }
}

// Moves on by one message, whose number is then `latest`.
pub fn Roster.count_message(edit self) {
  claim identical(self, Roster { ..old self, latest: @latest }) and @latest == old @latest + 1
  claim every group: Text, person: Text, number: Size {
    @belonged(group, person, number)
      == if number == @latest {
        @is_member(group, person)
      } else {
        (old self).belonged(group, person, number)
      }
  }

  @latest += 1
}

pub spec fn Roster.has_stays(self, person: Str, stays: [Stay]) -> Bool {
  every group: Text, number: Size {
    @belonged(group, person, number)
      == any stay in stays { stay.group == group and stay.covers(number) }
  }
}

// All of a person's stays. One that's still going on is given as far as the latest message.
pub fn Roster.stays_of(self, person: Str) -> List<Stay> {
  claim @has_stays(person, result)

  var stays = @ended.filter(stay => stay.person == person)
  for group, members in @groups {
    invariant every stay in @ended { stay.person != person or stays.has(stay) }
    invariant every name, listed in @groups {
      if not _rest.has(name) and listed.get(person) is some(after) {
        any stay in stays {
          stay.group == name and stay.after == after and stay.through == @latest
        }
      }
    }

    invariant every stay in stays {
      every number: Size {
        not stay.covers(number) or @belonged(stay.group, person, number)
      }
    }

    joined = members.get(person) else continue
    stays.push(Stay { person, group, after: joined, through: @latest })
  }

  stays
}

pub spec fn Roster.is_member_since(self, group: Str, person: Str, number: Size) -> Bool {
  @groups.get(group) is some(members) and members.get(person) is some(joined) and joined < number
}

// Everyone who's in one of these groups, and has been since before this message.
pub fn Roster.members_since(self, groups: [Text], number: Size) -> Set<Text> {
  claim every p: Text {
    result.has(p) == any group in groups { @is_member_since(group, p, number) }
  }

  var people = Set<Text>()
  for at, group in groups {
    invariant every p: Text {
      people.has(p) == any g in groups[..at] { @is_member_since(g, p, number) }
    }

    members = @groups.get(group) else continue
    spec earlier = people
    for person, joined in members {
      invariant every p: Text {
        people.has(p)
          == (earlier.has(p) or (@is_member_since(group, p, number) and not _rest.has(p)))
      }

      if joined < number { people.add(person) }
    }
  }

  people
}

// Everyone who was in one of these groups when this message was sent.
pub fn Roster.members_at(self, groups: [Text], number: Size) -> Set<Text> {
  require number <= @latest
  claim every p: Text {
    result.has(p) == any group in groups { @belonged(group, p, number) }
  }

  named = Set.of(groups)
  var people = @members_since(groups, number)
  spec staying = people
  for at, stay in @ended {
    invariant every p: Text {
      people.has(p)
        == (staying.has(p) or any done in @ended[..at] {
          done.person == p and done.covers(number) and groups.has(done.group)
        })
    }

    if stay.after < number <= stay.through and named.has(stay.group) { people.add(stay.person) }
  }

  people
}
