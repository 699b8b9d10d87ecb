// Who belongs to which group, and who once did. Time here is counted in messages: they're numbered
// from 1, and a join or a leave falls between two of them. People go by their keys (names.stet).
import bytes { Bytes }

// A person was in a group for the messages above `after`, up to and including `through`.
pub data Stay { key: Text, group: Text, after: Size, through: Size }
pub Stay is Bytes { key as "person" }

pub spec fn Stay.covers(self, number: Size) -> Bool { @after < number <= @through }

pub type Method = inboxes | log

pub type Roster {
  // The number of the latest message, or 0 if there's none.
  pub readonly latest: Size = 0,
  // The size of the largest group that counts as small.
  pub readonly threshold: Size,
  // Each group's members, with what `latest` was when they joined. An empty group stays listed.
  pub readonly groups: Map<Text, Map<Text, Size>> = Map(),
  ended: List<Stay> = [],
  // How many groups each person is in. It isn't saved, and is only kept once `is_aboard` needs it.
  group_counts: Map<Text, Int>? = none,
}
  claim every _, members in @groups {
    every _, joined in members { joined <= @latest }
  }
  claim every stay in @ended { stay.through <= @latest }
  claim if @group_counts is some(counts) { counts_agree(counts, @groups) }

pub Roster is Bytes { skip group_counts }

spec fn counts_agree(counts: Map<Text, Int>, groups: Map<Text, Map<Text, Size>>) -> Bool {
  (every key, count in counts { count == groups.values().count(members => members.has(key)) })
    and every _, members in groups {
      every key, _ in members { counts.has(key) }
    }
}

pub spec fn Roster.is_member(self, group: Str, key: Str) -> Bool {
  @groups.get(group) is some(members) and members.has(key)
}

// Whether the person was in the group when this message was sent.
pub spec fn Roster.belonged(self, group: Str, key: Str, number: Size) -> Bool {
  (@groups.get(group) is some(members)
      and members.get(key) is some(joined)
      and joined < number <= @latest)
    or any stay in @ended {
      stay.group == group and stay.key == key and stay.covers(number)
    }
}

pub spec fn Roster.has_same_past(self, other: Roster) -> Bool {
  @latest == other.latest and every group: Text, key: Text, number: Size {
    @belonged(group, key, number) == other.belonged(group, key, number)
  }
}

// Who belonged for an earlier message is as it was, and for a new one it's the earlier members.
pub spec fn Roster.carries_on(self, earlier: Roster) -> Bool {
  every group: Text, key: Text, number: Size {
    @belonged(group, key, number)
      == if number <= earlier.latest {
        earlier.belonged(group, key, number)
      } else {
        number <= @latest and earlier.is_member(group, key)
      }
  }
}

pub fn Roster.new(threshold: Size) -> Roster {
  claim result.latest == 0 and result.threshold == threshold and result.groups.is_empty()

  Roster { threshold }
}

pub fn Roster.size_of(self, group: Str) -> Size { @groups.get(group)?.size else 0 }

// Whether the person is in any group. Only the first call has to go through them all.
pub fn Roster.is_aboard(edit self, key: Str) -> Bool {
  claim result == any group: Text { @is_member(group, key) }
  claim identical(self, Roster { ..old self, group_counts: @group_counts })

  if @group_counts is none { @group_counts = count_groups(@groups) }
  @group_counts?.get(key) is some(count) and count > 0
}

fn count_groups(groups: Map<Text, Map<Text, Size>>) -> Map<Text, Int> {
  claim counts_agree(result, groups)

  var counts = Map<Text, Int>()
  for at in 0..groups.size {
    invariant every k: Text {
      (counts.get(k) else 0) == groups.values()[..at].count(members => members.has(k))
    }

    count_members(edit counts, groups.value_at(at))
  }

  counts
}

fn count_members(edit counts: Map<Text, Int>, members: Map<Text, Size>) {
  claim every k: Text {
    (counts.get(k) else 0) == ((old counts).get(k) else 0) + Int(members.has(k))
  }

  for key, _ in members {
    invariant every k: Text {
      (counts.get(k) else 0)
        == ((old counts).get(k) else 0) + Int(members.has(k) and not _rest.has(k))
    }

    counts.get_or_insert(key, 0) += 1
  }
}

pub fn Roster.method(self, group: Str) -> Method {
  claim (result == :inboxes) == (not @groups.has(group) or @groups[group].size <= @threshold)

  if @size_of(group) <= @threshold { :inboxes } else { :log }
}

pub fn Roster.set_threshold(edit self, threshold: Size) {
  claim identical(self, Roster { ..old self, threshold })
  claim @has_same_past(old self)

  @threshold = threshold
}

// Creates the group if it's new. It does nothing if the person is already a member.
pub fn Roster.join(edit self, group: Str, key: Str) {
  claim @has_same_past(old self) and @threshold == old @threshold
  claim every g: Text, k: Text {
    @is_member(g, k) == ((old self).is_member(g, k) or (g == group and k == key))
  }

  edit members = @groups.get_or_insert(group, Map())
  if members.has(key) { return }
  members[key] = @latest
  if edit @group_counts is some(counts) { counts.get_or_insert(key, 0) += 1 }
}

// It does nothing if the person isn't a member.
pub fn Roster.leave(edit self, group: Str, key: Str) {
  claim @has_same_past(old self) and @threshold == old @threshold
  claim every g: Text, k: Text {
    @is_member(g, k) == ((old self).is_member(g, k) and not (g == group and k == key))
  }

  edit members = @groups.get(group) else return
  joined = members.swap_remove(key) else return
  @ended.push(Stay { key, group, after: joined, through: @latest })
  if edit @group_counts is some(counts) { counts[key] -= 1 }
}

// Moves on by one message, whose number is then `latest`.
pub fn Roster.count_message(edit self) {
  claim identical(self, Roster { ..old self, latest: @latest }) and @latest == old @latest + 1
  claim every group: Text, key: Text, number: Size {
    @belonged(group, key, number)
      == if number == @latest {
        @is_member(group, key)
      } else {
        (old self).belonged(group, key, number)
      }
  }

  @latest += 1
}

pub spec fn Roster.has_stays(self, key: Str, stays: [Stay]) -> Bool {
  every group: Text, number: Size {
    @belonged(group, key, number)
      == any stay in stays { stay.group == group and stay.covers(number) }
  }
}

// All of a person's stays. One that's still going on is given as far as the latest message.
pub fn Roster.stays_of(self, key: Str) -> List<Stay> {
  claim @has_stays(key, result)

  var stays = @ended.filter(stay => stay.key == key)
  for group, members in @groups {
    invariant every stay in @ended { stay.key != key or stays.has(stay) }
    invariant every name, listed in @groups {
      if not _rest.has(name) and listed.get(key) is some(after) {
        any stay in stays {
          stay.group == name and stay.after == after and stay.through == @latest
        }
      }
    }

    invariant every stay in stays {
      every number: Size {
        not stay.covers(number) or @belonged(stay.group, key, number)
      }
    }

    joined = members.get(key) else continue
    stays.push(Stay { key, group, after: joined, through: @latest })
  }

  stays
}

pub spec fn Roster.is_member_since(self, group: Str, key: Str, number: Size) -> Bool {
  @groups.get(group) is some(members) and members.get(key) is some(joined) and joined < number
}

// Everyone who's in one of these groups, and has been since before this message.
pub fn Roster.members_since(self, groups: [Text], number: Size) -> Set<Text> {
  claim every k: Text {
    result.has(k) == any group in groups { @is_member_since(group, k, number) }
  }

  var keys = Set<Text>()
  for at, group in groups {
    invariant every k: Text {
      keys.has(k) == any g in groups[..at] { @is_member_since(g, k, number) }
    }

    members = @groups.get(group) else continue
    spec earlier = keys
    for key, joined in members {
      invariant every k: Text {
        keys.has(k) == (earlier.has(k) or (@is_member_since(group, k, number) and not _rest.has(k)))
      }

      if joined < number { keys.add(key) }
    }
  }

  keys
}

// Everyone who was in one of these groups when this message was sent.
pub fn Roster.members_at(self, groups: [Text], number: Size) -> Set<Text> {
  require number <= @latest
  claim every k: Text {
    result.has(k) == any group in groups { @belonged(group, k, number) }
  }

  named = Set.of(groups)
  var keys = @members_since(groups, number)
  spec staying = keys
  for at, stay in @ended {
    invariant every k: Text {
      keys.has(k)
        == (staying.has(k) or any done in @ended[..at] {
          done.key == k and done.covers(number) and groups.has(done.group)
        })
    }

    if stay.after < number <= stay.through and named.has(stay.group) { keys.add(stay.key) }
  }

  keys
}
