// The rules of the store, with no files: the changes that can be made, and what each one does.
// Its callers give people's names, and its parts file them under their keys (names.stet).
import bytes { Bytes }
import ./alerts { Alerts, Recipient, Standing }
import ./names { Names }
import ./roster { Roster }
import ./run { Run }

pub data Message { groups: List<Text>, text: Text }

pub type Change =
  | join(group: Text, people: List<Text>)
  | leave(group: Text, people: List<Text>)
  | send(Message)
  | set_threshold(Size)
  | mark_read(person: Text, position: Size)
  | alert(Message)
  | confirm(person: Text, number: Size)
  | close(number: Size)
  | rename(from: Text, to: Text)

pub Change is Bytes { is_saved = true }

// What this change sends, if anything.
pub fn Change.message(self) -> read Message? {
  // history.stet goes by this too, so no other claim would notice a slip here.
  claim (result is not none) == (self is :send(_) | :alert(_))
  claim if result is some(sent) { self == :send(sent) or self == :alert(sent) }

  match self {
    :send(message) | :alert(message) => message
    else => none
  }
}

pub type Refusal =
  | unknown_group(Text)
  | unknown_person(Text)
  | not_sent_yet(Size)
  | unknown_message(Size)
  | not_an_alert(Size)
  | not_a_recipient(person: Text, number: Size)
  | name_taken(Text)

pub type Mailroom {
  pub readonly roster: Roster,
  // How far each person has read, by key. Everyone who has ever joined a group is here.
  pub readonly positions: Map<Text, Size> = Map(),
  // The run that new messages are delivered to.
  pub readonly open_run: Run = Run.new(),
  pub readonly alerts: Alerts = Alerts.new(),
  pub readonly names: Names = Names.new(),
}
  claim @open_run.inboxes.newest <= @roster.latest and @open_run.logs.newest <= @roster.latest
  // Nobody can have read a message before it's sent.
  claim every _, position in @positions { position <= @roster.latest }
  claim @alerts.ends_by(@roster.latest)

pub Mailroom is Bytes

pub fn Mailroom.new(threshold: Size) -> Mailroom { Mailroom { roster: Roster.new(threshold) } }

// Whether anyone has this name, even if they've signed off.
pub fn Mailroom.knows(self, person: Str) -> Bool { @positions.has(@names.key_of(person)) }

fn Mailroom.known_key(self, person: Str) -> Str {
  if not @knows(person) { fail Refusal.unknown_person(person) }
  @names.key_of(person)
}

pub fn Mailroom.position_of(self, person: Str) -> Size { @positions[@known_key(person)] }

// The groups that this person is in, or else all of them, sorted by name.
pub fn Mailroom.groups_of(self, person: Str?) -> List<Text> {
  name = person else return @roster.groups.keys().sorted()
  key = @known_key(name)
  @roster.groups.keys().filter(group => @roster.groups[group].has(key)).sorted()
}

pub data Reader { person: Text, has_read: Bool }

// The recipients of a message that went to these groups, sorted by name.
pub fn Mailroom.readers(self, groups: [Text], number: Size) -> List<Reader> {
  claim every person: Text {
    result.any(reader => reader.person == person)
      == any group in groups { @roster.belonged(group, @names.key_of(person), number) }
  }

  claim every i in 1..result.size { result[i - 1].person < result[i].person }
  claim every reader in result {
    reader.has_read == ((@positions.get(@names.key_of(reader.person)) else 0) >= number)
  }

  people = @names.sorted(@roster.members_at(groups, number))
  people.map(person => Reader { person, has_read: @positions[@names.key_of(person)] >= number })
}

// Where each of an alert's recipients stands, sorted by name.
pub fn Mailroom.standings(self, number: Size) -> List<Recipient> {
  @alerts.recipients(number, @names)
}

// The alerts that wait on this person, or else on anyone, oldest first.
pub fn Mailroom.waiting_on(self, person: Str?) -> List<Size> {
  claim fails == (person is some(name) and not @knows(name))
  claim if succeeds {
    result.is_sorted() and every number: Size {
      result.has(number)
        == if person is some(name) {
          @alerts.standing(@names.key_of(name), number) == :waiting
        } else {
          @alerts.waits_on(none, number)
        }
    }
  }

  name = person else return @alerts.waiting_on(none)
  @alerts.waiting_on(@known_key(name))
}

// A name that nobody has used is most likely mistyped, so only a join can bring in someone new.
pub fn Mailroom.refusal(self, change: Change) -> Refusal? {
  claim (result is none) == match change {
    :join(_, _) | :set_threshold(_) => true
    :leave(group, people) => @roster.groups.has(group) and every person in people { @knows(person) }
    :send(message) | :alert(message) => every group in message.groups { @roster.groups.has(group) }
    :mark_read(person, position) => @knows(person) and position <= @roster.latest
    :confirm(person, number) =>
      @knows(person) and @alerts.standing(@names.key_of(person), number) is not none
    :close(number) => @alerts.has(number)
    :rename(from, to) => @knows(from) and (to == from or not @knows(to))
  }

  match change {
    :join(_, _) | :set_threshold(_) => none
    :leave(group, people) => {
      if not @roster.groups.has(group) { return :unknown_group(group) }
      :unknown_person(try people.first_where(person => not @knows(person)))
    }
    :send(message) | :alert(message) => {
      :unknown_group(try message.groups.first_where(group => not @roster.groups.has(group)))
    }
    :mark_read(person, position) => {
      if not @knows(person) { return :unknown_person(person) }
      if position > @roster.latest { :not_sent_yet(position) } else { none }
    }
    :confirm(person, number) => {
      if not @knows(person) { return :unknown_person(person) }
      if not @alerts.has(number) { return :not_an_alert(number) }
      standing = @alerts.standing(@names.key_of(person), number)
      if standing is none { :not_a_recipient(person, number) } else { none }
    }
    :close(number) => if @alerts.has(number) { none } else { :not_an_alert(number) }
    :rename(from, to) => {
      if not @knows(from) { return :unknown_person(from) }
      if to != from and @knows(to) { :name_taken(to) } else { none }
    }
  }
}

pub fn Mailroom.apply(edit self, change: Change) {
  claim fails == ((old self).refusal(change) is not none)
  claim if fails { identical(self, old self) }

  // Nothing but a message changes what anyone can see.
  claim if change.message() is none {
    @roster.has_same_past(old @roster) and identical(@open_run, old @open_run)
  } by {
    cases change  // Without this, it needs a long search.
  }

  // A message reaches the members that its groups have now, and nobody else.
  claim if succeeds and change.message() is some(message) {
    @roster.latest == old @roster.latest + 1 and every key: Text {
      @open_run.reaches(@roster, key, @roster.latest)
        == any group in message.groups { (old @roster).is_member(group, key) }
    }
  }

  // Who can see an earlier message is settled, in the open run and in any other.
  claim every key: Text, number: Size {
    number > old @roster.latest
      or @open_run.reaches(@roster, key, number)
        == (old @open_run).reaches(old @roster, key, number)
  }

  claim every run: Run, key: Text, number: Size {
    number > old @roster.latest
      or run.reaches(@roster, key, number) == run.reaches(old @roster, key, number)
  }

  claim @roster.carries_on(old @roster)

  // People come and go just as the change says.
  claim if succeeds {
    every group: Text, person: Text {
      @roster.is_member(group, (old @names).key_of(person))
        == is_member_after(change, old self, group, person)
    }
  }

  // The threshold stays until it's set again.
  claim @roster.threshold
    == if change is :set_threshold(threshold) { threshold } else { old @roster.threshold }

  // Only marking moves a saved position, and only that person's, and only forward.
  claim every key, position in old @positions {
    @positions.get(key)
      == if succeeds and change is :mark_read(reader, marked) and @names.key_of(reader) == key {
        max(position, marked)
      } else {
        position
      }
  }

  claim every key, position in @positions { (old @positions).has(key) or position == 0 }

  // Whoever joins is known from then on, so their inbox is never refused.
  claim every person: Text {
    @positions.has((old @names).key_of(person))
      == ((old self).knows(person) or (change is :join(_, people) and people.has(person)))
  }

  // Only a rename changes a name, and it changes nothing else, such as a group's size or method.
  claim if change is :rename(from, to) {
    fails or @is_renamed(old self, from, to)
  } else {
    identical(@names, old @names)
  }

  // Only an alert makes an alert, and everyone's standing changes just as the change says.
  claim if succeeds {
    every number: Size {
      @alerts.has(number)
        == ((old @alerts).has(number) or (change is :alert(_) and number == @roster.latest))
    }
  }

  claim if succeeds {
    every person: Text, number: Size {
      @alerts.standing((old @names).key_of(person), number)
        == standing_after(change, old self, person, number)
    }
  }

  if @refusal(change) is some(refusal) { fail refusal }
  match change {
    :join(group, people) => @join(group, people)
    :leave(group, people) => @leave(group, people)
    :send(message) => @send(message.groups)
    :set_threshold(threshold) => @roster.set_threshold(threshold)
    :mark_read(person, position) => {
      key = @names.key_of(person)
      @positions[key] = max(@positions[key], position)
    }
    :alert(message) => {
      @send(message.groups)
      @alerts.add(@roster.latest, @roster.members_since(message.groups, @roster.latest))
    }
    :confirm(person, number) => @alerts.confirm(@names.key_of(person), number)
    :close(number) => @alerts.close(number)
    :rename(from, to) => @rename(from, to)
  }
}

// Everyone keeps their key, and all that's filed under it. Unused keys may have changed places.
pub spec fn Mailroom.is_renamed(self, earlier: Mailroom, from: Str, to: Str) -> Bool {
  identical(self, Mailroom { ..earlier, names: @names }) and every name: Text {
    if name == to {
      @names.key_of(name) == earlier.names.key_of(from)
    } else if name != from and earlier.knows(name) {
      @names.key_of(name) == earlier.names.key_of(name)
    } else {
      not @knows(name)
    }
  }
}

spec fn is_member_after(change: Change, room: Mailroom, group: Str, person: Str) -> Bool {
  was_member = room.roster.is_member(group, room.names.key_of(person))
  match change {
    :join(joined, people) => was_member or (group == joined and people.has(person))
    :leave(left, people) => was_member and not (group == left and people.has(person))
    else => was_member
  }
}

pub spec fn standing_after(change: Change, room: Mailroom, person: Str, number: Size) -> Standing? {
  opaque
  key = room.names.key_of(person)
  earlier = room.alerts.standing(key, number)
  match change {
    :alert(message)
      if number == room.roster.latest + 1
        and message.groups.any(group => room.roster.is_member(group, key)) => :waiting
    :confirm(confirmer, confirmed) if confirmer == person and confirmed == number => :confirmed
    :close(closed) if closed == number and earlier == :waiting => :excused
    :leave(left, people)
      if people.has(person) and earlier == :waiting and not is_in_another(room.roster, left, key) =>
        :excused
    else => earlier
  }
}

spec fn is_in_another(roster: Roster, group: Str, key: Str) -> Bool {
  any other: Text { other != group and roster.is_member(other, key) }
}

// Hands over the open run, and starts an empty one, so that no message is in two runs.
pub fn Mailroom.close_run(edit self) -> Run {
  claim identical(result, old @open_run)
  claim identical(self, Mailroom { ..old self, open_run: @open_run })
  claim every key: Text, number: Size { not @open_run.reaches(@roster, key, number) }

  replace(edit @open_run, Run.new())
}

fn Mailroom.join(edit self, group: Str, people: [Text]) {
  for at, person in people {
    invariant @roster.has_same_past(old @roster)
    invariant every k, position in old @positions { @positions.get(k) == position }
    invariant every k: Text {
      @positions.has(k) == ((old @positions).has(k) or people[..at].has(@names.name_of(k)))
    }

    invariant every k, position in @positions { position == ((old @positions).get(k) else 0) }
    invariant every g: Text, k: Text {
      @roster.is_member(g, k)
        == ((old @roster).is_member(g, k) or (g == group and people[..at].has(@names.name_of(k))))
    }

    key = @names.key_of(person)
    @roster.join(group, key)
    if not @positions.has(key) { @positions[key] = 0 }
  }
}

fn Mailroom.leave(edit self, group: Str, people: [Text]) {
  for at, person in people {
    invariant @roster.has_same_past(old @roster)
    invariant every g: Text, k: Text {
      @roster.is_member(g, k)
        == ((old @roster).is_member(g, k)
          and not (g == group and people[..at].has(@names.name_of(k))))
    }

    invariant every k: Text, n: Size {
      earlier = (old @alerts).standing(k, n)
      has_signed_off =
        people[..at].has(@names.name_of(k)) and not is_in_another(old @roster, group, k)
      @alerts.standing(k, n)
        == if has_signed_off and earlier == :waiting { :excused } else { earlier }
    }

    key = @names.key_of(person)
    @roster.leave(group, key)
    if @alerts.count() > 0 and not @roster.is_aboard(key) { @alerts.sign_off(key, @roster.latest) }
  }
}

fn Mailroom.rename(edit self, from: Str, to: Str) {
  proved require @knows(from) and (to == from or not @knows(to))
  claim @is_renamed(old self, from, to)
  claim if from == to { identical(self, old self) }

  if from == to { return }
  @names.swap(from, to)

  // The old name gets its own key back if nobody is filed under that. Otherwise the checkpoint
  // would list every name that anyone has ever had.
  if not @positions.has(from) { @names.swap(from, copy @names.name_of(from)) }
}

fn Mailroom.send(edit self, groups: [Text]) {
  // Only small groups cost a pointer for each member, and only large ones a log entry.
  claim every key: Text {
    @open_run.inboxes.holds(key, @roster.latest) == any group in groups {
      @roster.method(group) == :inboxes and @roster.is_member(group, key)
    }
  }

  claim every group: Text {
    @open_run.logs.holds(group, @roster.latest)
      == (groups.has(group) and @roster.method(group) == :log)
  }

  @roster.count_message()
  for group in groups { @open_run.deliver(@roster, group) }
}
