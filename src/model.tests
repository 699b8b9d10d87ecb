// A slow and obvious store, written from the spec: it hands each message to everyone who belongs to
// one of its groups, and knows nothing of pointers, logs or runs.

import ./alerts { Standing }
import ./mailroom { Change, Message }

// With so few names, generated steps keep meeting the same people and groups. The groups' names
// are equally long, so that different histories often have their messages at the same offsets.
pub type Person = ann | bo | cy
pub type Name = ann | bo | cy | deck
pub type Group = deck | mess
pub type Threshold = Int where 0 <= it <= 3

pub type Step =
  | join(Group, Person)
  | leave(Group, Person)
  | send(Group)
  | send_to_two(Group, Group)
  | threshold(Threshold)
  | alert(Group, Group)

// The same step, for the real store. A message's text is its number. The model doesn't use this.
pub fn Step.as_change(self, next_number: Int, names: Map<Person, Name> = Map()) -> Change {
  match self {
    :join(group, person) => :join(group.name, [names.get(person)?.name else person.name])
    :leave(group, person) => :leave(group.name, [names.get(person)?.name else person.name])
    :send(group) => :send(Message { groups: [group.name], text: "{next_number}" })
    :send_to_two(first, second) =>
      :send(Message { groups: [first.name, second.name], text: "{next_number}" })
    :threshold(threshold) => :set_threshold(threshold)
    :alert(first, second) =>
      :alert(Message { groups: [first.name, second.name], text: "{next_number}" })
  }
}

pub data Model {
  // What those who have ever joined are called. Nothing else here depends on it.
  names: Map<Person, Name> = Map(),
  members: Set<(Group, Person)> = Set(),
  threshold: Int = 2,
  sent: Int = 0,
  delivered: List<(Person, Int)> = [],
  alerts: List<Int> = [],
  waiting: Set<(Person, Int)> = Set(),
  confirmed: Set<(Person, Int)> = Set(),
}

// Steps that make every name known, so that no later one is refused.
pub fn first_steps() -> List<Step> {
  [:join(:deck, :ann), :join(:deck, :bo), :join(:mess, :bo), :join(:mess, :cy)]
}

pub fn Model.apply(edit self, step: Step) {
  match step {
    :join(group, person) => {
      if not @names.has(person) { @names[person] = @free_names()[0] }
      _ = @members.add((group, person))
    }
    :leave(group, person) => {
      _ = @members.swap_remove((group, person))
      if not Group.all.any(other => @members.has((other, person))) {
        @waiting.retain(((on, _)) => on != person)
      }
    }
    :send(group) => @send([group])
    :send_to_two(first, second) => @send([first, second])
    :threshold(threshold) => @threshold = threshold
    :alert(first, second) => {
      @send([first, second])
      @alerts.push(@sent)
      for person in @recipients(@sent) { @waiting.add((person, @sent)) }
    }
  }
}

pub fn Model.name_of(self, person: Person) -> Str { @names[person].name }

pub fn Model.free_names(self) -> List<Name> {
  Name.all.filter(name => not @names.values().has(name))
}

pub fn Model.confirm(edit self, person: Person, number: Int) {
  @waiting.swap_remove((person, number))
  @confirmed.add((person, number))
}

pub fn Model.close(edit self, number: Int) { @waiting.retain(((_, alert)) => alert != number) }

pub fn Model.standing(self, recipient: Person, number: Int) -> Standing {
  if @confirmed.has((recipient, number)) { return :confirmed }
  if @waiting.has((recipient, number)) { :waiting } else { :excused }
}

fn Model.send(edit self, groups: [Group]) {
  @sent += 1
  for person in Person.all {
    if groups.any(group => @members.has((group, person))) { @delivered.push((person, @sent)) }
  }
}

pub fn Model.inbox(self, person: Person, after: Int) -> List<Int> {
  @delivered.filter(((to, number)) => to == person and number > after).map(((_, number)) => number)
}

pub fn Model.recipients(self, number: Int) -> List<Person> {
  Person.all
    .filter(person => @delivered.has((person, number)))
    .sorted_by(person => @name_of(person))
}

pub fn Model.is_small(self, group: Group) -> Bool {
  Person.all.count(person => @members.has((group, person))) <= @threshold
}
