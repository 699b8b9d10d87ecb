// Where each recipient of each alert stands. Every command loads this with the checkpoint, so an
// alert keeps bits for its recipients, and not their names.
import bitset { BitSet }
import bytes { Bytes }

pub type Standing = confirmed | waiting | excused

pub data Recipient { person: Text, standing: Standing }
pub data Tally { confirmed: Size, waiting: Size, excused: Size }

data Alert { unconfirmed: BitSet, confirmed: BitSet = BitSet.new(), is_closed: Bool = false }

pub type Alerts {
  // Everyone who has had an alert, with the latest message's number when they last signed off, or
  // else 0. Nobody is removed, since their position here is their bit.
  signed_off: Map<Text, Size> = Map(),
  by_number: Map<Size, Alert> = Map(),
}

pub Alerts is Bytes

pub fn Alerts.new() -> Alerts { Alerts {} }

pub fn Alerts.count(self) -> Size { @by_number.size }

pub fn Alerts.has(self, number: Size) -> Bool { @by_number.has(number) }

// Returns none unless this is an alert, and the person is one of its recipients.
pub fn Alerts.standing(self, person: Str, number: Size) -> Standing? {
  alert = try @by_number.get(number)
  bit = try @signed_off.position(person)
  if alert.confirmed.has(bit) { return :confirmed }
  if not alert.unconfirmed.has(bit) { return none }
  if alert.is_closed or @signed_off.value_at(bit) >= number { :excused } else { :waiting }
}

// Sorted by name.
pub fn Alerts.recipients(self, number: Size) -> List<Recipient> {
  @signed_off.keys()
    .sorted()
    .filter_map(person => Recipient { person, standing: try @standing(person, number) })
}

pub fn Alerts.tally(self, number: Size) -> Tally {
  require @has(number)

  alert = @by_number[number]
  waiting = @waiting_count(number)
  Tally {
    confirmed: alert.confirmed.count(),
    waiting,
    excused: alert.unconfirmed.count() - waiting,
  }
}

fn Alerts.waiting_count(self, number: Size) -> Size {
  require @has(number)

  alert = @by_number[number]
  if alert.is_closed { return 0 }
  alert.unconfirmed.list().count(bit => @signed_off.value_at(bit) < number)
}

// The alerts that wait on this person, or else on anyone, oldest first.
pub fn Alerts.waiting_on(self, person: Str?) -> List<Size> {
  numbers = @by_number.keys().sorted()
  name = person else return numbers.filter(number => @waiting_count(number) > 0)
  numbers.filter(number => @standing(name, number) == :waiting)
}

pub fn Alerts.add(edit self, number: Size, recipients: Set<Text>) {
  var unconfirmed = BitSet.new()
  for person in recipients { unconfirmed.add(@signed_off.position_or_insert(person, 0)) }
  @by_number[number] = Alert { unconfirmed }
}

pub fn Alerts.confirm(edit self, person: Str, number: Size) {
  require @standing(person, number) is not none

  bit = @signed_off.position(person) else panic("a recipient has a bit")
  edit alert = @by_number[number]
  alert.unconfirmed.remove(bit)
  alert.confirmed.add(bit)
}

pub fn Alerts.close(edit self, number: Size) {
  require @has(number)

  @by_number[number].is_closed = true
}

// Excuses the person from every alert so far that they haven't confirmed.
pub fn Alerts.sign_off(edit self, person: Str, latest: Size) {
  if @signed_off.has(person) { @signed_off[person] = latest }
}
