// Where each recipient of each alert stands. Every command loads this with the checkpoint, so an
// alert keeps bits for its recipients, and not their names.
import bitset { BitSet }
import bytes { Bytes }

pub type Standing = confirmed | waiting | excused

pub data Recipient { person: Text, standing: Standing }
pub data Tally { confirmed: Size, waiting: Size, excused: Size }

data Alert { unconfirmed: BitSet, confirmed: BitSet = BitSet.new(), is_closed: Bool = false }

pub type Alerts {
  // Everyone who has had an alert. Nobody is removed, since their position here is their bit.
  people: Map<Text, Size> = Map(),
  by_number: Map<Size, Alert> = Map(),
}

pub Alerts is Bytes

pub fn Alerts.new() -> Alerts { Alerts {} }

pub fn Alerts.has(self, number: Size) -> Bool { @by_number.has(number) }

// Returns none unless this is an alert, and the person is one of its recipients.
pub fn Alerts.standing(self, person: Str, number: Size) -> Standing? {
  alert = try @by_number.get(number)
  bit = try @people.position(person)
  if alert.confirmed.has(bit) { return :confirmed }
  if not alert.unconfirmed.has(bit) { return none }
  if alert.is_closed { :excused } else { :waiting }
}

// Sorted by name.
pub fn Alerts.recipients(self, number: Size) -> List<Recipient> {
  @people.keys()
    .sorted()
    .filter_map(person => Recipient { person, standing: try @standing(person, number) })
}

pub fn Alerts.tally(self, number: Size) -> Tally {
  require @has(number)

  alert = @by_number[number]
  waiting = if alert.is_closed { 0 } else { alert.unconfirmed.count() }
  Tally {
    confirmed: alert.confirmed.count(),
    waiting,
    excused: alert.unconfirmed.count() - waiting,
  }
}

pub fn Alerts.add(edit self, number: Size, recipients: Set<Text>) {
  var unconfirmed = BitSet.new()
  for person in recipients { unconfirmed.add(@people.position_or_insert(person, 0)) }
  @by_number[number] = Alert { unconfirmed }
}

pub fn Alerts.confirm(edit self, person: Str, number: Size) {
  require @standing(person, number) is not none

  bit = @people.position(person) else panic("a recipient has a bit")
  edit alert = @by_number[number]
  alert.unconfirmed.remove(bit)
  alert.confirmed.add(bit)
}

pub fn Alerts.close(edit self, number: Size) {
  require @has(number)

  @by_number[number].is_closed = true
}
