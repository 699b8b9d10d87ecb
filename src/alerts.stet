// Where each recipient of each alert stands. Every command loads this with the checkpoint, so an
// alert keeps bits for its recipients, and not their names.
import bitset { BitSet }
import bytes { Bytes }

pub type Standing = confirmed | waiting | excused

pub data Recipient { person: Text, standing: Standing }
pub data Tally { confirmed: Size, waiting: Size, excused: Size }

data Alert { unconfirmed: BitSet }

pub type Alerts {
  // Everyone who has had an alert. Nobody is removed, since their position here is their bit.
  people: Map<Text, Size> = Map(),
  by_number: Map<Size, Alert> = Map(),
}

pub Alerts is Bytes

pub fn Alerts.new() -> Alerts { Alerts {} }

pub fn Alerts.has(self, number: Size) -> Bool { @by_number.has(number) }

// Returns none unless this is an alert, and the person is one of its recipients.
pub fn Alerts.standing(self, person: Str, number: Size) -> Standing? {
  alert = try @by_number.get(number)
  bit = try @people.position(person)
  if alert.unconfirmed.has(bit) { :waiting } else { none }
}

// Sorted by name.
pub fn Alerts.recipients(self, number: Size) -> List<Recipient> {
  @people.keys()
    .sorted()
    .filter_map(person => Recipient { person, standing: try @standing(person, number) })
}

pub fn Alerts.tally(self, number: Size) -> Tally {
  require @has(number)

  Tally { confirmed: 0, waiting: @by_number[number].unconfirmed.count(), excused: 0 }
}

pub fn Alerts.add(edit self, number: Size, recipients: Set<Text>) {
  var unconfirmed = BitSet.new()
  for person in recipients { unconfirmed.add(@people.position_or_insert(person, 0)) }
  @by_number[number] = Alert { unconfirmed }
}
