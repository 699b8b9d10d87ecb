// Where each recipient of each alert stands. Every command loads this with the checkpoint, so an
// alert keeps bits for its recipients, and not their names. People go by their keys (names.stet).
import bitset { BitSet }
import bytes { Bytes }
import ./names { Names }

pub type Standing = confirmed | waiting | excused

pub data Recipient { person: Text, standing: Standing }
pub data Tally { confirmed: Size, waiting: Size, excused: Size }

data Alert { unconfirmed: BitSet, confirmed: BitSet = BitSet.new(), is_closed: Bool = false }

pub type Alerts {
  // Everyone who has had an alert, with the latest message's number when they last signed off, or
  // else 0. Nobody is removed, since their position here is their bit.
  signed_off: Map<Text, Size> = Map(),
  by_number: Map<Size, Alert> = Map(),
}
  claim every _, alert in @by_number { not alert.confirmed.has_any(alert.unconfirmed) }
  // No bit is set before it has been given to someone.
  claim every _, alert in @by_number {
    alert.unconfirmed.first_from(@signed_off.size) is none
      and alert.confirmed.first_from(@signed_off.size) is none
  }

pub Alerts is Bytes

pub fn Alerts.new() -> Alerts { Alerts {} }

// Whether every alert and every signing off came no later than this message.
pub spec fn Alerts.ends_by(self, latest: Size) -> Bool {
  (every number, _ in @by_number { number <= latest })
    and every _, number in @signed_off { number <= latest }
}

pub fn Alerts.count(self) -> Size { @by_number.size }

pub fn Alerts.has(self, number: Size) -> Bool { @by_number.has(number) }

// Returns none unless this is an alert, and the person is one of its recipients.
pub fn Alerts.standing(self, person: Str, number: Size) -> Standing? {
  alert = try @by_number.get(number)
  bit = try @signed_off.position(person)
  if alert.confirmed.has(bit) { return :confirmed }
  if not alert.unconfirmed.has(bit) { return none }
  if alert.is_closed or @signed_off.value_at(bit) >= number { :excused } else { :waiting }
}

// Each is given by name, and they're sorted by that.
pub fn Alerts.recipients(self, number: Size, names: Names) -> List<Recipient> {
  claim every person: Text, standing: Standing {
    result.has(Recipient { person, standing })
      == (@standing(names.key_of(person), number) == standing)
  }

  claim every i in 1..result.size { result[i - 1].person < result[i].person }

  keys = Set.of(@signed_off.keys().filter(key => @standing(key, number) is not none))
  names.sorted(keys).map(person => Recipient {
    person,
    standing: @standing(names.key_of(person), number) else panic("only recipients were kept"),
  })
}

pub fn Alerts.tally(self, number: Size) -> Tally {
  require @has(number)

  alert = @by_number[number]
  waiting = @waiting_count(number)
  Tally {
    confirmed: alert.confirmed.count(),
    waiting,
    excused: alert.unconfirmed.count() - waiting,
  }
}

fn Alerts.waiting_count(self, number: Size) -> Size {
  require @has(number)
  claim (result > 0) == any person: Text { @standing(person, number) == :waiting }

  alert = @by_number[number]
  if alert.is_closed { return 0 }
  alert.unconfirmed.list().count(bit => @signed_off.value_at(bit) < number)
}

pub spec fn Alerts.waits_on(self, person: Str?, number: Size) -> Bool {
  name = person else return any anyone: Text { @standing(anyone, number) == :waiting }
  @standing(name, number) == :waiting
}

// The alerts that wait on this person, or else on anyone, oldest first.
pub fn Alerts.waiting_on(self, person: Str?) -> List<Size> {
  claim result.is_sorted()
  claim every n: Size { result.has(n) == @waits_on(person, n) }

  var found = List<Size>()
  for number, _ in @by_number {
    is_waiting = if person is some(name) {
      @standing(name, number) == :waiting
    } else {
      @waiting_count(number) > 0
    }

    if is_waiting { found.push(number) }
  }

  found.sorted()
}

pub fn Alerts.add(edit self, number: Size, recipients: Set<Text>) {
  proved require number >= 1 and @ends_by(number - 1)
  claim @ends_by(number)
  claim every n: Size { @has(n) == ((old self).has(n) or n == number) }
  claim every p: Text, n: Size {
    @standing(p, n)
      == if n == number and recipients.has(p) { :waiting } else { (old self).standing(p, n) }
  }

  var unconfirmed = BitSet.new()
  for person in recipients {
    invariant @signed_off.size >= old @signed_off.size
    invariant every _, signed in @signed_off { signed < number }
    invariant every bit: Int {
      if unconfirmed.has(bit) { bit < @signed_off.size }
    }

    invariant every p: Text {
      if (old @signed_off).has(p) {
        @signed_off.position(p) == (old @signed_off).position(p)
          and @signed_off.get(p) == (old @signed_off).get(p)
      } else if @signed_off.position(p) is some(bit) {
        bit >= old @signed_off.size
      }
    }

    invariant every p: Text {
      (@signed_off.position(p) is some(bit) and unconfirmed.has(bit))
        == (recipients.has(p) and not _rest.has(p))
    }

    unconfirmed.add(@signed_off.position_or_insert(person, 0))
  }

  @by_number[number] = Alert { unconfirmed }
}

pub fn Alerts.confirm(edit self, person: Str, number: Size) {
  require @standing(person, number) is not none
  claim every n: Size {
    @has(n) == (old self).has(n) and @ends_by(n) == (old self).ends_by(n)
  }

  claim every p: Text, n: Size {
    @standing(p, n)
      == if p == person and n == number { :confirmed } else { (old self).standing(p, n) }
  }

  bit = @signed_off.position(person) else panic("a recipient has a bit")
  edit alert = @by_number[number]
  alert.unconfirmed.remove(bit)
  alert.confirmed.add(bit)
}

pub fn Alerts.close(edit self, number: Size) {
  require @has(number)
  claim every n: Size {
    @has(n) == (old self).has(n) and @ends_by(n) == (old self).ends_by(n)
  }

  claim every p: Text, n: Size {
    earlier = (old self).standing(p, n)
    @standing(p, n) == if n == number and earlier == :waiting { :excused } else { earlier }
  }

  @by_number[number].is_closed = true
}

// Excuses the person from every alert so far that they haven't confirmed.
pub fn Alerts.sign_off(edit self, person: Str, latest: Size) {
  proved require @ends_by(latest)
  claim @ends_by(latest)
  claim every p: Text, n: Size {
    earlier = (old self).standing(p, n)
    @standing(p, n) == if p == person and earlier == :waiting { :excused } else { earlier }
  }

  if @signed_off.has(person) { @signed_off[person] = latest }
}
