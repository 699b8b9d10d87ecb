// Where each recipient of each alert stands. Every command loads this with the checkpoint, so an
// alert keeps bits for its recipients, and not their names. People go by their keys (names.stet).
import bitset { BitSet }
import bytes { Bytes }
import ./names { Names }

pub type Standing = confirmed | waiting | excused

pub data Recipient { person: Text, standing: Standing }
pub data Tally { confirmed: Size, waiting: Size, excused: Size }

data Alert { unconfirmed: BitSet, confirmed: BitSet = BitSet.new(), is_closed: Bool = false }

pub type Alerts {
  // Everyone who has had an alert, with the latest message's number when they last signed off, or
  // else 0. Nobody is removed, since their position here is their bit.
  signed_off: Map<Text, Size> = Map(),
  by_number: Map<Size, Alert> = Map(),
}
  claim every _, alert in @by_number { not alert.confirmed.has_any(alert.unconfirmed) }
  // No bit is set before it has been given to someone.
  claim every _, alert in @by_number {
    alert.unconfirmed.first_from(@signed_off.size) is none
      and alert.confirmed.first_from(@signed_off.size) is none
  }

pub Alerts is Bytes

pub fn Alerts.new() -> Alerts { Alerts {} }

// Whether every alert and every signing off came no later than this message.
pub spec fn Alerts.ends_by(self, latest: Size) -> Bool {
  (every number, _ in @by_number { number <= latest })
    and every _, number in @signed_off { number <= latest }
}

pub fn Alerts.count(self) -> Size { @by_number.size }

pub fn Alerts.has(self, number: Size) -> Bool { @by_number.has(number) }

// Returns none unless this is an alert, and the person is one of its recipients.
pub fn Alerts.standing(self, key: Str, number: Size) -> Standing? {
  alert = try @by_number.get(number)
  bit = try @signed_off.position(key)
  if alert.confirmed.has(bit) { return :confirmed }
  if not alert.unconfirmed.has(bit) { return none }
  if alert.is_closed or @signed_off.value_at(bit) >= number { :excused } else { :waiting }
}

// Each is given by name, and they're sorted by that.
pub fn Alerts.recipients(self, number: Size, names: Names) -> List<Recipient> {
  claim every person: Text, standing: Standing {
    result.has(Recipient { person, standing })
      == (@standing(names.key_of(person), number) == standing)
  }

  claim every i in 1..result.size { result[i - 1].person < result[i].person }

  keys = Set.of(@signed_off.keys().filter(key => @standing(key, number) is not none))
  names.sorted(keys).map(person => Recipient {
    person,
    standing: @standing(names.key_of(person), number) else panic("only recipients were kept"),
  })
}

pub fn Alerts.tally(self, number: Size) -> Tally {
  require @has(number)

  alert = @by_number[number]
  waiting = @waiting_count(number)
  Tally {
    confirmed: alert.confirmed.count(),
    waiting,
    excused: alert.unconfirmed.count() - waiting,
  }
}

fn Alerts.waiting_count(self, number: Size) -> Size {
  require @has(number)
  claim (result > 0) == any key: Text { @standing(key, number) == :waiting }

  alert = @by_number[number]
  if alert.is_closed { return 0 }
  alert.unconfirmed.list().count(bit => @signed_off.value_at(bit) < number)
}

pub spec fn Alerts.waits_on(self, only_key: Str?, number: Size) -> Bool {
  key = only_key else return any k: Text { @standing(k, number) == :waiting }
  @standing(key, number) == :waiting
}

// The alerts that wait on this person, or else on anyone, oldest first.
pub fn Alerts.waiting_on(self, only_key: Str?) -> List<Size> {
  claim result.is_sorted()
  claim every n: Size { result.has(n) == @waits_on(only_key, n) }

  var found = List<Size>()
  for number, _ in @by_number {
    is_waiting = if only_key is some(key) {
      @standing(key, number) == :waiting
    } else {
      @waiting_count(number) > 0
    }

    if is_waiting { found.push(number) }
  }

  found.sorted()
}

pub fn Alerts.add(edit self, number: Size, keys: Set<Text>) {
  proved require number >= 1 and @ends_by(number - 1)
  claim @ends_by(number)
  claim every n: Size { @has(n) == ((old self).has(n) or n == number) }
  claim every k: Text, n: Size {
    @standing(k, n)
      == if n == number and keys.has(k) { :waiting } else { (old self).standing(k, n) }
  }

  var unconfirmed = BitSet.new()
  for key in keys {
    invariant @signed_off.size >= old @signed_off.size
    invariant every _, signed in @signed_off { signed < number }
    invariant every bit: Int {
      if unconfirmed.has(bit) { bit < @signed_off.size }
    }

    invariant every k: Text {
      if (old @signed_off).has(k) {
        @signed_off.position(k) == (old @signed_off).position(k)
          and @signed_off.get(k) == (old @signed_off).get(k)
      } else if @signed_off.position(k) is some(bit) {
        bit >= old @signed_off.size
      }
    }

    invariant every k: Text {
      (@signed_off.position(k) is some(bit) and unconfirmed.has(bit))
        == (keys.has(k) and not _rest.has(k))
    }

    unconfirmed.add(@signed_off.position_or_insert(key, 0))
  }

  @by_number[number] = Alert { unconfirmed }
}

pub fn Alerts.confirm(edit self, key: Str, number: Size) {
  require @standing(key, number) is not none
  claim every n: Size {
    @has(n) == (old self).has(n) and @ends_by(n) == (old self).ends_by(n)
  }

  claim every k: Text, n: Size {
    @standing(k, n) == if k == key and n == number { :confirmed } else { (old self).standing(k, n) }
  }

  bit = @signed_off.position(key) else panic("a recipient has a bit")
  edit alert = @by_number[number]
  alert.unconfirmed.remove(bit)
  alert.confirmed.add(bit)
}

pub fn Alerts.close(edit self, number: Size) {
  require @has(number)
  claim every n: Size {
    @has(n) == (old self).has(n) and @ends_by(n) == (old self).ends_by(n)
  }

  claim every k: Text, n: Size {
    earlier = (old self).standing(k, n)
    @standing(k, n) == if n == number and earlier == :waiting { :excused } else { earlier }
  }

  @by_number[number].is_closed = true
}

// Excuses the person from every alert so far that they haven't confirmed.
pub fn Alerts.sign_off(edit self, key: Str, latest: Size) {
  proved require @ends_by(latest)
  claim @ends_by(latest)
  claim every k: Text, n: Size {
    earlier = (old self).standing(k, n)
    @standing(k, n) == if k == key and earlier == :waiting { :excused } else { earlier }
  }

  if @signed_off.has(key) { @signed_off[key] = latest }
}
