// Why going through the runs one at a time gives a person's whole inbox.
part of index

// How far a reader has got who started from `after`, and has been through the runs before `index`.
spec fn Index.reached(self, after: Int, index: Int) -> Int {
  max(after, min(run_start(index, @run_size), @state.room.roster.latest))
}

// The run with this number, which is the open one if it isn't full.
spec fn Index.run_at(self, past: Past, index: Int) -> Run {
  past.full_runs.get(index) else @state.room.open_run
}

// The messages that such a reader should have found.
spec fn Index.read_so_far(self, past: Past, person: Str, after: Int, index: Int) -> [Int] {
  opaque
  history.received(past.changes, person, after, @reached(after, index))
}

proof fn one_more_run(
  reader: Index,
  past: Past,
  person: Str,
  stays: [Stay],
  after: Size,
  index: Size,
  numbers: [Size],
) {
  require reader.follows(past) and index <= reader.state.seals.size and is_rising(numbers)
  require reader.state.room.roster.has_stays(reader.key_of(person), stays)
  require every number: Size {
    numbers.has(number)
      == (number > max(after, run_start(index, reader.run_size))
        and reader.run_at(past, index).offers(reader.key_of(person), stays, number))
  }

  claim reader.read_so_far(past, person, after, index + 1)
    == reader.read_so_far(past, person, after, index) + numbers

  // The stays are the person's whole past, so they pick out just what reaches that person.
  prove every number: Size {
    reader.run_at(past, index).offers(reader.key_of(person), stays, number)
      == reader.run_at(past, index).reaches(reader.state.room.roster, reader.key_of(person), number)
  }

  from = reader.reached(after, index)
  through = reader.reached(after, index + 1)

  // The run covers its own stretch of messages, so it gave just the person's ones in that.
  prove every number: Size {
    numbers.has(number)
      == (from < number <= through and history.receives(past.changes, person, number))
  }

  history.is_received(numbers, past.changes, person, from, through)
  history.received_joins(past.changes, person, after, from, through)
}

proof fn reading_starts(reader: Index, past: Past, person: Str, after: Size) {
  require reader.follows(past) and after <= reader.state.room.roster.latest
  claim reader.read_so_far(past, person, after, after / reader.run_size).is_empty()
}

proof fn reading_ends(reader: Index, past: Past, person: Str, after: Size, index: Int) {
  require reader.follows(past) and after <= reader.state.room.roster.latest
  claim reader.read_so_far(past, person, after, index)
    .is_prefix_of(history.inbox(past.changes, person, after))
  claim if index > reader.state.seals.size {
    reader.read_so_far(past, person, after, index) == history.inbox(past.changes, person, after)
  }

  history.received_joins(
    past.changes,
    person,
    after,
    reader.reached(after, index),
    reader.state.room.roster.latest,
  )
}
