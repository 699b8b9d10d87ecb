// Why going through the runs one at a time gives a person's whole inbox.
part of index

// How far a reader has got who started from `after`, and has been through the runs before this one.
spec fn Index.reached(self, after: Int, run_number: Int) -> Int {
  max(after, min(run_start(run_number, @run_size), @state.room.roster.latest))
}

// The run with this number, which is the open one if it isn't full.
spec fn Index.run_at(self, past: Past, run_number: Int) -> Run {
  past.full_runs.get(run_number) else @state.room.open_run
}

// The messages that such a reader should have found.
spec fn Index.read_so_far(self, past: Past, person: Str, after: Int, run_number: Int) -> [Int] {
  opaque
  history.received(past.changes, person, after, @reached(after, run_number))
}

proof fn one_more_run(
  index: Index,
  past: Past,
  person: Str,
  stays: [Stay],
  after: Size,
  run_number: Size,
  numbers: [Size],
) {
  require index.follows(past) and run_number <= index.state.seals.size and is_rising(numbers)
  require index.state.room.roster.has_stays(index.key_of(person), stays)
  require every number: Size {
    numbers.has(number)
      == (number > max(after, run_start(run_number, index.run_size))
        and index.run_at(past, run_number).offers(index.key_of(person), stays, number))
  }

  claim index.read_so_far(past, person, after, run_number + 1)
    == index.read_so_far(past, person, after, run_number) + numbers

  // The stays are the person's whole past, so they pick out just what reaches that person.
  prove every number: Size {
    index.run_at(past, run_number).offers(index.key_of(person), stays, number)
      == index.run_at(past, run_number)
        .reaches(index.state.room.roster, index.key_of(person), number)
  }

  from = index.reached(after, run_number)
  through = index.reached(after, run_number + 1)

  // The run covers its own stretch of messages, so it gave just the person's ones in that.
  prove every number: Size {
    numbers.has(number)
      == (from < number <= through and history.receives(past.changes, person, number))
  }

  history.is_received(numbers, past.changes, person, from, through)
  history.received_joins(past.changes, person, after, from, through)
}

proof fn reading_starts(index: Index, past: Past, person: Str, after: Size) {
  require index.follows(past) and after <= index.state.room.roster.latest
  claim index.read_so_far(past, person, after, after / index.run_size).is_empty()
}

proof fn reading_ends(index: Index, past: Past, person: Str, after: Size, run_number: Int) {
  require index.follows(past) and after <= index.state.room.roster.latest
  claim index.read_so_far(past, person, after, run_number)
    .is_prefix_of(history.inbox(past.changes, person, after))
  claim if run_number > index.state.seals.size {
    index.read_so_far(past, person, after, run_number) == history.inbox(past.changes, person, after)
  }

  history.received_joins(
    past.changes,
    person,
    after,
    index.reached(after, run_number),
    index.state.room.roster.latest,
  )
}
