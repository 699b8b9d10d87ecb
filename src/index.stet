// The index is what the journal's changes add up to: the mailroom, and the runs that have filled.
// An inbox is read from it a run at a time.
part proofs/reading, proofs/renaming

import bytes { Bytes }
import ./frames { Seal }
import ./history
import ./journal { Entry, Place, RunSize, Settings }
import ./mailroom { Change, Mailroom, Refusal }
import ./page { Limit, Page }
import ./pointers { is_rising }
import ./roster { Roster, Stay }
import ./run { Run }
import ./run_file { FullRun, RunFile }

// All of the index but its full runs. This is what a checkpoint holds.
pub data State {
  room: Mailroom,
  seals: List<Seal> = [],    // One for each full run.
  places: List<Place> = [],  // Where the open run's messages are in the journal.
}

pub State is Bytes { removed = ["full_runs", "offsets"] }

pub type Index {
  folder: Path,
  run_size: RunSize,
  pub readonly state: State,
  // The runs that have filled up since the checkpoint, and so may have no files, by number.
  pub readonly unsaved: Map<Size, FullRun> = Map(),
}

// What the claims measure an index by: every change so far, and each full run as it was closed.
pub spec data Past { changes: List<Change>, full_runs: List<Run> }

// Whether the run gives each person just their messages above `after`, up to `through`.
spec fn covers(run: Run, room: Mailroom, changes: [Change], after: Int, through: Int) -> Bool {
  run.logs.newest <= through and every person: Text, number: Size {
    run.reaches(room.roster, room.names.key_of(person), number)
      == (after < number <= through and history.receives(changes, person, number))
  }
}

spec fn room_follows(room: Mailroom, changes: [Change]) -> Bool {
  room.roster.latest == history.sent_count(changes)
    and (every person: Text { room.knows(person) == history.is_known(changes, person) })
    and (every group: Text, person: Text {
      room.roster.is_member(group, room.names.key_of(person))
        == history.is_member(changes, group, person)
    })
    and every person: Text {
      (room.positions.get(room.names.key_of(person)) else 0)
        == history.saved_position(changes, person)
    }
}

// Whether the room knows who got each message, and where they stand if it's an alert.
spec fn knows_recipients(room: Mailroom, changes: [Change]) -> Bool {
  (every number: Size { room.alerts.has(number) == history.is_alert(changes, number) })
    and (every person: Text, number: Size {
      room.alerts.standing(room.names.key_of(person), number)
        == history.standing(changes, person, number)
    })
    and every person: Text, number: Size {
      history.receives(changes, person, number) == any group in history.groups_of(changes, number) {
        room.roster.belonged(group, room.names.key_of(person), number)
      }
    }
}

// The number of messages that come before a run.
spec fn run_start(run_number: Int, run_size: Int) -> Int { run_number * run_size }

// Whether this is the right index for that past.
pub spec fn Index.follows(self, past: Past) -> Bool {
  @has_runs_of(past) and @state.places.size < @run_size
}

// The same, except that the open run may be full.
spec fn Index.has_runs_of(self, past: Past) -> Bool {
  roster = @state.room.roster
  open_start = run_start(@state.seals.size, @run_size)
  room_follows(@state.room, past.changes)
    and knows_recipients(@state.room, past.changes)
    and past.full_runs.size == @state.seals.size
    and roster.latest == open_start + @state.places.size
    and covers(@state.room.open_run, @state.room, past.changes, open_start, roster.latest)
    and all_cover(past.full_runs, @state.room, past.changes, @run_size)
    and every run_number, full in @unsaved {
      run_number < past.full_runs.size and identical(full.run, past.full_runs[run_number])
    }
}

spec fn all_cover(runs: [Run], room: Mailroom, changes: [Change], run_size: Int) -> Bool {
  every run_number, run in runs {
    covers(run, room, changes, run_start(run_number, run_size), run_start(run_number + 1, run_size))
  }
}

spec fn Past.with_change(self, change: Change) -> Past {
  Past { changes: @changes + [change], full_runs: @full_runs }
}

spec fn Past.with_run(self, run: Run) -> Past {
  Past { changes: @changes, full_runs: @full_runs + [run] }
}

pub fn Index.new(folder: Path, settings: Settings) -> Index {
  claim result.follows(Past { changes: [], full_runs: [] })

  Index.resume(folder, settings.run_size, State { room: Mailroom.new(settings.threshold) })
}

// The state's full runs have to be in the folder.
pub fn Index.resume(folder: Path, run_size: RunSize, take state: State) -> Index {
  // A checkpoint leaves out nothing that's needed.
  claim every saved: Index, past: Past {
    if saved.follows(past) and identical(saved.state, state) and saved.run_size == run_size {
      result.follows(past)
    }
  }

  Index { folder, run_size, state }
}

pub fn Index.apply(edit self, change: Change, entry: Entry) {
  claim fails == ((old @state.room).refusal(change) is not none)
  claim if fails { identical(self, old self) }

  // Whatever the change, and whether or not it fills a run, a right index stays right.
  claim every past: Past {
    if succeeds and (old self).follows(past) {
      if @unsaved.get(old @state.seals.size) is some(filled) {
        @follows(past.with_change(change).with_run(filled.run))
      } else {
        @follows(past.with_change(change))
      }
    }
  }

  @record(change, entry.place)
  if @state.places.size == @run_size { @close_run(seal: u32.wrap(entry.fingerprint)) }
}

fn Index.record(edit self, change: Change, place: Place) {
  claim every past: Past {
    if succeeds and (old self).has_runs_of(past) { @has_runs_of(past.with_change(change)) }
  }

  advance(edit @state.room, change)
  if change.message() is not none { @state.places.push(place) }
}

// `Mailroom.apply`, with its claims put in terms of the history.
fn advance(edit room: Mailroom, change: Change) {
  claim every past: Past {
    if succeeds and room_follows(old room, past.changes) {
      room_follows(room, past.changes + [change])
    }
  } by {
    if change is :rename(_, _) { rename_advances(old room, room, past.changes, change) }
  }

  claim every past: Past {
    if succeeds
        and room_follows(old room, past.changes)
        and knows_recipients(old room, past.changes) {
      knows_recipients(room, past.changes + [change])
    }
  } by {
    if change is :rename(_, _) {
      rename_advances(old room, room, past.changes, change)
    } else {
      standings_advance(old room, past.changes, change)
      stays_advance(old room, room.roster, past.changes, change)
    }
  }

  // The open run grows to cover the new message, if there is one.
  claim every past: Past, after: Size {
    if succeeds
        and room_follows(old room, past.changes)
        and after <= old room.roster.latest
        and covers(old room.open_run, old room, past.changes, after, old room.roster.latest) {
      covers(room.open_run, room, past.changes + [change], after, room.roster.latest)
    }
  } by {
    if change is :rename(_, _) { rename_advances(old room, room, past.changes, change) }
  }

  // A full run covers what it did before.
  claim every past: Past, run: Run, after: Size, through: Size {
    if succeeds
        and room_follows(old room, past.changes)
        and through <= old room.roster.latest
        and covers(run, old room, past.changes, after, through) {
      covers(run, room, past.changes + [change], after, through)
    }
  } by {
    if change is :rename(_, _) { rename_advances(old room, room, past.changes, change) }
  }

  room.apply(change)
}

// The mailroom's rule for one change is the history's.
proof fn standings_advance(room: Mailroom, changes: [Change], change: Change) {
  require room_follows(room, changes) and knows_recipients(room, changes)
  require room.refusal(change) is none and change is not :rename(_, _)
  claim every person: Text, number: Size {
    mailroom.standing_after(change, room, person, number)
      == history.standing(changes + [change], person, number)
  } by {
    prove (changes + [change])[..changes.size] == changes
    prove history.sent_count(changes + [change])
      == history.sent_count(changes) + Int(change.message() is not none)
    cases change
  }
}

proof fn stays_advance(room: Mailroom, later: Roster, changes: [Change], change: Change) {
  require room_follows(room, changes) and knows_recipients(room, changes)
  require later.carries_on(room.roster) and change is not :rename(_, _)
  require later.latest == room.roster.latest + Int(change.message() is not none)
  claim every person: Text, number: Size {
    history.receives(changes + [change], person, number)
      == any group in history.groups_of(changes + [change], number) {
        later.belonged(group, room.names.key_of(person), number)
      }
  } by {
    prove (changes + [change])[..changes.size] == changes
    prove history.sent_count(changes + [change]) == later.latest
  }
}

fn Index.close_run(edit self, seal: Seal) {
  proved require @state.places.size == @run_size
  claim @unsaved.get(old @state.seals.size) is some(full)
    and identical(full.run, old @state.room.open_run)
  claim every past: Past {
    if (old self).has_runs_of(past) { @follows(past.with_run(old @state.room.open_run)) }
  }

  run_number = @state.seals.size
  @state.seals.push(seal)
  @unsaved[run_number] = FullRun {
    run_number,
    seal,
    run: @state.room.close_run(),
    places: replace(edit @state.places, []),
  }
}

// What the claims about reading take on trust: each file that was read gave back that person's part
// of the run that was closed.
pub spec fn files_hold(past: Past) -> Bool {
  every Index.load_run(_, run_number, key) returned loaded {
    past.full_runs.get(run_number) is some(closed) and loaded.has_part_of(closed, key)
  }
}

// It has the first `limit` messages above `after`, and the rest are those above its position.
pub spec fn is_page_after(
  shown: Page,
  changes: [Change],
  person: Str,
  after: Int,
  limit: Limit,
) -> Bool {
  inbox = history.inbox(changes, person, after)
  shown.numbers == inbox[..min(limit, inbox.size)]
    and shown.has_more == (inbox.size > limit)
    and inbox == shown.numbers + history.inbox(changes, person, shown.position)
    and after <= shown.position <= history.sent_count(changes)
}

fn Index.key_of(self, person: Str) -> Str { @state.room.names.key_of(person) }

// The page after a position, or after the person's saved one.
pub fn Index.page(self, person: Str, position: Size?, limit: Limit) -> Page {
  claim (fails Refusal)
    == (not @state.room.knows(person) or (position else 0) > @state.room.roster.latest)
  claim every past: Past {
    if succeeds and @follows(past) and files_hold(past) {
      is_page_after(
        result,
        past.changes,
        person,
        position else history.saved_position(past.changes, person),
        limit,
      )
    }
  }

  saved = @state.room.position_of(person)
  after = position else saved
  if after > @state.room.roster.latest { fail Refusal.not_sent_yet(after) }

  stays = @state.room.roster.stays_of(@key_of(person))
  var waiting = List<Size>(), run_number = after / @run_size
  while run_number <= @state.seals.size and waiting.size <= limit {
    invariant every past: Past {
      if @follows(past) and files_hold(past) {
        waiting == @read_so_far(past, person, after, run_number)
      }
    }

    waiting.extend(@inbox_in(run_number, person, stays, after))
    run_number += 1
  }

  shown = Page.of(waiting, after, limit)
  prove every past: Past {
    if @follows(past) and files_hold(past) {
      is_page_after(shown, past.changes, person, after, limit)
    }
  } by {
    reading_ends(self, past, person, after, run_number)
    history.resuming_is_exact(past.changes, person, after, shown.numbers.size)
  }

  shown
}

pub fn Index.count_unread(self, person: Str) -> Size {
  claim (fails Refusal) == not @state.room.knows(person)
  claim every past: Past {
    if succeeds and @follows(past) and files_hold(past) {
      result == history.unread_count(past.changes, person)
    }
  }

  after = @state.room.position_of(person)
  stays = @state.room.roster.stays_of(@key_of(person))
  var count: Size = 0, run_number = after / @run_size
  prove every past: Past {
    if @follows(past) { @read_so_far(past, person, after, run_number).is_empty() }
  } by {
    reading_starts(self, past, person, after)
  }

  while run_number <= @state.seals.size {
    invariant every past: Past {
      if @follows(past) and files_hold(past) {
        count == @read_so_far(past, person, after, run_number).size
      }
    }

    count += @inbox_in(run_number, person, stays, after).size
    run_number += 1
  }

  prove every past: Past {
    if @follows(past) and files_hold(past) {
      count == history.inbox(past.changes, person, after).size
    }
  } by {
    reading_ends(self, past, person, after, run_number)
  }

  count
}

// A person's messages above `after`, in one run.
fn Index.inbox_in(self, run_number: Size, person: Str, stays: [Stay], after: Size) -> List<Size> {
  proved require run_number <= @state.seals.size
  proved require @state.room.roster.has_stays(@key_of(person), stays)
  claim every past: Past {
    if succeeds and @follows(past) and files_hold(past) {
      @read_so_far(past, person, after, run_number + 1)
        == @read_so_far(past, person, after, run_number) + result
    }
  }

  // This lets the run pass over the stays that ended before it began.
  from = max(after, Size(run_number * @run_size))
  key = @key_of(person)
  numbers = if run_number == @state.seals.size {
    @state.room.open_run.inbox(key, stays, from)
  } else if @unsaved.get(run_number) is some(full) {
    full.run.inbox(key, stays, from)
  } else {
    @load_run(run_number, key).inbox(key, stays, from)
  }

  prove every past: Past {
    if @follows(past) and files_hold(past) {
      @read_so_far(past, person, after, run_number + 1)
        == @read_so_far(past, person, after, run_number) + numbers
    }
  } by {
    one_more_run(self, past, person, stays, after, run_number, numbers)
  }

  numbers
}

fn Index.load_run(self, run_number: Size, key: Str) -> Run {
  RunFile.open(@folder, run_number, @state.seals[run_number]).run_for(key)
}

// Where these messages are in the journal.
pub fn Index.places_of(self, numbers: [Size]) -> List<Place> {
  var found = List<Place>()
  for in_one_run in numbers.chunks_by(number => (number - 1) / @run_size) {
    places = @places_in((in_one_run[0] - 1) / @run_size)
    for number in in_one_run { found.push(places[(number - 1) % @run_size]) }
  }

  found
}

fn Index.places_in(self, run_number: Size) -> List<Place> {
  if run_number == @state.seals.size { return @state.places }
  if @unsaved.get(run_number) is some(full) { return full.places }
  RunFile.open(@folder, run_number, @state.seals[run_number]).places()
}
