// The index is what the journal's changes add up to: the mailroom, and the runs that have filled.
// An inbox is read from it a run at a time.
import bytes { Bytes }
import ./frames { Seal }
import ./journal { Entry, Place, RunSize, Settings }
import ./mailroom { Change, Mailroom, Refusal }
import ./page { Limit, Page }
import ./run { Run }
import ./run_file { FullRun, RunFile }

// All of the index but its full runs. This is what a checkpoint holds.
pub data State {
  room: Mailroom,
  seals: List<Seal> = [],    // One for each full run.
  places: List<Place> = [],  // Where the open run's messages are in the journal.
}

pub State is Bytes { removed = ["full_runs", "offsets"] }

pub type Index {
  folder: Path,
  run_size: RunSize,
  pub readonly state: State,
  // The runs that have filled up since the checkpoint, and so may have no files, by number.
  pub readonly unsaved: Map<Size, FullRun> = Map(),
}

pub fn Index.new(folder: Path, settings: Settings) -> Index {
  Index.resume(folder, settings.run_size, State { room: Mailroom.new(settings.threshold) })
}

// The state's full runs have to be in the folder.
pub fn Index.resume(folder: Path, run_size: RunSize, take state: State) -> Index {
  Index { folder, run_size, state }
}

pub fn Index.apply(edit self, change: Change, entry: Entry) {
  @state.room.apply(change)
  if change is :send(_) { @state.places.push(entry.place) }
  if @state.places.size == @run_size { @close_run(seal: u32.wrap(entry.fingerprint)) }
}

fn Index.close_run(edit self, seal: Seal) {
  index = @state.seals.size
  @state.seals.push(seal)
  @unsaved[index] = FullRun {
    index,
    seal,
    run: @state.room.close_run(),
    places: replace(edit @state.places, []),
  }
}

// The page after a position, or after the person's saved one.
pub fn Index.page(self, person: Str, position: Size?, limit: Limit) -> Page {
  saved = @state.room.position_of(person)
  after = position else saved
  if after > @state.room.roster.latest { fail Refusal.not_sent_yet(after) }

  var waiting = List<Size>()
  @scan_inbox(person, after, numbers => {
    waiting.extend(numbers)
    waiting.size <= limit
  })

  Page.of(waiting, after, limit)
}

pub fn Index.count_unread(self, person: Str) -> Size {
  var count: Size = 0
  @scan_inbox(person, @state.room.position_of(person), numbers => {
    count += numbers.size
    true
  })

  count
}

// Passes on a person's messages above `after`, a run at a time, for as long as `wants_more` is
// true.
fn Index.scan_inbox(self, person: Str, after: Size, wants_more: fn([Size]) -> Bool) {
  stays = @state.room.roster.stays_of(person)
  for index in after / @run_size..=@state.seals.size {
    numbers = if index == @state.seals.size {
      @state.room.open_run.inbox(person, stays, after)
    } else if @unsaved.get(index) is some(full) {
      full.run.inbox(person, stays, after)
    } else {
      @load_run(index, person).inbox(person, stays, after)
    }

    if not wants_more(numbers) { return }
  }
}

fn Index.load_run(self, index: Size, person: Str) -> Run {
  RunFile.open(@folder, index, @state.seals[index]).run_for(person)
}

// Where these messages are in the journal.
pub fn Index.places_of(self, numbers: [Size]) -> List<Place> {
  var found = List<Place>()
  for in_one_run in numbers.chunks_by(number => (number - 1) / @run_size) {
    places = @places_in((in_one_run[0] - 1) / @run_size)
    for number in in_one_run { found.push(places[(number - 1) % @run_size]) }
  }

  found
}

fn Index.places_in(self, index: Size) -> List<Place> {
  if index == @state.seals.size { return @state.places }
  if @unsaved.get(index) is some(full) { return full.places }
  RunFile.open(@folder, index, @state.seals[index]).places()
}
