// A store is a folder. The journal is the truth, and the other files are an index that's made from
// it: a file for each full run, and a checkpoint with the rest of the state. Opening a store loads
// the checkpoint, and replays the little of the journal that came after it.
import bytes { Bytes }
import ./frames { Damaged, Seal }
import ./journal { Entry, Journal, Place, Prefix, Turn }
import ./mailroom { Change, Mailroom, Message, Refusal }
import ./page { Limit, Page }
import ./run_file { FullRun, RunFile }

// A writer saves a new checkpoint once there's this much journal to replay.
const checkpoint_interval_bytes = 256 * 1024

// What the journal adds up to, apart from the full runs.
data State {
  room: Mailroom,
  seals: List<Seal> = [],    // One for each full run.
  places: List<Place> = [],  // Where the open run's messages are in the journal.
}

State is Bytes { removed = ["full_runs", "offsets"] }

// The size and the fingerprint say which prefix of the journal the state was made from.
data Checkpoint { state: State, journal_size: Size, fingerprint: u64? }
Checkpoint is Bytes { is_saved = true }

// The store as it was when it was opened. Later changes by others don't show in it.
pub type Store {
  folder: Path,
  journal: Journal,
  state: State,
  checkpointed_size: Size,
  // The runs that have filled up since the checkpoint, and so may have no files, by index.
  unsaved: Map<Size, FullRun> = Map(),
}

pub fn Store.open(folder: Path) -> Store {
  // Writers save the head and then the checkpoint, so reading them the other way round needs no
  // lock.
  saved = frames.load<Checkpoint>("{folder}/checkpoint")
  log = Journal.open(folder)
  checkpoint = take saved else return Store.from_start(folder, log)

  // It shows that there were changes which the head has lost.
  if checkpoint.journal_size > log.head.journal_size { fail log.damage() }

  // Without both fingerprints, nothing shows that the index was made from this journal.
  (some(fingerprint), some(_)) =
    (checkpoint.fingerprint, log.head.fingerprint) else return Store.from_start(folder, log)

  prefix = Prefix { size: checkpoint.journal_size, fingerprint }
  Store.resume(folder, log, checkpoint.state, prefix) catch Damaged(_) {
    // The two don't go together. If the journal is sound, the checkpoint is another journal's.
    _ = Journal.open(folder).verify()
    fail Damaged.at("{folder}/checkpoint")
  }
}

// Replays the whole journal, and reads none of the index's files.
fn Store.from_start(folder: Path, take log: Journal) -> Store {
  settings = log.head.settings
  state = State { room: Mailroom.new(settings.threshold) }
  Store.resume(folder, log, state, Prefix.empty(settings))
}

// `start` is what the changes in `prefix` add up to.
fn Store.resume(folder: Path, take log: Journal, take start: State, prefix: Prefix) -> Store {
  var state = start, unsaved = Map<Size, FullRun>()
  _ = log.replay(prefix, (change, entry) => {
    // A refused change is never written.
    filled = state.apply(change, entry, log.head.settings.run_size) catch _ { fail log.damage() }
    if filled is some(full) { unsaved[full.index] = full }
  })

  Store { folder, journal: log, state, checkpointed_size: prefix.size, unsaved }
}

// Returns the open run if this change filled it.
fn State.apply(edit self, change: Change, entry: Entry, run_size: Size) -> FullRun? {
  @room.apply(change)
  if change is :send(_) { @places.push(entry.place) }
  if @places.size < run_size { return none }

  index = @seals.size
  @seals.push(u32.wrap(entry.fingerprint))
  FullRun { index, seal: @seals[index], run: @room.close_run(), places: replace(edit @places, []) }
}

pub fn Store.room(self) -> read Mailroom { @state.room }

fn Store.run_size(self) -> journal.RunSize { @journal.head.settings.run_size }

pub data Reading { page: Page, messages: List<Message>, unread: Size }

// The page after a position, or after the person's saved one. `messages` goes with its numbers.
pub fn Store.read_page(self, person: Str, position: Size?, limit: Limit) -> Reading {
  saved = @state.room.position_of(person)
  after = position else saved
  if after > @state.room.roster.latest { fail Refusal.not_sent_yet(after) }

  var waiting = List<Size>()
  @scan_inbox(person, after, numbers => {
    waiting.extend(numbers)
    waiting.size <= limit
  })

  shown = Page.of(waiting, after, limit)
  Reading { messages: @messages(shown.numbers), page: shown, unread: @count_unread(person) }
}

pub fn Store.count_unread(self, person: Str) -> Size {
  var count: Size = 0
  @scan_inbox(person, @state.room.position_of(person), numbers => {
    count += numbers.size
    true
  })

  count
}

// Passes on a person's messages above `after`, a run at a time, for as long as `wants_more` is
// true.
fn Store.scan_inbox(self, person: Str, after: Size, wants_more: fn([Size]) -> Bool) {
  stays = @state.room.roster.stays_of(person)
  for index in after / @run_size()..=@state.seals.size {
    numbers = if index == @state.seals.size {
      @state.room.open_run.inbox(person, stays, after)
    } else if @unsaved.get(index) is some(full) {
      full.run.inbox(person, stays, after)
    } else {
      RunFile.open(@folder, index, @state.seals[index]).run_for(person).inbox(person, stays, after)
    }

    if not wants_more(numbers) { return }
  }
}

fn Store.messages(self, numbers: [Size]) -> List<Message> {
  run_size = @run_size()
  var found = List<Message>()
  for in_one_run in numbers.chunks_by(number => (number - 1) / run_size) {
    places = @places_in((in_one_run[0] - 1) / run_size)
    for number in in_one_run {
      found.push(@journal.message_at(places[(number - 1) % run_size]))
    }
  }

  found
}

fn Store.places_in(self, index: Size) -> List<Place> {
  if index == @state.seals.size { return @state.places }
  if @unsaved.get(index) is some(full) { return full.places }
  RunFile.open(@folder, index, @state.seals[index]).places()
}

// Changes to a store, which all count once they're committed, and otherwise don't.
pub type Writer { turn: Turn, store: Store }

pub fn Writer.open(folder: Path) -> Writer {
  turn = Turn.wait_for(folder)
  Writer { turn, store: Store.open(folder) }
}

// Makes the whole index again from the journal, which checks every change in it. Returns the number
// of messages.
pub fn rebuild(folder: Path) -> Size {
  var turn = Turn.wait_for(folder)
  store = Store.from_start(folder, Journal.open(folder))
  if turn.head.fingerprint is none { turn.commit() }  // No index is used until the head has one.

  writer = Writer { turn, store }
  writer.save_index()
  writer.room().roster.latest
}

pub fn Writer.room(self) -> read Mailroom { @store.state.room }

pub fn Writer.apply(edit self, change: Change) {
  if @room().refusal(change) is some(refusal) { fail refusal }
  filled = @store.state.apply(change, @turn.add(change), @store.run_size())
  if filled is some(full) { @store.unsaved[full.index] = full }
}

pub fn Writer.commit(take self) {
  // The index never has anything that the journal could still lose.
  claim before Writer.save_index(_) { Turn.commit returned _ }

  @turn.commit()
  to_replay = @turn.head.journal_size - @store.checkpointed_size
  if @store.unsaved.is_empty() and to_replay < checkpoint_interval_bytes { return }

  // The changes count by now, and readers can replay them, so the commit hasn't failed.
  @save_index() catch e {
    Log.line("crew: the change is stored, but the index has to wait for the next one: {e}")
  }
}

fn Writer.save_index(self) {
  // The checkpoint comes last, since it tells readers that the runs have files.
  claim before frames.save(_, _) { run_file.save never failed }
  claim before run_file.save(_, _) { frames.save never called }

  for _, full in @store.unsaved { run_file.save(@store.folder, full) }
  frames.save("{@store.folder}/checkpoint", Checkpoint {
    state: @store.state,
    journal_size: @turn.head.journal_size,
    fingerprint: @turn.head.fingerprint,
  })
}
