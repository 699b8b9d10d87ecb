// A store is a folder. The journal is the truth, and the other files are an index that's made from
// it: a file for each full run, and a checkpoint with the rest of the state. Opening a store loads
// the checkpoint, and replays the little of the journal that came after it.
import bytes { Bytes }
import ./alerts { Recipient }
import ./frames { Damaged }
import ./history
import ./index { Index, Past, State, files_hold, is_page_after }
import ./journal { Head, Journal, Prefix, Settings, Turn }
import ./mailroom { Change, Mailroom, Message, Reader, Refusal }
import ./page { Limit, Page }
import ./run_file

// A writer saves a new checkpoint once there's this much journal to replay.
const checkpoint_interval_bytes = 256 * 1024

// Or this many alerts, since replaying one visits each of its recipients.
const checkpoint_interval_alerts = 32

// The size and the fingerprint say which prefix of the journal the state was made from.
data Checkpoint { state: State, journal_size: Size, fingerprint: u64? }
Checkpoint is Bytes { is_saved = true }

fn checkpoint_path(folder: Path) -> Path { "{folder}/checkpoint" }

// The head and the journal are sound, but the checkpoint shows changes that they've lost.
pub data IndexAhead { path: Text }

// The store as it was when it was opened. Later changes by others don't show in it.
pub type Store {
  folder: Path,
  journal: Journal,
  index: Index,
  checkpointed_size: Size,
  checkpointed_alerts: Size,
}

pub fn Store.open(folder: Path) -> Store {
  // Writers save the head and then the checkpoint, so reading them the other way round needs no
  // lock.
  saved = frames.load<Checkpoint>(checkpoint_path(folder), :checkpoint)
  log = Journal.open(folder)
  checkpoint = take saved else return Store.from_start(folder, log)

  if checkpoint.journal_size > log.head.journal_size {
    _ = log.verify()
    fail IndexAhead { path: checkpoint_path(folder).display() }
  }

  // Without both fingerprints, nothing shows that the index was made from this journal.
  (some(fingerprint), some(_)) =
    (checkpoint.fingerprint, log.head.fingerprint) else return Store.from_start(folder, log)

  prefix = Prefix { size: checkpoint.journal_size, fingerprint }
  start = Index.resume(folder, log.head.settings.run_size, checkpoint.state)
  Store.catch_up(folder, log, start, prefix) catch Damaged(_) {
    // The two don't go together. If the journal is sound, the checkpoint is another journal's.
    _ = Journal.open(folder).verify()
    fail Damaged { kind: :checkpoint, path: checkpoint_path(folder).display() }
  }
}

// Replays the whole journal, and reads none of the index's files.
fn Store.from_start(folder: Path, take log: Journal) -> Store {
  settings = log.head.settings
  Store.catch_up(folder, log, Index.new(folder, settings), Prefix.empty(settings))
}

// `start` is what the changes in `prefix` add up to.
fn Store.catch_up(folder: Path, take log: Journal, take start: Index, prefix: Prefix) -> Store {
  checkpointed_alerts = start.state.room.alerts.count()
  var index = start
  _ = log.replay(prefix, (change, entry) => {
    index.apply(change, entry) catch _ { fail log.damage() }  // A refused change is never written.
  })

  Store { folder, journal: log, index, checkpointed_size: prefix.size, checkpointed_alerts }
}

pub fn Store.room(self) -> read Mailroom { @index.state.room }

pub data Reading { page: Page, messages: List<Message>, alerts: Set<Size>, unread: Size }

// The page after a position, or after the person's saved one. `messages` goes with its numbers.
pub fn Store.read_page(self, person: Str, position: Size?, limit: Limit) -> Reading {
  claim every past: Past {
    if succeeds and @index.follows(past) and files_hold(past) {
      after = position else history.saved_position(past.changes, person)
      is_page_after(result.page, past.changes, person, after, limit)
        and result.unread == history.unread_count(past.changes, person)
    }
  }

  shown = @index.page(person, position, limit)
  alerts = Set.of(shown.numbers.filter(number => @room().alerts.has(number)))
  Reading { page: shown, messages: @messages(shown.numbers), alerts, unread: @count_unread(person) }
}

pub fn Store.count_unread(self, person: Str) -> Size {
  claim every past: Past {
    if succeeds and @index.follows(past) and files_hold(past) {
      result == history.unread_count(past.changes, person)
    }
  }

  @index.count_unread(person)
}

// What the next claim takes on trust: the journal gave back the groups that the message went to.
spec fn journal_gave_groups(past: Past) -> Bool {
  every Mailroom.readers(_, groups, number) returned _ {
    groups == history.groups_of(past.changes, number)
  }
}

// A message's recipients. The roster knows them, so nobody's pointers have to be read.
pub fn Store.readers(self, number: Size) -> List<Reader> {
  claim (fails Refusal) == not (1 <= number <= @room().roster.latest)
  claim every past: Past, person: Text {
    if succeeds and @index.follows(past) and journal_gave_groups(past) {
      result.any(reader => reader.person == person)
        == history.inbox(past.changes, person, after: 0).has(number)
    }
  }

  if not (1 <= number <= @room().roster.latest) { fail Refusal.unknown_message(number) }
  @room().readers(@messages([number])[0].groups, number)
}

// `who` lists an alert's recipients from the index alone.
pub proof fn who_is_exact(index: Index, past: Past, number: Size, listed: Recipient) {
  require index.follows(past) and index.state.room.alerts.has(number)
  claim index.state.room.standings(number).has(listed)
    == (history.standing(past.changes, listed.person, number) == listed.standing)
  claim (history.standing(past.changes, listed.person, number) is not none)
    == history.inbox(past.changes, listed.person, after: 0).has(number)
}

pub data OpenAlert { number: Size, waiting: Size, message: Message }

// The alerts that wait on this person, or else on anyone. Their counts always cover everyone.
pub fn Store.open_alerts(self, person: Str?) -> List<OpenAlert> {
  numbers = @room().waiting_on(person)
  var found = List<OpenAlert>()
  for at, message in @messages(numbers) {
    number = numbers[at]
    found.push(OpenAlert { number, waiting: @room().alerts.tally(number).waiting, message })
  }

  found
}

fn Store.messages(self, numbers: [Size]) -> List<Message> {
  @index.places_of(numbers).map(place => @journal.message_at(place))
}

// Changes to a store, which all count once they're committed, and otherwise don't.
pub type Writer { turn: Turn, store: Store }

pub fn Writer.open(folder: Path) -> Writer {
  turn = Turn.wait_for(folder)
  Writer { turn, store: Store.open(folder) }
}

// Makes the whole index again from the journal, which checks every change in it. Returns the number
// of messages.
pub fn rebuild_index(folder: Path) -> Size {
  var turn = Turn.wait_for(folder)
  store = Store.from_start(folder, Journal.open(folder))

  // No index is used until the head has a fingerprint.
  if turn.head.fingerprint is none or not turn.is_marked() { turn.commit() }

  save_index(folder, store.index, turn.head)
  store.room().roster.latest
}

pub fn Writer.room(self) -> read Mailroom { @store.room() }

pub fn Writer.apply(edit self, change: Change) {
  // The journal gets just the changes that the index does, or it would replay to something else.
  claim if fails { Turn.add never called }
  claim if succeeds { Turn.add.calls.size == 1 and Index.apply.calls.size == 1 }
  claim before Turn.add(_, added) { added == change }
  claim before Index.apply(_, applied, entry) { applied == change and last Turn.add returned entry }

  if @room().refusal(change) is some(refusal) { fail refusal }
  @store.index.apply(change, @turn.add(change))
}

pub fn Writer.commit(take self) {
  // The index never has anything that the journal could still lose.
  claim before save_index(_, _, _) { Turn.commit returned _ }

  @turn.commit()
  to_replay = @turn.head.journal_size - @store.checkpointed_size
  new_alerts = @room().alerts.count() - @store.checkpointed_alerts
  if @store.index.unsaved.is_empty()
      and to_replay < checkpoint_interval_bytes
      and new_alerts < checkpoint_interval_alerts {
    return
  }

  // The changes count by now, and readers can replay them, so the commit hasn't failed.
  save_index(@store.folder, @store.index, @turn.head) catch e {
    Log.line("crew: the change is stored, but the index has to wait for the next one: {e}")
  }
}

// The index has to be what this head's changes add up to.
pub fn save_index(folder: Path, index: Index, head: Head) {
  // The checkpoint comes last, since it tells readers that the runs have files.
  claim before frames.save(_, _) { run_file.save never failed }
  claim before run_file.save(_, _) { frames.save never called }

  for _, full in index.unsaved { run_file.save(folder, full) }
  frames.save(checkpoint_path(folder), Checkpoint {
    state: index.state,
    journal_size: head.journal_size,
    fingerprint: head.fingerprint,
  })
}

// The head that the store had when its checkpoint was saved.
pub fn checkpointed_head(folder: Path, settings: Settings) -> Head? {
  checkpoint = try frames.load<Checkpoint>(checkpoint_path(folder), :checkpoint)
  Head { settings, journal_size: checkpoint.journal_size, fingerprint: checkpoint.fingerprint }
}
