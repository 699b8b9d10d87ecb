// The journal has every change that was ever made, and the only copy of each message. It only
// grows. A second file, the head, says how much of it counts, so saving the head is what commits a
// change. What lies beyond that was never acknowledged, and a bad frame before it is damage.
//
// Once the head is saved, the journal gets a mark that says which head it goes with (marks.stet).
import bytes { Bytes }
import io
import xxh
import ./frames { Damaged }
import ./mailroom { Change, Message }
import ./marks

// The number of messages in a full run.
pub type RunSize = Size where it >= 1, "must be at least 1"

// What a store was created with.
pub data Settings { threshold: Size, run_size: RunSize }

// The first `size` bytes of a journal. The fingerprint is a hash of their changes and of the
// store's settings, so it tells apart two copies of a store that have gone their own ways.
pub data Prefix { size: Size, fingerprint: u64 }

pub fn Prefix.empty(settings: Settings) -> Prefix {
  words = concat([u64(settings.threshold).le_bytes(), u64(settings.run_size).le_bytes()])
  Prefix { size: 0, fingerprint: xxh.xxh64(words) }
}

pub fn Prefix.add(edit self, frame: [u8]) -> Entry {
  place = Place { offset: @size, checksum: frames.stored_checksum(frame) }
  @size += frame.size
  @fingerprint = xxh.xxh64(frame, seed: @fingerprint)
  Entry { place, fingerprint: @fingerprint }
}

// Where a change is in the journal. Its frame's checksum tells it from another journal's change at
// the same offset.
pub data Place { offset: Size, checksum: u32 }

// A change's place, and the journal's fingerprint as far as its end.
pub data Entry { place: Place, fingerprint: u64 }

// The first builds saved no fingerprint. Such a head gets one at the next commit.
pub data Head { settings: Settings, journal_size: Size, fingerprint: u64? }
Head is Bytes { is_saved = true }

pub fn Head.at(end: Prefix, settings: Settings) -> Head {
  Head { settings, journal_size: end.size, fingerprint: end.fingerprint }
}

pub type FolderProblem = no_store | not_empty

// Saving the head or its mark failed, perhaps after the change had taken effect.
pub data Unconfirmed { cause: io.Error }

// The journal has the changes that the head committed, and later ones that `latest` did.
pub data OldHead { path: Text, latest: Head }

pub fn create(folder: Path, settings: Settings) {
  io.make_folders(folder)
  if not is_unused(folder) { fail FolderProblem.not_empty }

  // Another run may have got here first, so look again once it's this one's turn.
  var turn = io.open_appender("{folder}/journal")
  if not is_unused(folder) { fail FolderProblem.not_empty }
  turn.sync()
  save_head(folder, Head.at(Prefix.empty(settings), settings))
}

// An interrupted `create` may have left an empty journal, and a save's hidden file.
fn is_unused(folder: Path) -> Bool {
  io.list(folder).all(entry => {
    entry.name.starts_with(".") or (entry.name == "journal" and entry.stat.size == 0)
  })
}

fn head_path(folder: Path) -> Path { "{folder}/head" }

// Returns none if there's no such file.
pub fn load_head(folder: Path) -> Head? { frames.load<Head>(head_path(folder), :head) }

pub fn read_head(folder: Path) -> Head {
  // The head is made before any change, so if there were changes and now there's no head, it's
  // lost.
  has_changes = io.stat("{folder}/journal") is some(stat) and stat.size > 0
  if load_head(folder) is some(head) { return head }
  if has_changes {
    fail Damaged { kind: :head, path: head_path(folder).display() }
  }

  fail FolderProblem.no_store
}

pub fn save_head(folder: Path, head: Head) {
  frames.save(head_path(folder), head) catch cause { fail Unconfirmed { cause } }
}

// Returns `first_read`, or a head that has replaced it. Fails if the way that the journal ends
// shows that it doesn't go with that head.
pub fn checked_head(folder: Path, file: io.File, first_read: Head) -> Head {
  var head = first_read
  loop {
    if file.size() < head.journal_size { fail Damaged { kind: :journal, path: file.name } }
    marked = marks.last_commit(file, :even_if_moved(beyond: head.journal_size)) else return head
    latest = Head.at(marked, head.settings)
    if latest == head { return head }

    // The head's commit may have stopped before its mark.
    if marked.size <= head.journal_size {
      _ = Journal.at(folder, head).replay(marked, (_, _) => {})
      return head
    }

    // For a reader, it may just be that a writer has saved another head meanwhile.
    current = read_head(folder)
    if current == head {
      verify_both(folder, head, latest)
      fail OldHead { path: head_path(folder).display(), latest }
    }

    head = current
  }
}

// A journal that doesn't add up to one head and then to the other is another store's or copy's.
fn verify_both(folder: Path, earlier: Head, later: Head) {
  start = Journal.at(folder, earlier).verify()
  _ = Journal.at(folder, later).replay(start, (_, _) => {})
}

// Waits for other writers, and keeps them out until the result is dropped.
pub fn lock(folder: Path) -> io.Appender {
  _ = read_head(folder)  // Opening the journal would create one in a folder that isn't a store.
  io.open_appender("{folder}/journal")
}

// The committed part of the journal, as it was at one moment. That part never changes, so reading
// it takes no lock.
pub type Journal { pub readonly file: io.File, pub readonly head: Head }

pub fn Journal.open(folder: Path) -> Journal {
  // A writer may not have synced the head yet. If a power cut took it back, the numbers that a
  // reader had seen would go to other messages, which it would skip when it resumed.
  claim if succeeds { io.sync_parent returned _ }
  claim before read_head(_) { io.sync_parent never called }

  first_read = read_head(folder)
  file = frames.open("{folder}/journal", :journal)
  head = checked_head(folder, file, first_read)
  io.sync_parent(head_path(folder))
  Journal { file, head }
}

// The journal as far as this head, which it may not go with.
pub fn Journal.at(folder: Path, head: Head) -> Journal {
  Journal { file: frames.open("{folder}/journal", :journal), head }
}

pub fn Journal.damage(self) -> Damaged { Damaged { kind: :journal, path: @file.name } }

// Passes on each change after `from`, with its entry, and returns the whole journal's prefix. It's
// only at the end that it can tell whether `from` and those changes are the ones that the head
// committed, so if it fails, nothing that it passed on may be used.
pub fn Journal.replay<E>(self, from: Prefix, handle: fn(Change, Entry) fails E) -> Prefix {
  claim if succeeds and @head.fingerprint is some(committed) {
    result == Prefix { size: @head.journal_size, fingerprint: committed }
  }

  @replay_bytes(from, (change, entry, _) => handle(change, entry))
}

// The same, but each change also comes with its bytes, including the slot before it.
pub fn Journal.replay_bytes<E>(
  self,
  from: Prefix,
  handle: fn(Change, Entry, [u8]) fails E,
) -> Prefix {
  end = @head.journal_size
  if from.size > end { fail @damage() }

  var reader = @file.reader(at: from.size, max_bytes: end - from.size), done = from
  while done.size < end {
    _ = reader.fill(marks.slot_size + frames.header_size)
    slot = if marks.starts_with_slot(reader.buffered(), done) { marks.slot_size } else { 0 }
    done.size += slot

    size = frames.size_of(reader.buffered()[slot..], room: end - done.size) else fail @damage()
    if reader.fill(slot + size) < slot + size { fail @damage() }
    record = reader.buffered()[..slot + size]
    change = frames.decode<Change>(record[slot..]) else fail @damage()
    handle(change, done.add(record[slot..]), record)
    reader.skip(slot + size)
  }

  if @head.fingerprint is some(committed) and committed != done.fingerprint { fail @damage() }
  done
}

// Checks every change against the head.
pub fn Journal.verify(self) -> Prefix {
  @replay(Prefix.empty(@head.settings), (_, _) => {})
}

pub fn Journal.message_at(self, place: Place) -> Message {
  frame = frames.bytes_at(@file, place.offset, @head.journal_size) else fail @damage()
  if frames.stored_checksum(frame) != place.checksum { fail @damage() }
  change = frames.decode<Change>(frame) else fail @damage()
  change.message() else fail @damage()
}

// One run's turn at writing. Other writers wait until it's dropped.
pub type Turn {
  folder: Path,
  appender: io.Appender,
  pub readonly head: Head,
  pending: List<u8> = [],
  committed: Prefix,
  end: Prefix,  // The journal as it will be with the pending changes.
}

pub fn Turn.wait_for(folder: Path) -> Turn {
  // A commit cuts off what lies beyond the head, so it has to be this journal's latest.
  claim if succeeds { checked_head returned result.head }

  appender = lock(folder)
  head = checked_head(folder, appender.file, read_head(folder))

  // With no mark, as in an earlier build's journal, only its changes can show that it's this
  // head's.
  end = if head.fingerprint is some(fingerprint)
      and marks.last_commit(appender.file, :in_place) is not none {
    Prefix { size: head.journal_size, fingerprint }
  } else {
    Journal.at(folder, head).verify()
  }

  Turn { folder, appender, head, committed: end, end }
}

pub fn Turn.is_marked(self) -> Bool { marks.is_at(@appender.file, @committed) }

// Keeps a change for the next commit, and returns the entry that it will have.
pub fn Turn.add(edit self, change: Change) -> Entry {
  // The first change's slot has the head's mark.
  if not @pending.is_empty() { @pending.extend(marks.blank) }
  @end.size += marks.slot_size

  start = @pending.size
  frames.put(edit @pending, change)
  @end.add(@pending[start..])
}

// Makes all of the pending changes count, durably, or none of them.
pub fn Turn.commit(edit self) {
  // The head never points at bytes that aren't on the disk.
  claim before io.save(_, _, _) {
    io.Appender.add(_, old @pending) returned _ and io.Appender.sync returned _
  }

  claim before io.Appender.add(_, _) { io.Appender.sync never called or io.save returned _ }

  // The new mark never vouches for a change that a crash could still undo.
  claim before Turn.end_with_mark(_, end) { end == old @committed or io.save returned _ }
  claim if succeeds { Turn.end_with_mark(_, old @end) returned _ }
  claim if succeeds {
    after Turn.end_with_mark(_, _) returned _ { io.Appender.sync returned _ }
  }

  @end_with_mark(@committed)
  @appender.add(@pending)
  @appender.sync()

  head = Head.at(@end, @head.settings)
  save_head(@folder, head)
  @head = head
  @committed = @end
  @pending.clear()
  {
    @end_with_mark(@end)
    @appender.sync()
  } catch cause {
    fail Unconfirmed { cause }
  }
}

// Cuts off what an interrupted write left after `end`, and adds the mark if it's missing.
fn Turn.end_with_mark(edit self, end: Prefix) {
  // A mark that's there is never cut off, even for a moment.
  claim before io.Appender.cut_to(_, size) {
    size == end.size + marks.slot_size or (size == end.size and marks.is_at(_, end) returned false)
  }

  claim if succeeds {
    marks.is_at(_, end) returned true or io.Appender.add returned _
  }

  if marks.is_at(@appender.file, end) {
    @appender.cut_to(end.size + marks.slot_size)
  } else {
    @appender.cut_to(end.size)
    @appender.add(marks.of(end))
  }
}
