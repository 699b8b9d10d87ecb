// The journal has every change that was ever made, and the only copy of each message. It only
// grows. A second file, the head, says how much of it counts, so saving the head is what commits a
// change. What lies beyond that was never acknowledged, and a bad frame before it is damage.
import bytes { Bytes }
import io
import ./frames { Damaged }
import ./mailroom { Change, Message }

// The number of messages in a full run.
pub type RunSize = Size where it >= 1, "must be at least 1"

// What a store was created with.
pub data Settings { threshold: Size, run_size: RunSize }

pub data Head { settings: Settings, journal_size: Size }
Head is Bytes { is_saved = true }

pub type FolderProblem = no_store | not_empty

// Saving the head failed, perhaps after it had taken effect.
pub data Unconfirmed { cause: io.Error }

pub fn create(folder: Path, settings: Settings) {
  io.make_folders(folder)
  if not is_unused(folder) { fail FolderProblem.not_empty }

  // Another run may have got here first, so look again once it's this one's turn.
  var turn = io.open_appender("{folder}/journal")
  if not is_unused(folder) { fail FolderProblem.not_empty }
  turn.sync()
  save_head(folder, Head { settings, journal_size: 0 })
}

// An interrupted `create` may have left an empty journal, and a save's hidden file.
fn is_unused(folder: Path) -> Bool {
  io.list(folder).all(entry => {
    entry.name.starts_with(".") or (entry.name == "journal" and entry.stat.size == 0)
  })
}

fn read_head(folder: Path) -> Head {
  // The head is made before any change, so if there were changes and now there's no head, it's
  // lost.
  has_changes = io.stat("{folder}/journal") is some(stat) and stat.size > 0
  if frames.load<Head>("{folder}/head") is some(head) { return head }
  if has_changes {
    fail Damaged { path: io.error("{folder}/head", :missing).path }
  }

  fail FolderProblem.no_store
}

fn save_head(folder: Path, head: Head) {
  frames.save("{folder}/head", head) catch cause { fail Unconfirmed { cause } }
}

// The committed part of the journal, as it was at one moment. That part never changes, so reading
// it takes no lock.
pub type Journal { file: io.File, pub readonly head: Head }

pub fn Journal.open(folder: Path) -> Journal {
  // A writer may not have synced the head yet. If a power cut took it back, the numbers that a
  // reader had seen would go to other messages, which it would skip when it resumed.
  claim if succeeds { io.sync_parent returned _ }
  claim before read_head(_) { io.sync_parent never called }

  head = read_head(folder)
  io.sync_parent("{folder}/head")

  file = io.open("{folder}/journal")
  if file.size() < head.journal_size { fail Damaged { path: file.name } }
  Journal { file, head }
}

pub fn Journal.damage(self) -> Damaged { Damaged { path: @file.name } }

// Passes on each change from the offset `from`, with its own offset.
pub fn Journal.replay<E>(self, from: Size, handle: fn(Change, Size) fails E) {
  end = @head.journal_size
  var reader = @file.reader(at: from), at = from
  while at < end {
    _ = reader.fill(frames.header_size)
    size = frames.size_of(reader.buffered(), room: end - at) else fail @damage()
    if reader.fill(size) < size { fail @damage() }
    change = frames.decode<Change>(reader.buffered()[..size]) else fail @damage()
    handle(change, at)
    reader.skip(size)
    at += size
  }
}

pub fn Journal.message_at(self, offset: Size) -> Message {
  :send(message) = frames.read_at<Change>(@file, offset, @head.journal_size) else fail @damage()
  message
}

// One run's turn at writing. Other writers wait until it's dropped.
pub type Turn {
  folder: Path,
  appender: io.Appender,
  pub readonly head: Head,
  pending: List<u8> = [],
}

pub fn Turn.wait_for(folder: Path) -> Turn {
  _ = read_head(folder)  // Opening the journal would create one in a folder that isn't a store.
  appender = io.open_appender("{folder}/journal")
  head = read_head(folder)
  if appender.size < head.journal_size { fail Damaged { path: appender.file.name } }
  Turn { folder, appender, head }
}

// Keeps a change for the next commit, and returns the offset that it will have.
pub fn Turn.add(edit self, change: Change) -> Size {
  offset = @head.journal_size + @pending.size
  frames.put(edit @pending, change)
  offset
}

// Makes all of the pending changes count, durably, or none of them.
pub fn Turn.commit(edit self) {
  // The head never points at bytes that aren't on the disk.
  claim before io.save(_, _, _) { io.Appender.sync returned _ }
  claim before io.Appender.add(_, _) { io.Appender.sync never called }
  claim if succeeds { io.Appender.add returned _ and io.save returned _ }

  @appender.cut_to(@head.journal_size)
  @appender.add(@pending)
  @appender.sync()

  head = Head { ..@head, journal_size: @appender.size }
  save_head(@folder, head)
  @head = head
  @pending.clear()
}
