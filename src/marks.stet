// A journal has a slot before each change, and one after the last. Once a commit has saved the
// head, it puts a mark in the slot where it ended, which says that everything before that counts.
// Marks are never removed, so whatever happens to a later write, an older head can't be taken for a
// crash before a commit.
//
// The slots inside a batch stay blank. They're there so that a change's place depends only on the
// changes before it, and not on how those were batched. Earlier builds wrote no slots, apart from a
// mark at the very end.
import io
import xxh
import ./frames
import ./journal { Prefix }

pub const slot_size = 17
pub const blank = [u8(0); slot_size]

const last_byte: u8 = 0xff  // No text has this byte.
const search_bytes = 64 * 1024

// The fingerprint, a hash that ties it to this place, and a byte to search for.
pub fn of(end: Prefix) -> List<u8> {
  hash = xxh.xxh64(u64(end.size).le_bytes(), seed: end.fingerprint)
  concat([end.fingerprint.le_bytes(), hash.le_bytes(), [last_byte]])
}

pub fn is_at(file: io.File, end: Prefix) -> Bool { file.read_exact(end.size, slot_size) == of(end) }

// Whether the bytes that follow `done` begin with a sound slot.
pub fn starts_with_slot(next: [u8], done: Prefix) -> Bool {
  next.starts_with(blank) or (next.le64(0) == done.fingerprint and next.starts_with(of(done)))
}

// The most that the journal itself shows to have been committed.
pub fn last(file: io.File) -> Prefix? {
  sound = try last_sound(file)

  // A reader has no lock, so a writer may cut off an interrupted write while it's being read.
  read_on(file, sound) catch io.Error { reason: :busy, .. } { sound }
}

// It searches backward, so that damage can't hide the marks that follow it.
fn last_sound(file: io.File) -> Prefix? {
  var end = file.size()
  while end >= slot_size {
    start = max(end - search_bytes, 0)
    var chunk = List.filled(end - start, u8(0))
    var unsearched = file.read_at(start, edit chunk)
    while chunk[..unsearched].find_last(last_byte) is some(at) and at + 1 >= slot_size {
      slot = chunk[..at + 1].last_items(slot_size)
      fingerprint = slot.le64(0) else panic("a slot has room for a fingerprint")
      marked = Prefix { size: start + at + 1 - slot_size, fingerprint }
      if slot == of(marked) { return marked }
      unsearched = at
    }

    end = start + slot_size - 1
  }

  none
}

// Follows the changes after a mark, in case they end in one that's damaged. Either half of a mark
// is enough to know it by.
fn read_on(file: io.File, from: Prefix) -> Prefix {
  file_size = file.size()
  var reader = file.reader(at: from.size + slot_size), marked = from, done = from
  loop {
    done.size += slot_size
    _ = reader.fill(frames.header_size)
    size = frames.size_of(reader.buffered(), room: file_size - done.size) else return marked
    if reader.fill(size + slot_size) < size { return marked }
    _ = done.add(reader.buffered()[..size])

    slot = reader.buffered()[size..].first_items(slot_size)
    if slot != blank {
      if [0, 8].all(half => slot.le64(half) != of(done).le64(half)) { return marked }
      marked = done
    }

    reader.skip(size + slot.size)
  }
}
