// A journal has a slot before each change, and one after the last. Once a commit has saved the
// head, it puts a mark in the slot where it ended, which says that everything before that counts.
// Marks are never removed, so whatever happens to a later write, an older head can't be taken for a
// crash before a commit. They have nothing to do with the `mark` command, which saves a position.
//
// The slots inside a batch stay blank. They're there so that a change's place depends only on the
// changes before it, and not on how those were batched. Earlier builds wrote no slots, apart from a
// mark at the very end.
import io
import xxh
import ./frames
import ./journal { Prefix }
import ./unhash

pub const slot_size = 17
pub const blank = [u8(0); slot_size]

const last_byte: u8 = 0xff  // No text has this byte.
const search_bytes = 64 * 1024

// Any 16 bytes name some place, but garbage names one this near only once in 2^43 times.
const max_move = 1024 * 1024

// The fingerprint, a hash that ties it to this place, and a byte to search for.
pub fn of(end: Prefix) -> List<u8> {
  hash = xxh.xxh64(u64(end.size).le_bytes(), seed: end.fingerprint)
  concat([end.fingerprint.le_bytes(), hash.le_bytes(), [last_byte]])
}

// The commit that these bytes are the mark of, if any. They were found at `offset`, which isn't
// that commit's end if bytes have been added or dropped before them.
fn decode(slot: [u8], offset: Size) -> Prefix? {
  if slot.last() != last_byte { return none }
  fingerprint = try slot.le64(0)
  size = try Size.of(unhash.word(try slot.le64(8), seed: fingerprint))
  if (size - offset).abs() <= max_move { Prefix { size, fingerprint } } else { none }
}

pub fn is_at(file: io.File, end: Prefix) -> Bool { file.read_exact(end.size, slot_size) == of(end) }

// Whether enough of the mark is there to know it by.
pub fn remains_at(file: io.File, end: Prefix) -> Bool {
  var slot = blank
  size = file.read_at(end.size, edit slot)
  is_remnant(slot[..size], of(end))
}

// Whether a slot was left after these changes, whatever is in it now. No file says which build
// wrote a journal, so this guesses that one was, unless a sound change is there instead.
pub fn has_slot_at(file: io.File, end: Prefix) -> Bool { frames.sound_at(file, end.size) is none }

// Whether the bytes that follow `done` begin with a sound slot.
pub fn starts_with_slot(next: [u8], done: Prefix) -> Bool {
  next.starts_with(blank) or (next.le64(0) == done.fingerprint and next.starts_with(of(done)))
}

// Which marks a search goes by.
pub type Search =
  // Those that are where they were written. Use this to find how far the journal can be replayed.
  | in_place
  // Also a later commit's mark that has moved, or that ends the journal and has one bad byte. Use
  // this to tell whether a head is old. An interrupted write leaves neither, since the head is
  // saved before its mark.
  | even_if_moved(beyond: Size)

// The most that the journal itself shows to have been committed.
pub fn last_commit(file: io.File, search: Search) -> Prefix? {
  if search is :even_if_moved(beyond)
      and decode_file_end(file) is some(marked)
      and marked.size > beyond {
    return marked
  }

  whole = try find_whole_mark(file, search)

  // A reader has no lock, so a writer may cut off an interrupted write while it's being read.
  follow_damaged_marks(file, whole) catch io.Error { reason: :busy, .. } { whole }
}

fn Search.accepts(self, marked: Prefix, offset: Size) -> Bool {
  marked.size == offset or (self is :even_if_moved(beyond) and marked.size > beyond)
}

// The mark that the journal ends in, even if one of its bytes was dropped, changed or added.
fn decode_file_end(file: io.File) -> Prefix? {
  file_size = file.size()
  for size in slot_size - 1..=slot_size + 1 {
    offset = try Size.of(file_size - size)
    found = try file.read_exact(offset, size)
    for bad in 0..slot_size {
      var slot = concat([found[..bad], [0], found.last_items(slot_size - 1 - bad)])
      for guess in 0..256 {
        slot[bad] = u8(guess)
        if decode(slot, offset) is some(marked) { return marked }
      }
    }
  }

  none
}

// It searches backward, so that damage can't hide the marks that follow it.
fn find_whole_mark(file: io.File, search: Search) -> Prefix? {
  var end = file.size()
  while end >= slot_size {
    start = max(end - search_bytes, 0)
    var chunk = List.filled(end - start, u8(0))
    var unsearched = file.read_at(start, edit chunk)
    while chunk[..unsearched].find_last(last_byte) is some(at) and at + 1 >= slot_size {
      slot = chunk[..at + 1].last_items(slot_size)
      offset = start + at + 1 - slot_size
      if decode(slot, offset) is some(marked) and search.accepts(marked, offset) { return marked }
      unsearched = at
    }

    end = start + slot_size - 1
  }

  none
}

// Follows the sound changes after a commit, since what they add up to shows a mark that's too
// damaged to decode. Returns the last commit that it finds so, or else `from`.
fn follow_damaged_marks(file: io.File, from: Prefix) -> Prefix {
  var walk = Walk.after(file, from), marked = from
  loop {
    match walk.step() {
      :marked_change => marked = walk.done
      :unmarked_change => {}
      :no_whole_frame | :damage => return marked
    }
  }
}

// Whether the journal just stops after this commit: at a mark, or partway through a change. It
// doesn't if there's damage on the way, or if it ends in whole changes that have no mark.
pub fn stops_cleanly_after(file: io.File, marked: Prefix) -> Bool {
  var walk = Walk.after(file, marked), is_after_blank = false
  loop {
    match walk.step() {
      :marked_change => is_after_blank = false
      :unmarked_change => is_after_blank = true
      :no_whole_frame => break
      :damage => return false
    }
  }

  // A blank slot that no change follows may be a mark that was wiped.
  rest = walk.reader.buffered()
  frames.may_start(rest) and not (is_after_blank and rest.all(byte => byte == 0))
}

// Goes through the changes after a commit, with no head to say where they end. The reader is just
// past the slot that follows `done`.
type Walk { reader: io.Reader, file_size: Size, done: Prefix }

type Step = marked_change | unmarked_change | no_whole_frame | damage

fn Walk.after(file: io.File, commit: Prefix) -> Walk {
  Walk { file_size: file.size(), reader: file.reader(at: commit.size + slot_size), done: commit }
}

// Moves past one change and the slot after it, if it can, and says what it found.
fn Walk.step(edit self) -> Step {
  start = @done.size + slot_size
  _ = @reader.fill(frames.header_size)
  size = frames.size_of(@reader.buffered(), room: @file_size - start) else return :no_whole_frame
  if @reader.fill(size + slot_size) < size or not frames.is_sound(@reader.buffered()[..size]) {
    return :damage
  }

  @done.size = start
  _ = @done.add(@reader.buffered()[..size])

  slot = @reader.buffered()[size..].first_items(slot_size)
  is_blank = slot == blank
  if not is_blank and not is_remnant(slot, of(@done)) { return :damage }
  @reader.skip(size + slot.size)
  if is_blank { :unmarked_change } else { :marked_change }
}

// Four bytes are enough to know a mark by, if they're in their places or in a row. Garbage has as
// many right about once in two million times.
fn is_remnant(slot: [u8], mark: [u8]) -> Bool {
  var right = 0
  for at, byte in slot {
    if byte == mark[at] { right += 1 }
    if slot.slice(at, at + 4) is some(row) and mark.contains(row) { return true }
  }

  right >= 4
}
