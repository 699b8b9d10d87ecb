// Mends a store from a backup. The new journal is a splice: the backup's changes, and then the
// store's later ones. Nothing is written until all of it has been checked against the store's head,
// its journal's last mark and its checkpoint, each of which shows something that was committed.
import io
import ./backup { Backup }
import ./frames { Damaged }
import ./index { Index }
import ./journal { Entry, Head, Journal, Prefix, Settings, Unconfirmed }
import ./mailroom { Change }
import ./marks
import ./store

pub type Refusal =
  | foreign_backup  // It's another store's, or has changes that this one never committed.
  | damaged_beyond  // The journal doesn't lead on from the backup to the last commit.
  | index_ahead     // The index shows changes that neither of them has.

// Returns the number of messages.
pub fn rebuild_from(folder: Path, backup_folder: Path) -> Size {
  // Nothing is saved until everything has been checked, so a refusal saves nothing.
  claim before save(_, _, _) { Splice.check returned _ }
  claim if fails Refusal(_) { save never called }
  claim never uses files except [files.read, journal.lock, io.Appender.sync, save]

  saved = Backup.open(backup_folder)
  var turn = journal.lock(folder)
  witnesses = Witnesses.of(folder, turn.file, saved.journal.head.settings)
  splice = Splice.of(folder, saved, witnesses)
  mended = splice.check(folder, witnesses)

  turn.sync()  // The journal may only just have been copied here.
  save(folder, splice, mended)
  mended.index.state.room.roster.latest
}

fn save(folder: Path, splice: Splice, mended: Mended) {
  // The writers' lock is on the old journal, so replacing it ends this turn. Until then the store
  // keeps its damage, and the new head and index lead a second run to the same splice.
  claim before Splice.save(_, _) { journal.save_head returned _ and store.save_index returned _ }

  journal.save_head(folder, mended.head)
  {
    store.save_index(folder, mended.index, mended.head)
    splice.save("{folder}/journal")
  } catch io.Error(cause) {
    fail Unconfirmed { cause }
  }
}

// The heads that the store's files show it to have had.
data Witnesses { head: Head, mark: Head?, checkpoint: Head? }

fn Witnesses.of(folder: Path, file: io.File, settings: Settings) -> Witnesses {
  Witnesses {
    head: journal.read_head(folder),
    mark: marks.last(file).map(marked => Head.at(marked, settings)),
    checkpoint: store.checkpointed_head(folder, settings) catch Damaged(_) { none },
  }
}

fn Witnesses.all(self) -> List<Head> { [some(@head), @mark, @checkpoint].filter_map(head => head) }

// Of those that are equally far on, the head comes first.
fn Witnesses.furthest(self) -> Head? { @all().max_by(head => head.journal_size) }

// `rest` is the store's journal as far as its last commit, and `seam` is where it takes over.
type Splice { backup: Backup, rest: Journal, seam: Prefix }

fn Splice.of(folder: Path, take saved: Backup, witnesses: Witnesses) -> Splice {
  end = witnesses.furthest() else panic("the head is a witness")
  if witnesses.head.settings != saved.journal.head.settings or end.journal_size < saved.end.size {
    fail Refusal.foreign_backup
  }

  // The slot after the backup's last change is in its part, unless an earlier build left none.
  rest = Journal.at(folder, end)
  var seam = saved.end
  if end.journal_size > seam.size and frames.sound_at(rest.file, seam.size) is none {
    seam.size += marks.slot_size
  }

  Splice { backup: saved, rest, seam }
}

fn Splice.replay<E>(self, handle: fn(Change, Entry) fails E | Damaged) -> Prefix {
  _ = @backup.journal.replay(Prefix.empty(@rest.head.settings), handle)
  @rest.replay(@seam, handle)
}

data Mended { head: Head, index: Index }

// Fails unless the splice is the journal that the witnesses show.
fn Splice.check(self, folder: Path, witnesses: Witnesses) -> Mended {
  last = @rest.head
  if last.fingerprint is none { @compare_changes() }

  var index = Index.new(folder, last.settings), unmet = witnesses.all()
  unmet.retain(
    head => head.fingerprint is some(shown) and shown != Prefix.empty(last.settings).fingerprint
  )
  end = @replay((change, entry) => {
    index.apply(change, entry) catch _ { fail @rest.damage() }
    unmet.retain(head => head.fingerprint != entry.fingerprint)
  }) catch Damaged(_) {
    if last.journal_size == @backup.end.size { fail Refusal.foreign_backup }
    is_only_indexed = witnesses.head != last and witnesses.mark != last
    fail if is_only_indexed { Refusal.index_ahead } else { Refusal.damaged_beyond }
  }

  // A head that's up to date outweighs another copy's journal or checkpoint, but not both.
  outweighed = if witnesses.head == last and last.fingerprint is not none { 1 } else { 0 }
  if unmet.size > outweighed { fail Refusal.foreign_backup }
  Mended { head: Head.at(end, last.settings), index }
}

// With no fingerprint to vouch for the backup, it has to agree with each change that's still sound.
fn Splice.compare_changes(self) {
  _ = @backup.journal.replay(Prefix.empty(@rest.head.settings), (_, entry) => {
    own = frames.sound_at(@rest.file, entry.place.offset) else return
    if frames.stored_checksum(own) != entry.place.checksum { fail Refusal.foreign_backup }
  })
}

// It checks the bytes again as it copies them, since nothing locks the backup.
fn Splice.save(self, path: Path) {
  io.save_with(path, add => {
    _ = @backup.journal.replay_bytes(Prefix.empty(@rest.head.settings), (_, _, bytes) => add(bytes))
    if @seam != @backup.end { add(marks.of(@backup.end)) }
    end = @rest.replay_bytes(@seam, (_, _, bytes) => add(bytes))
    add(marks.of(end))
  })
}
