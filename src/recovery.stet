// The two kinds of rebuild. A plain one trusts the journal, and mends the head and the index by it.
//
// One from a backup mends the journal too. The new journal is a splice: the backup's changes, and
// then the store's later ones. Nothing is written until all of it has been checked against what the
// store's files still show (witnesses.stet).
import io
import ./backup { Backup }
import ./frames { Damaged }
import ./index { Index }
import ./journal { Entry, FolderProblem, Head, Journal, Prefix, Unconfirmed }
import ./mailroom { Change }
import ./marks
import ./run_file
import ./store
import ./witnesses { Witnesses }

pub type Refusal =
  | foreign_backup  // It's another store's, or has changes that this one never committed.
  | damaged_beyond  // The journal doesn't lead on from the backup to the last commit.
  | index_ahead  // The index shows changes that neither of them has.
  | unclear_end(sound_size: Size)  // No head says whether the rest of the journal was committed.

// Returns the number of messages.
pub fn rebuild(folder: Path) -> Size {
  mend_head(folder)
  store.rebuild_index(folder)
}

// Replaces a head that's older than the journal with the one that the journal was marked for.
pub fn mend_head(folder: Path) {
  claim before io.save(_, _, _) { io.Appender.sync returned _ }

  var appender = journal.lock(folder)
  head = journal.read_head(folder)
  _ = journal.checked_head(folder, appender.file, head) catch journal.OldHead(old_head) {
    // The new head would pass off whatever follows its mark as an interrupted write.
    sound_size = old_head.latest.journal_size + marks.slot_size
    if appender.size > sound_size { fail Refusal.unclear_end(sound_size) }

    appender.sync()  // The journal may only just have been copied here.
    journal.save_head(folder, old_head.latest)
  }
}

// Returns the number of messages.
pub fn rebuild_from(folder: Path, backup_folder: Path) -> Size {
  // Nothing is saved until everything has been checked, so a refusal saves nothing.
  claim before save(_, _, _) { Splice.check returned _ }
  claim if fails Refusal(_) { save never called }
  claim never uses files except [files.read, io.open_appender, io.Appender.sync, save, io.remove]
  claim before io.remove(path, _) { io.exists(path) returned false }

  saved = Backup.open(backup_folder)
  path: Path = "{folder}/journal"
  had_journal = io.exists(path)
  if not (had_journal or io.exists("{folder}/head") or io.exists("{folder}/checkpoint")) {
    fail FolderProblem.no_store
  }

  var turn = io.open_appender(path)
  (splice, mended) = {
    witnesses = Witnesses.of(folder, turn.file, saved.journal.head)
    proposed = Splice.of(folder, saved, witnesses)
    checked = proposed.check(folder, witnesses)
    (proposed, checked)
  } catch Refusal(reason) {
    // Taking the turn makes an empty journal if there's none.
    if not had_journal and turn.size == 0 { io.remove(path) }
    fail reason
  }

  turn.sync()  // The journal may only just have been copied here.
  save(folder, splice, mended)
  mended.index.state.room.roster.latest
}

fn save(folder: Path, splice: Splice, mended: Mended) {
  // The writers' lock is on the old journal, so replacing it ends this turn. Until then the store
  // keeps its damage, and the new head and index lead a second run to the same splice.
  claim before Splice.save(_, _) { journal.save_head returned _ and store.save_index returned _ }

  journal.save_head(folder, mended.head)
  {
    store.save_index(folder, mended.index, mended.head)
    splice.save("{folder}/journal")
  } catch io.Error(cause) {
    fail Unconfirmed { cause }
  }
}

// `rest` is the store's journal as far as its last commit, and `seam` is where it takes over.
type Splice { backup: Backup, rest: Journal, seam: Prefix }

fn Splice.of(folder: Path, take saved: Backup, witnesses: Witnesses) -> Splice {
  end = witnesses.furthest
  if end.settings != saved.journal.head.settings or end.journal_size < saved.end.size {
    fail Refusal.foreign_backup
  }

  // The slot after the backup's last change is in its part, so it doesn't have to be sound.
  rest = Journal.at(folder, end)
  var seam = saved.end
  if end.journal_size > seam.size + marks.slot_size and marks.has_slot_at(rest.file, seam) {
    seam.size += marks.slot_size
  }

  Splice { backup: saved, rest, seam }
}

fn Splice.replay<E>(self, handle: fn(Change, Entry) fails E | Damaged) -> Prefix {
  _ = @backup.journal.replay(Prefix.empty(@rest.head.settings), handle)
  @rest.replay(@seam, handle)
}

data Mended { head: Head, index: Index }

// Fails unless the splice is the journal that the witnesses show.
fn Splice.check(self, folder: Path, witnesses: Witnesses) -> Mended {
  if not witnesses.has_final_fingerprint() {
    @compare_changes()
    if witnesses.head is none { @compare_tail(witnesses.checkpoint) }
  }

  var unmet = witnesses.fingerprints()
  (index, end) = @build_index(folder, edit unmet) catch Damaged(_) { fail @why_broken(witnesses) }
  if not witnesses.approve(unmet) { fail Refusal.foreign_backup }

  if witnesses.is_head_lost_or_old() {
    @check_nothing_follows(end)
    if witnesses.is_traced_commit_lost(unmet) { fail Refusal.damaged_beyond }

    // A run may be left over from a loss that a rebuild accepted, so the checkpoint overrules it.
    if witnesses.checkpoint is none and run_file.exists(folder, index.state.seals.size) {
      fail Refusal.index_ahead
    }
  }

  Mended { head: Head.at(end, @rest.head.settings), index }
}

// Also returns where the splice ends, and takes each fingerprint on the way out of `unmet`.
fn Splice.build_index(self, folder: Path, edit unmet: List<u64>) -> (Index, Prefix) {
  start = Prefix.empty(@rest.head.settings)
  unmet.retain(shown => shown != start.fingerprint)

  var index = Index.new(folder, @rest.head.settings)
  end = @replay((change, entry) => {
    index.apply(change, entry) catch _ { fail @rest.damage() }
    unmet.retain(shown => shown != entry.fingerprint)
  })

  (index, end)
}

// What to blame when the splice's changes don't add up to the furthest commit.
fn Splice.why_broken(self, witnesses: Witnesses) -> Refusal {
  if @rest.head.journal_size == @backup.end.size { return :foreign_backup }
  if witnesses.is_furthest_only_indexed() { :index_ahead } else { :damaged_beyond }
}

// With no fingerprint to vouch for the backup, it has to agree with each change that's still sound.
fn Splice.compare_changes(self) {
  _ = @backup.journal.replay(Prefix.empty(@rest.head.settings), (_, entry) => {
    own = frames.sound_at(@rest.file, entry.place.offset) else return
    if frames.stored_checksum(own) != entry.place.checksum { fail Refusal.foreign_backup }
  })
}

// A journal that isn't the size of the backup's part has to show damage, or that it was cut while
// going the same way. Otherwise the store just never got so far.
fn Splice.compare_tail(self, checkpoint: Head?) {
  if @rest.file.size() == @backup.end.size + marks.slot_size { return }
  marked = marks.last_commit(@rest.file, :in_place) else return
  if (checkpoint?.journal_size else 0) > marked.size { return }
  if not marks.stops_cleanly_after(@rest.file, marked) { return }

  start = marked.size + marks.slot_size
  size = Size.of(@rest.file.size() - start) else return
  if size == 0
      or @rest.file.read_exact(start, size) != @backup.journal.file.read_exact(start, size) {
    fail Refusal.foreign_backup
  }
}

// With no head for `end`, anything after its mark may have been committed, however it looks.
fn Splice.check_nothing_follows(self, end: Prefix) {
  // An empty backup stands in for nothing, not even the first slot.
  if end.size == 0 and @rest.file.size() > 0 and not marks.is_at(@rest.file, end) {
    fail Refusal.damaged_beyond
  }

  has_mark = marks.has_slot_at(@rest.file, end)
    and (marks.remains_at(@rest.file, end) or marks.is_at(@backup.journal.file, end))
  kept_size = end.size + if has_mark { marks.slot_size } else { 0 }
  if @rest.file.size() > kept_size { fail Refusal.unclear_end(kept_size) }
}

// It checks the bytes again as it copies them, since nothing locks the backup.
fn Splice.save(self, path: Path) {
  io.save_with(path, add => {
    _ = @backup.journal.replay_bytes(Prefix.empty(@rest.head.settings), (_, _, bytes) => add(bytes))
    if @seam != @backup.end { add(marks.of(@backup.end)) }
    end = @rest.replay_bytes(@seam, (_, _, bytes) => add(bytes))
    add(marks.of(end))
  })
}
