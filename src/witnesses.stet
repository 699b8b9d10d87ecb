// What a damaged store's files still show of its commits. The head, the journal's last mark and the
// checkpoint each name one, and recovery.stet judges a mended journal by them.
import io
import ./frames { Damaged }
import ./journal { Head, Prefix }
import ./marks
import ./store

// A file that's lost or damaged shows none.
pub type Witnesses {
  pub readonly head: Head?,
  mark: Head?,
  pub readonly checkpoint: Head?,
  // The furthest of those commits, which is where the mended journal has to end.
  pub readonly furthest: Head,
  // The last mark again, even if it has moved. The changes before such a mark have moved too, so no
  // journal can be mended as far as it, but it shows that stopping sooner would lose a commit.
  trace: Prefix?,
}

pub fn Witnesses.of(folder: Path, journal_file: io.File, backup_head: Head) -> Witnesses {
  settings = backup_head.settings
  head = journal.load_head(folder) catch Damaged(_) { none }
  mark = marks.last_commit(journal_file, :in_place).map(marked => Head.at(marked, settings))
  checkpoint = store.checkpointed_head(folder, settings) catch Damaged(_) { none }
  trace = marks.last_commit(journal_file, :even_if_moved(beyond: head?.journal_size else 0))

  // The head wins a tie. The backup only has a say if the head is lost.
  var furthest = head else backup_head
  for witness in [mark, checkpoint] {
    if witness is some(shown) and shown.journal_size > furthest.journal_size { furthest = shown }
  }

  Witnesses { head, mark, checkpoint, furthest, trace }
}

fn Witnesses.commits(self) -> List<Head> { [@head, @mark, @checkpoint].filter_map(head => head) }

fn Witnesses.is_head_furthest(self) -> Bool { @head == @furthest }

// If it is, nothing says where the store's last commit ended.
pub fn Witnesses.is_head_lost_or_old(self) -> Bool {
  not @is_head_furthest() or (@trace?.size else 0) > @furthest.journal_size
}

// Whether neither the head nor the journal shows the furthest commit.
pub fn Witnesses.is_furthest_only_indexed(self) -> Bool {
  not @is_head_furthest() and @mark != @furthest
}

// Whether the store's own files give the fingerprint that the mended journal has to end with.
pub fn Witnesses.has_final_fingerprint(self) -> Bool {
  @furthest.fingerprint is not none and @commits().has(@furthest)
}

// The store's true journal passes through each of these. Below, `unmet` has those that the mended
// journal didn't.
pub fn Witnesses.fingerprints(self) -> List<u64> {
  var shown = @commits().filter_map(commit => commit.fingerprint)
  if @trace is some(traced) { shown.push(traced.fingerprint) }
  shown
}

// Whether they take the mended journal for this store's. A head that the journal was checked
// against outweighs another copy's mark or checkpoint, but not both.
pub fn Witnesses.approve(self, unmet: [u64]) -> Bool {
  against = @commits().count(commit => commit.fingerprint is some(shown) and unmet.has(shown))
  against == 0 or (against == 1 and @is_head_furthest() and @has_final_fingerprint())
}

pub fn Witnesses.is_traced_commit_lost(self, unmet: [u64]) -> Bool {
  @trace is some(traced) and unmet.has(traced.fingerprint)
}
