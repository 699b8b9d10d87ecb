// A backup is a copy of a store's head, and then of its journal. It's only ever read.
import io
import ./frames { Damaged }
import ./journal { FolderProblem, Head, Journal, Prefix }
import ./marks

// Every change up to `end` has been checked, and the journal's head is the one for `end`.
pub type Backup { pub readonly journal: Journal, pub readonly end: Prefix }

pub type Problem = no_store(folder: Text) | damaged(path: Text)

pub fn Backup.open(folder: Path) -> Backup {
  claim never uses files except [files.read]

  no_store = Problem.no_store(folder.display())
  if io.stat(folder)?.kind != :folder { fail no_store }

  Backup.verified(folder) catch e {
    match e {
      FolderProblem(_) => fail no_store
      Damaged(damage) => fail Problem.damaged(damage.path)
      io.Error(failure) => fail failure
    }
  }
}

fn Backup.verified(folder: Path) -> Backup {
  copied = Journal.at(folder, journal.read_head(folder))
  settings = copied.head.settings
  var end = copied.verify()

  // The journal may have later commits than the head. But that part was still being written as it
  // was copied, so it isn't damage if they don't add up.
  if marks.last_commit(copied.file, :in_place) is some(marked) and marked.size > end.size {
    later = Journal.at(folder, Head.at(marked, settings))
    end = later.replay(end, (_, _) => {}) catch Damaged(_) { end }
  }

  Backup { journal: Journal.at(folder, Head.at(end, settings)), end }
}
