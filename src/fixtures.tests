// What the tests that keep a store on a fake disk share. That store is in the folder "ship".
import io
import ./journal { RunSize, Settings }
import ./mailroom { Change, Message }

// A run or a page this small fills up within a short generated history.
pub type Few = Int where 1 <= it <= 4

// A folder's files, by name.
pub type Files = Map<Text, List<u8>>

pub fn create_ship(run_size: RunSize) {
  journal.create("ship", Settings { threshold: 2, run_size })
}

pub fn notice(text: Str) -> Change { :send(Message { groups: ["deck"], text }) }

pub fn files_in(folder: Path) -> Files {
  Map.of(io.list_names(folder), name => (name, io.read("{folder}/{name}")))
}

// Leaves the folder with just these files.
pub fn put_files(folder: Path, files: Files) {
  io.remove_tree(folder)
  io.make_folders(folder)
  for name, contents in files { io.save("{folder}/{name}", contents) }
}
