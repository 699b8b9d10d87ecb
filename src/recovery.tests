import system { FakeDisk }
import ./mailroom { Message }
import ./model { Person, Step }
import ./report
import ./store { Store, Writer }

with Fs, Disk, FileInfo, FileControl = FakeDisk.new()

type Few = Int where 1 <= it <= 4
type Action = step(Step) | mark(Person) | commit
type Actions = List<Action> where it.size <= 8
type Files = Map<Text, List<u8>>

fn create(folder: Path, run_size: Few) {
  journal.create(folder, Settings { threshold: 2, run_size })
  act(folder, model.first_steps().map(step => Action.step(step)))
}

fn act(folder: Path, actions: [Action]) {
  for batch in actions.split_where(action => action is :commit) {
    var writer = Writer.open(folder)
    for action in batch {
      latest = writer.room().roster.latest
      if action is :step(step) { writer.apply(step.as_change(latest + 1)) }
      if action is :mark(person) { writer.apply(:mark_read(person.name, latest)) }
    }

    writer.commit()
  }
}

fn send(folder: Path, texts: [Str]) {
  var writer = Writer.open(folder)
  for text in texts { writer.apply(:send(Message { groups: ["deck"], text })) }
  writer.commit()
}

fn files_in(folder: Path) -> Files {
  Map.of(io.list_names(folder), name => (name, io.read("{folder}/{name}")))
}

fn put_files(folder: Path, files: Files) {
  io.remove_tree(folder)
  io.make_folders(folder)
  for name, contents in files { io.save("{folder}/{name}", contents) }
}

fn back_up() { put_files("backup", files_in("ship")) }

// Changes a byte of this text in a file.
fn spoil(path: Path, text: Str) {
  var contents = io.read(path)
  at = contents.find_bytes(text) else panic("the file doesn't have {text}")
  contents[at] ^= 1
  io.save(path, contents)
}

// Everything that the store's users can see.
fn view() -> List<Text> {
  opened = Store.open("ship")
  opened.room().positions.map((person, position) => {
    report.page(opened.read_page(person, 0, limit: 999))
      + report.groups(opened.room().roster, person)
      + "{person} has read through {position}"
  })
}

// Returns why it was refused, if it was, and checks that it left alone what it should have.
fn recover() -> Refusal? {
  (ship, saved) = (files_in("ship"), files_in("backup"))
  refusal: Refusal? = {
    count = rebuild_from("ship", "backup")
    expect count == Store.open("ship").room().roster.latest
    none
  } catch Refusal(reason) {
    reason
  }

  expect files_in("backup") == saved
  expect refusal is none or files_in("ship") == ship
  refusal
}

type Scribble { at: u16, bytes: List<u8> }

// Writes over a part of the journal's first `size` bytes.
fn Scribble.on(self, size: Size) {
  for offset, byte in @bytes { Fs.files["ship/journal"][(Int(@at) + offset) % size] = byte }
}

test "a backup stands in for its part of the journal, whatever that holds" (
  earlier: Actions,
  later: Actions,
  scribbles: List<Scribble>,
  is_batched_otherwise: Bool,
  run_size: Few,
) {
  create("ship", run_size)
  act("ship", earlier)
  create("backup", run_size)
  act("backup", earlier.filter(action => not (is_batched_otherwise and action is :commit)))
  act("ship", later)
  (expected, sound) = (view(), files_in("ship"))

  for scribble in scribbles { scribble.on(io.read("backup/journal").size) }
  if each(false, true) { io.save("ship/checkpoint", "spoilt") }
  expect recover() is none and view() == expected
  expect io.read("ship/head") == sound["head"]
  expect is_batched_otherwise or io.read("ship/journal") == sound["journal"]
}

// The backup has the first of three notices.
fn sail(run_size: Few) {
  create("ship", run_size)
  send("ship", ["one"])
  back_up()
  send("ship", ["two"])
  send("ship", ["three"])
}

test "a changed byte or a cut beyond the backup's part is refused" {
  sail(run_size: 2)
  sound = io.read("ship/journal")
  for at in io.read("backup/journal").size..sound.size - marks.slot_size {
    var flipped = sound
    flipped[at] ^= 1 << (at % 8)
    for damaged in [flipped, copy sound[..at]] {
      io.save("ship/journal", damaged)
      expect recover() == :damaged_beyond
    }
  }
}

test "a backup that has gone its own way, or further, is refused" (
  shared_actions: Actions,
  own_actions: Actions,
  other_actions: Actions,
  run_size: Few,
) {
  create("ship", run_size)
  act("ship", shared_actions)
  back_up()
  send("backup", ["ONE"])
  act("backup", other_actions)
  if each(false, true) {
    send("ship", ["one"])
    act("ship", own_actions)
  }

  if each(false, true) { spoil("ship/journal", "ann") }
  expect recover() is not none
}

test "a backup with other settings is refused" {
  create("ship", run_size: 2)
  create("backup", run_size: 3)
  expect recover() == :foreign_backup
}

test "the head outweighs another copy's journal or checkpoint, but not both" {
  for (folder, text) in [("ship", "one"), ("other", "ONE")] {
    create("./{folder}", run_size: 1)
    send("./{folder}", [text])
  }

  back_up()
  expected = view()
  names: List<Text> = each(["journal"], ["checkpoint"], ["journal", "checkpoint"])
  for name in names { io.copy_file("other/{name}", "ship/{name}") }
  if names.size == 2 {
    expect recover() == :foreign_backup
  } else {
    expect recover() is none and view() == expected
  }
}

test "an older head doesn't cost the later changes, and nor does an older journal with it" {
  sail(run_size: 1)
  expected = view()
  io.copy_file("backup/head", "ship/head")
  spoil("ship/journal", "one")
  expect recover() is none and view() == expected

  io.copy_file("backup/head", "ship/head")
  spoil("ship/journal", "two")
  expect recover() == :damaged_beyond

  io.copy_file("backup/journal", "ship/journal")
  expect recover() == :index_ahead
}

test "a backup's journal may have been copied at any point after its head" {
  sail(run_size: 2)
  (expected, sound) = (view(), io.read("ship/journal"))
  for size in journal.read_head("backup").journal_size..=sound.size {
    io.save("backup/journal", sound[..size])
    spoil("ship/journal", "one")
    expect recover() is none and view() == expected
  }

  // The commits after its head count if they add up, and are left out if they don't.
  spoil("ship/journal", "three")
  expect recover() is none and view() == expected

  spoil("backup/journal", "two")
  spoil("ship/journal", "one")
  expect recover() is none and view() == expected
}
