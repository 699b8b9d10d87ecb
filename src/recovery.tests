import system { FakeDisk }
import ./fixtures { Few, create_ship, files_in, notice, put_files }
import ./journal { Settings }
import ./model { Person, Step }
import ./report
import ./store { Store, Writer }

with Fs, Disk, FileInfo, FileControl = FakeDisk.new()

type Action =
  | step(Step)
  | mark_read(Person)
  | confirm(Person)
  | close
  | trade_names(Person, Person)
  | commit

type Actions = List<Action> where it.size <= 8

fn create(folder: Path, run_size: Few) {
  journal.create(folder, Settings { threshold: 2, run_size })
  act(folder, model.first_steps().map(step => Action.step(step)))
}

fn act(folder: Path, actions: [Action]) {
  for batch in actions.split_where(action => action is :commit) {
    var writer = Writer.open(folder)
    for action in batch {
      latest = writer.room().roster.latest
      if action is :step(step) { writer.apply(step.as_change(latest + 1)) }
      if action is :mark_read(person) { writer.apply(:mark_read(person.name, latest)) }
      if action is :confirm(person)
          and writer.room().waiting_on(person.name).last() is some(number) {
        writer.apply(:confirm(person.name, number))
      }

      if action is :close and writer.room().waiting_on(none).first() is some(number) {
        writer.apply(:close(number))
      }

      if action is :trade_names(first, second) and first != second {
        writer.apply(:rename(first.name, "spare"))
        writer.apply(:rename(second.name, first.name))
        writer.apply(:rename("spare", second.name))
      }
    }

    writer.commit()
  }
}

fn send(folder: Path, texts: [Str]) {
  var writer = Writer.open(folder)
  for text in texts { writer.apply(notice(text)) }
  writer.commit()
}

fn back_up() { put_files("backup", files_in("ship")) }

// Changes a byte of this text in a file.
fn spoil(path: Path, text: Str) {
  var contents = io.read(path)
  at = contents.find_bytes(text) else panic("the file doesn't have {text}")
  contents[at] ^= 1
  io.save(path, contents)
}

// Everything that the store's users can see.
fn view() -> List<Text> {
  opened = Store.open("ship")
  var seen = opened.room().positions.map((key, position) => {
    person = opened.room().names.name_of(key)
    report.page(opened.read_page(person, 0, limit: 999))
      + report.groups(opened.room(), person)
      + "{person} has read through {position}"
      + report.open_alerts(opened.open_alerts(person))
  })

  for number in 1..=opened.room().roster.latest {
    if opened.room().alerts.has(number) { seen.push(report.standings(opened.room(), number)) }
  }

  seen
}

// Returns why it was refused, if it was, and checks that it left alone what it should have.
fn recover() -> Refusal? {
  (ship, saved) = (files_in("ship"), files_in("backup"))
  refusal: Refusal? = {
    count = rebuild_from("ship", "backup")
    expect count == Store.open("ship").room().roster.latest
    none
  } catch Refusal(reason) {
    reason
  }

  expect files_in("backup") == saved
  expect refusal is none or files_in("ship") == ship
  refusal
}

type Fate = kept | spoilt | missing

fn Fate.befall(self, path: Path) {
  match self {
    :kept => {}
    :spoilt => io.save(path, "spoilt\n")
    :missing => io.remove(path)
  }
}

type Scribble { at: u16, bytes: List<u8> }

// Writes over a part of the journal's first `size` bytes.
fn Scribble.on(self, size: Size) {
  for offset, byte in @bytes { Fs.files["ship/journal"][(Int(@at) + offset) % size] = byte }
}

test "a backup stands in for its part of the journal, whatever that holds" (
  earlier: Actions,
  later: Actions,
  scribbles: List<Scribble>,
  head: Fate,
  checkpoint: Fate,
  is_batched_otherwise: Bool,
  run_size: Few,
) {
  create("ship", run_size)
  act("ship", earlier)
  create("backup", run_size)
  act("backup", earlier.filter(action => not (is_batched_otherwise and action is :commit)))
  act("ship", later)
  (expected, sound) = (view(), files_in("ship"))

  for scribble in scribbles { scribble.on(io.read("backup/journal").size) }
  head.befall("ship/head")
  checkpoint.befall("ship/checkpoint")
  expect recover() is none and view() == expected
  expect io.read("ship/head") == sound["head"]
  expect is_batched_otherwise or io.read("ship/journal") == sound["journal"]
}

// The backup has the first of three notices.
fn sail(run_size: Few) {
  create("ship", run_size)
  send("ship", ["one"])
  back_up()
  send("ship", ["two"])
  send("ship", ["three"])
}

test "a changed byte or a cut beyond the backup's part is refused" {
  sail(run_size: 2)
  sound = io.read("ship/journal")
  for at in io.read("backup/journal").size..sound.size - marks.slot_size {
    var flipped = sound
    flipped[at] ^= 1 << (at % 8)
    for damaged in [flipped, copy sound[..at]] {
      io.save("ship/journal", damaged)
      expect recover() == :damaged_beyond
    }
  }
}

test "a backup that has gone its own way, or further, is refused" (
  shared_actions: Actions,
  own_actions: Actions,
  other_actions: Actions,
  head: Fate,
  run_size: Few,
) {
  create("ship", run_size)
  act("ship", shared_actions)
  back_up()
  send("backup", ["ONE"])
  act("backup", other_actions)
  if each(false, true) {
    send("ship", ["one"])
    act("ship", own_actions)
  }

  if each(false, true) { spoil("ship/journal", "ann") }
  head.befall("ship/head")
  expect recover() is not none
}

test "a backup with other settings is refused" {
  create("ship", run_size: 2)
  create("backup", run_size: 3)
  each(Fate.all).befall("ship/head")
  expect recover() == :foreign_backup
}

test "the head outweighs another copy's journal or checkpoint, but not both" {
  for (folder, text) in [("ship", "one"), ("other", "ONE")] {
    create("./{folder}", run_size: 1)
    send("./{folder}", [text])
  }

  back_up()
  expected = view()
  names: List<Text> = each(["journal"], ["checkpoint"], ["journal", "checkpoint"])
  for name in names { io.copy_file("other/{name}", "ship/{name}") }
  if names.size == 2 {
    expect recover() == :foreign_backup
  } else {
    expect recover() is none and view() == expected
  }
}

test "an older head doesn't cost the later changes, and nor does an older journal with it" {
  sail(run_size: 1)
  expected = view()
  io.copy_file("backup/head", "ship/head")
  spoil("ship/journal", "one")
  expect recover() is none and view() == expected

  io.copy_file("backup/head", "ship/head")
  spoil("ship/journal", "two")
  expect recover() == :damaged_beyond

  io.copy_file("backup/journal", "ship/journal")
  expect recover() == :index_ahead
}

test "a backup's journal may have been copied at any point after its head" {
  sail(run_size: 2)
  (expected, sound) = (view(), io.read("ship/journal"))
  for size in journal.read_head("backup").journal_size..=sound.size {
    io.save("backup/journal", sound[..size])
    spoil("ship/journal", "one")
    expect recover() is none and view() == expected
  }

  // The commits after its head count if they add up, and are left out if they don't.
  spoil("ship/journal", "three")
  expect recover() is none and view() == expected

  spoil("backup/journal", "two")
  spoil("ship/journal", "one")
  expect recover() is none and view() == expected
}

test "a full backup mends a store that has lost any of its files" {
  sail(run_size: 2)
  back_up()
  expected = view()
  each(Fate.all).befall("ship/head")
  each(Fate.all).befall("ship/journal")
  expect recover() is none and view() == expected
}

test "with no head, damage that looks like a torn write is mended if the journal has the right size" {
  create("ship", run_size: 1)
  back_up()
  (expected, size) = (view(), io.read("ship/journal").size)
  Scribble { at: marks.slot_size, bytes: [0, 0, 1] }.on(size)
  Scribble { at: u16(size - marks.slot_size), bytes: marks.blank }.on(size)
  io.remove("ship/head")
  expect recover() is none and view() == expected
}

test "an older backup is refused if the head, the checkpoint or a run shows later changes" {
  sail(run_size: 1)
  each(Fate.spoilt, Fate.missing).befall("ship/journal")
  each(Fate.all).befall("ship/head")
  each(Fate.kept, Fate.spoilt).befall("ship/checkpoint")
  expect recover() is not none
}

test "an empty backup doesn't mend a spoilt head and journal" {
  create("ship", run_size: 4)
  journal.create("backup", journal.read_head("ship").settings)
  for name in ["head", "journal"] { Fate.spoilt.befall("ship/{name}") }
  expect recover() == :damaged_beyond
}

test "with no head or an older one, an overwritten journal loses no change that it still shows" (
  earlier: Actions,
  later: Actions,
  from_end: u8,
  size: u8,
  is_head_missing: Bool,
) {
  create("ship", run_size: 4)
  act("ship", earlier)
  back_up()
  backed_up = view()
  act("ship", later)
  expected = view()

  if is_head_missing { io.remove("ship/head") } else { io.copy_file("backup/head", "ship/head") }
  var contents = io.read("ship/journal")
  start = max(contents.size - from_end, 0)
  filler: u8 = each(0, 'x', 0xff)
  for at in start..each(min(start + size, contents.size), contents.size) { contents[at] = filler }
  io.save("ship/journal", contents)

  // An older head with no trace of a later mark is just what a crash before a commit leaves.
  marked_size = marks.last_commit(io.open("ship/journal"), :in_place)?.size else 0
  looks_current = not is_head_missing and marked_size <= journal.read_head("ship").journal_size
  expect recover() is not none or view() == expected or (looks_current and view() == backed_up)
}

test "with no head, a cut journal is mended by its own backup, and not by another copy's" {
  sail(run_size: 4)
  send("backup", ["TWO", "three"])
  (parted, own, expected) = (files_in("backup"), files_in("ship"), view())
  parted_at = own["journal"].find_bytes("two") else panic("it was sent")

  for size in 0..own["journal"].size {
    put_files("ship", Map.of_pairs([("journal", copy own["journal"][..size])]))
    put_files("backup", parted)
    expect size < parted_at or recover() == :foreign_backup

    // A cut just after a mark leaves what looks like a store that got no further.
    put_files("backup", own)
    if marks.last_commit(io.open("ship/journal"), :in_place)?.size == size - marks.slot_size {
      expect recover() == :foreign_backup
    } else {
      expect recover() is none and view() == expected
    }
  }
}

test "with no head, a write that has no mark is left to the user, even if it's torn" {
  sail(run_size: 4)
  (before, expected) = (io.read("ship/journal"), view())
  send("ship", ["four"])
  written = copy io.read("ship/journal")[..journal.read_head("ship").journal_size]

  put_files("ship", Map.of_pairs([("journal", before)]))
  expect recover() is none and view() == expected

  for size in before.size + 1..written.size {
    put_files("ship", Map.of_pairs([("journal", copy written[..size])]))
    expect recover() == :unclear_end(before.size)
  }

  for wiped_mark in 0..=marks.slot_size + 20 {
    put_files("ship", Map.of_pairs([("journal", written + List.filled(wiped_mark, u8(0)))]))
    expect recover() == :unclear_end(before.size)
  }
}

test "wherever it's interrupted, it shows nothing wrong, and a second run finishes" (
  head: Fate,
  is_journal_lost: Bool,
  power_cut_seed: u8?,
) {
  sail(run_size: 2)
  expected = view()
  if is_journal_lost { back_up() }
  if is_journal_lost { io.remove("ship/journal") } else { spoil("ship/journal", "one") }
  head.befall("ship/head")
  damaged = files_in("ship")

  var after = 0, has_finished = false
  while not has_finished {
    put_files("ship", damaged)
    if power_cut_seed is none { Fs.failing_changes = [after] } else { Fs.power_loss_after = after }
    has_finished = (rebuild_from("ship", "backup") == 3) catch io.Error(_) | Unconfirmed(_) {
      false
    }

    Fs.failing_changes = []
    if power_cut_seed is some(seed) { Disk.restart(seed) }

    seen = view() catch Damaged(_) | FolderProblem(_) {
      expect not has_finished
      expected
    }

    expect seen == expected and recover() is none and view() == expected
    after += 1
  }
}

// Leaves just the head and the journal, as the first builds wrote them: with no slots or marks.
fn make_early(folder: Path) {
  log = Journal.open(folder)
  var contents = List<u8>()
  _ = log.replay(Prefix.empty(log.head.settings), (change, _) => frames.put(edit contents, change))
  head = Head { ..log.head, journal_size: contents.size }
  put_files(folder, Map.of_pairs([("journal", contents)]))
  journal.save_head(folder, head)
}

test "with no head, a bad byte in an early store's short change doesn't cost the later notices" {
  journal.create("ship", Settings { threshold: 32, run_size: 8192 })
  act("ship", [:step(:join(:deck, :ann))])
  send("ship", ["one"])
  back_up()
  act("ship", [:mark_read(:ann)])
  send("ship", ["two", "three"])
  make_early("ship")
  make_early("backup")

  io.remove("ship/head")
  Fs.files["ship/journal"][70] = 'X'  // This is in the change that saves ann's position.
  expect recover() == :unclear_end(io.read("backup/journal").size)
}

type Slip = changed(u8) | added(u8) | dropped

const slip_kinds: List<Slip> = [:changed('X'), :added('X'), :dropped]

fn Slip.make(self, edit contents: List<u8>, at: Int) {
  match self {
    :changed(byte) => contents[at] = byte
    :added(byte) => contents.insert(at, byte)
    :dropped => _ = contents.remove(at)
  }
}

// Each has its distance from the journal's end, so that generated ones favor the last commits.
type Slips = List<(Slip, u16)> where it.size <= 5

// Leaves the journal's first `spared` bytes alone.
fn make_slips(slips: [(Slip, u16)], spared: Size = 0) {
  var contents = io.read("ship/journal")
  for (slip, back) in slips {
    slip.make(edit contents, at: contents.size - 1 - Int(back) % (contents.size - spared))
  }

  io.save("ship/journal", contents)
}

// The backup lacks at least the last notice, and there's no index to show that.
fn sail_unindexed(earlier: Actions, later: Actions) {
  create_ship(run_size: 8192)
  act("ship", model.first_steps().map(step => Action.step(step)) + earlier)
  back_up()
  act("ship", later + [:step(:send(:deck))])
}

test "with no head, a few bytes that are changed, added or dropped never cost a change" (
  earlier: Actions,
  later: Actions,
  slips: Slips,
  is_early: Bool,
) {
  sail_unindexed(earlier, later)
  expected = view()
  if is_early {
    make_early("ship")
    make_early("backup")
  }

  each(Fate.spoilt, Fate.missing).befall("ship/head")
  make_slips(slips)
  refusal = recover()
  expect refusal is not none or view() == expected

  // The way to accept the loss works.
  if refusal is some(:unclear_end(size)) {
    io.save("ship/journal", io.read("ship/journal")[..size])
    expect recover() is none
  }
}

// Reading, writing and each kind of rebuild either refuse and change no file, or keep everything.
fn expect_nothing_lost(expected: [Text]) {
  damaged = files_in("ship")
  expect view() fails
  expect send("ship", ["new"]) fails
  expect files_in("ship") == damaged
  expect recover() is not none or view() == expected

  put_files("ship", damaged)
  _ = rebuild("ship") catch _ {
    expect files_in("ship") == damaged
    return
  }

  expect view() == expected
}

type TwoSlips = List<(Slip, u16)> where it.size <= 2

test "with an older head, no two bytes that are changed, added or dropped cost a change" (
  earlier: Actions,
  later: Actions,
  slips: TwoSlips,
) {
  sail_unindexed(earlier, later)
  expected = view()
  io.copy_file("backup/head", "ship/head")
  make_slips(slips)
  expect_nothing_lost(expected)
}

test "with an older head, a bad byte anywhere in the last mark doesn't hide a damaged commit" {
  sail_unindexed([], [])
  (expected, sound) = (view(), files_in("ship"))
  (in_mark, in_commit) = (each(slip_kinds), each(slip_kinds))
  for back in 0..marks.slot_size {
    put_files("ship", sound)
    io.copy_file("backup/head", "ship/head")
    make_slips([(in_commit, 20), (in_mark, u16(back))])
    expect_nothing_lost(expected)
  }
}

test "with an older head, three bad bytes in the last mark don't hide a sound commit" {
  sail_unindexed([], [])
  (expected, sound) = (view(), files_in("ship"))
  slip = each(slip_kinds)
  for start in sound["journal"].size - marks.slot_size..sound["journal"].size - 2 {
    put_files("ship", sound)
    io.copy_file("backup/head", "ship/head")
    var contents = copy sound["journal"]
    for at in reverse start..start + 3 { slip.make(edit contents, at) }
    io.save("ship/journal", contents)
    expect_nothing_lost(expected)
  }
}

test "once a mark shows that the head is older, no damage after that mark costs a change" (
  later: Actions,
  slips: Slips,
) {
  sail_unindexed([], [])
  marked = io.read("ship/journal")
  act("ship", later + [:step(:send(:deck))])
  expected = view()
  io.copy_file("backup/head", "ship/head")
  make_slips(slips, spared: marked.size)
  expect_nothing_lost(expected)
}

test "a later commit isn't lost when so much is dropped that it fits in the backup's part" {
  sail_unindexed([], [])
  if each(false, true) { io.remove("ship/head") } else { io.copy_file("backup/head", "ship/head") }
  io.save("ship/journal", io.read("ship/journal").last_items(io.read("backup/journal").size))
  expect recover() == :damaged_beyond
}
