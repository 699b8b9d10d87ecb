import system { FakeDisk }
import ./fixtures { create_ship, notice }
import ./recovery { mend_head }

with Fs, Disk, FileInfo, FileControl = FakeDisk.new()

fn commit(texts: [Str]) -> List<Place> {
  var turn = Turn.wait_for("ship")
  places = texts.map(text => turn.add(notice(text)).place)
  turn.commit()
  places
}

fn replayed() -> List<Change> {
  var changes = List<Change>()
  log = Journal.open("ship")
  _ = log.replay(Prefix.empty(log.head.settings), (change, _) => changes.push(change))
  changes
}

test "changes read back in order, and a message by its place" {
  create_ship(run_size: 3)
  _ = commit(["one"])
  places = commit(["two", "three"])
  expect replayed() == [notice("one"), notice("two"), notice("three")]
  expect Journal.open("ship").message_at(places[1]).text == "three"
}

test "what lies beyond the head is ignored, and then written over" {
  create_ship(run_size: 3)
  _ = commit(["one"])
  var contents = io.read("ship/journal")
  frames.put(edit contents, notice("never acknowledged"))
  io.save("ship/journal", contents)
  expect replayed() == [notice("one")]

  _ = commit(["two"])
  expect replayed() == [notice("one"), notice("two")]
}

test "a journal that's a change behind its head is reported, though a torn write makes it long enough" {
  create_ship(run_size: 3)
  _ = commit(["one"])
  older = concat([io.read("ship/journal"), "torn".repeat(9)])
  var turn = Turn.wait_for("ship")
  _ = turn.add(:set_threshold(1))
  turn.commit()
  _ = take turn

  io.save("ship/journal", older)
  expect older.size >= read_head("ship").journal_size
  expect commit(["two"]) fails Damaged { kind: :journal, path: "ship/journal" }
}

test "a reader whose head has just been replaced, by a commit or by mending, goes on with the new one" {
  create_ship(run_size: 3)
  _ = commit(["one"])
  head = read_head("ship")
  _ = commit(["two"])
  latest = read_head("ship")
  if each(false, true) {
    save_head("ship", head)
    mend_head("ship")
  }

  expect checked_head("ship", io.open("ship/journal"), head) == latest
}

test "an older head is noticed however long a torn write is" {
  create_ship(run_size: 3)
  older = read_head("ship")
  _ = commit(["one"])
  sound = io.read("ship/journal")
  save_head("ship", older)

  // These put the mark on each side of where one search ends and the next begins.
  for torn_size in 65_500..65_560 {
    Fs.files["ship/journal"] = sound + List.filled(torn_size, u8('x'))
    expect replayed() fails OldHead { .. }
  }
}

test "an older head is noticed even if a byte of the journal has changed too" {
  create_ship(run_size: 3)
  _ = commit(["one"])
  older = read_head("ship")
  _ = commit(["two", "three"])
  sound = io.read("ship/journal")
  save_head("ship", older)

  for at in 0..sound.size {
    Fs.files["ship/journal"] = sound
    Fs.files["ship/journal"][at] ^= 1
    expect Journal.open("ship") fails
    expect commit(["four"]) fails
  }
}

test "an older head is noticed by a mark that has moved by up to 1 MiB, either way" {
  mebibyte = 1024 * 1024
  create_ship(run_size: 3)
  older = read_head("ship")
  inside = commit(["x".repeat(mebibyte + 100)])[0].offset + 50
  save_head("ship", older)

  sound = io.read("ship/journal")
  distance = each(1, 2000, mebibyte)
  rest = if each(true, false) {
    concat(["y".repeat(distance), sound[inside..]])
  } else {
    copy sound[inside + distance..]
  }

  // A mark that ends the journal is found in another way than one that a torn write follows.
  Fs.files["ship/journal"] = concat([sound[..inside], rest, each("", "torn")])
  expect Journal.open("ship") fails Damaged { .. }
  expect commit(["two"]) fails Damaged { .. }
}

test "an older head is noticed and mended by what's left of a damaged mark" {
  create_ship(run_size: 3)
  older = read_head("ship")
  _ = commit(["one"])
  sound = io.read("ship/journal")
  io.save("ship/journal", concat([sound[..sound.size - 10], [u8(0); 10]]))
  save_head("ship", older)
  expect replayed() fails OldHead { .. }

  mend_head("ship")
  _ = commit(["two"])
  expect replayed() == [notice("one"), notice("two")]
}

test "a committed change that's damaged or cut off isn't taken for a torn write" {
  create_ship(run_size: 3)
  inside = commit(["one"])[0].offset + 20
  Fs.files["ship/journal"][inside] ^= 1
  expect replayed() fails Damaged { .. }

  Fs.files["ship/journal"].truncate(inside)
  expect replayed() fails Damaged { .. }
  expect commit(["two"]) fails Damaged { .. }
}

test "sound changes in another order aren't the journal that the head committed" {
  create_ship(run_size: 3)
  second = commit(["one", "two"])[1].offset
  contents = io.read("ship/journal")
  (one, two) = (
    contents[marks.slot_size..second - marks.slot_size],
    contents[second..contents.size - marks.slot_size],
  )
  io.save("ship/journal", concat([
    contents[..marks.slot_size],
    two,
    marks.blank,
    one,
    contents.last_items(marks.slot_size),
  ]))
  expect replayed() fails Damaged { kind: :journal, path: "ship/journal" }
}

test "what a reader has seen survives a power cut, even if its writer couldn't sync the head" {
  create_ship(run_size: 3)
  _ = commit(["one"])

  // Only the last sync fails, which is the one for the new head's name.
  Fs.syncs_before_failure = 3
  expect commit(["two"]) fails Unconfirmed { .. }
  Fs.syncs_before_failure = none

  is_seen = each(false, true)
  if is_seen { expect replayed() == [notice("one"), notice("two")] }
  Disk.restart(0)
  expect replayed().size == if is_seen { 2 } else { 1 }
}

test "a store is only made in an empty folder, and only on request" {
  expect commit(["one"]) fails FolderProblem.no_store

  create_ship(run_size: 3)
  expect create_ship(run_size: 3) fails FolderProblem.not_empty

  _ = commit(["one"])
  io.remove("ship/head")
  expect replayed() fails Damaged { kind: :head, path: "ship/head" }
  expect create_ship(run_size: 3) fails FolderProblem.not_empty
}
