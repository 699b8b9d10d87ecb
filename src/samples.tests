// Opens stores that earlier builds wrote, by samples/make.sh. A change to how the files are written
// and read passes every other test, so long as both sides change together.
import io
import system { FakeDisk }
import ./alerts { Tally }
import ./frames { Damaged }
import ./journal
import ./mailroom { Change, Message }
import ./recovery
import ./store { Store, Writer }

with Fs, Disk, FileInfo, FileControl = FakeDisk.new()

const format_1 = embed "samples/format-1/"
const format_2 = embed "samples/format-2/"  // It adds fingerprints, seals and places.
const format_3 = embed "samples/format-3/"  // It adds the journal's end mark.
const format_4 = embed "samples/format-4/"  // It keeps every mark, and adds the blank slots.
const format_5 = embed "samples/format-5/"  // It adds alerts.
const format_6 = embed "samples/format-6/"  // It adds renames.

fn put_sample(format: Int) {
  match format {
    1 => unpack(format_1)
    2 => unpack(format_2)
    3 => unpack(format_3)
    4 => unpack(format_4)
    5 => unpack(format_5)
    else => unpack(format_6)
  }
}

fn unpack(files: [(Str, [u8])]) {
  io.make_folders("ship")
  for (name, contents) in files { io.save("ship/{name}", contents) }
}

// What make.sh sends to the person p1, p2 and so on.
fn is_for(person: Int, number: Int) -> Bool {
  if number % 10 == 0 { return person != 1 or number <= 60 }
  person <= 30 or (person == 31 and number > 60)
}

fn expect_inboxes(latest: Size) {
  opened = Store.open("ship")
  for person in 1..=40 {
    numbers = List.filled_by(latest, at => at + 1).filter(number => is_for(person, number))
    reading = opened.read_page("p{person}", 0, limit: 200)
    expect reading.page.numbers.map(number => Int(number)) == numbers
    expect reading.messages.map(message => message.text) == numbers.map(number => "m{number}")
    expect reading.unread == numbers.count(number => person != 2 or number > 100)
  }

  for number in 1..=latest {
    people = List.filled_by(40, at => at + 1).filter(person => is_for(person, number))
    expect opened.readers(number).map(reader => reader.person)
      == people.map(person => "p{person}").sorted()
  }

  expect opened.room().roster.threshold == 5
}

fn send_next() {
  var writer = Writer.open("ship")
  writer.apply(:send(Message { groups: ["deck"], text: "m131" }))
  writer.commit()
}

test "a store that an earlier build wrote can be read, added to and rebuilt" {
  put_sample(each(1, 2, 3, 4, 5, 6))
  expect_inboxes(latest: 130)

  send_next()
  expect_inboxes(latest: 131)

  expect recovery.rebuild("ship") == 131
  expect_inboxes(latest: 131)
}

test "an earlier build's store takes alerts, and knows who signs off" {
  put_sample(each(1, 2, 3, 4, 5, 6))
  var writer = Writer.open("ship")
  writer.apply(:alert(Message { groups: ["all"], text: "m131" }))
  writer.apply(:confirm("p2", 131))
  writer.apply(:leave("all", ["p3", "p40"]))  // Only p3 is still in another group.
  writer.commit()
  expect Store.open("ship").room().alerts.tally(131)
    == Tally { confirmed: 1, waiting: 37, excused: 1 }
}

test "an earlier build's store takes renames, and gives a newcomer nothing" {
  put_sample(each(1, 2, 3, 4, 5, 6))
  earlier = Store.open("ship").read_page("p2", 0, limit: 200)
  var writer = Writer.open("ship")
  writer.apply(:rename("p2", "ann"))
  writer.apply(:join("deck", ["p2"]))
  writer.commit()
  if each(false, true) { _ = recovery.rebuild("ship") }

  opened = Store.open("ship")
  expect opened.read_page("ann", 0, limit: 200) == earlier
  expect opened.read_page("p2", 0, limit: 200).messages.is_empty()
  expect opened.room().position_of("p2") == 0 and opened.readers(1)[0].person == "ann"
}

test "the sample's alerts pin their layout, in the checkpoint and in the journal" {
  put_sample(each(5, 6))
  if each(false, true) { _ = recovery.rebuild("ship") }

  opened = Store.open("ship")
  saved = opened.room().alerts
  expect saved.standing("p1", 20) == :waiting
  expect saved.standing("p40", 20) == :excused and saved.standing("p3", 20) == :confirmed
  expect saved.tally(20) == Tally { confirmed: 1, waiting: 38, excused: 1 }
  expect saved.tally(40) == Tally { confirmed: 1, waiting: 0, excused: 39 }
  expect saved.tally(130) == Tally { confirmed: 0, waiting: 0, excused: 39 }
}

test "the later samples are read from their indexes, so they pin the layout of a run" {
  put_sample(each(2, 3, 4, 5, 6))
  io.save("ship/run-000000", "")
  expect expect_inboxes(latest: 130) fails Damaged { kind: :run, path: "ship/run-000000" }
}

test "the latest samples' marks are read, so they pin the layout of those" {
  put_sample(each(3, 4, 5, 6))
  journal.create("new", journal.Settings { threshold: 32, run_size: 120 })
  io.copy_file("new/head", "ship/head")
  expect expect_inboxes(latest: 130) fails journal.OldHead { .. }

  expect recovery.rebuild("ship") == 130
  expect_inboxes(latest: 130)
}

test "an earlier build's store notices an older head after its first change or rebuild" {
  put_sample(each(1, 2, 3))
  torn = "torn".repeat(each(0, 9))
  Fs.files["ship/journal"].extend(torn)
  if each(true, false) { Writer.open("ship").commit() } else { _ = recovery.rebuild("ship") }

  journal.create("new", journal.Settings { threshold: 32, run_size: 120 })
  io.copy_file("new/head", "ship/head")
  expect expect_inboxes(latest: 130) fails journal.OldHead { .. }
}

test "an index with no fingerprint isn't read, and a change or a rebuild replaces it" {
  put_sample(1)
  io.save("ship/run-000000", "")
  expect_inboxes(latest: 130)

  if each(true, false) { Writer.open("ship").commit() } else { _ = recovery.rebuild("ship") }
  expect_inboxes(latest: 130)

  // Readers now use the index, and no longer replay the whole journal.
  io.save("ship/run-000000", "")
  expect expect_inboxes(latest: 130) fails Damaged { kind: :run, path: "ship/run-000000" }
}

test "an earlier build's backup mends its store, before or after the first change" {
  put_sample(each(1, 2, 3, 4, 5, 6))
  io.make_folders("backup")
  for name in ["head", "journal"] { io.copy_file("ship/{name}", "backup/{name}") }

  latest: Size = each(130, 131)
  if latest == 131 { send_next() }
  Fs.files["ship/journal"][1000] ^= 1
  if each(false, true) { io.remove("ship/head") }
  expect recovery.rebuild_from("ship", "backup") == latest
  expect_inboxes(latest)
}

// Makes a backup of the sample's first change, as the first builds would have written it.
fn back_up_first(change: Change) {
  var frame = List<u8>()
  frames.put(edit frame, change)
  settings = journal.read_head("ship").settings
  io.make_folders("backup")
  io.save("backup/journal", frame)
  journal.save_head("backup", journal.Head {
    settings,
    journal_size: frame.size,
    fingerprint: none,
  })
}

test "a journal with no slots is spliced, but not to another store's backup" {
  put_sample(each(1, 2, 3))
  people = List.filled_by(40, at => "p{at + 1}")
  back_up_first(:join("all", people.reversed()))
  expect recovery.rebuild_from("ship", "backup") fails recovery.Refusal(_)

  back_up_first(:join("all", people))
  Fs.files["ship/journal"][20] ^= 1
  expect recovery.rebuild_from("ship", "backup") == 130
  expect_inboxes(latest: 130)
}
