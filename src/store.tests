import io
import system { FakeDisk }
import ./alerts { Recipient, Standing }
import ./fixtures { Few, Files, create_ship, files_in, notice, put_files }
import ./marks
import ./model { Group, Model, Name, Person, Step }
import ./recovery { rebuild }

with Fs, Disk, FileInfo, FileControl = FakeDisk.new()

type Action =
  | step(Step)
  | mark_read(Person, back: Few)
  | confirm(Person, pick: u8)
  | close(pick: u8)
  | rename(Person, Name)
  | commit
  | lose_checkpoint
  | rebuild

fn commit(changes: [Change]) {
  var writer = Writer.open("ship")
  for change in changes { writer.apply(change) }
  writer.commit()
}

// Follows the pages' positions to the end, and returns each message's number and text.
fn read_to_end(opened: Store, person: Str, from: Size?, limit: Limit) -> List<(Int, Text)> {
  var seen = List<(Int, Text)>(), position = from
  loop {
    reading = opened.read_page(person, position, limit)
    expect reading.page.numbers.size == limit or not reading.page.has_more
    expect seen.is_empty() or not reading.messages.is_empty()
    for at, number in reading.page.numbers { seen.push((Int(number), reading.messages[at].text)) }
    if not reading.page.has_more { return seen }
    position = reading.page.position
  }
}

fn expect_like(expected: Model, positions: Map<Person, Int>, limit: Limit) {
  opened = Store.open("ship")
  for person in Person.all {
    all = expected.inbox(person, after: 0)
    unread = expected.inbox(person, after: positions.get(person) else 0)
    expect read_to_end(opened, expected.name_of(person), 0, limit)
      == all.map(number => (number, "{number}"))
    expect read_to_end(opened, expected.name_of(person), none, limit)
      == unread.map(number => (number, "{number}"))
    expect opened.count_unread(expected.name_of(person)) == unread.size
  }

  for number in 1..=expected.sent {
    expect opened.readers(number) == expected.recipients(number).map(person => Reader {
      person: expected.name_of(person),
      has_read: (positions.get(person) else 0) >= number,
    })
  }

  for name in expected.free_names() {
    expect opened.count_unread(name.name) fails Refusal.unknown_person(_)
  }

  for group in Group.all {
    expect (opened.room().roster.method(group.name) == :inboxes) == expected.is_small(group)
  }
}

fn expect_alerts_like(expected: Model) {
  opened = Store.open("ship")
  for number in expected.alerts {
    recipients = expected.recipients(number).map(person => Recipient {
      person: expected.name_of(person),
      standing: expected.standing(person, number),
    })

    tally = opened.room().alerts.tally(number)
    expect opened.room().standings(number) == recipients
    expect [tally.confirmed, tally.waiting, tally.excused]
      == Standing.all.map(standing => recipients.count(one => one.standing == standing))
  }

  for person in Person.all {
    flagged = expected.inbox(person, after: 0).filter(number => expected.alerts.has(number))
    expect opened.read_page(expected.name_of(person), 0, limit: expected.sent + 1).alerts.keys()
      == flagged
    expect open_alerts(opened, expected.name_of(person))
      == waiting_counts(expected).filter(((number, _)) => expected.waiting.has((person, number)))
  }

  expect open_alerts(opened, none) == waiting_counts(expected).filter(((_, count)) => count > 0)
}

fn waiting_counts(expected: Model) -> List<(Int, Int)> {
  expected.alerts.map(number => (number, expected.waiting.count(((_, alert)) => alert == number)))
}

fn open_alerts(opened: Store, person: Str?) -> List<(Int, Int)> {
  listed = opened.open_alerts(person)
  expect listed.all(alert => alert.message.text == "{alert.number}")
  listed.map(alert => (Int(alert.number), Int(alert.waiting)))
}

// Everyone has to have joined by the end. Until they do, they're left out of the actions.
fn compare_with_model(actions: [Action], run_size: Few, limit: Few) {
  create_ship(run_size)
  var expected = Model {}, positions = Map<Person, Int>(), pending = List<Change>()
  for action in actions + [:commit] {
    match action {
      :step(:leave(_, person)) | :mark_read(person, _) | :rename(person, _)
        if not expected.names.has(person) => {}
      :step(step) => {
        next_number = expected.sent + 1
        expected.apply(step)
        pending.push(step.as_change(next_number, expected.names))
      }
      :mark_read(person, back) => {
        position = max(expected.sent + 1 - back, 0)
        pending.push(:mark_read(expected.name_of(person), position))
        positions[person] = max(positions.get(person) else 0, position)
      }
      :confirm(person, pick) => {
        own = expected.alerts.filter(number => expected.recipients(number).has(person))
        if own.is_empty() { continue }
        number = own[Int(pick) % own.size]
        pending.push(:confirm(expected.name_of(person), number))
        expected.confirm(person, number)
      }
      :close(pick) => {
        if expected.alerts.is_empty() { continue }
        number = expected.alerts[Int(pick) % expected.alerts.size]
        pending.push(:close(number))
        expected.close(number)
      }
      :rename(person, name) => {
        if expected.names.any((other, taken) => other != person and taken == name) { continue }
        pending.push(:rename(expected.name_of(person), name.name))
        expected.names[person] = name
      }
      :commit => commit(replace(edit pending, []))
      :lose_checkpoint => io.remove("ship/checkpoint")
      :rebuild => _ = rebuild("ship")
    }
  }

  expect_like(expected, positions, limit)
  expect_alerts_like(expected)
}

fn as_actions(steps: [Step]) -> List<Action> { steps.map(step => Action.step(step)) }

test "pages, unread counts, methods and alerts match the model, across runs and checkpoints" (
  actions: List<Action>,
  run_size: Few,
  limit: Few,
) {
  compare_with_model(as_actions(model.first_steps()) + actions, run_size, limit)
}

test "they still match when people join under names that others have given up" (
  earlier: List<Action>,
  later: List<Action>,
  run_size: Few,
  limit: Few,
) {
  alone = as_actions([:join(:deck, :ann), :join(:mess, :ann), :alert(:deck, :mess)])
  arrivals = [Action.rename(:ann, :deck)] + earlier + as_actions(model.first_steps())
  compare_with_model(alone + arrivals + later, run_size, limit)
}

test "a checkpoint is saved when a run fills, or when there's much to replay" {
  create_ship(run_size: 3)
  commit([:join("deck", ["ann"]), notice("a"), notice("b")])
  expect io.list_names("ship") == ["head", "journal"]

  commit([notice("c")])
  expect io.list_names("ship") == ["checkpoint", "head", "journal", "run-000000"]

  commit([notice("d".repeat(checkpoint_interval_bytes))])
  opened = Store.open("ship")
  expect opened.checkpointed_size == opened.journal.head.journal_size
  expect opened.count_unread("ann") == 4
}

test "a checkpoint is saved when there are many alerts to replay" {
  create_ship(run_size: 100)
  drill = Change.alert(Message { groups: ["deck"], text: "drill" })
  commit([Change.join("deck", ["ann"])] + List.filled(checkpoint_interval_alerts - 1, drill))
  expect not io.exists("ship/checkpoint")

  commit([drill])
  commit([drill])
  expect Store.open("ship").checkpointed_alerts == checkpoint_interval_alerts
}

test "a new threshold still decides where pointers go, after a checkpoint or a rebuild" {
  create_ship(run_size: 2)
  commit([:join("deck", ["ann"]), :set_threshold(0), notice("a"), notice("b")])
  expect io.exists("ship/checkpoint")
  if each(false, true) { _ = rebuild("ship") }

  commit([notice("c")])
  opened = Store.open("ship")
  expect opened.room().open_run.logs.get("deck") == [3]
  expect opened.room().open_run.inboxes.get("ann").is_empty()
}

test "a change counts even if the index can't be saved, and the next one catches up" {
  create_ship(run_size: 1)
  io.make_folders("ship/run-000000")
  commit([:join("deck", ["ann"]), notice("a")])
  expect not io.exists("ship/checkpoint")
  expect read_to_end(Store.open("ship"), "ann", 0, 5) == [(1, "a")]

  io.remove("ship/run-000000")
  commit([])
  expect Store.open("ship").index.unsaved.is_empty()
  expect read_to_end(Store.open("ship"), "ann", 0, 5) == [(1, "a")]
}

test "a head that's older than the checkpoint is reported, and nothing is written after it" {
  create_ship(run_size: 2)
  commit([:join("deck", ["ann"]), notice("a")])
  older_head = io.read("ship/head")
  commit([notice("b")])

  // Without the journal's last mark, only the checkpoint shows it.
  committed_size = Journal.open("ship").head.journal_size
  Fs.files["ship/journal"].truncate(committed_size)
  journal_bytes = io.read("ship/journal")

  io.save("ship/head", older_head)
  expect Store.open("ship") fails IndexAhead { path: "ship/checkpoint" }
  expect commit([notice("c")]) fails IndexAhead { path: "ship/checkpoint" }
  expect rebuild("ship") == 1
  expect io.read("ship/journal") == journal_bytes
}

test "a checkpoint that was made from the same changes with other settings is reported" {
  create_ship(run_size: 1)
  commit([:join("deck", ["ann"]), notice("a"), notice("b")])
  checkpoint = io.read("ship/checkpoint")

  io.remove_tree("ship")
  (threshold, run_size): (Size, journal.RunSize) = each((2, 2), (0, 1))
  journal.create("ship", journal.Settings { threshold, run_size })
  commit([:join("deck", ["ann"]), notice("a"), notice("b")])
  io.save("ship/checkpoint", checkpoint)
  expect Store.open("ship") fails frames.Damaged { kind: :checkpoint, path: "ship/checkpoint" }
}

fn read_everyone() -> List<List<(Int, Text)>> {
  opened = Store.open("ship")
  ["ann", "bo"].map(person => read_to_end(opened, person, 0, 9))
}

test "a changed byte or a cut in any file is reported or harmless, and rebuilding mends the index" {
  create_ship(run_size: 2)
  commit([
    :join("deck", ["ann"]),
    notice("a"),
    :join("deck", ["bo", "cy"]),
    notice("b"),
    notice("c"),
  ])
  commit([notice("d")])
  commit([:leave("deck", ["bo"]), notice("e")])
  expected = read_everyone()
  committed_size = Journal.open("ship").head.journal_size

  name = each("head", "journal", "checkpoint", "run-000000", "run-000001")
  sound = io.read("ship/{name}")
  for at in 0..sound.size {
    var flipped = sound
    flipped[at] ^= 1 << (at % 8)
    for damaged in [flipped, copy sound[..at]] {
      Fs.files["ship/{name}"] = damaged
      seen = read_everyone() catch frames.Damaged(damage) {
        expect damage.path.ends_with(name) and name.starts_with(damage.kind.name)
        continue
      }

      expect seen == expected
    }
  }

  // So far, the journal has only lost a part of its end mark.
  if name == "journal" {
    expect rebuild("ship") == 5 and io.read("ship/journal") == sound
    Fs.files["ship/journal"].truncate(committed_size - 1)
  }

  if name == "head" or name == "journal" {
    expect rebuild("ship") fails frames.Damaged { .. }
  } else {
    expect rebuild("ship") == 5 and read_everyone() == expected
  }
}

type Steps = List<Step> where it.size <= 6
type StepPairs = List<(Step, Step)> where it.size <= 4

// Commits each step by itself, to a new store, and returns the store's files.
fn files_after(steps: [Step], run_size: Few) -> Files {
  io.remove_tree("ship")
  create_ship(run_size)
  var sent = 0
  for step in model.first_steps() + steps {
    change = step.as_change(sent + 1)
    if change.message() is not none { sent += 1 }
    commit([change])
  }

  files_in("ship")
}

fn whole_inboxes() -> List<Reading> {
  opened = Store.open("ship")
  Person.all.map(person => opened.read_page(person.name, 0, limit: 99))
}

test "any mix of two copies' files is reported, or reads as the store that its head is from" (
  shared_steps: Steps,
  step_pairs: StepPairs,
  run_size: Few,
) {
  other_steps = step_pairs.map(pair => pair.0) + [Step.send(:deck), Step.send(:mess)]
  own_steps = step_pairs.map(pair => pair.1) + [Step.send(:mess), Step.send(:deck)]
  other = files_after(shared_steps + other_steps, run_size)
  own = files_after(shared_steps + own_steps, run_size)
  expected = whole_inboxes()

  for mix in 1..8 {
    kinds = [("journal", 1), ("checkpoint", 2), ("run", 4)].filter(((_, bit)) => mix & bit != 0)
    for name, contents in own {
      is_swapped = kinds.any(((kind, _)) => name.starts_with(kind))
      Fs.files["ship/{name}"] = if is_swapped { other.get(name) else contents } else { contents }
    }

    seen = whole_inboxes() catch frames.Damaged(_) | IndexAhead(_) { continue }
    expect seen == expected
  }
}

// Checks that the store can't be read, or else that it has these inboxes.
fn expect_reported_or(expected: [Reading]) {
  seen = whole_inboxes() catch frames.Damaged(_) | journal.OldHead(_) | IndexAhead(_) { return }
  expect seen == expected
}

test "whatever is put beside a journal, no command hides its changes, loses them or spoils it" (
  shared_steps: Steps,
  step_pairs: StepPairs,
  run_size: Few,
) {
  own_steps = shared_steps + step_pairs.map(pair => pair.0) + [Step.send(:deck)]
  parted_steps = shared_steps + step_pairs.map(pair => pair.1) + [Step.send(:mess)]

  // An earlier state of this store, or a copy that has gone its own way, as far or further.
  other_steps = each(shared_steps, parted_steps, parted_steps + [Step.threshold(1)])
  other = files_after(other_steps, run_size)
  own = files_after(own_steps, run_size)
  expected = whole_inboxes()

  for (head_from, index_from) in [(other, own), (own, other), (other, other)] {
    io.remove_tree("ship")
    io.make_folders("ship")
    for name, contents in index_from { Fs.files["ship/{name}"] = contents }
    Fs.files["ship/head"] = head_from["head"]
    Fs.files["ship/journal"] = own["journal"]
    expect_reported_or(expected)

    // A change that's accepted leaves a sound store, with everything that the journal had.
    is_accepted = {
      commit([:set_threshold(2)])
      true
    } catch _ {
      false
    }

    _ = rebuild("ship") catch _ {
      expect not is_accepted and io.read("ship/journal") == own["journal"]

      // Only a head that this journal never had is beyond mending.
      expect head_from["head"] != own["head"] and other_steps != shared_steps
      continue
    }

    expect whole_inboxes() == expected
  }
}

type Fault = one_error | broken_disk | power_cut(seed: u8)

// Tries a batch that changes no inbox, with a fault after this many changes to the disk. Returns
// whether it was acknowledged all the same.
fn try_batch(fault: Fault, after: Int) -> Bool {
  match fault {
    :one_error => Fs.failing_changes = [after]
    :broken_disk => Fs.failing_changes = [after, 0, 0, 0]  // So nothing can be cleaned up.
    :power_cut(_) => Fs.power_loss_after = after
  }

  is_acknowledged = {
    commit([:join("bar", ["dee"]), :send(Message { groups: ["bar"], text: "x".repeat(600) })])
    true
  } catch io.Error(_) | journal.Unconfirmed(_) {
    false
  }

  Fs.failing_changes = []
  if fault is :power_cut(seed) { Disk.restart(seed) }
  is_acknowledged
}

type DiskChanges = Size where it <= 12
type Faults = List<(Fault, DiskChanges)> where it.size <= 2

test "wherever writes are interrupted, every head but the journal's own is reported" (
  steps: Steps,
  earlier_faults: Faults,
  fault: Fault,
  run_size: Few,
) {
  older = files_after(steps, run_size)
  parted = files_after(steps + [Step.send(:mess)], run_size)
  own = files_after(steps + [Step.send(:deck)], run_size)
  expected = whole_inboxes()

  var after = 0, is_past_the_end = false
  while not is_past_the_end {
    put_files("ship", own)
    for (earlier, at) in earlier_faults { _ = try_batch(earlier, at) }
    is_past_the_end = try_batch(fault, after)
    expect whole_inboxes() == expected
    interrupted = io.read("ship/journal")

    for other in [parted, older] {
      put_files("ship", other)
      io.save("ship/journal", interrupted)
      expect whole_inboxes() fails
      expect commit([notice("new")]) fails
      expect io.read("ship/journal") == interrupted and io.read("ship/head") == other["head"]
    }

    // The older head can't say that what follows the last mark was never acknowledged.
    marked =
      marks.last_commit(io.open("ship/journal"), :in_place) else panic("a commit left a mark")
    sound_size = marked.size + marks.slot_size
    if interrupted.size > sound_size {
      expect rebuild("ship") fails recovery.Refusal.unclear_end(_)
      io.save("ship/journal", interrupted[..sound_size])
    }

    _ = rebuild("ship")
    expect whole_inboxes() == expected
    after += 1
  }
}

test "after power cuts alone, the store opens and takes changes, however the writes were torn" (
  cuts: List<(u8, DiskChanges)>,
  is_garbled: Bool,
) {
  _ = files_after([:send(:deck)], run_size: 4)
  expected = whole_inboxes()
  Fs.garbles_torn_writes = is_garbled
  for (seed, after) in cuts {
    _ = try_batch(:power_cut(seed), after)
    expect whole_inboxes() == expected
  }

  commit([:set_threshold(1)])
  _ = rebuild("ship")
  expect whole_inboxes() == expected
}
