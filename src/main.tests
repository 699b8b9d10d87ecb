// What the tests in end_to_end/ share. They run the real main on a simulated machine.
import server/scenarios { CommandResult, check_all_or_nothing, check_concurrent, run_command }

// Runs a command on the store, expects it to succeed, and returns what it printed.
pub fn crew(arguments: Str, input: Str = "") -> Text {
  outcome = run_command("ship {arguments}", input: input)
  expect outcome.exit_code == 0 and outcome.stderr == ""
  outcome.stdout
}

pub fn expect_failure(arguments: Str, exit_code: Int, message: Str, input: Str = "") {
  expect run_command("ship {arguments}", input: input)
    == CommandResult { exit_code, stderr: "crew: {message}\n" }
}

pub const damaged_journal = "ship/journal is damaged: rebuild --from BACKUP mends it from a backup"

pub const older_head =
  "ship/head is older than the journal: the rebuild command brings it up to date"

// A machine that has the program, and no files.
pub fn with_machine(scene: fn()) { scenarios.run(main, autostart: false, scene) }

// A store in which a group of three is large, and a run is full at two messages.
pub fn with_ship(scene: fn()) {
  with_machine(() => {
    _ = crew("init --threshold 2 --run-size 2")
    scene()
  })
}

// One run is full, and the next message fills another. Ann gets pointers and reads a log.
pub fn with_busy_ship(scene: fn()) {
  with_ship(() => {
    _ = crew(
      "batch",
      input: "join all ann bo cy\njoin bar ann\nsend all a\nsend bar b\nsend all,bar c",
    )
    scene()
  })
}

pub fn copy_files(from: Str, to: Str, names: [Str]) {
  for name in names {
    contents = scenarios.read_file_bytes("{from}/{name}") else panic("there's no {from}/{name}")
    scenarios.write_file("{to}/{name}", contents)
  }
}

// Changes a byte of this text in a file.
pub fn spoil(path: Str, text: Str) {
  var contents = scenarios.read_file_bytes(path) else panic("there's no {path}")
  at = contents.find_bytes(text) else panic("{path} doesn't have {text}")
  contents[at] ^= 1
  scenarios.write_file(path, contents)
}

pub fn journal_bytes() -> List<u8> {
  scenarios.read_file_bytes("ship/journal") else panic("there's no journal")
}

test "damage is reported with its remedy" with scenarios {
  with_busy_ship(() => {
    inbox = crew("inbox ann")
    scenarios.remove_file("ship/run-000000")
    expect_failure("inbox ann", 3, "ship/run-000000 is damaged: the rebuild command makes it again")
    expect crew("rebuild") == "indexed 3 messages\n"
    expect crew("inbox ann") == inbox

    scenarios.write_file("ship/journal", "")
    expect_failure("send all a", 3, damaged_journal)
  })
}

test "after an older backup is restored, the report says that a rebuild accepts the loss"
    with scenarios {
  with_ship(() => {
    _ = crew("batch", input: "join deck ann\nsend deck one")
    copy_files("ship", "backup", ["head", "journal"])
    _ = crew("send deck two")

    // That's only the remedy if the journal is sound.
    copy_files("backup", "ship", ["head", "journal"])
    spoil("ship/journal", "one")
    expect_failure("inbox ann", 3, damaged_journal)

    copy_files("backup", "ship", ["journal"])
    for command in ["inbox ann", "send deck three"] {
      expect_failure(
        command,
        3,
        "ship/checkpoint is ahead of the head and the journal: the rebuild command accepts the loss of later changes",
      )
    }

    expect crew("rebuild") == "indexed 1 message\n"
    expect crew("inbox ann") == "1 deck one\nposition 1, 1 unread, end\n"
  })
}

// The stores ship and copy start alike, and then get the same two texts for opposite groups.
fn with_parted_copies(scene: fn()) {
  with_ship(() => {
    _ = crew("batch", input: "join deck ann\njoin bars bob")
    copy_files("ship", "copy", ["journal", "head"])
    _ = crew("batch", input: "send deck one\nsend bars two")
    expect run_command("copy batch", input: "send bars one\nsend deck two").exit_code == 0
    scene()
  })
}

test "an index that was made from another copy's journal is reported" with scenarios {
  with_parted_copies(() => {
    copy_files("copy", "ship", ["journal", "head"])
    for command in ["inbox ann", "unread ann", "send deck three"] {
      expect_failure(command, 3, "ship/checkpoint is damaged: the rebuild command makes it again")
    }

    expect crew("rebuild") == "indexed 2 messages\n"
    expect crew("inbox ann") == "2 deck two\nposition 2, 1 unread, end\n"
  })
}

test "a run from another copy is reported, though it has the right number" with scenarios {
  with_parted_copies(() => {
    copy_files("copy", "ship", ["run-000000"])
    for command in ["inbox ann", "unread ann"] {
      expect_failure(command, 3, "ship/run-000000 is damaged: the rebuild command makes it again")
    }

    expect crew("rebuild") == "indexed 2 messages\n"
    expect crew("inbox ann") == "1 deck one\nposition 1, 1 unread, end\n"
  })
}

test "another copy's journal doesn't lend its messages to this store's index" with scenarios {
  with_parted_copies(() => {
    copy_files("copy", "ship", ["journal"])
    for command in ["inbox ann", "rebuild"] { expect_failure(command, 3, damaged_journal) }
  })
}

test "a change isn't made on another copy's journal" with scenarios {
  with_parted_copies(() => {
    copy_files("ship", "backup", ["journal"])
    copy_files("copy", "ship", ["journal"])
    expect_failure("send deck three", 3, damaged_journal)

    copy_files("backup", "ship", ["journal"])
    expect crew("inbox ann") == "1 deck one\nposition 1, 1 unread, end\n"
  })
}

test "a head from a backup or from a new store loses none of the journal's messages"
    with scenarios {
  with_ship(() => {
    expect run_command("other init --threshold 2 --run-size 2").exit_code == 0
    _ = crew("join deck ann")
    if each(true, false) { copy_files("ship", "other", ["head"]) }
    _ = crew("send deck one")

    copy_files("other", "ship", ["head"])
    for command in ["inbox ann", "unread ann", "groups", "join deck bo"] {
      expect_failure(command, 3, older_head)
    }

    expect crew("rebuild") == "indexed 1 message\n"
    expect crew("send deck two") == "sent 2\n"
    expect crew("inbox ann") == "1 deck one\n2 deck two\nposition 2, 2 unread, end\n"
  })
}

fn fail_to_send(folder: Str) {
  limit = scenarios.main_host().edit_disk(disk => replace(edit disk.max_file_size, 512))
  expect run_command("{folder} send deck {"x".repeat(5000)}").exit_code == 3
  scenarios.main_host().edit_disk(disk => { disk.max_file_size = limit })
}

test "an older head loses no messages after a failed send" with scenarios {
  with_machine(() => {
    for command in ["init", "join deck ann", "send deck one"] { _ = crew(command) }
    copy_files("ship", "backup", ["head"])
    for command in ["send deck two", "send deck three"] { _ = crew(command) }
    fail_to_send("ship")

    copy_files("backup", "ship", ["head"])
    for command in ["inbox ann", "send deck four"] { expect_failure(command, 3, older_head) }
    expect crew("rebuild") == "indexed 3 messages\n"
    expect crew("inbox ann") == "1 deck one\n2 deck two\n3 deck three\nposition 3, 3 unread, end\n"
  })
}

test "a change isn't made on another copy's journal after a failed send there" with scenarios {
  with_machine(() => {
    for command in ["init --run-size 1", "join deck ann", "send deck one"] { _ = crew(command) }
    copy_files("ship", "copy", ["head", "journal", "checkpoint", "run-000000"])
    _ = crew("send deck two")
    expect run_command("copy send deck TWO").exit_code == 0
    fail_to_send("copy")

    copy_files("ship", "backup", ["journal"])
    copy_files("copy", "ship", ["journal"])
    expect_failure("send deck three", 3, damaged_journal)
    expect scenarios.read_file_bytes("ship/journal") == scenarios.read_file_bytes("copy/journal")

    copy_files("backup", "ship", ["journal"])
    expect crew("inbox ann") == "1 deck one\n2 deck two\nposition 2, 2 unread, end\n"
  })
}

const views: List<Text> = ["ship inbox ann --after 0", "ship inbox cy", "ship groups"]

table Request | arguments: Str | input: Str = "" {
  send        | "ship send all,bar d"
  leave       | "ship leave all cy"
  mark        | "ship mark ann 3"
  batch       | "ship batch"   | "send all e\njoin bar bo cy\nsend bar f\nsend all g"
  inbox       | "ship inbox ann"
  rebuild     | "ship rebuild"
}

// A command succeeds without these, and leaves them to the next one.
const index_files: List<Text> = ["ship/checkpoint", "ship/run-000001", "ship/run-000002"]

test "whatever fails, a change is made completely or not at all" with scenarios {
  request: Request = each(:send, :leave, :mark, :batch, :rebuild)
  with_busy_ship(
    () => check_all_or_nothing(
      request.arguments,
      input: request.input,
      reads: views,
      ignored_files: index_files,
    )
  )
}

fn with_older_head(scene: fn()) {
  with_ship(() => {
    _ = crew("join deck ann")
    copy_files("ship", "backup", ["head"])
    _ = crew("send deck one")
    copy_files("backup", "ship", ["head"])
    scene()
  })
}

test "whatever fails, a rebuild that's run again brings an older head up to date" with scenarios {
  with_older_head(() => check_all_or_nothing("ship rebuild", reads: ["ship inbox ann"]))
}

test "other commands can run while an older head is brought up to date" with scenarios {
  other = each("ship rebuild", "ship send deck two", "ship inbox ann")
  with_older_head(() => check_concurrent("ship rebuild", other, reads: ["ship inbox ann"]))
}

test "whatever fails, init makes a whole store or can be run again" with scenarios {
  with_machine(() => check_all_or_nothing("ship init", reads: ["ship groups"]))
}

test "two commands at once act as if one ran after the other" with scenarios {
  first: Request = each(:send, :batch, :inbox)
  second = each(Request.all)
  with_busy_ship(() => {
    check_concurrent(
      first.arguments,
      second.arguments,
      reads: views,
      first_input: first.input,
      second_input: second.input,
    )
  })
}

// The next message fills a run.
fn with_open_alert(scene: fn()) {
  with_ship(() => {
    _ = crew("batch", input: "join all ann bo cy\nalert all a")
    scene()
  })
}

const alert_views: List<Text> = ["ship who 1", "ship alerts"]

test "whatever fails, an alert, a confirmation or a close is made completely or not at all"
    with scenarios {
  command = each("ship alert all b", "ship confirm ann 1", "ship close 1")
  with_open_alert(() => check_all_or_nothing(command, reads: alert_views, ignored_files: [
    "ship/checkpoint", "ship/run-000000",
  ]))
}

test "a confirmation counts, whatever else runs at the same time" with scenarios {
  other = each("confirm bo 1", "close 1", "leave all ann", "alert all b", "who 1", "alerts")
  with_open_alert(() => check_concurrent("ship confirm ann 1", "ship {other}", reads: alert_views))
}

const name_views: List<Text> = ["ship who 1", "ship inbox ann", "ship inbox zoe"]

test "whatever fails, a rename is made completely or not at all" with scenarios {
  (command, input) =
    each(("ship rename ann zoe", ""), ("ship batch", "rename ann zoe\njoin all ann\nsend all b"))

  with_open_alert(
    () => check_all_or_nothing(command, input: input, reads: name_views, ignored_files: [
      "ship/checkpoint", "ship/run-000000",
    ])
  )
}

test "two commands at once can't give out the same name, or use one that's gone" with scenarios {
  other = each("rename bo zoe", "rename ann Ann", "join all zoe", "confirm ann 1", "who 1")
  with_open_alert(() => check_concurrent("ship rename ann zoe", "ship {other}", reads: name_views))
}

test "of two inits at once, one succeeds" with scenarios {
  with_machine(() => check_concurrent("ship init", "ship init --threshold 1"))
}

const oldest_sample = embed "samples/format-1/"

// Its first change gives the head a fingerprint, and replaces the whole index.
fn with_old_ship(scene: fn()) {
  with_machine(() => {
    for (name, contents) in oldest_sample { scenarios.write_file("ship/{name}", contents) }
    scene()
  })
}

const old_views: List<Text> = ["ship inbox p2 --after 118", "ship unread p31"]

test "whatever fails, an earlier build's store stays whole through its first change"
    with scenarios {
  command = each("ship send deck new", "ship rebuild")
  with_old_ship(() => check_all_or_nothing(command, reads: old_views, ignored_files: [
    "ship/checkpoint", "ship/run-000000",
  ]))
}

test "an earlier build's store can be read during its first change" with scenarios {
  with_old_ship(() => check_concurrent("ship send deck new", old_views[0], reads: old_views))
}

const first_day = "join deck ann bo\njoin all ann bo cy\nsend deck,all Drill at ten\nleave all ann\nsend all Welcome to Lisbon\nsend deck Fresh linen\nmark ann 1\n"

test "a spoilt journal is mended by a store that had the same changes" with scenarios {
  with_machine(() => {
    _ = crew("init --threshold 2")
    receipts = crew("batch", input: "\u{feff}{first_day}")
    scenarios.write_file("ship/journal", "spoilt\n")
    for folder in ["backup", "ship/head", "."] {
      expect_failure("rebuild --from {folder}", 1, "there's no store in {folder}")
    }

    expect run_command("backup init --threshold 2") == CommandResult {}
    expect_failure(
      "rebuild --from backup",
      3,
      "the journal is damaged beyond the backup's part, or the backup doesn't go with it: give rebuild --from a later backup of this store, or to accept the loss of what came after a backup, restore its head and journal and run rebuild",
    )
    expect scenarios.read_file("ship/journal") == "spoilt\n"

    expect run_command("backup batch", input: first_day) == CommandResult { stdout: receipts }
    expect crew("rebuild --from backup") == "indexed 3 messages\n"
    expect crew("inbox ann --after 0")
      == "1 deck,all Drill at ten\n3 deck Fresh linen\nposition 3, 1 unread, end\n"
  })
}

// The backup has the damaged notice, but not the one after it.
fn with_damaged_notice(scene: fn()) {
  with_ship(() => {
    _ = crew("batch", input: "join deck ann\nsend deck one")
    copy_files("ship", "backup", ["head", "journal"])
    _ = crew("send deck two")
    spoil("ship/journal", "one")
    scene()
  })
}

test "a damaged backup is refused" with scenarios {
  name = each("head", "journal")
  with_damaged_notice(() => {
    if each(true, false) {
      scenarios.remove_file("backup/{name}")
    } else {
      spoil("backup/{name}", "\u{0}")
    }

    expect_failure(
      "rebuild --from backup",
      3,
      "backup/{name} is damaged: give rebuild --from another backup",
    )
    expect_failure("rebuild", 3, damaged_journal)
  })
}

test "a damaged head is reported with its remedy, which keeps the later notices" with scenarios {
  with_damaged_notice(() => {
    scenarios.write_file("ship/head", "spoilt\n")
    expect_failure(
      "rebuild",
      3,
      "ship/head is damaged: rebuild --from BACKUP mends it from a backup",
    )
    expect crew("rebuild --from backup") == "indexed 2 messages\n"
    expect crew("inbox ann") == "1 deck one\n2 deck two\nposition 2, 2 unread, end\n"
    expect run_command("shop rebuild --from backup")
      == CommandResult { exit_code: 1, stderr: "crew: there's no store in shop\n" }
  })
}

const mend = "ship rebuild --from backup"

test "whatever fails, a damaged notice is mended completely or not at all" with scenarios {
  with_damaged_notice(() => check_all_or_nothing(mend, reads: [
    "ship inbox ann",
    "ship inbox ann --after 1",
  ]))
}

test "other commands can run while a damaged notice is mended" with scenarios {
  other = each(mend, "ship rebuild", "ship send deck three", "ship inbox ann")
  (first, second) = each((mend, other), (other, mend))
  with_damaged_notice(() => check_concurrent(first, second, reads: ["ship inbox ann"]))
}

// The backup has the first of three notices, and there's no index yet.
fn with_three_notices(scene: fn()) {
  with_machine(() => {
    for command in ["init", "join deck ann", "send deck one"] { _ = crew(command) }
    copy_files("ship", "backup", ["head", "journal"])
    for command in ["send deck two", "send deck three"] { _ = crew(command) }
    scene()
  })
}

fn replace_in_journal(text: Str, replacement: Str) {
  scenarios.write_file("ship/journal", journal_bytes().replace(text, replacement))
}

// One byte is in the size of the last notice's frame, and the other is in its mark.
fn spoil_last_commit() {
  var contents = journal_bytes()
  for at in [154, 200] { contents[at] = 'X' }
  scenarios.write_file("ship/journal", contents)
}

fn expect_untouched(arguments: Str, message: Str) {
  names = ["head", "journal", "checkpoint"]
  earlier = names.map(name => scenarios.read_file_bytes("ship/{name}"))
  expect_failure(arguments, 3, message)
  expect names.map(name => scenarios.read_file_bytes("ship/{name}")) == earlier
}

test "with a lost head and an added byte, recovery keeps the later notices" with scenarios {
  with_three_notices(() => {
    scenarios.remove_file("ship/head")
    replace_in_journal("one", "once")
    expect_untouched("rebuild --from backup", report.not_recovered(:unclear_end(106)))
  })
}

test "with a lost head and two bad bytes, the last commit stays until the user cuts it off"
    with scenarios {
  with_three_notices(() => {
    scenarios.remove_file("ship/head")
    spoil_last_commit()
    expect_untouched("rebuild --from backup", report.not_recovered(:unclear_end(153)))

    scenarios.write_file("ship/journal", journal_bytes()[..153])
    expect crew("rebuild --from backup") == "indexed 2 messages\n"
  })
}

fn expect_journal_reported(kept_size: Size) {
  for command in ["inbox ann", "send deck new", "rebuild"] {
    expect_untouched(command, damaged_journal)
  }

  expect_untouched("rebuild --from backup", report.not_recovered(:unclear_end(kept_size)))
}

test "with an older head and a dropped or added byte, no command hides or erases a notice"
    with scenarios {
  with_three_notices(() => {
    copy_files("backup", "ship", ["head"])

    // The added byte comes after the second notice's frame, which stays whole.
    (replacement, kept_size): (Str, Size) = each(("to", 106), ("twoo", 153))
    replace_in_journal("two", replacement)
    expect_journal_reported(kept_size)
  })
}

test "with an older head and two bad bytes, no command hides or erases the last commit"
    with scenarios {
  with_three_notices(() => {
    copy_files("backup", "ship", ["head"])
    spoil_last_commit()
    expect_journal_reported(kept_size: 153)
  })
}

test "an older head is only brought up to date once nothing follows the last mark" with scenarios {
  with_three_notices(() => {
    copy_files("backup", "ship", ["head"])
    scenarios.write_file("ship/journal", journal_bytes()[..180])
    expect_untouched("inbox ann", older_head)
    for command in ["rebuild", "rebuild --from backup"] {
      expect_untouched(
        command,
        "the head is lost or old, and the journal is damaged or unfinished after 153 bytes: to accept the loss of the rest, cut it there and run this command again",
      )
    }

    scenarios.write_file("ship/journal", journal_bytes()[..153])
    expect crew(each("rebuild", "rebuild --from backup")) == "indexed 2 messages\n"
  })
}

test "with an older head, a plain rebuild refuses even one byte after the last mark"
    with scenarios {
  with_three_notices(() => {
    sound = journal_bytes()
    copy_files("backup", "ship", ["head"])
    scenarios.write_file("ship/journal", concat([sound, each("X", "\u{0}")]))
    expect_untouched("rebuild", report.not_recovered(:unclear_end(sound.size)))

    scenarios.write_file("ship/journal", sound)
    expect crew("rebuild") == "indexed 3 messages\n"
  })
}
