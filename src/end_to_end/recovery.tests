// Mending a store, and the refusals that keep either kind of rebuild from losing a notice.
import server/scenarios { CommandResult, check_all_or_nothing, check_concurrent, run_command }
import /src/main {
  copy_files, crew, damaged_journal, expect_failure, journal_bytes, older_head, spoil, with_machine,
  with_ship,
}
import /src/marks
import /src/report

const first_day = "join deck ann bo\njoin all ann bo cy\nsend deck,all Drill at ten\nleave all ann\nsend all Welcome to Lisbon\nsend deck Fresh linen\nmark ann 1\n"

test "a spoilt journal is mended by a store that had the same changes" with scenarios {
  with_machine(() => {
    _ = crew("init --threshold 2")
    receipts = crew("batch", input: "\u{feff}{first_day}")
    scenarios.write_file("ship/journal", "spoilt\n")
    for folder in ["backup", "ship/head", "."] {
      expect_failure("rebuild --from {folder}", 1, "there's no store in {folder}")
    }

    expect run_command("backup init --threshold 2") == CommandResult {}
    expect_failure(
      "rebuild --from backup",
      3,
      "the journal is damaged beyond the backup's part, or the backup doesn't go with it: give rebuild --from a later backup of this store, or to accept the loss of what came after a backup, restore its head and journal and run rebuild",
    )
    expect scenarios.read_file("ship/journal") == "spoilt\n"

    expect run_command("backup batch", input: first_day) == CommandResult { stdout: receipts }
    expect crew("rebuild --from backup") == "indexed 3 messages\n"
    expect crew("inbox ann --after 0")
      == "1 deck,all Drill at ten\n3 deck Fresh linen\nposition 3, 1 unread, end\n"
  })
}

// The backup has the damaged notice, but not the one after it.
fn with_damaged_notice(scene: fn()) {
  with_ship(() => {
    _ = crew("batch", input: "join deck ann\nsend deck one")
    copy_files("ship", "backup", ["head", "journal"])
    _ = crew("send deck two")
    spoil("ship/journal", "one")
    scene()
  })
}

test "a damaged backup is refused" with scenarios {
  name = each("head", "journal")
  with_damaged_notice(() => {
    if each(true, false) {
      scenarios.remove_file("backup/{name}")
    } else {
      spoil("backup/{name}", "\u{0}")
    }

    expect_failure(
      "rebuild --from backup",
      3,
      "backup/{name} is damaged: give rebuild --from another backup",
    )
    expect_failure("rebuild", 3, damaged_journal)
  })
}

test "a damaged head is reported with its remedy, which keeps the later notices" with scenarios {
  with_damaged_notice(() => {
    scenarios.write_file("ship/head", "spoilt\n")
    expect_failure(
      "rebuild",
      3,
      "ship/head is damaged: rebuild --from BACKUP mends it from a backup",
    )
    expect crew("rebuild --from backup") == "indexed 2 messages\n"
    expect crew("inbox ann") == "1 deck one\n2 deck two\nposition 2, 2 unread, end\n"
    expect run_command("shop rebuild --from backup")
      == CommandResult { exit_code: 1, stderr: "crew: there's no store in shop\n" }
  })
}

const mend = "ship rebuild --from backup"

test "whatever fails, a damaged notice is mended completely or not at all" with scenarios {
  with_damaged_notice(() => check_all_or_nothing(mend, reads: [
    "ship inbox ann",
    "ship inbox ann --after 1",
  ]))
}

test "other commands can run while a damaged notice is mended" with scenarios {
  other = each(mend, "ship rebuild", "ship send deck three", "ship inbox ann")
  (first, second) = each((mend, other), (other, mend))
  with_damaged_notice(() => check_concurrent(first, second, reads: ["ship inbox ann"]))
}

// The journal's size after each notice that `with_three_notices` sends, including its mark.
const size_after_one = 106
const size_after_two = 153
const size_after_three = 202

// The backup has the first of three notices, and there's no index yet.
fn with_three_notices(scene: fn()) {
  with_machine(() => {
    for command in ["init", "join deck ann", "send deck one"] { _ = crew(command) }
    copy_files("ship", "backup", ["head", "journal"])
    expect journal_bytes().size == size_after_one
    _ = crew("send deck two")
    expect journal_bytes().size == size_after_two
    _ = crew("send deck three")
    expect journal_bytes().size == size_after_three
    scene()
  })
}

fn replace_in_journal(text: Str, replacement: Str) {
  scenarios.write_file("ship/journal", journal_bytes().replace(text, replacement))
}

// One byte is in the size of the last notice's frame, and the other is in its mark.
fn spoil_last_commit() {
  var contents = journal_bytes()
  for at in [size_after_two + 1, size_after_three - 2] { contents[at] = 'X' }
  scenarios.write_file("ship/journal", contents)
}

fn expect_untouched(arguments: Str, message: Str) {
  names = ["head", "journal", "checkpoint"]
  earlier = names.map(name => scenarios.read_file_bytes("ship/{name}"))
  expect_failure(arguments, 3, message)
  expect names.map(name => scenarios.read_file_bytes("ship/{name}")) == earlier
}

test "with a lost head and an added byte, recovery keeps the later notices" with scenarios {
  with_three_notices(() => {
    scenarios.remove_file("ship/head")
    replace_in_journal("one", "once")
    expect_untouched("rebuild --from backup", report.not_recovered(:unclear_end(size_after_one)))
  })
}

test "with a lost head and two bad bytes, the last commit stays until the user cuts it off"
    with scenarios {
  with_three_notices(() => {
    scenarios.remove_file("ship/head")
    spoil_last_commit()
    expect_untouched("rebuild --from backup", report.not_recovered(:unclear_end(size_after_two)))

    scenarios.write_file("ship/journal", journal_bytes()[..size_after_two])
    expect crew("rebuild --from backup") == "indexed 2 messages\n"
  })
}

fn expect_journal_reported(kept_size: Size) {
  for command in ["inbox ann", "send deck new", "rebuild"] {
    expect_untouched(command, damaged_journal)
  }

  expect_untouched("rebuild --from backup", report.not_recovered(:unclear_end(kept_size)))
}

test "with an older head and a dropped or added byte, no command hides or erases a notice"
    with scenarios {
  with_three_notices(() => {
    copy_files("backup", "ship", ["head"])

    // The added byte comes after the second notice's frame, which stays whole.
    (replacement, kept_size): (Str, Size) = each(("to", size_after_one), ("twoo", size_after_two))
    replace_in_journal("two", replacement)
    expect_journal_reported(kept_size)
  })
}

test "with an older head and two bad bytes, no command hides or erases the last commit"
    with scenarios {
  with_three_notices(() => {
    copy_files("backup", "ship", ["head"])
    spoil_last_commit()
    expect_journal_reported(kept_size: size_after_two)
  })
}

test "an older head is only brought up to date once nothing follows the last mark" with scenarios {
  with_three_notices(() => {
    copy_files("backup", "ship", ["head"])
    inside_last_notice = size_after_three - marks.slot_size - 5
    scenarios.write_file("ship/journal", journal_bytes()[..inside_last_notice])
    expect_untouched("inbox ann", older_head)
    for command in ["rebuild", "rebuild --from backup"] {
      expect_untouched(
        command,
        "the head is lost or old, and the journal is damaged or unfinished after {size_after_two} bytes: to accept the loss of the rest, cut it there and run this command again",
      )
    }

    scenarios.write_file("ship/journal", journal_bytes()[..size_after_two])
    expect crew(each("rebuild", "rebuild --from backup")) == "indexed 2 messages\n"
  })
}

test "with an older head, a plain rebuild refuses even one byte after the last mark"
    with scenarios {
  with_three_notices(() => {
    sound = journal_bytes()
    copy_files("backup", "ship", ["head"])
    scenarios.write_file("ship/journal", concat([sound, each("X", "\u{0}")]))
    expect_untouched("rebuild", report.not_recovered(:unclear_end(sound.size)))

    scenarios.write_file("ship/journal", sound)
    expect crew("rebuild") == "indexed 3 messages\n"
  })
}
