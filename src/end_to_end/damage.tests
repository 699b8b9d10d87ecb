// What the commands say of a file that's damaged, out of date or another copy's.
import server/scenarios { run_command }
import /src/main {
  copy_files, crew, damaged_journal, expect_failure, older_head, spoil, with_busy_ship,
  with_machine, with_ship,
}

test "damage is reported with its remedy" with scenarios {
  with_busy_ship(() => {
    inbox = crew("inbox ann")
    scenarios.remove_file("ship/run-000000")
    expect_failure("inbox ann", 3, "ship/run-000000 is damaged: the rebuild command makes it again")
    expect crew("rebuild") == "indexed 3 messages\n"
    expect crew("inbox ann") == inbox

    scenarios.write_file("ship/journal", "")
    expect_failure("send all a", 3, damaged_journal)
  })
}

test "after an older backup is restored, the report says that a rebuild accepts the loss"
    with scenarios {
  with_ship(() => {
    _ = crew("batch", input: "join deck ann\nsend deck one")
    copy_files("ship", "backup", ["head", "journal"])
    _ = crew("send deck two")

    // That's only the remedy if the journal is sound.
    copy_files("backup", "ship", ["head", "journal"])
    spoil("ship/journal", "one")
    expect_failure("inbox ann", 3, damaged_journal)

    copy_files("backup", "ship", ["journal"])
    for command in ["inbox ann", "send deck three"] {
      expect_failure(
        command,
        3,
        "ship/checkpoint is ahead of the head and the journal: the rebuild command accepts the loss of later changes",
      )
    }

    expect crew("rebuild") == "indexed 1 message\n"
    expect crew("inbox ann") == "1 deck one\nposition 1, 1 unread, end\n"
  })
}

// The stores ship and copy start alike, and then get the same two texts for opposite groups.
fn with_parted_copies(scene: fn()) {
  with_ship(() => {
    _ = crew("batch", input: "join deck ann\njoin bars bob")
    copy_files("ship", "copy", ["journal", "head"])
    _ = crew("batch", input: "send deck one\nsend bars two")
    expect run_command("copy batch", input: "send bars one\nsend deck two").exit_code == 0
    scene()
  })
}

test "an index that was made from another copy's journal is reported" with scenarios {
  with_parted_copies(() => {
    copy_files("copy", "ship", ["journal", "head"])
    for command in ["inbox ann", "unread ann", "send deck three"] {
      expect_failure(command, 3, "ship/checkpoint is damaged: the rebuild command makes it again")
    }

    expect crew("rebuild") == "indexed 2 messages\n"
    expect crew("inbox ann") == "2 deck two\nposition 2, 1 unread, end\n"
  })
}

test "a run from another copy is reported, though it has the right number" with scenarios {
  with_parted_copies(() => {
    copy_files("copy", "ship", ["run-000000"])
    for command in ["inbox ann", "unread ann"] {
      expect_failure(command, 3, "ship/run-000000 is damaged: the rebuild command makes it again")
    }

    expect crew("rebuild") == "indexed 2 messages\n"
    expect crew("inbox ann") == "1 deck one\nposition 1, 1 unread, end\n"
  })
}

test "another copy's journal doesn't lend its messages to this store's index" with scenarios {
  with_parted_copies(() => {
    copy_files("copy", "ship", ["journal"])
    for command in ["inbox ann", "rebuild"] { expect_failure(command, 3, damaged_journal) }
  })
}

test "a change isn't made on another copy's journal" with scenarios {
  with_parted_copies(() => {
    copy_files("ship", "backup", ["journal"])
    copy_files("copy", "ship", ["journal"])
    expect_failure("send deck three", 3, damaged_journal)

    copy_files("backup", "ship", ["journal"])
    expect crew("inbox ann") == "1 deck one\nposition 1, 1 unread, end\n"
  })
}

test "a head from a backup or from a new store loses none of the journal's messages"
    with scenarios {
  with_ship(() => {
    expect run_command("other init --threshold 2 --run-size 2").exit_code == 0
    _ = crew("join deck ann")
    if each(true, false) { copy_files("ship", "other", ["head"]) }
    _ = crew("send deck one")

    copy_files("other", "ship", ["head"])
    for command in ["inbox ann", "unread ann", "groups", "join deck bo"] {
      expect_failure(command, 3, older_head)
    }

    expect crew("rebuild") == "indexed 1 message\n"
    expect crew("send deck two") == "sent 2\n"
    expect crew("inbox ann") == "1 deck one\n2 deck two\nposition 2, 2 unread, end\n"
  })
}

fn fail_to_send(folder: Str) {
  limit = scenarios.main_host().edit_disk(disk => replace(edit disk.max_file_size, 512))
  expect run_command("{folder} send deck {"x".repeat(5000)}").exit_code == 3
  scenarios.main_host().edit_disk(disk => { disk.max_file_size = limit })
}

test "an older head loses no messages after a failed send" with scenarios {
  with_machine(() => {
    for command in ["init", "join deck ann", "send deck one"] { _ = crew(command) }
    copy_files("ship", "backup", ["head"])
    for command in ["send deck two", "send deck three"] { _ = crew(command) }
    fail_to_send("ship")

    copy_files("backup", "ship", ["head"])
    for command in ["inbox ann", "send deck four"] { expect_failure(command, 3, older_head) }
    expect crew("rebuild") == "indexed 3 messages\n"
    expect crew("inbox ann") == "1 deck one\n2 deck two\n3 deck three\nposition 3, 3 unread, end\n"
  })
}

test "a change isn't made on another copy's journal after a failed send there" with scenarios {
  with_machine(() => {
    for command in ["init --run-size 1", "join deck ann", "send deck one"] { _ = crew(command) }
    copy_files("ship", "copy", ["head", "journal", "checkpoint", "run-000000"])
    _ = crew("send deck two")
    expect run_command("copy send deck TWO").exit_code == 0
    fail_to_send("copy")

    copy_files("ship", "backup", ["journal"])
    copy_files("copy", "ship", ["journal"])
    expect_failure("send deck three", 3, damaged_journal)
    expect scenarios.read_file_bytes("ship/journal") == scenarios.read_file_bytes("copy/journal")

    copy_files("backup", "ship", ["journal"])
    expect crew("inbox ann") == "1 deck one\n2 deck two\nposition 2, 2 unread, end\n"
  })
}
