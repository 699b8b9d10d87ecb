// Giving a person another name.
import server/scenarios { run_command }
import /src/main { copy_files, crew, expect_failure, expect_receipts, with_ship }
import /src/syntax

test "a renamed person goes by the new name, even in the rest of a batch" with scenarios {
  with_ship(() => {
    _ = crew("batch", input: "join deck anne bo\njoin all anne bo cy di\nleave all di\n")
    expect crew("rename anne ann") == "ann: renamed from anne\n"
    expect_failure("groups anne", 1, "nobody is called anne")
    expect_failure(
      "batch",
      1,
      "line 2: someone else is called di",
      input: "rename cy cyd\nrename bo di\n",
    )
    expect_failure("rename cy c,y", 2, syntax.name_rule)

    expect_receipts([
      ("rename cy Cy", "Cy: renamed from cy"),
      ("rename ann ann", "ann: renamed from ann"),
      ("rename bo deck", "deck: renamed from bo"),
      ("rename di dee", "dee: renamed from di"),
      ("join deck dee", "deck: 3 members, by log"),
      ("alert deck,all Drill at ten", "sent 1, 4 waiting"),
      ("confirm ann 1", "ann: confirmed 1"),
    ])

    expect crew("who 1")
      == "Cy waiting\nann confirmed\ndeck waiting\ndee waiting\n1: 1 confirmed, 3 waiting, 0 excused\n"
  })
}

// Anne has had pointers, and a stay in a large group, in two full runs and the open one.
fn with_anne(scene: fn()) {
  with_ship(() => {
    _ = crew("batch", input: "join anne anne\njoin all anne bo cy\nsend anne For anne\nalert all b")
    _ = crew("batch", input: "send all c\nleave all anne\nsend all d\nalert anne e")
    _ = crew("batch", input: "mark anne 1\nconfirm anne 2")
    scene()
  })
}

test "a renamed person keeps everything, and whoever takes the old name gets none of it"
    with scenarios {
  with_anne(() => {
    inbox = crew("inbox anne --after 0")
    copy_files("ship", "backup", ["head", "journal"])
    for command in ["rename anne ann", "rename ann zoe", "join bar anne ann"] { _ = crew(command) }
    if each(false, true) {
      _ = crew(each("send all f", "rebuild", "rebuild --from backup"))
    }

    expect crew("inbox zoe --after 0") == inbox and crew("unread zoe") == "3\n"
    expect crew("groups zoe") == "anne: 1 member, by inboxes\n"
    expect crew("alerts zoe") == "5 (1 waiting) anne e\n"
    expect crew("who 1") == "zoe read\n1: 1 read, 0 unread\n"
    expect crew("who 2").starts_with("bo waiting\ncy waiting\nzoe confirmed\n2: ")
    expect crew("who 3").starts_with("bo unread\ncy unread\nzoe unread\n3: ")

    for newcomer in ["anne", "ann"] {
      expect crew("inbox {newcomer}") == "position 0, 0 unread, end\n"
      expect crew("groups {newcomer}") == "bar: 2 members, by inboxes\n"
      expect crew("alerts {newcomer}") == ""
      expect_failure("confirm {newcomer} 5", 1, "alert 5 didn't go to {newcomer}")
    }

    _ = crew("leave bar anne ann")
    expect crew("who 5").starts_with("zoe waiting\n5: ")
    expect crew("mark zoe 2") == "zoe: read through 2\n"
    expect crew("leave anne zoe") == "anne: 0 members, by inboxes\n"
    expect crew("who 5").starts_with("zoe excused\n5: ")
  })
}

test "no command knows a name that was given up" with scenarios {
  with_anne(() => {
    _ = crew("rename anne ann")
    for command in [
      "inbox anne", "unread anne", "groups anne", "alerts anne", "mark anne 1", "confirm anne 2",
      "leave all anne", "rename anne zoe", "rename anne anne", "rename anne bo",
    ] {
      expect_failure(command, 1, "nobody is called anne")
    }

    expect_failure(
      "batch",
      1,
      "line 2: nobody is called anne",
      input: "mark ann 1\nleave all anne\n",
    )
  })
}

test "a rename that's refused writes nothing" with scenarios {
  with_anne(() => {
    earlier = scenarios.read_file_bytes("ship/journal")
    for (command, exit_code, message) in [
      ("rename anne bo", 1, "someone else is called bo"),
      ("rename all crew", 1, "nobody is called all"),
      ("rename a,b bo", 2, syntax.name_rule),
      ("rename zed a,b", 2, syntax.name_rule),
    ] {
      expect_failure(command, exit_code, message)
      expect_failure("batch", exit_code, "line 2: {message}", input: "rename cy Cy\n{command}")
    }

    for command in ["rename anne ''", "rename anne 'a b'"] {
      expect_failure(command, 2, syntax.name_rule)
    }

    for command in ["rename anne", "rename anne a b"] {
      expect run_command("ship {command}").exit_code == 2
      expect run_command("ship batch", input: command).exit_code == 2
    }

    expect scenarios.read_file_bytes("ship/journal") == earlier
  })
}
