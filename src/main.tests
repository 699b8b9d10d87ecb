// These tests run the real main on a simulated machine.
import server/scenarios { CommandResult, check_all_or_nothing, check_concurrent, run_command }

// Runs a command on the store, expects it to succeed, and returns what it printed.
fn crew(arguments: Str, input: Str = "") -> Text {
  outcome = run_command("ship {arguments}", input: input)
  expect outcome.exit_code == 0 and outcome.stderr == ""
  outcome.stdout
}

fn expect_failure(arguments: Str, exit_code: Int, message: Str, input: Str = "") {
  expect run_command("ship {arguments}", input: input)
    == CommandResult { exit_code, stderr: "crew: {message}\n" }
}

const damaged_journal = "ship/journal is damaged: rebuild --from BACKUP mends it from a backup"
const older_head = "ship/head is older than the journal: the rebuild command brings it up to date"

// A store in which a group of three is large, and a run is full at two messages.
fn with_ship(scene: fn()) {
  scenarios.run(main, autostart: false, () => {
    _ = crew("init --threshold 2 --run-size 2")
    scene()
  })
}

test "a group's size decides its method" with scenarios {
  with_ship(() => {
    expect crew("join deck ann bo") == "deck: 2 members, by inboxes\n"
    expect crew("join deck cy ann") == "deck: 3 members, by log\n"
    expect crew("leave deck bo") == "deck: 2 members, by inboxes\n"
    expect crew("join bar bo") == "bar: 1 member, by inboxes\n"
    expect crew("threshold 1") == "threshold 1\n"
    expect crew("groups") == "bar: 1 member, by inboxes\ndeck: 2 members, by log\n"
    expect crew("groups bo") == "bar: 1 member, by inboxes\n"
  })
}

test "by default a group of 32 is small, and a page has 20 messages" with scenarios {
  scenarios.run(main, autostart: false, () => {
    _ = crew("init")
    people = List.filled_by(32, number => "p{number}").join(" ")
    expect crew("join deck {people}") == "deck: 32 members, by inboxes\n"
    expect crew("join deck ann") == "deck: 33 members, by log\n"

    _ = crew("batch", input: "send deck a\n".repeat(21))
    expect crew("inbox ann").ends_with("\n20 deck a\nposition 20, 21 unread, more\n")
  })
}

test "counts have no thousands commas" with scenarios {
  scenarios.run(main, autostart: false, () => {
    _ = crew("init")
    expect crew("rebuild") == "indexed 0 messages\n"
    people = List.filled_by(1800, number => "p{number}").join(" ")
    expect crew("batch", input: "join all {people}") == "all: 1800 members, by log\n"

    _ = crew("batch", input: "send all a\n".repeat(1000))
    expect crew("rebuild") == "indexed 1000 messages\n"
  })
}

test "a change that's refused uses no number" with scenarios {
  with_ship(() => {
    _ = crew("join deck ann")
    expect crew("send deck one") == "sent 1\n"
    expect_failure("send deck,dekc two", 1, "there's no group called dekc")
    expect_failure("send deck ''", 2, "a message can't be blank")
    expect_failure("join deck a,b", 2, syntax.name_rule)
    expect_failure("groups zed", 1, "nobody is called zed")
    expect crew("send deck '-20 in the freezer'") == "sent 2\n"
  })
}

test "a store has to be made first, and only once" with scenarios {
  scenarios.run(main, autostart: false, () => {
    expect_failure("join deck ann", 1, "there's no store in ship")
    expect_failure("groups", 1, "there's no store in ship")
    expect crew("init") == ""
    expect_failure("init", 1, "ship isn't empty")
  })
}

test "an inbox has what was sent while its owner belonged, by either method" with scenarios {
  with_ship(() => {
    for command in [
      "join deck bo",
      "send deck before",
      "join deck ann",
      "send deck small",
      "join deck cy",
      "join bar ann",
      "send deck,bar 'both\nways'",
      "leave deck ann",
      "send deck away",
      "join deck ann",
      "send deck back",
    ] {
      _ = crew(command)
    }

    expect crew("inbox ann")
      == "2 deck small\n3 deck,bar both\\nways\n5 deck back\nposition 5, 3 unread, end\n"
  })
}

test "a page resumes from a position, and only marking changes the unread count" with scenarios {
  with_ship(() => {
    _ = crew("join deck ann")
    for text in ["a", "b", "c"] { _ = crew("send deck {text}") }
    expect crew("inbox ann --limit 2") == "1 deck a\n2 deck b\nposition 2, 3 unread, more\n"
    expect crew("inbox ann --after 2") == "3 deck c\nposition 3, 3 unread, end\n"

    expect crew("mark ann 2") == "ann: read through 2\n"
    expect crew("mark ann 1") == "ann: read through 2\n"
    expect crew("unread ann") == "1\n"
    expect crew("inbox ann") == "3 deck c\nposition 3, 1 unread, end\n"
    expect crew("inbox ann --after 0 --limit 1") == "1 deck a\nposition 1, 1 unread, more\n"
    expect crew("inbox ann --after 3") == "position 3, 1 unread, end\n"

    expect_failure("mark ann 4", 1, "message 4 hasn't been sent yet")
    expect_failure("inbox ann --after 4", 1, "message 4 hasn't been sent yet")
    expect_failure("inbox zed", 1, "nobody is called zed")
    expect_failure("mark zed 1", 1, "nobody is called zed")
    expect run_command("ship inbox ann --limit 0").exit_code == 2
  })
}

test "who names a message's recipients, whoever has come or gone since" with scenarios {
  with_ship(() => {
    _ = crew("batch", input: "join deck bo ann\njoin all cy bo Di\nsend deck,all a\nsend deck b")
    _ = crew("batch", input: "leave deck ann bo\njoin all ed\nsend deck c\nmark bo 1\nmark ed 3")
    expect crew("who 1") == "Di unread\nann unread\nbo read\ncy unread\n1: 1 read, 3 unread\n"
    expect crew("who 2") == "ann unread\nbo unread\n2: 0 read, 2 unread\n"
    expect crew("who 3") == "3: 0 read, 0 unread\n"

    for number in [0, 4] {
      expect_failure("who {number}", 1, "there's no message {number}")
    }

    expect_failure("who 99999999999999999999", 1, "no message has so large a number")
    for word in ["-1", "1.5", "one", "''", ""] {
      expect run_command("ship who {word}").exit_code == 2
    }
  })
}

test "an alert is sent like any message, and waits on each recipient" with scenarios {
  with_ship(() => {
    _ = crew("batch", input: "join deck bo ann\njoin all cy bo Di\nsend deck a")
    expect crew("alert deck,all 'Drill\nat ten'") == "sent 2, 4 waiting\n"
    expect_failure("alert deck,dekc b", 1, "there's no group called dekc")
    expect_failure("alert deck ' '", 2, "a message can't be blank")
    expect crew("batch", input: "join bar ed\nleave bar ed\nalert bar Anyone there?")
      .ends_with("\nsent 3, 0 waiting\n")

    expect crew("inbox bo") == "1 deck a\n2! deck,all Drill\\nat ten\nposition 2, 2 unread, end\n"
    _ = crew("mark bo 3")
    expect crew("who 2")
      == "Di waiting\nann waiting\nbo waiting\ncy waiting\n2: 0 confirmed, 4 waiting, 0 excused\n"
    expect crew("who 3") == "3: 0 confirmed, 0 waiting, 0 excused\n"
  })
}

test "confirming and closing can be repeated, and change no inbox" with scenarios {
  with_ship(() => {
    _ = crew("batch", input: "join all ann bo cy\nalert all a\nalert all b")
    inbox = crew("inbox ann")
    for _ in 0..2 { expect crew("confirm ann 1") == "ann: confirmed 1\n" }
    for _ in 0..2 {
      expect crew("close 1") == "1: 1 confirmed, 0 waiting, 2 excused\n"
    }

    expect crew("confirm cy 1") == "cy: confirmed 1\n"

    expect crew("who 1")
      == "ann confirmed\nbo excused\ncy confirmed\n1: 2 confirmed, 0 waiting, 1 excused\n"
    expect crew("who 2").ends_with("\n2: 0 confirmed, 3 waiting, 0 excused\n")
    expect crew("inbox ann") == inbox
  })
}

test "only an alert can be confirmed or closed, and only a recipient confirms" with scenarios {
  with_ship(() => {
    _ = crew("batch", input: "join deck ann\nalert deck a\njoin deck bo\nsend deck b\nalert deck c")
    for (command, exit_code, message) in [
      ("confirm zed 1", 1, "nobody is called zed"),
      ("confirm bo 1", 1, "alert 1 didn't go to bo"),
      ("confirm ann 2", 1, "2 isn't an alert"),
      ("confirm ann 4", 1, "4 isn't an alert"),
      ("close 0", 1, "0 isn't an alert"),
      ("close 2", 1, "2 isn't an alert"),
      ("close 99999999999999999999", 1, syntax.Mistake.huge_number.message),
      ("confirm ann 1.0", 2, syntax.Mistake.bad_number.message),
      ("close one", 2, syntax.Mistake.bad_number.message),
    ] {
      expect_failure(command, exit_code, message)
      expect_failure("batch", exit_code, "line 2: {message}", input: "confirm ann 1\n{command}")
    }

    for command in ["confirm ann -1", "close -1", "confirm ann", "close 1 3"] {
      expect run_command("ship {command}").exit_code == 2
      expect run_command("ship batch", input: command).exit_code == 2
    }

    expect crew("who 1") == "ann waiting\n1: 0 confirmed, 1 waiting, 0 excused\n"
  })
}

test "signing off excuses a person, even partway through a batch and if they come back"
    with scenarios {
  with_ship(() => {
    _ = crew("batch", input: "join deck ann bo cy\nalert deck a\nconfirm cy 1")
    _ = crew("batch", input: "join bar ann\nleave deck ann bo cy\njoin bar bo cy\nalert bar b")
    expect crew("who 1")
      == "ann waiting\nbo excused\ncy confirmed\n1: 1 confirmed, 1 waiting, 1 excused\n"
    expect crew("who 2").ends_with("\n2: 0 confirmed, 3 waiting, 0 excused\n")

    _ = crew("leave bar ann")
    expect crew("confirm bo 1") == "bo: confirmed 1\n"
    expect crew("who 1")
      == "ann excused\nbo confirmed\ncy confirmed\n1: 2 confirmed, 0 waiting, 1 excused\n"
    expect crew("confirm ann 2") == "ann: confirmed 2\n"
  })
}

test "alerts lists those that wait on anyone, or on one person" with scenarios {
  with_ship(() => {
    expect crew("alerts") == ""
    _ = crew("batch", input: "join all ann bo cy\nalert all a\\b\tc\nalert all d\nalert all e")
    _ = crew("batch", input: "confirm ann 1\nclose 2\nleave all cy")
    expect crew("alerts") == "1 (1 waiting) all a\\\\b\\tc\n3 (2 waiting) all e\n"
    expect crew("alerts ann") == "3 (2 waiting) all e\n"
    expect crew("alerts cy") == ""
    expect_failure("alerts zed", 1, "nobody is called zed")

    _ = crew("batch", input: "confirm ann 3\nleave all bo")
    expect crew("alerts") == ""
  })
}

// Each line of a batch, with its receipt.
const drill_day: List<(Text, Text)> = [
  ("join deck ann bo", "deck: 2 members, by inboxes"),
  ("join all ann bo cy Di", "all: 4 members, by log"),
  ("alert deck,all Drill at ten", "sent 1, 4 waiting"),
  ("send all Welcome to Lisbon", "sent 2"),
  ("alert deck Check the davits", "sent 3, 2 waiting"),
  ("alert all Gale warning", "sent 4, 4 waiting"),
  ("confirm ann 1", "ann: confirmed 1"),
  ("confirm ann 1", "ann: confirmed 1"),
  ("mark bo 4", "bo: read through 4"),
  ("leave deck bo", "deck: 1 member, by inboxes"),
  ("leave all cy", "all: 3 members, by log"),
  ("join all cy ed", "all: 5 members, by log"),
  ("confirm Di 4", "Di: confirmed 4"),
  ("close 4", "4: 1 confirmed, 0 waiting, 3 excused"),
  ("confirm cy 4", "cy: confirmed 4"),
  ("close 4", "4: 2 confirmed, 0 waiting, 2 excused"),
]

test "a day of drills is on record, and both kinds of rebuild keep it" with scenarios {
  scenarios.run(main, autostart: false, () => {
    _ = crew(each("init --threshold 2", "init --threshold 2 --run-size 2"))
    receipts = crew("batch", input: drill_day.map(line => line.0).join("\n"))
    expect receipts == drill_day.map(line => "{line.1}\n").join("")

    copy_files("ship", "backup", ["head", "journal"])
    if each(false, true) {
      spoil("ship/journal", "Drill")
      _ = crew("rebuild --from backup")
    } else if each(false, true) {
      _ = crew("rebuild")
    }

    expect crew("who 1")
      == "Di waiting\nann confirmed\nbo waiting\ncy excused\n1: 1 confirmed, 2 waiting, 1 excused\n"
    expect crew("who 2") == "Di unread\nann unread\nbo read\ncy unread\n2: 1 read, 3 unread\n"
    expect crew("alerts bo")
      == "1 (2 waiting) deck,all Drill at ten\n3 (2 waiting) deck Check the davits\n"
    expect crew("inbox ann")
      == "1! deck,all Drill at ten\n2 all Welcome to Lisbon\n3! deck Check the davits\n4! all Gale warning\nposition 4, 4 unread, end\n"
    expect_failure("confirm ed 1", 1, "alert 1 didn't go to ed")
  })
}

test "a renamed person goes by the new name, even in the rest of a batch" with scenarios {
  with_ship(() => {
    _ = crew("batch", input: "join deck anne bo\njoin all anne bo cy di\nleave all di\n")
    expect crew("rename anne ann") == "ann: renamed from anne\n"
    expect_failure("groups anne", 1, "nobody is called anne")
    expect_failure(
      "batch",
      1,
      "line 2: someone else is called di",
      input: "rename cy cyd\nrename bo di\n",
    )
    expect_failure("rename cy c,y", 2, syntax.name_rule)

    lines = [
      ("rename cy Cy", "Cy: renamed from cy"),
      ("rename ann ann", "ann: renamed from ann"),
      ("rename bo deck", "deck: renamed from bo"),
      ("rename di dee", "dee: renamed from di"),
      ("join deck dee", "deck: 3 members, by log"),
      ("alert deck,all Drill at ten", "sent 1, 4 waiting"),
      ("confirm ann 1", "ann: confirmed 1"),
    ]

    receipts = crew("batch", input: lines.map(line => line.0).join("\n"))
    expect receipts == lines.map(line => "{line.1}\n").join("")
    expect crew("who 1")
      == "Cy waiting\nann confirmed\ndeck waiting\ndee waiting\n1: 1 confirmed, 3 waiting, 0 excused\n"
  })
}

// Anne has had pointers, and a stay in a large group, in two full runs and the open one.
fn with_anne(scene: fn()) {
  with_ship(() => {
    _ = crew("batch", input: "join anne anne\njoin all anne bo cy\nsend anne For anne\nalert all b")
    _ = crew("batch", input: "send all c\nleave all anne\nsend all d\nalert anne e")
    _ = crew("batch", input: "mark anne 1\nconfirm anne 2")
    scene()
  })
}

test "a renamed person keeps everything, and whoever takes the old name gets none of it"
    with scenarios {
  with_anne(() => {
    inbox = crew("inbox anne --after 0")
    copy_files("ship", "backup", ["head", "journal"])
    for command in ["rename anne ann", "rename ann zoe", "join bar anne ann"] { _ = crew(command) }
    if each(false, true) {
      _ = crew(each("send all f", "rebuild", "rebuild --from backup"))
    }

    expect crew("inbox zoe --after 0") == inbox and crew("unread zoe") == "3\n"
    expect crew("groups zoe") == "anne: 1 member, by inboxes\n"
    expect crew("alerts zoe") == "5 (1 waiting) anne e\n"
    expect crew("who 1") == "zoe read\n1: 1 read, 0 unread\n"
    expect crew("who 2").starts_with("bo waiting\ncy waiting\nzoe confirmed\n2: ")
    expect crew("who 3").starts_with("bo unread\ncy unread\nzoe unread\n3: ")

    for newcomer in ["anne", "ann"] {
      expect crew("inbox {newcomer}") == "position 0, 0 unread, end\n"
      expect crew("groups {newcomer}") == "bar: 2 members, by inboxes\n"
      expect crew("alerts {newcomer}") == ""
      expect_failure("confirm {newcomer} 5", 1, "alert 5 didn't go to {newcomer}")
    }

    _ = crew("leave bar anne ann")
    expect crew("who 5").starts_with("zoe waiting\n5: ")
    expect crew("mark zoe 2") == "zoe: read through 2\n"
    expect crew("leave anne zoe") == "anne: 0 members, by inboxes\n"
    expect crew("who 5").starts_with("zoe excused\n5: ")
  })
}

test "no command knows a name that was given up" with scenarios {
  with_anne(() => {
    _ = crew("rename anne ann")
    for command in [
      "inbox anne", "unread anne", "groups anne", "alerts anne", "mark anne 1", "confirm anne 2",
      "leave all anne", "rename anne zoe", "rename anne anne", "rename anne bo",
    ] {
      expect_failure(command, 1, "nobody is called anne")
    }

    expect_failure(
      "batch",
      1,
      "line 2: nobody is called anne",
      input: "mark ann 1\nleave all anne\n",
    )
  })
}

test "a rename that's refused writes nothing" with scenarios {
  with_anne(() => {
    earlier = scenarios.read_file_bytes("ship/journal")
    for (command, exit_code, message) in [
      ("rename anne bo", 1, "someone else is called bo"),
      ("rename all crew", 1, "nobody is called all"),
      ("rename a,b bo", 2, syntax.name_rule),
      ("rename zed a,b", 2, syntax.name_rule),
    ] {
      expect_failure(command, exit_code, message)
      expect_failure("batch", exit_code, "line 2: {message}", input: "rename cy Cy\n{command}")
    }

    for command in ["rename anne ''", "rename anne 'a b'"] {
      expect_failure(command, 2, syntax.name_rule)
    }

    for command in ["rename anne", "rename anne a b"] {
      expect run_command("ship {command}").exit_code == 2
      expect run_command("ship batch", input: command).exit_code == 2
    }

    expect scenarios.read_file_bytes("ship/journal") == earlier
  })
}

test "a batch acknowledges each line, and one bad line undoes them all" with scenarios {
  with_ship(() => {
    expect crew("batch", input: "join deck ann\r\n\nsend deck Drill at ten\nmark ann 1")
      == "deck: 1 member, by inboxes\nsent 1\nann: read through 1\n"
    expect crew("batch") == ""

    expect_failure(
      "batch",
      1,
      "line 2: there's no group called bar",
      input: "send deck a\nsend bar b",
    )
    expect_failure(
      "batch",
      2,
      "line 3: a message can't be blank",
      input: "send deck a\n\nsend deck",
    )
    expect crew("inbox ann --after 0") == "1 deck Drill at ten\nposition 1, 0 unread, end\n"
  })
}

test "a batch refuses a CR that isn't directly before a newline" with scenarios {
  with_ship(() => {
    expect crew("batch", input: "join deck anne bo\r\n\r\nsend deck one\r\nrename anne ann")
      == "deck: 2 members, by inboxes\nsent 1\nann: renamed from anne\n"
    expect crew("send deck 'a\rb'") == "sent 2\n"

    for (input, line) in [
      ("send deck Fresh linen\ralert deck Muster now\r", 1),
      ("send deck two\r\njoin deck cy\rsend deck Drill at ten\r\n", 2),
      ("send deck two\r\r\n", 1),
      ("send deck two\n\r", 2),
    ] {
      expect_failure(
        "batch",
        2,
        "line {line}: a CR can only come directly before a newline",
        input: input,
      )
    }

    expect crew("inbox ann") == "1 deck one\n2 deck a\\u\{d}b\nposition 2, 2 unread, end\n"
  })
}

table Line  | text: Str {
  blank     | ""
  join      | "join deck cy"
  leave     | "leave deck ann"
  send      | "send deck Fresh linen"
  alert     | "alert deck Muster now"
  threshold | "threshold 5"
}

table Ending | text: Str {
  lf         | "\n"
  crlf       | "\r\n"
  cr         | "\r"
}

test "however its lines end, a batch acknowledges each of them or changes nothing" (
  lines: List<(Line, Ending)>,
  last: Line,
) with scenarios {
  with_ship(() => {
    _ = crew("join deck ann")
    earlier = journal_bytes()
    input = lines.map(((line, ending)) => line.text + ending.text).join("") + last.text
    outcome = run_command("ship batch", input: input)
    if input.count("\r") == input.count("\r\n") {
      changes = (lines.map(pair => pair.0) + [last]).count(line => line != :blank)
      expect outcome.exit_code == 0 and outcome.stdout.count("\n") == changes
    } else {
      expect outcome.exit_code == 2 and journal_bytes() == earlier
    }
  })
}

test "a batch ignores one byte-order mark, and only at its very start" with scenarios {
  with_ship(() => {
    expect crew("batch", input: "\u{feff}") == ""
    expect crew("batch", input: "\u{feff}join deck ann") == "deck: 1 member, by inboxes\n"

    mistake = syntax.Mistake.bad_line.message
    expect_failure("batch", 2, "line 1: {mistake}", input: "\u{feff}\u{feff}send deck a")
    expect_failure("batch", 2, "line 2: {mistake}", input: "\n\u{feff}send deck a")
  })
}

test "damage is reported with its remedy" with scenarios {
  with_busy_ship(() => {
    inbox = crew("inbox ann")
    scenarios.remove_file("ship/run-000000")
    expect_failure("inbox ann", 3, "ship/run-000000 is damaged: the rebuild command makes it again")
    expect crew("rebuild") == "indexed 3 messages\n"
    expect crew("inbox ann") == inbox

    scenarios.write_file("ship/journal", "")
    expect_failure("send all a", 3, damaged_journal)
  })
}

fn copy_files(from: Str, to: Str, names: [Str]) {
  for name in names {
    contents = scenarios.read_file_bytes("{from}/{name}") else panic("there's no {from}/{name}")
    scenarios.write_file("{to}/{name}", contents)
  }
}

test "after an older backup is restored, the report says that a rebuild accepts the loss"
    with scenarios {
  with_ship(() => {
    _ = crew("batch", input: "join deck ann\nsend deck one")
    copy_files("ship", "backup", ["head", "journal"])
    _ = crew("send deck two")

    // That's only the remedy if the journal is sound.
    copy_files("backup", "ship", ["head", "journal"])
    spoil("ship/journal", "one")
    expect_failure("inbox ann", 3, damaged_journal)

    copy_files("backup", "ship", ["journal"])
    for command in ["inbox ann", "send deck three"] {
      expect_failure(
        command,
        3,
        "ship/checkpoint is ahead of the head and the journal: the rebuild command accepts the loss of later changes",
      )
    }

    expect crew("rebuild") == "indexed 1 message\n"
    expect crew("inbox ann") == "1 deck one\nposition 1, 1 unread, end\n"
  })
}

// Changes a byte of this text in a file.
fn spoil(path: Str, text: Str) {
  var contents = scenarios.read_file_bytes(path) else panic("there's no {path}")
  at = contents.find_bytes(text) else panic("{path} doesn't have {text}")
  contents[at] ^= 1
  scenarios.write_file(path, contents)
}

// The stores ship and copy start alike, and then get the same two texts for opposite groups.
fn with_parted_copies(scene: fn()) {
  with_ship(() => {
    _ = crew("batch", input: "join deck ann\njoin bars bob")
    copy_files("ship", "copy", ["journal", "head"])
    _ = crew("batch", input: "send deck one\nsend bars two")
    expect run_command("copy batch", input: "send bars one\nsend deck two").exit_code == 0
    scene()
  })
}

test "an index that was made from another copy's journal is reported" with scenarios {
  with_parted_copies(() => {
    copy_files("copy", "ship", ["journal", "head"])
    for command in ["inbox ann", "unread ann", "send deck three"] {
      expect_failure(command, 3, "ship/checkpoint is damaged: the rebuild command makes it again")
    }

    expect crew("rebuild") == "indexed 2 messages\n"
    expect crew("inbox ann") == "2 deck two\nposition 2, 1 unread, end\n"
  })
}

test "a run from another copy is reported, though it has the right number" with scenarios {
  with_parted_copies(() => {
    copy_files("copy", "ship", ["run-000000"])
    for command in ["inbox ann", "unread ann"] {
      expect_failure(command, 3, "ship/run-000000 is damaged: the rebuild command makes it again")
    }

    expect crew("rebuild") == "indexed 2 messages\n"
    expect crew("inbox ann") == "1 deck one\nposition 1, 1 unread, end\n"
  })
}

test "another copy's journal doesn't lend its messages to this store's index" with scenarios {
  with_parted_copies(() => {
    copy_files("copy", "ship", ["journal"])
    for command in ["inbox ann", "rebuild"] { expect_failure(command, 3, damaged_journal) }
  })
}

test "a change isn't made on another copy's journal" with scenarios {
  with_parted_copies(() => {
    copy_files("ship", "backup", ["journal"])
    copy_files("copy", "ship", ["journal"])
    expect_failure("send deck three", 3, damaged_journal)

    copy_files("backup", "ship", ["journal"])
    expect crew("inbox ann") == "1 deck one\nposition 1, 1 unread, end\n"
  })
}

test "a head from a backup or from a new store loses none of the journal's messages"
    with scenarios {
  with_ship(() => {
    expect run_command("other init --threshold 2 --run-size 2").exit_code == 0
    _ = crew("join deck ann")
    if each(true, false) { copy_files("ship", "other", ["head"]) }
    _ = crew("send deck one")

    copy_files("other", "ship", ["head"])
    for command in ["inbox ann", "unread ann", "groups", "join deck bo"] {
      expect_failure(command, 3, older_head)
    }

    expect crew("rebuild") == "indexed 1 message\n"
    expect crew("send deck two") == "sent 2\n"
    expect crew("inbox ann") == "1 deck one\n2 deck two\nposition 2, 2 unread, end\n"
  })
}

fn fail_to_send(folder: Str) {
  limit = scenarios.main_host().edit_disk(disk => replace(edit disk.max_file_size, 512))
  expect run_command("{folder} send deck {"x".repeat(5000)}").exit_code == 3
  scenarios.main_host().edit_disk(disk => { disk.max_file_size = limit })
}

test "an older head loses no messages after a failed send" with scenarios {
  scenarios.run(main, autostart: false, () => {
    for command in ["init", "join deck ann", "send deck one"] { _ = crew(command) }
    copy_files("ship", "backup", ["head"])
    for command in ["send deck two", "send deck three"] { _ = crew(command) }
    fail_to_send("ship")

    copy_files("backup", "ship", ["head"])
    for command in ["inbox ann", "send deck four"] { expect_failure(command, 3, older_head) }
    expect crew("rebuild") == "indexed 3 messages\n"
    expect crew("inbox ann") == "1 deck one\n2 deck two\n3 deck three\nposition 3, 3 unread, end\n"
  })
}

test "a change isn't made on another copy's journal after a failed send there" with scenarios {
  scenarios.run(main, autostart: false, () => {
    for command in ["init --run-size 1", "join deck ann", "send deck one"] { _ = crew(command) }
    copy_files("ship", "copy", ["head", "journal", "checkpoint", "run-000000"])
    _ = crew("send deck two")
    expect run_command("copy send deck TWO").exit_code == 0
    fail_to_send("copy")

    copy_files("ship", "backup", ["journal"])
    copy_files("copy", "ship", ["journal"])
    expect_failure("send deck three", 3, damaged_journal)
    expect scenarios.read_file_bytes("ship/journal") == scenarios.read_file_bytes("copy/journal")

    copy_files("backup", "ship", ["journal"])
    expect crew("inbox ann") == "1 deck one\n2 deck two\nposition 2, 2 unread, end\n"
  })
}

// One run is full, and the next message fills another. Ann gets pointers and reads a log.
fn with_busy_ship(scene: fn()) {
  with_ship(() => {
    _ = crew(
      "batch",
      input: "join all ann bo cy\njoin bar ann\nsend all a\nsend bar b\nsend all,bar c",
    )
    scene()
  })
}

const views: List<Text> = ["ship inbox ann --after 0", "ship inbox cy", "ship groups"]

table Request | arguments: Str | input: Str = "" {
  send        | "ship send all,bar d"
  leave       | "ship leave all cy"
  mark        | "ship mark ann 3"
  batch       | "ship batch"   | "send all e\njoin bar bo cy\nsend bar f\nsend all g"
  inbox       | "ship inbox ann"
  rebuild     | "ship rebuild"
}

test "whatever fails, a change is made completely or not at all" with scenarios {
  request: Request = each(:send, :leave, :mark, :batch, :rebuild)
  with_busy_ship(
    () => check_all_or_nothing(
      request.arguments,
      input: request.input,
      reads: views,
      ignored_files: index_files,
    )
  )
}

// A command succeeds without these, and leaves them to the next one.
const index_files: List<Text> = ["ship/checkpoint", "ship/run-000001", "ship/run-000002"]

fn with_older_head(scene: fn()) {
  with_ship(() => {
    _ = crew("join deck ann")
    copy_files("ship", "backup", ["head"])
    _ = crew("send deck one")
    copy_files("backup", "ship", ["head"])
    scene()
  })
}

test "whatever fails, a rebuild that's run again brings an older head up to date" with scenarios {
  with_older_head(() => check_all_or_nothing("ship rebuild", reads: ["ship inbox ann"]))
}

test "other commands can run while an older head is brought up to date" with scenarios {
  other = each("ship rebuild", "ship send deck two", "ship inbox ann")
  with_older_head(() => check_concurrent("ship rebuild", other, reads: ["ship inbox ann"]))
}

test "whatever fails, init makes a whole store or can be run again" with scenarios {
  scenarios.run(main, autostart: false, () => check_all_or_nothing("ship init", reads: [
    "ship groups",
  ]))
}

test "two commands at once act as if one ran after the other" with scenarios {
  first: Request = each(:send, :batch, :inbox)
  second = each(Request.all)
  with_busy_ship(() => {
    check_concurrent(
      first.arguments,
      second.arguments,
      reads: views,
      first_input: first.input,
      second_input: second.input,
    )
  })
}

// The next message fills a run.
fn with_open_alert(scene: fn()) {
  with_ship(() => {
    _ = crew("batch", input: "join all ann bo cy\nalert all a")
    scene()
  })
}

const alert_views: List<Text> = ["ship who 1", "ship alerts"]

test "whatever fails, an alert, a confirmation or a close is made completely or not at all"
    with scenarios {
  command = each("ship alert all b", "ship confirm ann 1", "ship close 1")
  with_open_alert(() => check_all_or_nothing(command, reads: alert_views, ignored_files: [
    "ship/checkpoint", "ship/run-000000",
  ]))
}

test "a confirmation counts, whatever else runs at the same time" with scenarios {
  other = each("confirm bo 1", "close 1", "leave all ann", "alert all b", "who 1", "alerts")
  with_open_alert(() => check_concurrent("ship confirm ann 1", "ship {other}", reads: alert_views))
}

const name_views: List<Text> = ["ship who 1", "ship inbox ann", "ship inbox zoe"]

test "whatever fails, a rename is made completely or not at all" with scenarios {
  (command, input) =
    each(("ship rename ann zoe", ""), ("ship batch", "rename ann zoe\njoin all ann\nsend all b"))

  with_open_alert(
    () => check_all_or_nothing(command, input: input, reads: name_views, ignored_files: [
      "ship/checkpoint", "ship/run-000000",
    ])
  )
}

test "two commands at once can't give out the same name, or use one that's gone" with scenarios {
  other = each("rename bo zoe", "rename ann Ann", "join all zoe", "confirm ann 1", "who 1")
  with_open_alert(() => check_concurrent("ship rename ann zoe", "ship {other}", reads: name_views))
}

test "of two inits at once, one succeeds" with scenarios {
  scenarios.run(
    main,
    autostart: false,
    () => check_concurrent("ship init", "ship init --threshold 1"),
  )
}

const oldest_sample = embed "samples/format-1/"

// Its first change gives the head a fingerprint, and replaces the whole index.
fn with_old_ship(scene: fn()) {
  scenarios.run(main, autostart: false, () => {
    for (name, contents) in oldest_sample { scenarios.write_file("ship/{name}", contents) }
    scene()
  })
}

const old_views: List<Text> = ["ship inbox p2 --after 118", "ship unread p31"]

test "whatever fails, an earlier build's store stays whole through its first change"
    with scenarios {
  command = each("ship send deck new", "ship rebuild")
  with_old_ship(() => check_all_or_nothing(command, reads: old_views, ignored_files: [
    "ship/checkpoint", "ship/run-000000",
  ]))
}

test "an earlier build's store can be read during its first change" with scenarios {
  with_old_ship(() => check_concurrent("ship send deck new", old_views[0], reads: old_views))
}

const first_day = "join deck ann bo\njoin all ann bo cy\nsend deck,all Drill at ten\nleave all ann\nsend all Welcome to Lisbon\nsend deck Fresh linen\nmark ann 1\n"

test "a spoilt journal is mended by a store that had the same changes" with scenarios {
  scenarios.run(main, autostart: false, () => {
    _ = crew("init --threshold 2")
    receipts = crew("batch", input: "\u{feff}{first_day}")
    scenarios.write_file("ship/journal", "spoilt\n")
    for folder in ["backup", "ship/head", "."] {
      expect_failure("rebuild --from {folder}", 1, "there's no store in {folder}")
    }

    expect run_command("backup init --threshold 2") == CommandResult {}
    expect_failure(
      "rebuild --from backup",
      3,
      "the journal is damaged beyond the backup's part, or the backup doesn't go with it: give rebuild --from a later backup of this store, or to accept the loss of what came after a backup, restore its head and journal and run rebuild",
    )
    expect scenarios.read_file("ship/journal") == "spoilt\n"

    expect run_command("backup batch", input: first_day) == CommandResult { stdout: receipts }
    expect crew("rebuild --from backup") == "indexed 3 messages\n"
    expect crew("inbox ann --after 0")
      == "1 deck,all Drill at ten\n3 deck Fresh linen\nposition 3, 1 unread, end\n"
  })
}

// The backup has the damaged notice, but not the one after it.
fn with_damaged_notice(scene: fn()) {
  with_ship(() => {
    _ = crew("batch", input: "join deck ann\nsend deck one")
    copy_files("ship", "backup", ["head", "journal"])
    _ = crew("send deck two")
    spoil("ship/journal", "one")
    scene()
  })
}

test "a damaged backup is refused" with scenarios {
  name = each("head", "journal")
  with_damaged_notice(() => {
    if each(true, false) {
      scenarios.remove_file("backup/{name}")
    } else {
      spoil("backup/{name}", "\u{0}")
    }

    expect_failure(
      "rebuild --from backup",
      3,
      "backup/{name} is damaged: give rebuild --from another backup",
    )
    expect_failure("rebuild", 3, damaged_journal)
  })
}

test "a damaged head is reported with its remedy, which keeps the later notices" with scenarios {
  with_damaged_notice(() => {
    scenarios.write_file("ship/head", "spoilt\n")
    expect_failure(
      "rebuild",
      3,
      "ship/head is damaged: rebuild --from BACKUP mends it from a backup",
    )
    expect crew("rebuild --from backup") == "indexed 2 messages\n"
    expect crew("inbox ann") == "1 deck one\n2 deck two\nposition 2, 2 unread, end\n"
    expect run_command("shop rebuild --from backup")
      == CommandResult { exit_code: 1, stderr: "crew: there's no store in shop\n" }
  })
}

const mend = "ship rebuild --from backup"

test "whatever fails, a damaged notice is mended completely or not at all" with scenarios {
  with_damaged_notice(() => check_all_or_nothing(mend, reads: [
    "ship inbox ann",
    "ship inbox ann --after 1",
  ]))
}

test "other commands can run while a damaged notice is mended" with scenarios {
  other = each(mend, "ship rebuild", "ship send deck three", "ship inbox ann")
  (first, second) = each((mend, other), (other, mend))
  with_damaged_notice(() => check_concurrent(first, second, reads: ["ship inbox ann"]))
}

// The backup has the first of three notices, and there's no index yet.
fn with_three_notices(scene: fn()) {
  scenarios.run(main, autostart: false, () => {
    for command in ["init", "join deck ann", "send deck one"] { _ = crew(command) }
    copy_files("ship", "backup", ["head", "journal"])
    for command in ["send deck two", "send deck three"] { _ = crew(command) }
    scene()
  })
}

fn journal_bytes() -> List<u8> {
  scenarios.read_file_bytes("ship/journal") else panic("there's no journal")
}

fn replace_in_journal(text: Str, replacement: Str) {
  scenarios.write_file("ship/journal", journal_bytes().replace(text, replacement))
}

// One byte is in the size of the last notice's frame, and the other is in its mark.
fn spoil_last_commit() {
  var contents = journal_bytes()
  for at in [154, 200] { contents[at] = 'X' }
  scenarios.write_file("ship/journal", contents)
}

fn expect_untouched(arguments: Str, message: Str) {
  names = ["head", "journal", "checkpoint"]
  earlier = names.map(name => scenarios.read_file_bytes("ship/{name}"))
  expect_failure(arguments, 3, message)
  expect names.map(name => scenarios.read_file_bytes("ship/{name}")) == earlier
}

test "with a lost head and an added byte, recovery keeps the later notices" with scenarios {
  with_three_notices(() => {
    scenarios.remove_file("ship/head")
    replace_in_journal("one", "once")
    expect_untouched("rebuild --from backup", report.not_recovered(:unclear_end(106)))
  })
}

test "with a lost head and two bad bytes, the last commit stays until the user cuts it off"
    with scenarios {
  with_three_notices(() => {
    scenarios.remove_file("ship/head")
    spoil_last_commit()
    expect_untouched("rebuild --from backup", report.not_recovered(:unclear_end(153)))

    scenarios.write_file("ship/journal", journal_bytes()[..153])
    expect crew("rebuild --from backup") == "indexed 2 messages\n"
  })
}

fn expect_journal_reported(kept_size: Size) {
  for command in ["inbox ann", "send deck new", "rebuild"] {
    expect_untouched(command, damaged_journal)
  }

  expect_untouched("rebuild --from backup", report.not_recovered(:unclear_end(kept_size)))
}

test "with an older head and a dropped or added byte, no command hides or erases a notice"
    with scenarios {
  with_three_notices(() => {
    copy_files("backup", "ship", ["head"])

    // The added byte comes after the second notice's frame, which stays whole.
    (replacement, kept_size): (Str, Size) = each(("to", 106), ("twoo", 153))
    replace_in_journal("two", replacement)
    expect_journal_reported(kept_size)
  })
}

test "with an older head and two bad bytes, no command hides or erases the last commit"
    with scenarios {
  with_three_notices(() => {
    copy_files("backup", "ship", ["head"])
    spoil_last_commit()
    expect_journal_reported(kept_size: 153)
  })
}

test "an older head is only brought up to date once nothing follows the last mark" with scenarios {
  with_three_notices(() => {
    copy_files("backup", "ship", ["head"])
    scenarios.write_file("ship/journal", journal_bytes()[..180])
    expect_untouched("inbox ann", older_head)
    for command in ["rebuild", "rebuild --from backup"] {
      expect_untouched(
        command,
        "the head is lost or old, and the journal is damaged or unfinished after 153 bytes: to accept the loss of the rest, cut it there and run this command again",
      )
    }

    scenarios.write_file("ship/journal", journal_bytes()[..153])
    expect crew(each("rebuild", "rebuild --from backup")) == "indexed 2 messages\n"
  })
}

test "with an older head, a plain rebuild refuses even one byte after the last mark"
    with scenarios {
  with_three_notices(() => {
    sound = journal_bytes()
    copy_files("backup", "ship", ["head"])
    scenarios.write_file("ship/journal", concat([sound, each("X", "\u{0}")]))
    expect_untouched("rebuild", report.not_recovered(:unclear_end(sound.size)))

    scenarios.write_file("ship/journal", sound)
    expect crew("rebuild") == "indexed 3 messages\n"
  })
}
