// Sending, confirming, closing and listing alerts.
import server/scenarios { run_command }
import /src/main {
  copy_files, crew, expect_failure, expect_receipts, spoil, with_machine, with_ship,
}
import /src/syntax

test "an alert is sent like any message, and waits on each recipient" with scenarios {
  with_ship(() => {
    _ = crew("batch", input: "join deck bo ann\njoin all cy bo Di\nsend deck a")
    expect crew("alert deck,all 'Drill\nat ten'") == "sent 2, 4 waiting\n"
    expect_failure("alert deck,dekc b", 1, "there's no group called dekc")
    expect_failure("alert deck ' '", 2, "a message can't be blank")
    expect crew("batch", input: "join bar ed\nleave bar ed\nalert bar Anyone there?")
      .ends_with("\nsent 3, 0 waiting\n")

    expect crew("inbox bo") == "1 deck a\n2! deck,all Drill\\nat ten\nposition 2, 2 unread, end\n"
    _ = crew("mark bo 3")
    expect crew("who 2")
      == "Di waiting\nann waiting\nbo waiting\ncy waiting\n2: 0 confirmed, 4 waiting, 0 excused\n"
    expect crew("who 3") == "3: 0 confirmed, 0 waiting, 0 excused\n"
  })
}

test "confirming and closing can be repeated, and change no inbox" with scenarios {
  with_ship(() => {
    _ = crew("batch", input: "join all ann bo cy\nalert all a\nalert all b")
    inbox = crew("inbox ann")
    for _ in 0..2 { expect crew("confirm ann 1") == "ann: confirmed 1\n" }
    for _ in 0..2 {
      expect crew("close 1") == "1: 1 confirmed, 0 waiting, 2 excused\n"
    }

    expect crew("confirm cy 1") == "cy: confirmed 1\n"

    expect crew("who 1")
      == "ann confirmed\nbo excused\ncy confirmed\n1: 2 confirmed, 0 waiting, 1 excused\n"
    expect crew("who 2").ends_with("\n2: 0 confirmed, 3 waiting, 0 excused\n")
    expect crew("inbox ann") == inbox
  })
}

test "only an alert can be confirmed or closed, and only a recipient confirms" with scenarios {
  with_ship(() => {
    _ = crew("batch", input: "join deck ann\nalert deck a\njoin deck bo\nsend deck b\nalert deck c")
    for (command, exit_code, message) in [
      ("confirm zed 1", 1, "nobody is called zed"),
      ("confirm bo 1", 1, "alert 1 didn't go to bo"),
      ("confirm ann 2", 1, "2 isn't an alert"),
      ("confirm ann 4", 1, "4 isn't an alert"),
      ("close 0", 1, "0 isn't an alert"),
      ("close 2", 1, "2 isn't an alert"),
      ("close 99999999999999999999", 1, syntax.Mistake.huge_number.message),
      ("confirm ann 1.0", 2, syntax.Mistake.bad_number.message),
      ("close one", 2, syntax.Mistake.bad_number.message),
    ] {
      expect_failure(command, exit_code, message)
      expect_failure("batch", exit_code, "line 2: {message}", input: "confirm ann 1\n{command}")
    }

    for command in ["confirm ann -1", "close -1", "confirm ann", "close 1 3"] {
      expect run_command("ship {command}").exit_code == 2
      expect run_command("ship batch", input: command).exit_code == 2
    }

    expect crew("who 1") == "ann waiting\n1: 0 confirmed, 1 waiting, 0 excused\n"
  })
}

test "signing off excuses a person, even partway through a batch and if they come back"
    with scenarios {
  with_ship(() => {
    _ = crew("batch", input: "join deck ann bo cy\nalert deck a\nconfirm cy 1")
    _ = crew("batch", input: "join bar ann\nleave deck ann bo cy\njoin bar bo cy\nalert bar b")
    expect crew("who 1")
      == "ann waiting\nbo excused\ncy confirmed\n1: 1 confirmed, 1 waiting, 1 excused\n"
    expect crew("who 2").ends_with("\n2: 0 confirmed, 3 waiting, 0 excused\n")

    _ = crew("leave bar ann")
    expect crew("confirm bo 1") == "bo: confirmed 1\n"
    expect crew("who 1")
      == "ann excused\nbo confirmed\ncy confirmed\n1: 2 confirmed, 0 waiting, 1 excused\n"
    expect crew("confirm ann 2") == "ann: confirmed 2\n"
  })
}

test "alerts lists those that wait on anyone, or on one person" with scenarios {
  with_ship(() => {
    expect crew("alerts") == ""
    _ = crew("batch", input: "join all ann bo cy\nalert all a\\b\tc\nalert all d\nalert all e")
    _ = crew("batch", input: "confirm ann 1\nclose 2\nleave all cy")
    expect crew("alerts") == "1 (1 waiting) all a\\\\b\\tc\n3 (2 waiting) all e\n"
    expect crew("alerts ann") == "3 (2 waiting) all e\n"
    expect crew("alerts cy") == ""
    expect_failure("alerts zed", 1, "nobody is called zed")

    _ = crew("batch", input: "confirm ann 3\nleave all bo")
    expect crew("alerts") == ""
  })
}

// Each line of a batch, with its receipt.
const drill_day: List<(Text, Text)> = [
  ("join deck ann bo", "deck: 2 members, by inboxes"),
  ("join all ann bo cy Di", "all: 4 members, by log"),
  ("alert deck,all Drill at ten", "sent 1, 4 waiting"),
  ("send all Welcome to Lisbon", "sent 2"),
  ("alert deck Check the davits", "sent 3, 2 waiting"),
  ("alert all Gale warning", "sent 4, 4 waiting"),
  ("confirm ann 1", "ann: confirmed 1"),
  ("confirm ann 1", "ann: confirmed 1"),
  ("mark bo 4", "bo: read through 4"),
  ("leave deck bo", "deck: 1 member, by inboxes"),
  ("leave all cy", "all: 3 members, by log"),
  ("join all cy ed", "all: 5 members, by log"),
  ("confirm Di 4", "Di: confirmed 4"),
  ("close 4", "4: 1 confirmed, 0 waiting, 3 excused"),
  ("confirm cy 4", "cy: confirmed 4"),
  ("close 4", "4: 2 confirmed, 0 waiting, 2 excused"),
]

test "a day of drills is on record, and both kinds of rebuild keep it" with scenarios {
  with_machine(() => {
    _ = crew(each("init --threshold 2", "init --threshold 2 --run-size 2"))
    expect_receipts(drill_day)

    copy_files("ship", "backup", ["head", "journal"])
    if each(false, true) {
      spoil("ship/journal", "Drill")
      _ = crew("rebuild --from backup")
    } else if each(false, true) {
      _ = crew("rebuild")
    }

    expect crew("who 1")
      == "Di waiting\nann confirmed\nbo waiting\ncy excused\n1: 1 confirmed, 2 waiting, 1 excused\n"
    expect crew("who 2") == "Di unread\nann unread\nbo read\ncy unread\n2: 1 read, 3 unread\n"
    expect crew("alerts bo")
      == "1 (2 waiting) deck,all Drill at ten\n3 (2 waiting) deck Check the davits\n"
    expect crew("inbox ann")
      == "1! deck,all Drill at ten\n2 all Welcome to Lisbon\n3! deck Check the davits\n4! all Gale warning\nposition 4, 4 unread, end\n"
    expect_failure("confirm ed 1", 1, "alert 1 didn't go to ed")
  })
}
