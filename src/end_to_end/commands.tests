// Making a store, changing its groups, and sending and reading ordinary messages.
import server/scenarios { run_command }
import /src/main { crew, expect_failure, with_machine, with_ship }
import /src/syntax

test "a group's size decides its method" with scenarios {
  with_ship(() => {
    expect crew("join deck ann bo") == "deck: 2 members, by inboxes\n"
    expect crew("join deck cy ann") == "deck: 3 members, by log\n"
    expect crew("leave deck bo") == "deck: 2 members, by inboxes\n"
    expect crew("join bar bo") == "bar: 1 member, by inboxes\n"
    expect crew("threshold 1") == "threshold 1\n"
    expect crew("groups") == "bar: 1 member, by inboxes\ndeck: 2 members, by log\n"
    expect crew("groups bo") == "bar: 1 member, by inboxes\n"
  })
}

test "by default a group of 32 is small, and a page has 20 messages" with scenarios {
  with_machine(() => {
    _ = crew("init")
    people = List.filled_by(32, number => "p{number}").join(" ")
    expect crew("join deck {people}") == "deck: 32 members, by inboxes\n"
    expect crew("join deck ann") == "deck: 33 members, by log\n"

    _ = crew("batch", input: "send deck a\n".repeat(21))
    expect crew("inbox ann").ends_with("\n20 deck a\nposition 20, 21 unread, more\n")
  })
}

test "counts have no thousands commas" with scenarios {
  with_machine(() => {
    _ = crew("init")
    expect crew("rebuild") == "indexed 0 messages\n"
    people = List.filled_by(1800, number => "p{number}").join(" ")
    expect crew("batch", input: "join all {people}") == "all: 1800 members, by log\n"

    _ = crew("batch", input: "send all a\n".repeat(1000))
    expect crew("rebuild") == "indexed 1000 messages\n"
  })
}

test "a change that's refused uses no number" with scenarios {
  with_ship(() => {
    _ = crew("join deck ann")
    expect crew("send deck one") == "sent 1\n"
    expect_failure("send deck,dekc two", 1, "there's no group called dekc")
    expect_failure("send deck ''", 2, "a message can't be blank")
    expect_failure("join deck a,b", 2, syntax.name_rule)
    expect_failure("groups zed", 1, "nobody is called zed")
    expect crew("send deck '-20 in the freezer'") == "sent 2\n"
  })
}

test "a store has to be made first, and only once" with scenarios {
  with_machine(() => {
    expect_failure("join deck ann", 1, "there's no store in ship")
    expect_failure("groups", 1, "there's no store in ship")
    expect crew("init") == ""
    expect_failure("init", 1, "ship isn't empty")
  })
}

test "an inbox has what was sent while its owner belonged, by either method" with scenarios {
  with_ship(() => {
    for command in [
      "join deck bo",
      "send deck before",
      "join deck ann",
      "send deck small",
      "join deck cy",
      "join bar ann",
      "send deck,bar 'both\nways'",
      "leave deck ann",
      "send deck away",
      "join deck ann",
      "send deck back",
    ] {
      _ = crew(command)
    }

    expect crew("inbox ann")
      == "2 deck small\n3 deck,bar both\\nways\n5 deck back\nposition 5, 3 unread, end\n"
  })
}

test "a page resumes from a position, and only marking changes the unread count" with scenarios {
  with_ship(() => {
    _ = crew("join deck ann")
    for text in ["a", "b", "c"] { _ = crew("send deck {text}") }
    expect crew("inbox ann --limit 2") == "1 deck a\n2 deck b\nposition 2, 3 unread, more\n"
    expect crew("inbox ann --after 2") == "3 deck c\nposition 3, 3 unread, end\n"

    expect crew("mark ann 2") == "ann: read through 2\n"
    expect crew("mark ann 1") == "ann: read through 2\n"
    expect crew("unread ann") == "1\n"
    expect crew("inbox ann") == "3 deck c\nposition 3, 1 unread, end\n"
    expect crew("inbox ann --after 0 --limit 1") == "1 deck a\nposition 1, 1 unread, more\n"
    expect crew("inbox ann --after 3") == "position 3, 1 unread, end\n"

    expect_failure("mark ann 4", 1, "message 4 hasn't been sent yet")
    expect_failure("inbox ann --after 4", 1, "message 4 hasn't been sent yet")
    expect_failure("inbox zed", 1, "nobody is called zed")
    expect_failure("mark zed 1", 1, "nobody is called zed")
    expect run_command("ship inbox ann --limit 0").exit_code == 2
  })
}

test "who names a message's recipients, whoever has come or gone since" with scenarios {
  with_ship(() => {
    _ = crew("batch", input: "join deck bo ann\njoin all cy bo Di\nsend deck,all a\nsend deck b")
    _ = crew("batch", input: "leave deck ann bo\njoin all ed\nsend deck c\nmark bo 1\nmark ed 3")
    expect crew("who 1") == "Di unread\nann unread\nbo read\ncy unread\n1: 1 read, 3 unread\n"
    expect crew("who 2") == "ann unread\nbo unread\n2: 0 read, 2 unread\n"
    expect crew("who 3") == "3: 0 read, 0 unread\n"

    for number in [0, 4] {
      expect_failure("who {number}", 1, "there's no message {number}")
    }

    expect_failure("who 99999999999999999999", 1, "no message has so large a number")
    for word in ["-1", "1.5", "one", "''", ""] {
      expect run_command("ship who {word}").exit_code == 2
    }
  })
}
