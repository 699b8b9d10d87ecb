// How a batch is read, and that it makes all of its changes or none.
import server/scenarios { run_command }
import /src/main { crew, expect_failure, expect_receipts, journal_bytes, with_ship }
import /src/syntax

test "a batch acknowledges each line, and one bad line undoes them all" with scenarios {
  with_ship(() => {
    expect crew("batch", input: "join deck ann\r\n\nsend deck Drill at ten\nmark ann 1")
      == "deck: 1 member, by inboxes\nsent 1\nann: read through 1\n"
    expect crew("batch") == ""

    expect_failure(
      "batch",
      1,
      "line 2: there's no group called bar",
      input: "send deck a\nsend bar b",
    )
    expect_failure(
      "batch",
      2,
      "line 3: a message can't be blank",
      input: "send deck a\n\nsend deck",
    )
    expect crew("inbox ann --after 0") == "1 deck Drill at ten\nposition 1, 0 unread, end\n"
  })
}

test "a batch refuses a CR that isn't directly before a newline" with scenarios {
  with_ship(() => {
    expect crew("batch", input: "join deck anne bo\r\n\r\nsend deck one\r\nrename anne ann")
      == "deck: 2 members, by inboxes\nsent 1\nann: renamed from anne\n"
    expect crew("send deck 'a\rb'") == "sent 2\n"

    for (input, line) in [
      ("send deck Fresh linen\ralert deck Muster now\r", 1),
      ("send deck two\r\njoin deck cy\rsend deck Drill at ten\r\n", 2),
      ("send deck two\r\r\n", 1),
      ("send deck two\n\r", 2),
    ] {
      expect_failure(
        "batch",
        2,
        "line {line}: a CR can only come directly before a newline",
        input: input,
      )
    }

    expect crew("inbox ann") == "1 deck one\n2 deck a\\u\{d}b\nposition 2, 2 unread, end\n"
  })
}

table Line  | text: Str {
  blank     | ""
  join      | "join deck cy"
  leave     | "leave deck ann"
  send      | "send deck Fresh linen"
  alert     | "alert deck Muster now"
  threshold | "threshold 5"
}

table Ending | text: Str {
  lf         | "\n"
  crlf       | "\r\n"
  cr         | "\r"
}

test "however its lines end, a batch acknowledges each of them or changes nothing" (
  lines: List<(Line, Ending)>,
  last: Line,
) with scenarios {
  with_ship(() => {
    _ = crew("join deck ann")
    earlier = journal_bytes()
    input = lines.map(((line, ending)) => line.text + ending.text).join("") + last.text
    outcome = run_command("ship batch", input: input)
    if input.count("\r") == input.count("\r\n") {
      changes = (lines.map(pair => pair.0) + [last]).count(line => line != :blank)
      expect outcome.exit_code == 0 and outcome.stdout.count("\n") == changes
    } else {
      expect outcome.exit_code == 2 and journal_bytes() == earlier
    }
  })
}

test "a batch ignores one byte-order mark, and only at its very start" with scenarios {
  with_ship(() => {
    expect crew("batch", input: "\u{feff}") == ""
    expect crew("batch", input: "\u{feff}join deck ann") == "deck: 1 member, by inboxes\n"

    mistake = syntax.Mistake.bad_line.message
    expect_failure("batch", 2, "line 1: {mistake}", input: "\u{feff}\u{feff}send deck a")
    expect_failure("batch", 2, "line 2: {mistake}", input: "\n\u{feff}send deck a")
  })
}

test "each line of a batch sees the ones before it, and a rebuild comes to the same store"
    with scenarios {
  with_ship(() => {
    expect_receipts([
      ("join deck ann bo", "deck: 2 members, by inboxes"),
      ("join bar cy", "bar: 1 member, by inboxes"),
      ("send deck,deck a\\b\tc", "sent 1"),
      ("threshold 1", "threshold 1"),
      ("send deck Fresh linen", "sent 2"),
      ("leave bar cy", "bar: 0 members, by inboxes"),
      ("send bar Anyone there?", "sent 3"),
      ("alert deck,bar Drill at ten", "sent 4, 2 waiting"),
      ("mark bo 3", "bo: read through 3"),
      ("mark bo 1", "bo: read through 3"),
    ])

    expect crew("inbox ann --limit 2")
      == "1 deck a\\\\b\\tc\n2 deck Fresh linen\nposition 2, 3 unread, more\n"
    expect crew("groups") == "bar: 0 members, by inboxes\ndeck: 2 members, by log\n"

    scenarios.write_file("ship/run-000000", "spoilt\n")
    expect_failure(
      "unread ann",
      3,
      "ship/run-000000 is damaged: the rebuild command makes it again",
    )
    expect crew("rebuild") == "indexed 4 messages\n"
    expect crew("unread ann") == "3\n"
    expect crew("alerts") == "4 (2 waiting) deck,bar Drill at ten\n"
  })
}
