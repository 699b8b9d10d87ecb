// Commands that meet a kill, a power cut, a failing disk or another command.
import server/scenarios { check_all_or_nothing, check_concurrent }
import /src/main { copy_files, crew, with_busy_ship, with_machine, with_ship }

const views: List<Text> = ["ship inbox ann --after 0", "ship inbox cy", "ship groups"]

table Request | arguments: Str | input: Str = "" {
  send        | "ship send all,bar d"
  leave       | "ship leave all cy"
  mark        | "ship mark ann 3"
  batch       | "ship batch"   | "send all e\njoin bar bo cy\nsend bar f\nsend all g"
  inbox       | "ship inbox ann"
  rebuild     | "ship rebuild"
}

// A command succeeds without these, and leaves them to the next one.
const index_files: List<Text> = ["ship/checkpoint", "ship/run-000001", "ship/run-000002"]

test "whatever fails, a change is made completely or not at all" with scenarios {
  request: Request = each(:send, :leave, :mark, :batch, :rebuild)
  with_busy_ship(
    () => check_all_or_nothing(
      request.arguments,
      input: request.input,
      reads: views,
      ignored_files: index_files,
    )
  )
}

fn with_older_head(scene: fn()) {
  with_ship(() => {
    _ = crew("join deck ann")
    copy_files("ship", "backup", ["head"])
    _ = crew("send deck one")
    copy_files("backup", "ship", ["head"])
    scene()
  })
}

test "whatever fails, a rebuild that's run again brings an older head up to date" with scenarios {
  with_older_head(() => check_all_or_nothing("ship rebuild", reads: ["ship inbox ann"]))
}

test "other commands can run while an older head is brought up to date" with scenarios {
  other = each("ship rebuild", "ship send deck two", "ship inbox ann")
  with_older_head(() => check_concurrent("ship rebuild", other, reads: ["ship inbox ann"]))
}

test "whatever fails, init makes a whole store or can be run again" with scenarios {
  with_machine(() => check_all_or_nothing("ship init", reads: ["ship groups"]))
}

test "two commands at once act as if one ran after the other" with scenarios {
  first: Request = each(:send, :batch, :inbox)
  second = each(Request.all)
  with_busy_ship(() => {
    check_concurrent(
      first.arguments,
      second.arguments,
      reads: views,
      first_input: first.input,
      second_input: second.input,
    )
  })
}

// The next message fills a run.
fn with_open_alert(scene: fn()) {
  with_ship(() => {
    _ = crew("batch", input: "join all ann bo cy\nalert all a")
    scene()
  })
}

const alert_views: List<Text> = ["ship who 1", "ship alerts"]

test "whatever fails, an alert, a confirmation or a close is made completely or not at all"
    with scenarios {
  command = each("ship alert all b", "ship confirm ann 1", "ship close 1")
  with_open_alert(() => check_all_or_nothing(command, reads: alert_views, ignored_files: [
    "ship/checkpoint", "ship/run-000000",
  ]))
}

test "a confirmation counts, whatever else runs at the same time" with scenarios {
  other = each("confirm bo 1", "close 1", "leave all ann", "alert all b", "who 1", "alerts")
  with_open_alert(() => check_concurrent("ship confirm ann 1", "ship {other}", reads: alert_views))
}

const name_views: List<Text> = ["ship who 1", "ship inbox ann", "ship inbox zoe"]

test "whatever fails, a rename is made completely or not at all" with scenarios {
  (command, input) =
    each(("ship rename ann zoe", ""), ("ship batch", "rename ann zoe\njoin all ann\nsend all b"))

  with_open_alert(
    () => check_all_or_nothing(command, input: input, reads: name_views, ignored_files: [
      "ship/checkpoint", "ship/run-000000",
    ])
  )
}

test "two commands at once can't give out the same name, or use one that's gone" with scenarios {
  other = each("rename bo zoe", "rename ann Ann", "join all zoe", "confirm ann 1", "who 1")
  with_open_alert(() => check_concurrent("ship rename ann zoe", "ship {other}", reads: name_views))
}

test "of two inits at once, one succeeds" with scenarios {
  with_machine(() => check_concurrent("ship init", "ship init --threshold 1"))
}

const oldest_sample = embed "../samples/format-1/"

// Its first change gives the head a fingerprint, and replaces the whole index.
fn with_old_ship(scene: fn()) {
  with_machine(() => {
    for (name, contents) in oldest_sample { scenarios.write_file("ship/{name}", contents) }
    scene()
  })
}

const old_views: List<Text> = ["ship inbox p2 --after 118", "ship unread p31"]

test "whatever fails, an earlier build's store stays whole through its first change"
    with scenarios {
  command = each("ship send deck new", "ship rebuild")
  with_old_ship(() => check_all_or_nothing(command, reads: old_views, ignored_files: [
    "ship/checkpoint", "ship/run-000000",
  ]))
}

test "an earlier build's store can be read during its first change" with scenarios {
  with_old_ship(() => check_concurrent("ship send deck new", old_views[0], reads: old_views))
}
