// These tests run the real main on a simulated machine.
import server/scenarios { CommandResult, run_command }

// Runs a command on the store, expects it to succeed, and returns what it printed.
fn crew(arguments: Str, input: Str = "") -> Text {
  outcome = run_command("ship {arguments}", input: input)
  expect outcome.exit_code == 0 and outcome.stderr == ""
  outcome.stdout
}

fn expect_failure(arguments: Str, exit_code: Int, message: Str, input: Str = "") {
  expect run_command("ship {arguments}", input: input)
    == CommandResult { exit_code, stderr: "crew: {message}\n" }
}

// A store in which a group of three is large.
fn with_ship(scene: fn()) {
  scenarios.run(main, autostart: false, () => {
    _ = crew("init --threshold 2")
    scene()
  })
}

test "a group's size decides its method" with scenarios {
  with_ship(() => {
    expect crew("join deck ann bo") == "deck: 2 members, by inboxes\n"
    expect crew("join deck cy ann") == "deck: 3 members, by log\n"
    expect crew("leave deck bo") == "deck: 2 members, by inboxes\n"
    expect crew("join bar bo") == "bar: 1 member, by inboxes\n"
    expect crew("threshold 1") == "threshold 1\n"
    expect crew("groups") == "bar: 1 member, by inboxes\ndeck: 2 members, by log\n"
    expect crew("groups bo") == "bar: 1 member, by inboxes\n"
  })
}

test "a change that's refused uses no number" with scenarios {
  with_ship(() => {
    _ = crew("join deck ann")
    expect crew("send deck one") == "sent 1\n"
    expect_failure("send deck,dekc two", 1, "there's no group called dekc")
    expect_failure("send deck ''", 2, "a message can't be blank")
    expect_failure("join deck a,b", 2, syntax.name_rule)
    expect_failure("groups zed", 1, "nobody called zed has ever joined a group")
    expect crew("send deck '-20 in the freezer'") == "sent 2\n"
  })
}

test "a store has to be made first, and only once" with scenarios {
  scenarios.run(main, autostart: false, () => {
    expect_failure("join deck ann", 1, "there's no store in ship")
    expect_failure("groups", 1, "there's no store in ship")
    expect crew("init") == ""
    expect_failure("init", 1, "ship isn't empty")
  })
}
