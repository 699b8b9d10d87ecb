// What the tests in end_to_end/ share. They run the real main on a simulated machine.
import server/scenarios { CommandResult, run_command }

// Runs a command on the store, expects it to succeed, and returns what it printed.
pub fn crew(arguments: Str, input: Str = "") -> Text {
  outcome = run_command("ship {arguments}", input: input)
  expect outcome.exit_code == 0 and outcome.stderr == ""
  outcome.stdout
}

pub fn expect_failure(arguments: Str, exit_code: Int, message: Str, input: Str = "") {
  expect run_command("ship {arguments}", input: input)
    == CommandResult { exit_code, stderr: "crew: {message}\n" }
}

// Runs a batch. Each of its lines comes with the receipt that it has to get.
pub fn expect_receipts(lines: [(Text, Text)]) {
  receipts = crew("batch", input: lines.map(line => line.0).join("\n"))
  expect receipts == lines.map(line => "{line.1}\n").join("")
}

pub const damaged_journal = "ship/journal is damaged: rebuild --from BACKUP mends it from a backup"

pub const older_head =
  "ship/head is older than the journal: the rebuild command brings it up to date"

// A machine that has the program, and no files.
pub fn with_machine(scene: fn()) { scenarios.run(main, autostart: false, scene) }

// A store in which a group of three is large, and a run is full at two messages.
pub fn with_ship(scene: fn()) {
  with_machine(() => {
    _ = crew("init --threshold 2 --run-size 2")
    scene()
  })
}

// One run is full, and the next message fills another. Ann gets pointers and reads a log.
pub fn with_busy_ship(scene: fn()) {
  with_ship(() => {
    _ = crew(
      "batch",
      input: "join all ann bo cy\njoin bar ann\nsend all a\nsend bar b\nsend all,bar c",
    )
    scene()
  })
}

pub fn copy_files(from: Str, to: Str, names: [Str]) {
  for name in names {
    contents = scenarios.read_file_bytes("{from}/{name}") else panic("there's no {from}/{name}")
    scenarios.write_file("{to}/{name}", contents)
  }
}

// Changes a byte of this text in a file.
pub fn spoil(path: Str, text: Str) {
  var contents = scenarios.read_file_bytes(path) else panic("there's no {path}")
  at = contents.find_bytes(text) else panic("{path} doesn't have {text}")
  contents[at] ^= 1
  scenarios.write_file(path, contents)
}

pub fn journal_bytes() -> List<u8> {
  scenarios.read_file_bytes("ship/journal") else panic("there's no journal")
}
