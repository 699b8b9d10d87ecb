import system { FakeDisk }

with Fs, Disk, FileInfo, FileControl = FakeDisk.new()

// Each of 100 people gets a different share of 300 messages.
fn sample() -> FullRun {
  var run = Run.new()
  for number in 1..=300 {
    run.logs.add("all", number)
    for person in 1..=100 {
      if number % person < 10 { run.inboxes.add("p{person}", number) }
    }
  }

  places = List.filled_by(300, i => Place { offset: Size(i * 50), checksum: u32(i) })
  FullRun { run_number: 3, seal: 7, run, places }
}

test "each person's part of a run reads back, from a file with many buckets" {
  full = sample()
  save(".", full)
  opened = RunFile.open(".", 3, seal: 7)
  expect opened.contents.buckets_at.size > 5 and opened.places() == full.places

  for number in 0..=100 {
    key = "p{number}"
    loaded = opened.run_for(key)
    expect loaded.inboxes.get(key) == full.run.inboxes.get(key)
    expect loaded.logs.get("all") == full.run.logs.get("all")
  }
}

test "one run's file can't pass for another's" {
  save(".", sample())
  io.rename("run-000003", "run-000004")
  expect RunFile.open(".", 4, seal: 7) fails Damaged { .. }
}

test "nor can another journal's run, or any part of one" {
  save(".", FullRun { ..sample(), seal: 8 })
  other = io.read("run-000003")
  expect RunFile.open(".", 3, seal: 7) fails Damaged { .. }

  // As if copying one over the other had stopped after the first frame.
  save(".", sample())
  start = RunFile.open(".", 3, seal: 7).body_start
  io.save("run-000003", concat([io.read("run-000003")[..start], other[start..]]))
  opened = RunFile.open(".", 3, seal: 7)
  expect opened.run_for("p1") fails Damaged { .. }
  expect opened.places() fails Damaged { .. }
}
