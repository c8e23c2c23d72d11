import system { FakeStdout }

test "the rare error is reported until it's relabeled" {
  var stdout = FakeStdout.new()
  with Console = edit stdout { run(300) }
  expect stdout.out.utf8_lossy().lines().last_items(9) == [
    "15:30 to 16:00: 30 errors of 4 kinds",
    "  timeout       15:30:00 to 15:59:00       24",
    "  refused       15:34:00 to 15:55:00        4",
    "  bad_gateway   15:35:00 to 15:35:00        1",
    "  out_of_memory 15:42:00 to 15:42:00        1",
    "The same, after one is relabeled: 30 errors of 3 kinds",
    "  timeout       15:30:00 to 15:59:00       25",
    "  refused       15:34:00 to 15:55:00        4",
    "  bad_gateway   15:35:00 to 15:35:00        1",
  ]
}
