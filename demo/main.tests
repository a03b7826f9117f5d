import system { FakeLog, FakeStdout }

test "the demo shows bursts, a dropped score, a warning and a refusal" {
  var stdout = FakeStdout.new()
  code = with Console = edit stdout, Log = FakeLog.new() { main() }
  expect code == 0

  printed = stdout.out.utf8_lossy()
  expect printed.contains(`horizontal_fill 100 x32 "="`) and printed.contains("vertical_run")
  expect printed.count("SCORE") == printed.count("SCORE 250") and printed.contains("SCORE")
  expect printed.contains("FALLING BEHIND")
  expect printed.contains("A sign is refused: the group needs 536 cycles")
}
