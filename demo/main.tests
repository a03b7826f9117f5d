import system { FakeLog, FakeStdout }

// What the demo prints before the next level loads, and from then on.
fn scenes() -> (Text, Text) {
  var stdout = FakeStdout.new()
  code = with Console = edit stdout, Log = FakeLog.new() { main() }
  expect code == 0

  printed = stdout.out.utf8_lossy()
  (first, rest) = printed.cut_text("The next level")
  (first, rest else "")
}

test "the demo shows bursts, a dropped score, a warning and a refusal" {
  (printed, _) = scenes()
  expect printed.contains(`horizontal_fill 100 x32 "="`) and printed.contains("vertical_run")
  expect printed.count("SCORE") == printed.count("SCORE 250") and printed.contains("SCORE")
  expect printed.contains("FALLING BEHIND")
  expect printed.contains("A sign is refused: the group needs 536 cycles")
}

test "the demo shows a level loading while the score changes" {
  (_, printed) = scenes()
  expect printed.contains("851 to redraw") and printed.contains("#SCORE 270#|")
  expect printed.contains(", 0 to redraw") and printed.contains("#SCORE 390#|")
  expect printed.contains("|####~~~~~~######~~~~~~~#########|")
  expect not printed.contains("FALLING BEHIND")
}
