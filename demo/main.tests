import system { FakeLog, FakeStdout }

test "the demo picks a cone for Europe, and flags the typo in its place" {
  var stdout = FakeStdout.new()
  with Console = edit stdout, Log = FakeLog.new() { main() }

  text = stdout.out.utf8_lossy()
  lines = text.lines()
  expect lines[0] == "  1.32%  Albers equal-area conic, true at 42.74 and 61.29, centered on 1.5"
  expect lines[13].starts_with("Berlin")
    and lines[13].ends_with("tile 8/132/94, back to 52.5200, 13.4050")
  expect lines[14] == "A typo     is flagged as invalid"
}
